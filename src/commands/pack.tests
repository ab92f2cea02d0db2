// `pack`, and unpacking what it has made.
import sim
import server/scenarios { CommandResult, read_file, run_command, write_file }
import ../main { contents_of, failure, speech, with_tool }
import ../samples { closed_sitting }

type SmallBlock = Int where 16 <= it <= 300

const golden_text: [u8] = embed "../../test/golden/version1.txt"
const golden_archive: [u8] = embed "../../test/golden/version1.hans"

// This takes more than one read.
const long_speech = speech.repeat(30)

table Change | after: Text {
  rewritten  | long_speech.upper_ascii()
  longer     | long_speech.upper_ascii() + speech
  added_to   | long_speech + speech
  shorter    | long_speech.upper_ascii()[speech.size..]
  emptied    | ""
}

test "any file comes back, at any block size" (contents: List<u8>, size: SmallBlock)
    with scenarios {
  with_tool(() => {
    write_file("file", contents)
    expect run_command("pack file -o packed -b {size}") == CommandResult {}
    expect run_command("check packed") == CommandResult { stdout: "ok\n" }
    expect run_command("unpack packed -o back") == CommandResult {}
    expect contents_of("back") == contents
  })
}

test "standard input and output work as files do" with scenarios {
  with_tool(() => {
    expect run_command("pack -o packed -b 200", input: speech) == CommandResult {}
    expect run_command("unpack -", input: contents_of("packed")) == CommandResult { stdout: speech }
  })
}

// Packing and unpacking share their models, so a change to one would still pass every round trip,
// while making old archives unreadable. Such a change needs a new version in container.stet.
test "an archive that was made by version 1 still unpacks" with scenarios {
  with_tool(() => {
    expect run_command("unpack -o back", input: golden_archive) == CommandResult {}
    expect contents_of("back") == golden_text
  })
}

test "the archive is the same on any number of threads" with scenarios {
  with_tool(() => {
    expect run_command("-j 1 pack in -o one -b 100") == CommandResult {}
    expect run_command("-j 3 pack in -o three -b 100") == CommandResult {}
    expect contents_of("one") == contents_of("three")
  })
}

test "the archive is the same without the check" with scenarios {
  with_tool(() => {
    expect run_command("pack in -o checked") == CommandResult {}
    expect run_command("pack in -o unchecked --no-check") == CommandResult {}
    expect contents_of("checked") == contents_of("unchecked")
  })
}

test "packing a folder writes nothing" with scenarios {
  with_tool(() => {
    write_file("closed.txt", closed_sitting)
    write_file("d/a.txt", closed_sitting)
    expect run_command("pack d") == failure(2, "\"d\": it's a folder")
    expect run_command("pack closed.txt -o closed.hans") == CommandResult {}
    expect run_command("pack d -o closed.hans") == failure(2, "\"d\": it's a folder")
    expect run_command("unpack closed.hans") == CommandResult { stdout: closed_sitting }
  })
}

test "however and whenever a file changes, its archive holds one whole version" with scenarios {
  set_time_limit(120s)
  with_tool(() => {
    (change, operation) = (each(Change.all), each(1..=24))
    write_file("in", long_speech)
    scenarios.wait(1s)
    (packing, interruption) = sim.pause_at_file_operation(
      operation,
      1m,
      () => run_command("pack in -o other"),
      _ => write_file("in", change.after),
    )

    if operation == 24 { expect interruption is none }  // So no operation was left out.
    if packing.exit_code == 0 {
      unpacking = run_command("unpack other")
      expect unpacking == CommandResult { stdout: long_speech }
        or unpacking == CommandResult { stdout: change.after }
    } else {
      expect interruption is not none and packing.exit_code == 2
      expect read_file("other") == "Order!\n"
    }
  })
}
