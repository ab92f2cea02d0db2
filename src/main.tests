// These tests run the real main on a simulated machine.
import file_details
import io
import server/scenarios {
  CommandResult, check_all_or_nothing, check_concurrent, main_host, read_file, read_file_bytes,
  run_command, write_file,
}
import sim
import ./samples { four_sittings }

pub const speech = "Mr. OTTER (Fenby): I beg to move, That the\nBill be now read.\n\n".repeat(8)

pub fn with_tool(scene: fn()) {
  scenarios.run(main, autostart: false, files: [("in", speech), ("other", "Order!\n")], scene)
}

pub fn contents_of(path: Str) -> List<u8> { read_file_bytes(path) else panic("{path} is missing") }

pub fn failure(exit_code: Int, message: Str) -> CommandResult {
  CommandResult { exit_code, stderr: "hansard: {message}\n" }
}

type SmallBlock = Int where 16 <= it <= 300

test "any file comes back, at any block size" (contents: List<u8>, size: SmallBlock)
    with scenarios {
  with_tool(() => {
    write_file("file", contents)
    expect run_command("pack file -o packed -b {size}") == CommandResult {}
    expect run_command("check packed") == CommandResult { stdout: "ok\n" }
    expect run_command("unpack packed -o back") == CommandResult {}
    expect contents_of("back") == contents
  })
}

test "standard input and output work as files do" with scenarios {
  with_tool(() => {
    expect run_command("pack -o packed -b 200", input: speech) == CommandResult {}
    expect run_command("unpack -", input: contents_of("packed")) == CommandResult { stdout: speech }
  })
}

const golden_text: [u8] = embed "../test/golden/version1.txt"
const golden_archive: [u8] = embed "../test/golden/version1.hans"

// Packing and unpacking share their models, so a change to one would still pass every round trip,
// while making old archives unreadable. Such a change needs a new version in container.stet.
test "an archive that was made by version 1 still unpacks" with scenarios {
  with_tool(() => {
    expect run_command("unpack -o back", input: golden_archive) == CommandResult {}
    expect contents_of("back") == golden_text
  })
}

test "the archive is the same on any number of threads" with scenarios {
  with_tool(() => {
    expect run_command("-j 1 pack in -o one -b 100") == CommandResult {}
    expect run_command("-j 3 pack in -o three -b 100") == CommandResult {}
    expect contents_of("one") == contents_of("three")
  })
}

test "the archive is the same without the check" with scenarios {
  with_tool(() => {
    expect run_command("pack in -o checked") == CommandResult {}
    expect run_command("pack in -o unchecked --no-check") == CommandResult {}
    expect contents_of("checked") == contents_of("unchecked")
  })
}

test "each kind of damage is named, and leaves the output alone" with scenarios {
  with_tool(() => {
    expect run_command("pack other -o packed") == CommandResult {}
    good = contents_of("packed")
    cases: List<(List<u8>, Text)> = [
      (speech.bytes.list(), "this isn't a hansard archive (at byte 0)"),
      (good[..36].list(), "the archive is truncated (at byte 13)"),
      (good[..41].list(), "the archive is truncated (at byte 41)"),
      (concat([good[..13], good[41..]]), "a header is damaged or out of place (at byte 13)"),
      (concat([good[..35], "x", good[36..]]), "a block is damaged (at byte 13)"),
      (concat([good, "x"]), "there's more data after the end of the archive (at byte 61)"),
    ]

    for (bytes, message) in cases {
      write_file("bad", bytes)
      expect run_command("check bad") == failure(1, message)
      expect run_command("unpack bad -o in") == failure(1, message)
      expect read_file("in") == speech
    }
  })
}

test "an archive with any byte changed, or cut anywhere, is refused" with scenarios {
  set_time_limit(120s)
  with_tool(() => {
    expect run_command("pack in -o packed -b 490") == CommandResult {}
    good = contents_of("packed")
    for at in 0..good.size {
      expect run_command("check", input: good[..at]).exit_code == 1
      changed = concat([good[..at], [good[at] ^ (u8(1) << (at % 8))], good[at + 1..]])
      expect run_command("check", input: changed).exit_code == 1
    }
  })
}

test "generate writes the transcript that its options describe" with scenarios {
  with_tool(() => {
    expect run_command("generate -s 2K --seed 7 -w 50").stdout == samples.made_up(2048, 7, 50)
    expect run_command("generate -s 0") == CommandResult {}
    expect run_command("generate -s lots") == failure(2, "--size has to be a size, such as 100M")
  })
}

test "report gives the size of the archive that pack makes" with scenarios {
  with_tool(() => {
    write_file("file", each(speech, ""))
    expect run_command("pack file -o packed -b 300") == CommandResult {}
    rows =
      run_command("report file -b 300").stdout.lines().map(row => row.words().map(word => "{word}"))
    expect rows[rows.size - 1].last_items(3)[0] == "{contents_of("packed").size}"
  })
}

test "mistakes on the command line" with scenarios {
  with_tool(() => {
    expect run_command("pack x -o y") == failure(2, "\"x\": no such file or folder")
    expect read_file("y") is none
    expect run_command("pack in -o ./in") == failure(2, "the output would overwrite the input")
    for size in ["0", "17M", "big"] {
      expect run_command("pack in -b {size}")
        == failure(2, "--block-size has to be a size from 1 to 16M")
    }

    expect run_command("-j 0 pack in").exit_code == 2
    expect run_command("--help").stdout.contains("usage")
  })
}

test "whatever fails, packing leaves the old file or the whole archive" with scenarios {
  with_tool(() => check_all_or_nothing("pack in -o other -b 300"))
}

test "whatever fails, unpacking leaves the old file or the whole new one" with scenarios {
  with_tool(() => {
    expect run_command("pack in -o packed -b 300") == CommandResult {}
    check_all_or_nothing("unpack packed -o other")
  })
}

test "two runs that write one file act as if one ran after the other" with scenarios {
  with_tool(() => check_concurrent("pack in -o packed", "pack other -o packed"))
}

// This takes more than one read.
const long_speech = speech.repeat(30)

table Change | after: Text {
  rewritten  | long_speech.upper_ascii()
  longer     | long_speech.upper_ascii() + speech
  added_to   | long_speech + speech
  shorter    | long_speech.upper_ascii()[speech.size..]
  emptied    | ""
}

test "however and whenever a file changes, its archive holds one whole version" with scenarios {
  set_time_limit(120s)
  with_tool(() => {
    (change, operation) = (each(Change.all), each(1..=24))
    write_file("in", long_speech)
    scenarios.wait(1s)
    (packing, interruption) = sim.pause_at_file_operation(
      operation,
      1m,
      () => run_command("pack in -o other"),
      _ => write_file("in", change.after),
    )

    if operation == 24 { expect interruption is none }  // So no operation was left out.
    if packing.exit_code == 0 {
      unpacking = run_command("unpack other")
      expect unpacking == CommandResult { stdout: long_speech }
        or unpacking == CommandResult { stdout: change.after }
    } else {
      expect interruption is not none and packing.exit_code == 2
      expect read_file("other") == "Order!\n"
    }
  })
}

fn mode_of(path: Path) -> Int? { file_details.metadata(path, true)?.mode }

const closed_sitting = "Mr. OTTER (Fenby): I beg to move, That the\nHouse do sit in private.\n"

test "a private file's archive is private, and so is what that unpacks to" with scenarios {
  with_tool(() => {
    write_file("closed.txt", closed_sitting)
    file_details.chmod("closed.txt", 0o600)
    expect run_command("pack closed.txt -o closed.hans") == CommandResult {}
    expect mode_of("closed.hans") == 0o600
    expect run_command("unpack closed.hans -o back") == CommandResult {}
    expect mode_of("back") == 0o600
    expect read_file("back") == closed_sitting
  })
}

// Writes what `command` can read to `path`.
fn write_input(command: Str, path: Str, contents: Str) {
  if command == "pack" {
    write_file(path, contents)
  } else {
    expect run_command("pack -o {path}", input: contents) == CommandResult {}
  }
}

// Temporary files are included.
fn has_only_private_files(folder: Path) -> Bool {
  io.list_names(folder).all(name => mode_of("{folder}/{name}") == 0o600)
}

test "at no moment can anyone else read a file that's made from a private one" with scenarios {
  set_time_limit(120s)
  with_tool(() => {
    (command, operation) = (each("pack", "unpack", "salvage"), each(1..=30))
    write_input(command, "closed", closed_sitting)
    file_details.chmod("closed", 0o640)
    io.make_folders("made")
    (run, was_private) = sim.pause_at_file_operation(
      operation,
      1m,
      () => run_command("{command} closed -o made/new"),
      _ => has_only_private_files("made") catch _ { false },
    )

    if operation == 30 { expect was_private is none }  // So no operation was left out.
    stderr = if command == "salvage" { "intact: 68 bytes\n" } else { "" }
    expect run == CommandResult { stderr } and was_private != false and mode_of("made/new") == 0o600
  })
}

test "whenever a private file takes the input's name, it's kept private or not read"
    with scenarios {
  set_time_limit(120s)
  with_tool(() => {
    operation = each(1..=30)
    write_file("closed", closed_sitting)
    file_details.chmod("closed", 0o600)
    (packing, renamed) = sim.pause_at_file_operation(
      operation,
      1m,
      () => run_command("pack in -o new"),
      _ => io.rename("closed", "in") catch _ { panic("the rename failed") },
    )

    if operation == 30 { expect renamed is none }  // So no operation was left out.
    expect packing == CommandResult {}
    packed = run_command("unpack new").stdout
    expect (packed == speech and mode_of("new") == 0o644)
      or (packed == closed_sitting and mode_of("new") == 0o600)
  })
}

test "report on bytes that aren't text, in one block or several" with scenarios {
  with_tool(() => {
    write_file("bytes", [1, 2, 3, 4])
    expect run_command("report bytes").stdout.lines() == [
      "                       bytes  bits a byte  saved",
      "original                   4",
      "plain block sorting       58      116.000   0.0%",
      "with only line breaks     58      116.000   0.0%",
      "with only speakers        58      116.000   0.0%",
      "with only capitals        58      116.000   0.0%",
      "with all three            58      116.000   0.0%",
    ]
    expect run_command("report -b 4", input: [1, 2, 3, 4, 5, 6, 7, 8, 14, 15]).stdout.lines() == [
      "                       bytes  bits a byte  saved",
      "original                  10",
      "plain block sorting      106       84.800   0.0%",
      "with only line breaks    106       84.800   0.0%",
      "with only speakers       106       84.800   0.0%",
      "with only capitals       106       84.800   0.0%",
      "with all three           106       84.800   0.0%",
    ]
  })
}

test "packing a folder writes nothing" with scenarios {
  with_tool(() => {
    write_file("closed.txt", closed_sitting)
    write_file("d/a.txt", closed_sitting)
    expect run_command("pack d") == failure(2, "\"d\": it's a folder")
    expect run_command("pack closed.txt -o closed.hans") == CommandResult {}
    expect run_command("pack d -o closed.hans") == failure(2, "\"d\": it's a folder")
    expect run_command("unpack closed.hans") == CommandResult { stdout: closed_sitting }
  })
}

test "whatever fails, salvaging leaves the old file or the whole new one" with scenarios {
  with_tool(() => {
    write_file("a.hans", four_sittings())
    check_all_or_nothing("salvage a.hans -o other")
  })
}

test "whatever fails, getting a day leaves the old file or the whole day" with scenarios {
  with_tool(() => {
    write_file("a.hans", four_sittings())
    check_all_or_nothing("unpack a.hans --day '15 May 1902' -o other")
  })
}
