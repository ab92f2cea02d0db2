// These tests run the real main on a simulated machine.
import crc { crc32 }
import file_details
import io
import random
import server/scenarios {
  CommandResult, check_all_or_nothing, check_concurrent, main_host, read_file, read_file_bytes,
  run_command, write_file,
}
import sim
import ./modelling
import ./plain_salvage
import ./samples { archive_of, four_sittings, sittings }

pub const speech = "Mr. OTTER (Fenby): I beg to move, That the\nBill be now read.\n\n".repeat(8)

pub fn with_tool(scene: fn()) {
  scenarios.run(main, autostart: false, files: [("in", speech), ("other", "Order!\n")], scene)
}

fn contents_of(path: Str) -> List<u8> { read_file_bytes(path) else panic("{path} is missing") }

pub fn failure(exit_code: Int, message: Str) -> CommandResult {
  CommandResult { exit_code, stderr: "hansard: {message}\n" }
}

type SmallBlock = Int where 16 <= it <= 300

test "any file comes back, at any block size" (contents: List<u8>, size: SmallBlock)
    with scenarios {
  with_tool(() => {
    write_file("file", contents)
    expect run_command("pack file -o packed -b {size}") == CommandResult {}
    expect run_command("check packed") == CommandResult { stdout: "ok\n" }
    expect run_command("unpack packed -o back") == CommandResult {}
    expect contents_of("back") == contents
  })
}

test "standard input and output work as files do" with scenarios {
  with_tool(() => {
    expect run_command("pack -o packed -b 200", input: speech) == CommandResult {}
    expect run_command("unpack -", input: contents_of("packed")) == CommandResult { stdout: speech }
  })
}

const golden_text: [u8] = embed "../test/golden/version1.txt"
const golden_archive: [u8] = embed "../test/golden/version1.hans"

// Packing and unpacking share their models, so a change to one would still pass every round trip,
// while making old archives unreadable. Such a change needs a new version in container.stet.
test "an archive that was made by version 1 still unpacks" with scenarios {
  with_tool(() => {
    expect run_command("unpack -o back", input: golden_archive) == CommandResult {}
    expect contents_of("back") == golden_text
  })
}

test "the archive is the same on any number of threads" with scenarios {
  with_tool(() => {
    expect run_command("-j 1 pack in -o one -b 100") == CommandResult {}
    expect run_command("-j 3 pack in -o three -b 100") == CommandResult {}
    expect contents_of("one") == contents_of("three")
  })
}

test "the archive is the same without the check" with scenarios {
  with_tool(() => {
    expect run_command("pack in -o checked") == CommandResult {}
    expect run_command("pack in -o unchecked --no-check") == CommandResult {}
    expect contents_of("checked") == contents_of("unchecked")
  })
}

test "each kind of damage is named, and leaves the output alone" with scenarios {
  with_tool(() => {
    expect run_command("pack other -o packed") == CommandResult {}
    good = contents_of("packed")
    cases: List<(List<u8>, Text)> = [
      (speech.bytes.list(), "this isn't a hansard archive (at byte 0)"),
      (good[..36].list(), "the archive is truncated (at byte 13)"),
      (good[..41].list(), "the archive is truncated (at byte 41)"),
      (concat([good[..13], good[41..]]), "a header is damaged or out of place (at byte 13)"),
      (concat([good[..35], "x", good[36..]]), "a block is damaged (at byte 13)"),
      (concat([good, "x"]), "there's more data after the end of the archive (at byte 61)"),
    ]

    for (bytes, message) in cases {
      write_file("bad", bytes)
      expect run_command("check bad") == failure(1, message)
      expect run_command("unpack bad -o in") == failure(1, message)
      expect read_file("in") == speech
    }
  })
}

test "an archive with any byte changed, or cut anywhere, is refused" with scenarios {
  set_time_limit(120s)
  with_tool(() => {
    expect run_command("pack in -o packed -b 490") == CommandResult {}
    good = contents_of("packed")
    for at in 0..good.size {
      expect run_command("check", input: good[..at]).exit_code == 1
      changed = concat([good[..at], [good[at] ^ (u8(1) << (at % 8))], good[at + 1..]])
      expect run_command("check", input: changed).exit_code == 1
    }
  })
}

test "generate writes the transcript that its options describe" with scenarios {
  with_tool(() => {
    expect run_command("generate -s 2K --seed 7 -w 50").stdout == samples.made_up(2048, 7, 50)
    expect run_command("generate -s 0") == CommandResult {}
    expect run_command("generate -s lots") == failure(2, "--size has to be a size, such as 100M")
  })
}

test "report gives the size of the archive that pack makes" with scenarios {
  with_tool(() => {
    write_file("file", each(speech, ""))
    expect run_command("pack file -o packed -b 300") == CommandResult {}
    rows =
      run_command("report file -b 300").stdout.lines().map(row => row.words().map(word => "{word}"))
    expect rows[rows.size - 1].last_items(3)[0] == "{contents_of("packed").size}"
  })
}

test "mistakes on the command line" with scenarios {
  with_tool(() => {
    expect run_command("pack x -o y") == failure(2, "\"x\": no such file or folder")
    expect read_file("y") is none
    expect run_command("pack in -o ./in") == failure(2, "the output would overwrite the input")
    for size in ["0", "17M", "big"] {
      expect run_command("pack in -b {size}")
        == failure(2, "--block-size has to be a size from 1 to 16M")
    }

    expect run_command("-j 0 pack in").exit_code == 2
    expect run_command("--help").stdout.contains("usage")
  })
}

test "whatever fails, packing leaves the old file or the whole archive" with scenarios {
  with_tool(() => check_all_or_nothing("pack in -o other -b 300"))
}

test "whatever fails, unpacking leaves the old file or the whole new one" with scenarios {
  with_tool(() => {
    expect run_command("pack in -o packed -b 300") == CommandResult {}
    check_all_or_nothing("unpack packed -o other")
  })
}

test "two runs that write one file act as if one ran after the other" with scenarios {
  with_tool(() => check_concurrent("pack in -o packed", "pack other -o packed"))
}

// This takes more than one read.
const long_speech = speech.repeat(30)

table Change | after: Text {
  rewritten  | long_speech.upper_ascii()
  longer     | long_speech.upper_ascii() + speech
  added_to   | long_speech + speech
  shorter    | long_speech.upper_ascii()[speech.size..]
  emptied    | ""
}

test "however and whenever a file changes, its archive holds one whole version" with scenarios {
  set_time_limit(120s)
  with_tool(() => {
    (change, operation) = (each(Change.all), each(1..=24))
    write_file("in", long_speech)
    scenarios.wait(1s)
    (packing, interruption) = sim.pause_at_file_operation(
      operation,
      1m,
      () => run_command("pack in -o other"),
      _ => write_file("in", change.after),
    )

    if operation == 24 { expect interruption is none }  // So no operation was left out.
    if packing.exit_code == 0 {
      unpacking = run_command("unpack other")
      expect unpacking == CommandResult { stdout: long_speech }
        or unpacking == CommandResult { stdout: change.after }
    } else {
      expect interruption is not none and packing.exit_code == 2
      expect read_file("other") == "Order!\n"
    }
  })
}

fn mode_of(path: Path) -> Int? { file_details.metadata(path, true)?.mode }

const closed_sitting = "Mr. OTTER (Fenby): I beg to move, That the\nHouse do sit in private.\n"

test "a private file's archive is private, and so is what that unpacks to" with scenarios {
  with_tool(() => {
    write_file("closed.txt", closed_sitting)
    file_details.chmod("closed.txt", 0o600)
    expect run_command("pack closed.txt -o closed.hans") == CommandResult {}
    expect mode_of("closed.hans") == 0o600
    expect run_command("unpack closed.hans -o back") == CommandResult {}
    expect mode_of("back") == 0o600
    expect read_file("back") == closed_sitting
  })
}

// Writes what `command` can read to `path`.
fn write_input(command: Str, path: Str, contents: Str) {
  if command == "pack" {
    write_file(path, contents)
  } else {
    expect run_command("pack -o {path}", input: contents) == CommandResult {}
  }
}

// Temporary files are included.
fn has_only_private_files(folder: Path) -> Bool {
  io.list_names(folder).all(name => mode_of("{folder}/{name}") == 0o600)
}

test "at no moment can anyone else read a file that's made from a private one" with scenarios {
  set_time_limit(120s)
  with_tool(() => {
    (command, operation) = (each("pack", "unpack", "salvage"), each(1..=30))
    write_input(command, "closed", closed_sitting)
    file_details.chmod("closed", 0o640)
    io.make_folders("made")
    (run, was_private) = sim.pause_at_file_operation(
      operation,
      1m,
      () => run_command("{command} closed -o made/new"),
      _ => has_only_private_files("made") catch _ { false },
    )

    if operation == 30 { expect was_private is none }  // So no operation was left out.
    stderr = if command == "salvage" { "intact: 68 bytes\n" } else { "" }
    expect run == CommandResult { stderr } and was_private != false and mode_of("made/new") == 0o600
  })
}

test "whenever a private file takes the input's name, it's kept private or not read"
    with scenarios {
  set_time_limit(120s)
  with_tool(() => {
    operation = each(1..=30)
    write_file("closed", closed_sitting)
    file_details.chmod("closed", 0o600)
    (packing, renamed) = sim.pause_at_file_operation(
      operation,
      1m,
      () => run_command("pack in -o new"),
      _ => io.rename("closed", "in") catch _ { panic("the rename failed") },
    )

    if operation == 30 { expect renamed is none }  // So no operation was left out.
    expect packing == CommandResult {}
    packed = run_command("unpack new").stdout
    expect (packed == speech and mode_of("new") == 0o644)
      or (packed == closed_sitting and mode_of("new") == 0o600)
  })
}

test "report on bytes that aren't text, in one block or several" with scenarios {
  with_tool(() => {
    write_file("bytes", [1, 2, 3, 4])
    expect run_command("report bytes").stdout.lines() == [
      "                       bytes  bits a byte  saved",
      "original                   4",
      "plain block sorting       58      116.000   0.0%",
      "with only line breaks     58      116.000   0.0%",
      "with only speakers        58      116.000   0.0%",
      "with only capitals        58      116.000   0.0%",
      "with all three            58      116.000   0.0%",
    ]
    expect run_command("report -b 4", input: [1, 2, 3, 4, 5, 6, 7, 8, 14, 15]).stdout.lines() == [
      "                       bytes  bits a byte  saved",
      "original                  10",
      "plain block sorting      106       84.800   0.0%",
      "with only line breaks    106       84.800   0.0%",
      "with only speakers       106       84.800   0.0%",
      "with only capitals       106       84.800   0.0%",
      "with all three           106       84.800   0.0%",
    ]
  })
}

test "packing a folder writes nothing" with scenarios {
  with_tool(() => {
    write_file("closed.txt", closed_sitting)
    write_file("d/a.txt", closed_sitting)
    expect run_command("pack d") == failure(2, "\"d\": it's a folder")
    expect run_command("pack closed.txt -o closed.hans") == CommandResult {}
    expect run_command("pack d -o closed.hans") == failure(2, "\"d\": it's a folder")
    expect run_command("unpack closed.hans") == CommandResult { stdout: closed_sitting }
  })
}

fn second_damaged() -> List<u8> { four_sittings().replace("Thursday 15", "Thursd#y 15") }

const second_damaged_report = """
  intact: 39 bytes, 30 May 1901 to 30 May 1901
  damaged: 60 bytes at byte 73
  intact: 78 bytes, 27 March 1903 to 18 April 1904

  """

fn expect_damage(bytes: [u8], lines: Str) {
  write_file("a.hans", bytes)
  expect run_command("check --all a.hans") == CommandResult { exit_code: 1, stdout: lines }
}

test "check --all reports each piece and break, where plain check stops" with scenarios {
  with_tool(() => {
    good = four_sittings()
    expect_damage(second_damaged(), second_damaged_report)
    expect run_command("check a.hans") == failure(1, "a block is damaged (at byte 73)")

    // A block's size is wrong, and the end marker is missing.
    expect_damage(
      concat([good[..73], [40], good[74..253]]),
      second_damaged_report + "damaged: 0 bytes at byte 253\n",
    )

    lines = """
      intact: 39 bytes, 30 May 1901 to 30 May 1901
      damaged: 0 bytes at byte 73
      intact: 39 bytes, 27 March 1903 to 27 March 1903
      damaged: 5 bytes at byte 133
      intact: 39 bytes, 18 April 1904 to 18 April 1904
      damaged: 4 bytes at byte 218

      """
    expect_damage(concat([good[..73], good[133..193], "junk!", good[193..], "tail"]), lines)
    expect_damage("", "damaged: 0 bytes at byte 0\n")
  })
}

test "check --all adds ok for a sound archive, whose lines may span its blocks" with scenarios {
  with_tool(() => {
    text = "Ayes 76, Noes 31.\nNo. 295.\n  Monday 3 May 1926 \nFriday 7 May 1926\nNo. 873262.\n"
      + "Bill 997169, Monday 10 May 1926\n"
    expect run_command("check --all", input: archive_of(text, 39))
      == CommandResult { stdout: "intact: 110 bytes, 3 May 1926 to 7 May 1926\nok\n" }
    expect run_command("check --all", input: archive_of("x", 39))
      == CommandResult { stdout: "intact: 1 bytes\nok\n" }
    expect run_command("check --all", input: archive_of("", 39)) == CommandResult { stdout: "ok\n" }
  })
}

const mark = "\n[text may be missing here]\n"

test "salvage writes the intact blocks, and saves them though it exits with 3" with scenarios {
  with_tool(() => {
    write_file("a.hans", second_damaged())
    (text, stderr) = (sittings[0] + sittings[2] + sittings[3], second_damaged_report)
    expect run_command("salvage a.hans") == CommandResult { exit_code: 3, stdout: text, stderr }
    expect run_command("salvage a.hans -o other") == CommandResult { exit_code: 3, stderr }
    expect read_file("other") == text
  })
}

test "salvage marks the breaks at both ends" with scenarios {
  with_tool(() => {
    stderr = """
      damaged: 8 bytes at byte 0
      intact: 117 bytes, 30 May 1901 to 27 March 1903
      damaged: 32 bytes at byte 188

      """
    expect run_command("salvage --mark", input: four_sittings()[5..225])
      == CommandResult { exit_code: 3, stdout: mark + sittings[..3].join("") + mark, stderr }
  })
}

test "with no intact block, salvage writes nothing, not even an inner archive's" with scenarios {
  with_tool(() => {
    exhibit = concat(["Exhibit 412909817:\n", archive_of("Order 790339.\n", 39)])
    write_file("a.hans", archive_of(exhibit, 95).replace("Exhibit", "E#hibit"))
    for out in ["", " -o in", " -o new"] {
      expect run_command("salvage --mark a.hans{out}")
        == CommandResult { exit_code: 1, stderr: "damaged: 128 bytes at byte 13\n" }
    }

    expect read_file("in") == speech and read_file("new") is none
  })
}

const questions = [
  "Thursday 30 May 1901\nQuestion 2649231.\n",
  "Thursday 15 May 1902\nQuestion 2036716.\n",
  "Friday 27 March 1903\nQuestion 3059531.\n",
  "Monday 18 April 1904\nQuestion 9252428.\n",
  "Tuesday 14 June 1910\nQuestion 4807114.\n",
]

// After four zeros, this makes a header that continues a check of 2.
const continues_2: u32 = 0x6b1b_6e36

test "a block between two tables of numbers is kept, though they look like headers" with scenarios {
  with_tool(() => {
    var parts = samples.archive_parts(questions.join(""), 39)
    parts[2] = samples.numbers([0, 0, 7, 0, 0, 100, 0, 0, 2, 0, 0, 0, 3, 0, 0])
    parts[4] = samples.numbers([0, 0, 0, 0, 0, 0, 0, 0, continues_2, 0, 9, 0, 0, 0, 0])
    stderr = """
      intact: 39 bytes, 30 May 1901 to 30 May 1901
      damaged: 60 bytes at byte 73
      intact: 39 bytes, 27 March 1903 to 27 March 1903
      damaged: 60 bytes at byte 193
      intact: 39 bytes, 14 June 1910 to 14 June 1910

      """
    expect_damage(parts.flatten(), stderr)
    stdout = questions[0] + mark + questions[2] + mark + questions[4]
    expect run_command("salvage --mark a.hans") == CommandResult { exit_code: 3, stdout, stderr }
  })
}

test "a whole archive between two such tables is kept" with scenarios {
  with_tool(() => {
    input = concat([
      samples.numbers([0, 333, 333, 0, 0, 2]),
      archive_of(questions.join(""), 39),
      samples.numbers([0, 0, 0, 0, continues_2, 0, 0]),
    ])

    stderr = """
      damaged: 37 bytes at byte 0
      intact: 195 bytes, 30 May 1901 to 14 June 1910
      damaged: 28 bytes at byte 357

      """
    expect run_command("salvage", input: input)
      == CommandResult { exit_code: 3, stdout: questions.join(""), stderr }
  })
}

// In blocks of 95 bytes, the inner block's last byte is left for the next outer block. It's a full
// stop, and so is the first byte of that block's header, since the block has 46 bytes.
fn exhibit(number: Int, end_number: Int) -> List<u8> {
  concat([
    "Exhibit {number}:     \n",
    archive_of("Monday 3 May 1926\nStanding Order 48987.", 39),
    "\nEnd of exhibit {end_number}.\n",
  ])
}

test "a changed byte doesn't bring out an inner block that ends in the next header" with scenarios {
  with_tool(() => {
    contents = exhibit(26629752, 4968675)
    stderr = "damaged: 116 bytes at byte 13\nintact: 46 bytes\n"
    expect_damage(samples.stored_archive(contents, 95).replace("Exhibit", "E#hibit"), stderr)
    expect run_command("salvage a.hans")
      == CommandResult { exit_code: 3, stdout: contents[95..].utf8_lossy(), stderr }
  })
}

test "an inner block stays hidden if the block before its own is damaged too" with scenarios {
  with_tool(() => {
    schedule = "Schedule 512762815".pad_end(94, '-') + "\n"
    input = samples.stored_archive(concat([schedule, exhibit(19438430, 2303451)]), 95)
      .replace("Schedule", "S#hedule")
      .replace("Exhibit", "E#hibit")
    expect run_command("check --all", input: input)
      == CommandResult { exit_code: 1, stdout: "damaged: 232 bytes at byte 13\nintact: 46 bytes\n" }
  })
}

test "salvage exits with 0 for a sound archive, even an empty one" with scenarios {
  with_tool(() => {
    (text, stderr) = each(("Order!\n", "intact: 7 bytes\n"), ("", ""))
    expect run_command("salvage --mark -o in", input: archive_of(text, 4))
      == CommandResult { stderr }
    expect read_file("in") == text
  })
}

test "a valid header of an unknown version is refused, whatever comes after it" with scenarios {
  with_tool(() => {
    header = concat(["HNSD", [2, 39, 0, 0, 0]])
    write_file("a.hans", concat([header, crc32(0, header).le_bytes(), four_sittings()[13..]]))
    for command in ["salvage", "salvage -o in", "check --all", "check"] {
      expect run_command("{command} a.hans")
        == failure(1, "the archive is in a format that this version doesn't know (at byte 0)")
    }

    expect read_file("in") == speech
  })
}

test "whatever fails, salvaging leaves the old file or the whole new one" with scenarios {
  with_tool(() => {
    write_file("a.hans", four_sittings())
    check_all_or_nothing("salvage a.hans -o other")
  })
}

test "blocks that are larger than a forged header allows are intact, but not sound" with scenarios {
  with_tool(() => {
    var (bytes, chain) = container.write_archive_header(6)
    packed = block.pack("Order!\n", modelling.all_models)
    bytes += chain.write_header(packed.header) + packed.payload
    bytes += chain.write_header(container.end_marker)
    expect_damage(bytes, "intact: 7 bytes\n")
    expect run_command("check a.hans").exit_code == 1
    expect run_command("salvage --mark a.hans")
      == CommandResult { exit_code: 3, stdout: "Order!\n", stderr: "intact: 7 bytes\n" }
  })
}

type Mishap = flip | zero | lose | insert | repeat | cut

// Half of the mishaps begin or end at one of the `seams`, where the archive's headers were.
fn suffer(bytes: [u8], mishap: Mishap, seams: [Int], edit rng: random.Rng) -> List<u8> {
  spots = List.filled_by(3, _ => {
    if rng.chance(0.5) {
      min(seams[rng.below(seams.size)], bytes.size)
    } else {
      rng.below(bytes.size + 1)
    }
  })

  (from, to, at) = (min(spots[0], spots[1]), max(spots[0], spots[1]), spots[2])
  match mishap {
    :flip => if at < bytes.size { samples.flipped(bytes, at, rng.below(8)) } else { bytes.list() }
    :zero => concat([bytes[..from], List.filled(to - from, u8(0)), bytes[to..]])
    :lose => concat([bytes[..from], bytes[to..]])
    :insert => concat([bytes[..at], rng.bytes(rng.between(1, 30)), bytes[at..]])
    :repeat => concat([bytes[..at], bytes[from..to], bytes[at..]])
    :cut => bytes[..at].list()
  }
}

test "after any mishaps, salvage and check --all agree with the plain version" (seed: u32)
    with scenarios {
  set_time_limit(120s)
  with_tool(() => {
    var rng = random.new(seed)
    scraps = [sittings.join("").bytes.list(), speech.bytes.list(), archive_of(sittings[0], 25)]
    contents = List.filled_by(rng.below(5), _ => scraps[rng.below(scraps.size)].list()).flatten()
    parts = samples.archive_parts(contents, rng.between(10, 300))
    seams = List.filled_by(parts.size + 1, count => parts[..count].sum(part => part.size))
    var bytes = parts.flatten()
    for _ in 0..4 {
      write_file("a.hans", bytes)
      write_file("out", "old")
      plain = plain_salvage.salvage(bytes)
      checked = run_command("check a.hans")
      expect run_command("check --all a.hans")
        == CommandResult { exit_code: checked.exit_code, stdout: plain.report + checked.stdout }

      exit_code = if checked.exit_code == 0 { 0 } else if plain.text.is_empty() { 1 } else { 3 }
      expect run_command("-j {rng.between(1, 3)} salvage --mark a.hans -o out")
        == CommandResult { exit_code, stderr: plain.report }
      expect contents_of("out") == if exit_code == 1 { "old".bytes.list() } else { plain.text }
      bytes = suffer(bytes, Mishap.all[rng.below(Mishap.all.size)], seams, edit rng)
    }
  })
}

test "whatever fails, getting a day leaves the old file or the whole day" with scenarios {
  with_tool(() => {
    write_file("a.hans", four_sittings())
    check_all_or_nothing("unpack a.hans --day '15 May 1902' -o other")
  })
}
