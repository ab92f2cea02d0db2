// `salvage` and `check --all`.
import crc { crc32 }
import random
import server/scenarios { CommandResult, read_file, run_command, write_file }
import ../block
import ../container
import ../harms { harmed, random_harm }
import ../main { contents_of, failure, speech, with_tool }
import ../modelling
import ../plain_salvage
import ../samples { archive_of, four_sittings, sittings }

const mark = "\n[text may be missing here]\n"

fn second_damaged() -> List<u8> { four_sittings().replace("Thursday 15", "Thursd#y 15") }

const second_damaged_report = """
  intact: 39 bytes, 30 May 1901 to 30 May 1901
  damaged: 60 bytes at byte 73
  intact: 78 bytes, 27 March 1903 to 18 April 1904

  """

const questions = [
  "Thursday 30 May 1901\nQuestion 2649231.\n",
  "Thursday 15 May 1902\nQuestion 2036716.\n",
  "Friday 27 March 1903\nQuestion 3059531.\n",
  "Monday 18 April 1904\nQuestion 9252428.\n",
  "Tuesday 14 June 1910\nQuestion 4807114.\n",
]

// After four zeros, this makes a header that continues a check of 2.
const continues_2: u32 = 0x6b1b_6e36

// In blocks of 95 bytes, the inner block's last byte is left for the next outer block. It's a full
// stop, and so is the first byte of that block's header, since the block has 46 bytes.
fn exhibit(number: Int, end_number: Int) -> List<u8> {
  concat([
    "Exhibit {number}:     \n",
    archive_of("Monday 3 May 1926\nStanding Order 48987.", 39),
    "\nEnd of exhibit {end_number}.\n",
  ])
}

fn expect_damage(bytes: [u8], lines: Str) {
  write_file("a.hans", bytes)
  expect run_command("check --all a.hans") == CommandResult { exit_code: 1, stdout: lines }
}

test "check --all reports each piece and break, where plain check stops" with scenarios {
  with_tool(() => {
    good = four_sittings()
    expect_damage(second_damaged(), second_damaged_report)
    expect run_command("check a.hans") == failure(1, "a block is damaged (at byte 73)")

    // A block's size is wrong, and the end marker is missing.
    expect_damage(
      concat([good[..73], [40], good[74..253]]),
      second_damaged_report + "damaged: 0 bytes at byte 253\n",
    )

    lines = """
      intact: 39 bytes, 30 May 1901 to 30 May 1901
      damaged: 0 bytes at byte 73
      intact: 39 bytes, 27 March 1903 to 27 March 1903
      damaged: 5 bytes at byte 133
      intact: 39 bytes, 18 April 1904 to 18 April 1904
      damaged: 4 bytes at byte 218

      """
    expect_damage(concat([good[..73], good[133..193], "junk!", good[193..], "tail"]), lines)
    expect_damage("", "damaged: 0 bytes at byte 0\n")
  })
}

test "check --all adds ok for a sound archive, whose lines may span its blocks" with scenarios {
  with_tool(() => {
    text = "Ayes 76, Noes 31.\nNo. 295.\n  Monday 3 May 1926 \nFriday 7 May 1926\nNo. 873262.\n"
      + "Bill 997169, Monday 10 May 1926\n"
    expect run_command("check --all", input: archive_of(text, 39))
      == CommandResult { stdout: "intact: 110 bytes, 3 May 1926 to 7 May 1926\nok\n" }
    expect run_command("check --all", input: archive_of("x", 39))
      == CommandResult { stdout: "intact: 1 bytes\nok\n" }
    expect run_command("check --all", input: archive_of("", 39)) == CommandResult { stdout: "ok\n" }
  })
}

test "salvage writes the intact blocks, and saves them though it exits with 3" with scenarios {
  with_tool(() => {
    write_file("a.hans", second_damaged())
    (text, stderr) = (sittings[0] + sittings[2] + sittings[3], second_damaged_report)
    expect run_command("salvage a.hans") == CommandResult { exit_code: 3, stdout: text, stderr }
    expect run_command("salvage a.hans -o other") == CommandResult { exit_code: 3, stderr }
    expect read_file("other") == text
  })
}

test "salvage marks the breaks at both ends" with scenarios {
  with_tool(() => {
    stderr = """
      damaged: 8 bytes at byte 0
      intact: 117 bytes, 30 May 1901 to 27 March 1903
      damaged: 32 bytes at byte 188

      """
    expect run_command("salvage --mark", input: four_sittings()[5..225])
      == CommandResult { exit_code: 3, stdout: mark + sittings[..3].join("") + mark, stderr }
  })
}

test "blocks that overlap by a lost byte have a break of 0 bytes between them" with scenarios {
  with_tool(() => {
    // The first block ends with a newline, whose code is the second block's size.
    (first, second) = ("Thursday 30 May 1901\nQuestion 1002252.\n", "No. 77776\n")
    stderr = """
      intact: 39 bytes, 30 May 1901 to 30 May 1901
      damaged: 0 bytes at byte 72
      intact: 10 bytes

      """
    expect run_command(
      "salvage --mark",
      input: harmed(archive_of(first + second, 39), :lose(72, 73)),
    ) == CommandResult { exit_code: 3, stdout: first + mark + second, stderr }
  })
}

test "salvage won't save over its own archive" with scenarios {
  with_tool(() => {
    write_file("a.hans", four_sittings())
    expect run_command("salvage a.hans -o ./a.hans")
      == failure(2, "the output would overwrite the input")
    expect contents_of("a.hans") == four_sittings()
  })
}

test "with no intact block, salvage writes nothing, not even an inner archive's" with scenarios {
  with_tool(() => {
    exhibit = concat(["Exhibit 412909817:\n", archive_of("Order 790339.\n", 39)])
    write_file("a.hans", archive_of(exhibit, 95).replace("Exhibit", "E#hibit"))
    for out in ["", " -o in", " -o new"] {
      expect run_command("salvage --mark a.hans{out}")
        == CommandResult { exit_code: 1, stderr: "damaged: 128 bytes at byte 13\n" }
    }

    expect read_file("in") == speech and read_file("new") is none
  })
}

test "a block between two tables of numbers is kept, though they look like headers" with scenarios {
  with_tool(() => {
    var parts = samples.archive_parts(questions.join(""), 39)
    parts[2] = samples.numbers([0, 0, 7, 0, 0, 100, 0, 0, 2, 0, 0, 0, 3, 0, 0])
    parts[4] = samples.numbers([0, 0, 0, 0, 0, 0, 0, 0, continues_2, 0, 9, 0, 0, 0, 0])
    stderr = """
      intact: 39 bytes, 30 May 1901 to 30 May 1901
      damaged: 60 bytes at byte 73
      intact: 39 bytes, 27 March 1903 to 27 March 1903
      damaged: 60 bytes at byte 193
      intact: 39 bytes, 14 June 1910 to 14 June 1910

      """
    expect_damage(parts.flatten(), stderr)
    stdout = questions[0] + mark + questions[2] + mark + questions[4]
    expect run_command("salvage --mark a.hans") == CommandResult { exit_code: 3, stdout, stderr }
  })
}

test "a whole archive between two such tables is kept" with scenarios {
  with_tool(() => {
    input = concat([
      samples.numbers([0, 333, 333, 0, 0, 2]),
      archive_of(questions.join(""), 39),
      samples.numbers([0, 0, 0, 0, continues_2, 0, 0]),
    ])

    stderr = """
      damaged: 37 bytes at byte 0
      intact: 195 bytes, 30 May 1901 to 14 June 1910
      damaged: 28 bytes at byte 357

      """
    expect run_command("salvage", input: input)
      == CommandResult { exit_code: 3, stdout: questions.join(""), stderr }
  })
}

test "a changed byte doesn't bring out an inner block that ends in the next header" with scenarios {
  with_tool(() => {
    contents = exhibit(26629752, 4968675)
    stderr = "damaged: 116 bytes at byte 13\nintact: 46 bytes\n"
    expect_damage(samples.stored_archive(contents, 95).replace("Exhibit", "E#hibit"), stderr)
    expect run_command("salvage a.hans")
      == CommandResult { exit_code: 3, stdout: contents[95..].utf8_lossy(), stderr }
  })
}

test "an inner block stays hidden if the block before its own is damaged too" with scenarios {
  with_tool(() => {
    schedule = "Schedule 512762815".pad_end(94, '-') + "\n"
    input = samples.stored_archive(concat([schedule, exhibit(19438430, 2303451)]), 95)
      .replace("Schedule", "S#hedule")
      .replace("Exhibit", "E#hibit")
    expect run_command("check --all", input: input)
      == CommandResult { exit_code: 1, stdout: "damaged: 232 bytes at byte 13\nintact: 46 bytes\n" }
  })
}

test "salvage exits with 0 for a sound archive, even an empty one" with scenarios {
  with_tool(() => {
    (text, stderr) = each(("Order!\n", "intact: 7 bytes\n"), ("", ""))
    expect run_command("salvage --mark -o in", input: archive_of(text, 4))
      == CommandResult { stderr }
    expect read_file("in") == text
  })
}

test "a valid header of an unknown version is refused, whatever comes after it" with scenarios {
  with_tool(() => {
    header = concat(["HNSD", [2, each(u8(39), u8(68)), 0, 0, 0]])
    write_file("a.hans", concat([header, crc32(0, header).le_bytes(), four_sittings()[13..]]))
    for command in ["salvage", "salvage -o in", "check --all", "check"] {
      expect run_command("{command} a.hans")
        == failure(1, "the archive is in a format that this version doesn't know (at byte 0)")
    }

    expect read_file("in") == speech
  })
}

test "blocks that are larger than a forged header allows are intact, but not sound" with scenarios {
  with_tool(() => {
    var (bytes, chain) = container.write_archive_header(6)
    packed = block.pack("Order!\n", modelling.all_models)
    bytes += chain.write_header(packed.header) + packed.payload
    bytes += chain.write_header(container.end_marker)
    expect_damage(bytes, "intact: 7 bytes\n")
    expect run_command("check a.hans").exit_code == 1
    expect run_command("salvage --mark a.hans")
      == CommandResult { exit_code: 3, stdout: "Order!\n", stderr: "intact: 7 bytes\n" }
  })
}

test "after any mishaps, salvage and check --all agree with the plain version" (seed: u32)
    with scenarios {
  set_time_limit(120s)
  with_tool(() => {
    var rng = random.new(seed)
    scraps = [sittings.join("").bytes.list(), speech.bytes.list(), archive_of(sittings[0], 25)]
    contents = List.filled_by(rng.below(5), _ => scraps[rng.below(scraps.size)].list()).flatten()
    parts = samples.archive_parts(contents, rng.between(10, 300))
    seams = List.filled_by(parts.size + 1, count => parts[..count].sum(part => part.size))
    var bytes = parts.flatten()
    for _ in 0..4 {
      write_file("a.hans", bytes)
      write_file("out", "old")
      plain = plain_salvage.salvage(bytes)
      checked = run_command("check a.hans")
      expect run_command("check --all a.hans")
        == CommandResult { exit_code: checked.exit_code, stdout: plain.report + checked.stdout }

      exit_code = if checked.exit_code == 0 { 0 } else if plain.text.is_empty() { 1 } else { 3 }
      expect run_command("-j {rng.between(1, 3)} salvage --mark a.hans -o out")
        == CommandResult { exit_code, stderr: plain.report }
      expect contents_of("out") == if exit_code == 1 { "old".bytes.list() } else { plain.text }
      bytes = harmed(bytes, random_harm(bytes.size, seams, edit rng))
    }
  })
}
