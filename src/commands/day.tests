// `unpack --day`.
import random
import server/scenarios { CommandResult, read_file, run_command, write_file }
import ../main { failure, speech, with_tool }
import ../plain_day
import ../samples { archive_of, four_sittings, sittings }

const heading = "   PARLIAMENT OF MARROWLAND\n\n"
const third_of_may = "  Monday 03 May 1926 \r\nPrayers.\r\n\r\n" + heading

const seventh_of_may = "     Friday 7 May 1926\n\nMr. OTTER (Fenby): We meet again on\n"
  + "Monday 10 May 1926, if spared.\n\n{heading}"
  + "    Friday 07 May 1926\n\nThe House sat again.\n\n{heading}"

const seventeenth_of_may =
  "Monday 17 May 1926\nAyes 44, Noes 37.\nTuesday  18 May 1926\nWednesday 19 May 1926"

const may_1926 = heading
  + third_of_may
  + seventh_of_may
  + "Tuesday 4 May 1926\nLate papers.\nFriday 7 May 1926\nErrata.\n"
  + seventeenth_of_may

const no_sitting = "the archive has no sitting on that day"

fn with_may(scene: fn()) {
  with_tool(() => {
    expect run_command("pack -b 16 -o may.hans", input: may_1926) == CommandResult {}
    scene()
  })
}

test "unpack --day writes just that day" with scenarios {
  with_may(() => {
    for (date, stdout) in [
      ("7 May 1926", seventh_of_may[..]),
      ("3 May 1926", third_of_may[..]),
      ("17 May 1926", seventeenth_of_may[..]),
    ] {
      expect run_command("unpack may.hans --day '{date}'") == CommandResult { stdout }
      expect run_command("unpack may.hans --day '{date}' -o other") == CommandResult {}
      expect read_file("other") == stdout
    }
  })
}

test "a day whose date line spans blocks, from standard input" with scenarios {
  with_tool(() => {
    seventh = "Friday 7 May 1926\nNo. 873262.\nBill 997169, Monday 10 May 1926\n"
    input = archive_of("Ayes 76, Noes 31.\nNo. 295.\n  Monday 3 May 1926 \n" + seventh, 39)
    expect run_command("unpack --day '3 May 1926'", input: input)
      == CommandResult { stdout: "  Monday 3 May 1926 \n" }
    expect run_command("unpack --day '07 May 1926'", input: input)
      == CommandResult { stdout: seventh }
  })
}

test "--day and check --all see the same date lines, among spaces that fill many blocks"
    with scenarios {
  with_tool(() => {
    gap = " ".repeat(40)
    seventh = "{gap}Wednesday 07 September 1927{gap}\r\nPrayers.\r\n"
      + "Friday  9 September 1927\r\n{gap}\r\n"
    later = "{gap}Monday 12 September 1927 \nAyes 44, Noes 37.\n"
      + "Tuesday 13 September 1927{gap}x\nWednesday 14 September 1927"
    write_file("sept.txt", "Order!\n" + seventh + later)
    expect run_command("pack sept.txt -b 5 -o sept.hans") == CommandResult {}
    expect run_command("check --all sept.hans")
      == CommandResult { stdout: "intact: 372 bytes, 07 September 1927 to 12 September 1927\nok\n" }
    expect run_command("unpack sept.hans --day '7 September 1927'")
      == CommandResult { stdout: seventh }
  })
}

test "with no sitting on that day, nothing is written" with scenarios {
  with_may(() => {
    for date in ["10 May 1926", "18 May 1926", "19 May 1926", "99 February 0000"] {
      for out in ["", " -o in", " -o new"] {
        expect run_command("unpack may.hans --day '{date}'{out}") == failure(4, no_sitting)
      }
    }

    expect read_file("in") == speech and read_file("new") is none
    expect run_command("unpack --day '7 May 1926'", input: archive_of("", 39))
      == failure(4, no_sitting)
  })
}

test "--day takes only a date, and only unpack takes it" with scenarios {
  with_may(() => {
    for date in ["Friday 7 May 1926", "7 may 1926", " 7 May 1926", "-7 May 1926", ""] {
      expect run_command("unpack may.hans --day '{date}' -o in")
        == failure(2, "--day has to be a date, such as 7 May 1926")
    }

    for command in ["generate", "pack in", "salvage may.hans", "check may.hans", "report in"] {
      run = run_command("{command} --day '7 May 1926'")
      expect run.exit_code == 2 and run.stdout == "" and run.stderr.contains("--day")
    }

    expect read_file("in") == speech
  })
}

test "damage before, in or after the day is refused, as plain unpack refuses it" with scenarios {
  with_tool(() => {
    good = four_sittings()
    at = each(0, 50, 110, 170, 230, good.size - 1)
    write_file("a.hans", each(samples.flipped(good, at), good[..at].list(), concat([good, "x"])))
    refusal = run_command("unpack a.hans -o in")
    expect refusal.exit_code == 1
    for date in ["15 May 1902", "7 May 1926"] {
      expect run_command("unpack a.hans --day '{date}' -o in") == refusal
    }

    expect read_file("in") == speech
    printing = run_command("unpack a.hans --day '15 May 1902'")
    expect printing.exit_code == 1 and sittings[1].starts_with(printing.stdout)
  })
}

test "a whole day isn't saved if the archive's last block is damaged" with scenarios {
  with_tool(() => {
    write_file("a.hans", four_sittings().replace("Monday", "M#nday"))
    write_file("day.txt", "old\n")
    expect run_command("unpack a.hans --day '30 May 1901' -o day.txt")
      == failure(1, "a block is damaged (at byte 193)")
    expect read_file("day.txt") == "old\n"
  })
}

test "at any block size, a day is what the plain version gives" (seed: u32) with scenarios {
  set_time_limit(120s)
  with_tool(() => {
    var rng = random.new(seed)
    text = plain_day.ragged_text(edit rng)
    write_file("a.hans", archive_of(text, rng.between(5, 150)))
    for date in plain_day.dates {
      expected = match plain_day.day_in(text, date) {
        some(day) => CommandResult { stdout: day.utf8_lossy() }
        none => failure(4, no_sitting)
      }

      expect run_command("-j {rng.between(1, 3)} unpack a.hans --day '{date}'") == expected
    }
  })
}
