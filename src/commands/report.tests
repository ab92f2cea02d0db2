// `report`.
import server/scenarios { CommandResult, run_command, write_file }
import ../main { contents_of, speech, with_tool }

test "report gives the size of the archive that pack makes" with scenarios {
  with_tool(() => {
    write_file("file", each(speech, ""))
    expect run_command("pack file -o packed -b 300") == CommandResult {}
    rows =
      run_command("report file -b 300").stdout.lines().map(row => row.words().map(word => "{word}"))
    expect rows[rows.size - 1].last_items(3)[0] == "{contents_of("packed").size}"
  })
}

test "report on bytes that aren't text, in one block or several" with scenarios {
  with_tool(() => {
    write_file("bytes", [1, 2, 3, 4])
    expect run_command("report bytes").stdout.lines() == [
      "                       bytes  bits a byte  saved",
      "original                   4",
      "plain block sorting       58      116.000   0.0%",
      "with only line breaks     58      116.000   0.0%",
      "with only speakers        58      116.000   0.0%",
      "with only capitals        58      116.000   0.0%",
      "with all three            58      116.000   0.0%",
    ]
    expect run_command("report -b 4", input: [1, 2, 3, 4, 5, 6, 7, 8, 14, 15]).stdout.lines() == [
      "                       bytes  bits a byte  saved",
      "original                  10",
      "plain block sorting      106       84.800   0.0%",
      "with only line breaks    106       84.800   0.0%",
      "with only speakers       106       84.800   0.0%",
      "with only capitals       106       84.800   0.0%",
      "with all three           106       84.800   0.0%",
    ]
  })
}
