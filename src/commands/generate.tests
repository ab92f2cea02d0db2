// `generate`.
import server/scenarios { CommandResult, run_command }
import ../main { failure, with_tool }
import ../samples

test "the smallest transcript is one sitting, which adjourns at once" with scenarios {
  with_tool(() => {
    stdout = "        PARLIAMENT OF MARROWLAND\n\n         Tuesday 1 January 1901\n\n"
      + "Adjourned at 26 minutes past 4 o'clock.\n\n"
    expect run_command("generate -s 1 --seed 7 --width 40") == CommandResult { stdout }
  })
}

test "generate writes the transcript that its options describe" with scenarios {
  with_tool(() => {
    expect run_command("generate -s 2K --seed 7 -w 50").stdout == samples.made_up(2048, 7, 50)
    expect run_command("generate -s 0") == CommandResult {}
    expect run_command("generate -s lots") == failure(2, "--size has to be a size, such as 100M")
  })
}
