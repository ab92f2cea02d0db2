// What the tests in commands/ share. They run the real main on a simulated machine, and so does the
// test of the command line that's here.
import server/scenarios { CommandResult, read_file, read_file_bytes, run_command }

pub const speech = "Mr. OTTER (Fenby): I beg to move, That the\nBill be now read.\n\n".repeat(8)

pub fn with_tool(scene: fn()) {
  scenarios.run(main, autostart: false, files: [("in", speech), ("other", "Order!\n")], scene)
}

pub fn contents_of(path: Str) -> List<u8> { read_file_bytes(path) else panic("{path} is missing") }

pub fn failure(exit_code: Int, message: Str) -> CommandResult {
  CommandResult { exit_code, stderr: "hansard: {message}\n" }
}

test "mistakes on the command line" with scenarios {
  with_tool(() => {
    expect run_command("pack x -o y") == failure(2, "\"x\": no such file or folder")
    expect read_file("y") is none
    expect run_command("pack in -o ./in") == failure(2, "the output would overwrite the input")
    for size in ["0", "17M", "big"] {
      // A bad option is named first, if the output is wrong too.
      for out in ["", " -o in"] {
        expect run_command("pack in -b {size}{out}")
          == failure(2, "--block-size has to be a size from 1 to 16M")
      }
    }

    expect run_command("-j 0 pack in").exit_code == 2
    expect run_command("--help").stdout.contains("usage")
  })
}
