// A new file that's made from a private one is private too.
import file_details
import io
import sim
import server/scenarios { CommandResult, read_file, run_command, write_file }
import ../main { speech, with_tool }
import ../samples { closed_sitting }

fn mode_of(path: Path) -> Int? { file_details.metadata(path, true)?.mode }

// Writes what `command` can read to `path`.
fn write_input(command: Str, path: Str, contents: Str) {
  if command == "pack" {
    write_file(path, contents)
  } else {
    expect run_command("pack -o {path}", input: contents) == CommandResult {}
  }
}

// Temporary files are included.
fn has_only_private_files(folder: Path) -> Bool {
  io.list_names(folder).all(name => mode_of("{folder}/{name}") == 0o600)
}

test "a private file's archive is private, and so is what that unpacks to" with scenarios {
  with_tool(() => {
    write_file("closed.txt", closed_sitting)
    file_details.chmod("closed.txt", 0o600)
    expect run_command("pack closed.txt -o closed.hans") == CommandResult {}
    expect mode_of("closed.hans") == 0o600
    expect run_command("unpack closed.hans -o back") == CommandResult {}
    expect mode_of("back") == 0o600
    expect read_file("back") == closed_sitting
  })
}

test "at no moment can anyone else read a file that's made from a private one" with scenarios {
  set_time_limit(120s)
  with_tool(() => {
    (command, operation) = (each("pack", "unpack", "salvage"), each(1..=30))
    write_input(command, "closed", closed_sitting)
    file_details.chmod("closed", 0o640)
    io.make_folders("made")
    (run, was_private) = sim.pause_at_file_operation(
      operation,
      1m,
      () => run_command("{command} closed -o made/new"),
      _ => has_only_private_files("made") catch _ { false },
    )

    if operation == 30 { expect was_private is none }  // So no operation was left out.
    stderr = if command == "salvage" { "intact: 68 bytes\n" } else { "" }
    expect run == CommandResult { stderr } and was_private != false and mode_of("made/new") == 0o600
  })
}

test "whenever a private file takes the input's name, it's kept private or not read"
    with scenarios {
  set_time_limit(120s)
  with_tool(() => {
    operation = each(1..=30)
    write_file("closed", closed_sitting)
    file_details.chmod("closed", 0o600)
    (packing, renamed) = sim.pause_at_file_operation(
      operation,
      1m,
      () => run_command("pack in -o new"),
      _ => io.rename("closed", "in") catch _ { panic("the rename failed") },
    )

    if operation == 30 { expect renamed is none }  // So no operation was left out.
    expect packing == CommandResult {}
    packed = run_command("unpack new").stdout
    expect (packed == speech and mode_of("new") == 0o644)
      or (packed == closed_sitting and mode_of("new") == 0o600)
  })
}
