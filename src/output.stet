// Where a command's bytes go. Unlike `io.save_or_print`, this can be written from any thread, so
// one block is written while others are being worked on.
import file_changes { Writer }
import io

// A file is synced each time that it has grown by this much. The disk then works while the other
// threads do, and little is left for the sync at the end, which they would all wait for.
const sync_interval = 8 << 20

pub type Output = file(Writer) | device(Writer) | standard_output | nowhere

pub fn Output.add(edit self, bytes: [u8]) {
  match edit self {
    :file(writer) => {
      writer.add(bytes)
      if writer.position() % sync_interval < bytes.size { writer.sync() }
    }
    :device(writer) => writer.add(bytes)
    :standard_output => io.write_stdout(bytes)
    :nowhere => {}
  }
}

// Lends `fill` the file at `path`, or standard output if there's none, and `fill` gives it back. A
// regular file is only replaced once `fill` has succeeded.
pub fn write_to<E>(path: Path?, fill: fn(take Output) -> Output fails E | io.Error) {
  if path is some(target) and target.display() is not "/dev/stdout" | "/dev/fd/1" {
    write_file(target, fill)
  } else {
    _ = fill(:standard_output)
  }
}

fn write_file<E>(target: Path, fill: fn(take Output) -> Output fails E | io.Error) {
  if io.stat(target) is some(found) and found.kind is not :file {
    // A pipe or a device, such as /dev/null, can't be replaced.
    file_changes.write_from(file_changes.create(target), 0, (edit writer) => {
      writer = writer_of(fill(:device(writer.take())))
    })
  } else {
    file_changes.save_by_writer(target, (edit writer) => {
      writer = writer_of(fill(:file(writer.take())))
    })
  }
}

fn writer_of(take output: Output) -> Writer {
  match take output {
    :file(writer) | :device(writer) => writer
    else => panic("`fill` returns the output it was given")
  }
}
