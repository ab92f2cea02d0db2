// Where a command's bytes go. Unlike `io.save_or_print`, this can be written from any thread, so
// one block is written while others are being worked on.
import file_changes { Writer }
import io
import ./signals
import ./sink { Sink }

// A file is synced each time that it has grown by this much. The disk then works while the other
// threads do, and little is left for the sync at the end, which they would all wait for.
const sync_interval = 8 << 20

// A `Target` that has been opened.
pub type Output = file(Writer) | device(Writer) | standard_output

pub Output is Sink {
  fn add(edit self, bytes: [u8]) {
    match edit self {
      :file(writer) => {
        writer.add(bytes)
        if writer.position() % sync_interval < bytes.size { writer.sync() }
      }
      :device(writer) => writer.add(bytes)
      :standard_output => io.write_stdout(bytes)
    }
  }
}

// A regular file is saved whole, or not at all. Anything else is written as the bytes come.
pub type Target = file(Path) | device(Path) | standard_output

// Finds out what's at `path`. With no path, the target is standard output.
pub fn Target.at(path: Path?) -> Target {
  named = path else return :standard_output
  if named.display() is "/dev/stdout" | "/dev/fd/1" { return :standard_output }

  // A pipe or a device, such as /dev/null, can't be replaced.
  if io.stat(named) is some(found) and found.kind is not :file { return :device(named) }
  :file(named)
}

// Lends `fill` the output, and `fill` gives it back. A regular file is only replaced once `fill`
// has succeeded, and a named pipe first waits for a reader.
pub fn Target.write<E>(self, fill: fn(take Output) -> Output fails E | io.Error) {
  match self {
    :file(path) => save(path, fill)
    :device(path) => file_changes.write_from(file_changes.create(path), 0, (edit writer) => {
      writer = writer_of(fill(:device(writer.take())))
    })
    :standard_output => _ = fill(:standard_output)
  }
}

// Signals are caught only here, so that the temporary file is removed. Other runs leave nothing
// behind, and a caught signal has to wait for the blocks in hand, or for a pipe's reader.
fn save<E>(path: Path, fill: fn(take Output) -> Output fails E | io.Error) {
  signals.end_after_cleanup((edit watch) => {
    file_changes.save_by_writer(path, (edit writer) => {
      writer = writer_of(fill(:file(writer.take())))

      // The input may only have ended because Ctrl-C stopped the program that was writing it.
      watch.stop_if_signaled()
    })
  })
}

fn writer_of(take output: Output) -> Writer {
  match take output {
    :file(writer) | :device(writer) => writer
    :standard_output => panic("`fill` returns the output it was given")
  }
}
