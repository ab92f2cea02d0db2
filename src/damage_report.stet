// Where the report on a damaged archive goes.
import cores
import file_changes
import io
import ./output { Output, Target }
import ./signals { Interrupted }

// A write that can be canceled is slow, so it waits for this many bytes.
const batch_size = 64 << 10

type Stream = standard_output | standard_error

// Lines are printed as they come, unless the report has a batch.
pub type Report { stream: Stream, batch: Batch? = none }

// Lines that are waiting to be written to the stream, by a call that a signal can cancel.
type Batch { to: io.File, lines: List<u8> = [] }

pub fn Report.on_standard_output() -> Report { Report { stream: :standard_output } }

// A save catches signals, and `Stderr.write` wouldn't notice one while it waits for a reader. The
// run would hang, and then leave its temporary file behind. So a report on `text` that's being
// saved reaches a pipe or a terminal in batches.
pub fn Report.on_standard_error(stderr: Target, text: Output) -> Report {
  if text is :file(_) and stderr is :device(path) {
    Report { stream: :standard_error, batch: Batch { to: file_changes.create(path) } }
  } else {
    Report { stream: :standard_error }
  }
}

pub fn Report.add(edit self, line: Str) {
  if edit @batch is some(batch) {
    batch.lines.extend(line)
    if batch.lines.size >= batch_size { batch.write() }
  } else {
    @stream.print(line)
  }
}

pub fn Report.finish(edit self) {
  if edit @batch is some(batch) { batch.write() }
}

fn Stream.print(self, line: Str) {
  match self {
    :standard_output => io.write_stdout(line)
    :standard_error => if Stderr.write(line) is :failed(reason) {
      fail io.Error { path: "standard error", reason }
    }
  }
}

fn Batch.write(edit self) {
  cores.without_blocking(() => @to.add(@lines)) catch cores.Interrupted(_) { fail Interrupted {} }
  @lines.clear()
}
