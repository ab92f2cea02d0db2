// Where a command's bytes come from.
import file_details
import io

// Standard input has no `io.File` if it has to be read in order. It can still be a regular file, if
// that's partly read or is open for writing too.
pub type Input {
  file: io.File?,
  as_opened: io.Stat?,  // What it was like when it was opened, if it's a regular file.
}

// Opens the file at `path`, or standard input if there's none.
pub fn Input.open(path: Path?) -> Input {
  file = if path is some(named) { io.open(named) } else { io.open_stdin() }
  as_opened = regular_stat(file)
  Input { file, as_opened }
}

fn regular_stat(file: io.File?) -> io.Stat? {
  stat = if file is some(opened) { opened.stat() } else { try io.stat("/dev/stdin") }
  if stat.kind is :file { stat } else { none }
}

// Whether this is a regular file that "others" may not read.
pub fn Input.is_private(self) -> Bool {
  metadata = match @file {
    some(file) => file_details.metadata_of(file)
    none => file_details.metadata("/dev/stdin", follow: true) else return false
  }

  metadata.kind is :file and metadata.mode & 0o004 == 0
}

// Call this just once.
pub fn Input.reader(self) -> io.Reader {
  if @file is some(file) { file.reader() } else { io.stdin() }
}

// What was read of a file that has changed may have parts of two versions, or lack its new end.
pub fn Input.refuse_if_changed(self) {
  if @as_opened is not none and regular_stat(@file) != @as_opened {
    fail io.Error { path: @file?.name else "standard input", reason: :changed }
  }
}
