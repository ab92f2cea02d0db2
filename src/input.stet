// Where a command's bytes come from.
import file_details
import io

// A regular file is kept with what it was like when it was opened.
pub type Input = file(io.File, io.Stat) | device(io.File) | standard_input

// Opens the file at `path`, or standard input if there's none.
pub fn Input.open(path: Path?) -> Input {
  opened = if path is some(named) { io.open(named) } else { io.open_stdin() }
  file = take opened else return :standard_input
  stat = file.stat()
  if stat.kind is :file { :file(file, stat) } else { :device(file) }
}

// Whether this is a regular file that "others" may not read.
pub fn Input.is_private(self) -> Bool {
  metadata = match self {
    :file(file, _) | :device(file) => file_details.metadata_of(file)
    // This can still be a file, if it's partly read or is open for writing too.
    :standard_input => file_details.metadata("/dev/stdin", follow: true) else return false
  }

  metadata.kind is :file and metadata.mode & 0o004 == 0
}

// Call this just once.
pub fn Input.reader(self) -> io.Reader {
  match self {
    :file(file, _) | :device(file) => file.reader()
    :standard_input => io.stdin()
  }
}

// What was read of a file that has changed may have parts of two versions, or lack its new end.
pub fn Input.refuse_if_changed(self) {
  if self is :file(file, before) and file.stat() != before { fail file.error(:changed) }
}
