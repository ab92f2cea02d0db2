// What takes the text that's unpacked from an archive.
import io
import ./signals { Interrupted }

pub trait Sink { add(edit self, bytes: [u8]) fails io.Error | Interrupted }

// For a command that only checks the archive.
pub data Nowhere {}

pub Nowhere is Sink {
  fn add(edit self, _bytes: [u8]) {}
}
