// Holds the start of a line until its end shows whether it's a date line. Any number of spaces may
// surround a date, so they're counted and not kept.
import ./dates { Day }

// No date line has more stretches than this.
const max_stretches = " Wednesday 30 September 1901 \r".size

// A run of spaces, or one other byte.
data Stretch { byte: u8, size: Size }

pub type HeldLine { stretches: List<Stretch> = [] }

pub fn HeldLine.new() -> HeldLine { HeldLine {} }

// Returns the line with these bytes added, or none if that's too long to be a date line.
pub fn HeldLine.plus(self, bytes: [u8]) -> HeldLine? {
  var stretches = copy @stretches, at = 0
  while at < bytes.size {
    byte = bytes[at]
    end = if byte == ' ' { bytes.skip(at, " ") } else { at + 1 }
    if byte == ' ' and stretches.last()?.byte == byte {
      stretches[stretches.size - 1].size += end - at
    } else {
      if stretches.size == max_stretches { return none }
      stretches.push(Stretch { byte, size: end - at })
    }

    at = end
  }

  HeldLine { stretches }
}

// Returns the day that the line has, if it's a date line once an LF is added.
pub fn HeldLine.day(self) -> Day? {
  // Two spaces are enough to show that words aren't singly spaced.
  var squeezed = List<u8>()
  for stretch in @stretches { squeezed.grow_by(min(stretch.size, 2), stretch.byte) }
  dates.day_of(squeezed)
}

// Removes the line's first `limit` bytes, or all that it has, and returns them.
pub fn HeldLine.take_bytes(edit self, limit: Size) -> List<u8> {
  var bytes = List<u8>()
  for edit stretch in @stretches {
    size = min(stretch.size, limit - bytes.size)
    bytes.grow_by(size, stretch.byte)
    stretch.size -= size
  }

  @stretches.retain(stretch => stretch.size > 0)
  bytes
}

pub fn HeldLine.is_empty(self) -> Bool { @stretches.is_empty() }
