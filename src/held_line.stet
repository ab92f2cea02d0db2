// Holds the start of a line until its end shows whether it's a date line. Any number of spaces may
// surround a date, so they're counted and not kept.
import ./dates { Date }

// No date line has more stretches than this.
const max_stretches = " Wednesday 30 September 1901 \r".size

// A run of spaces, or one other byte.
data Stretch { byte: u8, size: Size }

pub type HeldLine { stretches: List<Stretch> = [] }
  claim @stretches.size <= max_stretches

spec fn copies(byte: u8, count: Int) -> [u8] {
  claim result.size == max(count, 0) and every item in result { item == byte }

  if count <= 0 { [] } else { copies(byte, count - 1) + [byte] }
}

spec fn spelled(stretches: [Stretch]) -> [u8] {
  last = stretches.last() else return []
  spelled(stretches[..stretches.size - 1]) + copies(last.byte, last.size)
}

proof fn spelled_from_front(stretches: [Stretch]) {
  require not stretches.is_empty()

  claim spelled(stretches) == copies(stretches[0].byte, stretches[0].size) + spelled(stretches[1..])

  if stretches.size > 1 { spelled_from_front(stretches[..stretches.size - 1]) }
}

pub spec fn HeldLine.bytes(self) -> [u8] { spelled(@stretches) }

pub fn HeldLine.new() -> HeldLine { HeldLine {} }

// Returns the line with these bytes added, or none if that's too long to be a date line.
pub fn HeldLine.plus(take self, bytes: [u8]) -> HeldLine? {
  claim if result is some(longer) { longer.bytes() == old @bytes() + bytes }

  spec before = @bytes()
  var stretches = take @stretches, at = 0
  if not bytes.is_empty() { stretches.reserve_exact(max_stretches - stretches.size) }
  while at < bytes.size {
    invariant at <= bytes.size and spelled(stretches) == before + bytes[..at]

    byte = bytes[at]
    end = if byte == ' ' { bytes.skip(at, " ") } else { at + 1 }
    if byte == ' ' and stretches.last()?.byte == byte {
      stretches[stretches.size - 1].size += end - at
    } else {
      if stretches.size == max_stretches { return none }
      stretches.push(Stretch { byte, size: end - at })
    }

    at = end
  }

  HeldLine { stretches }
}

// Returns a short line that's a date line just if this one is, and has the same date. It keeps two
// spaces of any run, which is enough to show that words aren't singly spaced.
pub fn HeldLine.squeezed(self) -> List<u8> {
  var bytes = List<u8>()
  bytes.reserve_exact(2 * @stretches.size)
  for stretch in @stretches {
    bytes.push(stretch.byte)
    if stretch.size > 1 { bytes.push(stretch.byte) }
  }

  bytes
}

// Returns the date that the line has, if it's a date line once an LF is added.
pub fn HeldLine.date(self) -> Date? { dates.date_of(@squeezed()) }

// Removes the line's first `limit` bytes, or all that it has, and returns them.
pub fn HeldLine.take_bytes(edit self, limit: Size) -> List<u8> {
  claim result + @bytes() == old @bytes()
  claim result.size == limit or (result.size < limit and @is_empty())

  var bytes = List<u8>()
  while bytes.size < limit and not @stretches.is_empty() {
    proof spelled_from_front(@stretches)
    size = min(@stretches[0].size, limit - bytes.size)
    bytes.grow_by(size, @stretches[0].byte)
    if size == @stretches[0].size { _ = @stretches.remove(0) } else { @stretches[0].size -= size }
  }

  bytes
}

pub fn HeldLine.is_empty(self) -> Bool { @stretches.is_empty() }
