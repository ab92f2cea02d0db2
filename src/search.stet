// Looks for intact blocks at every offset of a damaged archive.
//
// It reads the input once, and looks ahead only as far as the blocks in hand reach. So it works on
// a pipe, and its memory doesn't grow with the file.
import crc { crc32 }
import io
import ./archive { Refusal }
import ./block { Packed }
import ./container { BlockSize, RawHeader, archive_header_size, block_header_size, max_block_size }
import ./range_checks { RangeChecks }

// What comes directly after a block or the starting header, and continues the check recorded there.
pub type Sequel = block | end_marker | nothing

pub data Place { offset: Size, header: RawHeader, sequel: Sequel }

pub fn Place.end(self) -> Int { @offset + @header.size_with_payload() }

pub type Intact { pub readonly place: Place, pub readonly contents: List<u8> }
  // It's a whole block, which matches its check.
  claim @contents.size == @place.header.fields().size
  claim crc32(0, @contents) == @place.header.fields().contents_check

// A block whose payload matches its check. Most are left for another thread to unpack.
pub type Candidate = packed(Place, List<u8>) | intact(Intact)

pub fn Candidate.unpack(take self) -> Intact? {
  match take self {
    :intact(intact) => intact
    :packed(place, payload) => {
      header = place.header.fields()
      if not header.fits(max_block_size) { return none }
      Intact { place, contents: block.unpack(Packed { header, payload }) catch _ { return none } }
    }
  }
}

// What the file's starting header says, if that's valid.
pub data Start { block_size: BlockSize, sequel: Sequel }

// How far a header can be trusted to say where its block ends.
type Standing =
  // It may be junk, which can look like a header and its sequel, with intact blocks in between.
  | stray
  // It's the sequel of an intact block, or of one that was passed over. Those may be an inner
  // archive's, though.
  | follows
  // Every header from the file's start up to this one is the sequel of the one before.
  | anchored

// README.md's rule for passing over a block, whatever its payload holds.
fn can_pass_over(place: Place, standing: Standing) -> Bool {
  next_header_continues_it = place.sequel != :nothing
  own_header_continues_the_last = standing != :stray
  next_header_continues_it and own_header_continues_the_last
}

// Where the next header is due, and the standing of one that's there. The bytes before it are
// accounted for, so blocks are only looked for in them if they go across it.
data Boundary { offset: Int, standing: Standing }

fn Boundary.standing_at(self, offset: Size) -> Standing {
  if offset == @offset { @standing } else { :stray }
}

// The offset that the search tries next, and its boundary from then on.
data Step { to: Int, boundary: Boundary }

// The next header has the same standing, since it continues this one.
fn step_over(place: Place, standing: Standing, has_good_payload: Bool) -> Step {
  // Unless it's anchored, a damaged block may only seem to cover the owner's later blocks.
  may_hide_blocks = not has_good_payload and standing != :anchored
  to = if may_hide_blocks { place.offset + 1 } else { place.end() }
  Step { to, boundary: Boundary { offset: place.end(), standing } }
}

fn step_past_intact(place: Place) -> Step {
  end = place.end()
  if place.sequel == :nothing {
    Step { to: first_header_across(end), boundary: Boundary { offset: end, standing: :stray } }
  } else {
    Step { to: end, boundary: Boundary { offset: end, standing: :follows } }
  }
}

// A block that has lost its last bytes still looks good if the next header begins with the same
// ones. That header then lies across the block's `end`, so the search steps back to the first
// offset where one could. A header that's wholly inside a good block is taken for part of its
// contents.
fn first_header_across(end: Int) -> Int { end - block_header_size + 1 }

pub type BlockSearch {
  pub readonly start: Start?,
  input: io.Reader,
  checks: RangeChecks = RangeChecks.new(),
  boundary: Boundary,
}

pub fn BlockSearch.new(take input: io.Reader) -> BlockSearch {
  _ = input.fill(archive_header_size + block_header_size)
  if container.is_of_another_version(input.buffered()) {
    fail Refusal { damage: :unknown_version, offset: 0 }
  }

  chain = container.read_archive_header(input.buffered()) catch _ {
    return BlockSearch { start: none, input, boundary: Boundary { offset: 0, standing: :stray } }
  }

  sequel = sequel_of(chain.check, input.buffered()[archive_header_size..])
  start = Start { block_size: chain.block_size, sequel }

  // With no sequel, the starting header may have lost its last bytes, so the search begins in it.
  standing: Standing = if sequel == :nothing { :stray } else { :anchored }
  if standing == :anchored { input.skip(archive_header_size) }
  BlockSearch { start, input, boundary: Boundary { offset: archive_header_size, standing } }
}

pub fn BlockSearch.position(self) -> Size { @input.position() }

// Returns none once it has come to the end of the file.
pub fn BlockSearch.next(edit self) -> Candidate? {
  while @input.fill(1) > 0 {
    if @position() < @boundary.offset {
      @look_for_overlap()
    } else if @look_for_block() is some(candidate) {
      return candidate
    }
  }

  none
}

// Tries the present offset, and moves on by a byte or more.
fn BlockSearch.look_for_block(edit self) -> Candidate? {
  if @place_at(@position()) is some(place) {
    standing = @boundary.standing_at(place.offset)
    if can_pass_over(place, standing) { return @pass_over(place, standing) }
    if @has_good_payload(place) and @keep_if_intact(place) is some(intact) {
      return :intact(intact)
    }
  }

  @input.skip(1)
  none
}

// The search goes on in the same way whether or not this block unpacks, so it needn't wait to see.
inline fn BlockSearch.pass_over(edit self, place: Place, standing: Standing) -> Candidate? {
  has_good_payload = @has_good_payload(place)
  candidate: Candidate? = if has_good_payload { @candidate_at(place) } else { none }
  @move(step_over(place, standing, has_good_payload))
  candidate
}

// Any other block has to be unpacked now, since nothing else tells it from junk.
inline fn BlockSearch.keep_if_intact(edit self, place: Place) -> Intact? {
  intact = try @candidate_at(place).unpack()
  @move(step_past_intact(place))
  intact
}

inline fn BlockSearch.candidate_at(self, place: Place) -> Candidate {
  :packed(place, payload_of(place, @input).list())
}

inline fn BlockSearch.move(edit self, step: Step) {
  @input.skip(step.to - @position())
  @boundary = step.boundary
}

// Blocks inside another belong to an archive that it holds. But a run of good blocks that goes
// across its end may be the owner's, so it's kept. Lost bytes can cause that in two ways:
//
// - A block loses its last bytes, and the next header begins with the same ones.
// - A damaged block holds the start of an inner one, and loses as many bytes as the outer headers
//   add to that. The inner block's header then seems to cover the outer blocks that follow.
//
// An inner block can go across too, if it ends with the bytes that the next outer header begins
// with. Only anchored headers can tell it from the owner's.
fn BlockSearch.look_for_overlap(edit self) {
  from = @position()
  var run_end = from
  while @place_at(run_end) is some(place) and @has_good_payload(place) {
    if place.end() > @boundary.offset {
      // The run is kept, so its bytes weren't accounted for after all.
      @move(Step { to: from, boundary: Boundary { offset: from, standing: :stray } })
      return
    }

    run_end = place.end()
    if run_end == @boundary.offset or place.sequel != :block { break }
  }

  @input.skip(max(first_header_across(run_end) - from, 1))
}

// Buffers what would be the block at `offset`, and the header after it. Returns none if no payload
// can have its size, or the file ends too soon.
inline fn BlockSearch.place_at(edit self, offset: Size) -> Place? {
  start = offset - @position()
  @buffer(start + block_header_size)
  header = try RawHeader.of(@input.buffered()[start..])
  if not (1 <= header.fields().payload_size <= max_block_size + 1) { return none }

  end = start + header.size_with_payload()
  @buffer(end + block_header_size)
  if @input.buffered().size < end { return none }
  Place { offset, header, sequel: sequel_of(header.check(), @input.buffered()[end..]) }
}

// A reader moves its whole buffer whenever it's filled, so this asks for more than it needs.
inline fn BlockSearch.buffer(edit self, size: Int) {
  if @input.buffered().size < size { _ = @input.fill(size + size / 16) }
}

fn sequel_of(check: u32, after: [u8]) -> Sequel {
  next = RawHeader.of(after) else return :nothing
  if not next.continues(check) { return :nothing }
  if next.fields() == container.end_marker { :end_marker } else { :block }
}

fn BlockSearch.has_good_payload(edit self, place: Place) -> Bool {
  header = place.header.fields()
  payload = payload_of(place, @input)
  header.fits(max_block_size)
    and block.has_known_method(payload, header.size)
    and @checks.of(payload, place.offset + block_header_size) == header.payload_check
}

fn payload_of(place: Place, input: io.Reader) -> [u8] {
  from_header = input.buffered()[place.offset - input.position()..]
  from_header[block_header_size..place.header.size_with_payload()]
}
