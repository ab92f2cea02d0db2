// Looks for intact blocks at every offset of a damaged archive.
//
// It reads the input once, and looks ahead only as far as the blocks in hand reach. So it works on
// a pipe, and its memory doesn't grow with the file.
import crc { crc32 }
import io
import ./archive { Refusal }
import ./block { Packed }
import ./container { BlockSize, RawHeader, archive_header_size, block_header_size, max_block_size }
import ./range_checks { RangeChecks }

// What comes directly after a block or the starting header, and continues the check recorded there.
pub type Sequel = block | end_marker | nothing

pub data Place { offset: Size, header: RawHeader, sequel: Sequel }

pub fn Place.end(self) -> Int { @offset + @header.size_with_payload() }

pub type Intact { pub readonly place: Place, pub readonly contents: List<u8> }
  // It's a whole block, which matches its check.
  claim @contents.size == @place.header.fields().size
  claim crc32(0, @contents) == @place.header.fields().contents_check

// A block whose payload matches its check. Most are left for another thread to unpack.
pub type Candidate = packed(Place, List<u8>) | intact(Intact)

pub fn Candidate.unpack(take self) -> Intact? {
  match take self {
    :intact(intact) => intact
    :packed(place, payload) => {
      header = place.header.fields()
      if not header.fits(max_block_size) { return none }
      Intact { place, contents: block.unpack(Packed { header, payload }) catch _ { return none } }
    }
  }
}

// What the file's starting header says, if that's valid.
pub data Start { block_size: BlockSize, sequel: Sequel }

// How far a header can be trusted to say where its block ends.
type Standing =
  // It may be junk, which can look like a header and its sequel, with intact blocks in between.
  | stray
  // It's the sequel of an intact block, or of one that was passed over. Those may be an inner
  // archive's, though.
  | follows
  // Every header from the file's start up to this one is the sequel of the one before.
  | anchored

pub type BlockSearch {
  pub readonly start: Start?,
  input: io.Reader,
  checks: RangeChecks = RangeChecks.new(),
  covered_to: Int = 0,          // Blocks are only looked for before this if they go across it.
  standing: Standing = :stray,  // That of the next header to be tried.
}

pub fn BlockSearch.new(take input: io.Reader) -> BlockSearch {
  _ = input.fill(archive_header_size + block_header_size)
  if container.is_of_another_version(input.buffered()) {
    fail Refusal { damage: :unknown_version, offset: 0 }
  }

  chain = container.read_archive_header(input.buffered()) catch _ {
    return BlockSearch { start: none, input }
  }

  sequel = sequel_of(chain.check, input.buffered()[archive_header_size..])
  start = Start { block_size: chain.block_size, sequel }
  if sequel == :nothing {
    return BlockSearch { start, input, covered_to: archive_header_size }
  }

  input.skip(archive_header_size)
  BlockSearch { start, input, standing: :anchored }
}

pub fn BlockSearch.position(self) -> Size { @input.position() }

// Returns none once it has come to the end of the file.
pub fn BlockSearch.next(edit self) -> Candidate? {
  while @input.fill(1) > 0 {
    if @position() < @covered_to {
      @look_for_overlap()
    } else if @look_for_block() is some(candidate) {
      return candidate
    }
  }

  none
}

// Tries the present offset, and moves on by a byte or more.
fn BlockSearch.look_for_block(edit self) -> Candidate? {
  standing = replace(edit @standing, :stray)
  if @place_at(@position()) is some(place) {
    can_pass_over = standing != :stray and place.sequel != :nothing
    if can_pass_over { @standing = standing }
    if @has_good_payload(place) {
      candidate: Candidate = :packed(place, payload_of(place, @input).list())

      // Whether or not this one unpacks, the search goes on from the header that continues it.
      if can_pass_over {
        @skip_to(place.end())
        return candidate
      }

      if candidate.unpack() is some(intact) {
        @move_past_intact(place)
        return :intact(intact)
      }
    } else if can_pass_over and standing == :anchored {
      @skip_to(place.end())
      return none
    } else if can_pass_over {
      @covered_to = place.end()
    }
  }

  @input.skip(1)
  none
}

fn BlockSearch.move_past_intact(edit self, place: Place) {
  if place.sequel == :nothing {
    @covered_to = place.end()
    @skip_to(place.end() - block_header_size + 1)
  } else {
    @standing = :follows
    @skip_to(place.end())
  }
}

// Blocks inside another belong to an archive that it holds. But a run of good blocks that goes
// across its end may be the owner's, so it's kept. Lost bytes can cause that in two ways:
//
// - A block loses its last bytes, and the next header begins with the same ones.
// - A damaged block holds the start of an inner one, and loses as many bytes as the outer headers
//   add to that. The inner block's header then seems to cover the outer blocks that follow.
//
// An inner block can go across too, if it ends with the bytes that the next outer header begins
// with. Only anchored headers can tell it from the owner's.
fn BlockSearch.look_for_overlap(edit self) {
  var offset = @position()
  while @place_at(offset) is some(place) and @has_good_payload(place) {
    if place.end() > @covered_to {
      @covered_to = @position()
      @standing = :stray
      return
    }

    offset = place.end()
    if offset == @covered_to or place.sequel != :block { break }
  }

  @skip_to(max(offset - block_header_size, @position()) + 1)
}

// Buffers what would be the block at `offset`, and the header after it. Returns none if no payload
// can have its size, or the file ends too soon.
inline fn BlockSearch.place_at(edit self, offset: Size) -> Place? {
  start = offset - @position()
  @buffer(start + block_header_size)
  header = try RawHeader.of(@input.buffered()[start..])
  if not (1 <= header.fields().payload_size <= max_block_size + 1) { return none }

  end = start + header.size_with_payload()
  @buffer(end + block_header_size)
  if @input.buffered().size < end { return none }
  Place { offset, header, sequel: sequel_of(header.check(), @input.buffered()[end..]) }
}

// A reader moves its whole buffer whenever it's filled, so this asks for more than it needs.
inline fn BlockSearch.buffer(edit self, size: Int) {
  if @input.buffered().size < size { _ = @input.fill(size + size / 16) }
}

fn sequel_of(check: u32, after: [u8]) -> Sequel {
  next = RawHeader.of(after) else return :nothing
  if not next.continues(check) { return :nothing }
  if next.fields() == container.end_marker { :end_marker } else { :block }
}

fn BlockSearch.has_good_payload(edit self, place: Place) -> Bool {
  header = place.header.fields()
  payload = payload_of(place, @input)
  header.fits(max_block_size)
    and block.has_known_method(payload, header.size)
    and @checks.of(payload, place.offset + block_header_size) == header.payload_check
}

fn payload_of(place: Place, input: io.Reader) -> [u8] {
  from_header = input.buffered()[place.offset - input.position()..]
  from_header[block_header_size..place.header.size_with_payload()]
}

fn BlockSearch.skip_to(edit self, offset: Int) { @input.skip(offset - @position()) }
