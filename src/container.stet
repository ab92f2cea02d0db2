// The archive's headers. All numbers are 4 bytes, little-endian, and all checks are CRC-32s.
//
//   the archive's header   "HNSD", a version byte, the block size, a check
//   each block's header    its unpacked size, its payload's size, a check of each, a check
//     and its payload      (see block.stet)
//   the end marker         a block's header whose first four numbers are 0
//
// A header's own check continues the check of the header before it. So a block that's missing,
// repeated, moved or taken from another archive is caught, as well as one that's damaged.
import crc { crc32 }
import ./damage { Damage }

const magic = "HNSD"
const version = 1

pub const archive_header_size = 13
pub const block_header_size = 20

// The sort takes a row for each byte, so this can't be more than `runs.max_rows`.
pub const max_block_size = 16 << 20

pub type BlockSize = Int where 1 <= it <= max_block_size

pub data BlockHeader {
  size: u32 = 0,
  payload_size: u32 = 0,
  contents_check: u32 = 0,
  payload_check: u32 = 0,
}

pub const end_marker = BlockHeader {}

// Whether an archive with this block size allows the header's sizes.
pub fn BlockHeader.fits(self, block_size: BlockSize) -> Bool {
  1 <= @size <= block_size and @payload_size <= @size + 1
}

fn read_fields(bytes: [u8]) -> BlockHeader {
  require bytes.size >= block_header_size

  BlockHeader {
    size: bytes.load_le32(0),
    payload_size: bytes.load_le32(4),
    contents_check: bytes.load_le32(8),
    payload_check: bytes.load_le32(12),
  }
}

// What the next header depends on, whether it's being written or read.
pub type Chain { pub readonly block_size: BlockSize, pub readonly check: u32 }

// Returns an archive's header, and the chain that its blocks continue.
pub fn write_archive_header(block_size: BlockSize) -> (List<u8>, Chain) {
  var bytes = concat([magic, [version]])
  bytes.put_le32(u32(block_size))
  check = crc32(0, bytes)
  bytes.put_le32(check)
  (bytes, Chain { block_size, check })
}

// Reads the header that `bytes` begins with.
pub fn read_archive_header(bytes: [u8]) -> Chain fails Damage {
  claim never panics

  if not magic.bytes.starts_with(bytes.first_items(magic.size)) { fail :not_an_archive }
  if bytes.size < archive_header_size { fail :truncated }
  if bytes[4] != version { fail :unknown_version }
  check = crc32(0, bytes[..9])
  if bytes.load_le32(9) != check { fail :damaged_header }
  Chain { block_size: BlockSize.of(bytes.load_le32(5)) else fail :damaged_header, check }
}

// Tells a header that another version wrote from one whose version byte was damaged.
pub fn is_of_another_version(bytes: [u8]) -> Bool {
  bytes.size >= archive_header_size
    and bytes.starts_with(magic)
    and bytes[4] != version
    and bytes.load_le32(9) == crc32(0, bytes[..9])
}

pub fn Chain.write_header(edit self, header: BlockHeader) -> List<u8> {
  var bytes = List<u8>()
  bytes.put_le32(header.size)
  bytes.put_le32(header.payload_size)
  bytes.put_le32(header.contents_check)
  bytes.put_le32(header.payload_check)
  @check = crc32(@check, bytes)
  bytes.put_le32(@check)
  bytes
}

// Reads the block's header that `bytes` begins with, or returns none for the end marker.
pub fn Chain.read_header(edit self, bytes: [u8]) -> BlockHeader? fails Damage {
  claim never panics

  // Even a forged header can't make us read or unpack more than the largest block.
  claim if succeeds and result is some(header) {
    1 <= header.size <= @block_size <= 16 * 1024 * 1024 and header.payload_size <= header.size + 1
  }

  if bytes.size < block_header_size { fail :truncated }
  @check = crc32(@check, bytes[..16])
  if bytes.load_le32(16) != @check { fail :damaged_header }

  header = read_fields(bytes)
  if header == end_marker { return none }
  if not header.fits(@block_size) { fail :damaged_header }
  header
}

// Bytes from anywhere in a damaged archive, taken for a block's header or an end marker.
pub type RawHeader { bytes: [u8; block_header_size] }

// Returns the one that `bytes` begins with, unless there are too few.
pub inline fn RawHeader.of(bytes: [u8]) -> RawHeader? {
  if bytes.size < block_header_size { return none }

  var header = RawHeader { bytes: [0; block_header_size] }
  header.bytes.copy_from(bytes[..block_header_size])
  header
}

pub fn RawHeader.fields(self) -> BlockHeader { read_fields(@bytes) }
pub fn RawHeader.check(self) -> u32 { @bytes.load_le32(16) }
pub fn RawHeader.size_with_payload(self) -> Size { block_header_size + Int(@fields().payload_size) }

pub fn RawHeader.continues(self, previous_check: u32) -> Bool {
  crc32(previous_check, @bytes[..16]) == @check()
}

// Whatever header a block of this archive can have, it's read just as it was written, and leaves
// the reader's chain the same as the writer's.
pub fn header_reads_back(chain: Chain, header: BlockHeader) -> Bool {
  require 1 <= header.size <= chain.block_size, header.payload_size <= header.size + 1

  claim succeeds and result

  var writing = copy chain, reading = copy chain
  reading.read_header(writing.write_header(header)) == header and reading == writing
}

// So are the archive's own header and its end marker.
pub fn ends_read_back(block_size: BlockSize, chain: Chain) -> Bool {
  claim succeeds and result

  (bytes, first) = write_archive_header(block_size)
  var writing = copy chain, reading = copy chain
  read_archive_header(bytes) == first
    and reading.read_header(writing.write_header(end_marker)) is none
}

// A block's header or an end marker is refused if any one of its bytes has changed.
pub fn changed_header_is_refused(chain: Chain, header: BlockHeader, at: Size, byte: u8) -> Bool {
  require at < block_header_size

  claim succeeds and result

  var writing = copy chain, reading = copy chain
  var bytes = writing.write_header(header)
  if bytes[at] == byte { return true }

  spec written = bytes
  bytes[at] = byte
  if at < 16 {
    proof crc.crc32_shows_change(chain.check, written[..16], at, byte)
  }

  _ = reading.read_header(bytes) catch damage { return damage == :damaged_header }
  false
}
