// Inputs that the tests of several modules share.
import crc { crc32 }
import random
import ./block
import ./container { BlockHeader, BlockSize, Chain }
import ./modelling
import ./runs { ByteRun }
import ./transcript { Transcript }

pub fn made_up(size: Size, seed: Int, fixed_width: Int? = none) -> Text {
  var transcript = Transcript.new(size, seed, fixed_width), text = ""
  while transcript.next_sitting() is some(sitting) { text.add(sitting) }
  text
}

// This needs every stream and two stretches of wraps, and it's inverted by words.
pub fn sitting() -> List<u8> { (made_up(30_000, 1) + "McOrder, ÉCOUTEZ!\r\n").bytes }

// A few pieces that make ragged lines, odd capitals and things that are nearly speakers' names.
pub table Scrap   | text: Str {
  space           | " "
  newline         | "\n"
  blank_line      | "\n\n"
  carriage_return | "\r"
  colon           | ":"
  stop            | ". "
  lower           | "order"
  title           | "Order"
  upper           | "ORDER"
  mixed           | "mcOrDer"
  long            | "Unparliamentarily"
  late_capital    | "unparliamentarY"
  letter          | "I"
  accent          | "É"
  near_letters    | "@[`\{"
  member          | "\nMr. OTTER (Fenby): "
  chair           | "\n\nThe SPEAKER:"
}

pub fn joined(scraps: [Scrap]) -> List<u8> { scraps.flat_map(scrap => scrap.text.bytes.list()) }

// A few words in any order, so that the sort recurses. Some have long runs, or bytes at the limits.
pub fn repetitive(seed: Int) -> List<u8> {
  var rng = random.new(seed)
  letters: [u8; 6] = [0, 255, 1, 254, 'a', ' ']
  letter_count = rng.between(2, letters.size)
  words = List.filled_by(rng.between(1, 4), _ => {
    List
      .filled_by(rng.between(1, 9), _ => {
        List.filled(
          if rng.chance(0.1) { rng.below(40) } else { 1 },
          letters[rng.below(letter_count)],
        )
      })
      .flatten()
  })

  text = List
    .filled_by(rng.below(400), _ => words[min(rng.below(words.size), rng.below(9))].list())
    .flatten()
  concat([rng.bytes(rng.below(3)), text.first_items(3000), rng.bytes(1 + rng.below(3))])
}

pub fn runs_of(bytes: [u8]) -> List<ByteRun> {
  var found = List<ByteRun>()
  for row, byte in bytes {
    if bytes.get(row + 1) != byte { found.push(ByteRun.new(byte, row)) }
  }

  found
}

// Returns an archive in parts: its header, each block with its own header, and the end marker.
pub fn archive_parts(contents: [u8], block_size: BlockSize) -> List<List<u8>> {
  var (header, chain) = container.write_archive_header(block_size)
  var parts: List<List<u8>> = [header]
  for chunk in contents.chunks(block_size) {
    packed = block.pack(chunk, modelling.all_models)
    parts.push(chain.write_header(packed.header) + packed.payload)
  }

  parts + [chain.write_header(container.end_marker)]
}

pub fn archive_of(contents: [u8], block_size: BlockSize) -> List<u8> {
  archive_parts(contents, block_size).flatten()
}

pub const closed_sitting = "Mr. OTTER (Fenby): I beg to move, That the\nHouse do sit in private.\n"

// Each of these fills a block of 39 bytes, which takes 60 in the archive.
pub const sittings = [
  "Thursday 30 May 1901\nAyes 44, Noes 37.\n",
  "Thursday 15 May 1902\nAyes 60, Noes 25.\n",
  "Friday 27 March 1903\nAyes 73, Noes 38.\n",
  "Monday 18 April 1904\nAyes 28, Noes 33.\n",
]

pub fn four_sittings() -> List<u8> { archive_of(sittings.join(""), 39) }

// Returns the header that matches these, whether or not the payload unpacks to the contents.
pub fn header_for(contents: [u8], payload: [u8]) -> BlockHeader {
  BlockHeader {
    size: u32(contents.size),
    payload_size: u32(payload.size),
    contents_check: crc32(0, contents),
    payload_check: crc32(0, payload),
  }
}

// Returns a block with its header, stored as it is even if it would shrink.
pub fn stored_block(contents: [u8], edit chain: Chain) -> List<u8> {
  payload = concat([[0], contents])
  chain.write_header(header_for(contents, payload)) + payload
}

pub fn stored_archive(contents: [u8], block_size: BlockSize) -> List<u8> {
  var (bytes, chain) = container.write_archive_header(block_size)
  for chunk in contents.chunks(block_size) { bytes += stored_block(chunk, edit chain) }
  bytes + chain.write_header(container.end_marker)
}

pub fn flipped(bytes: [u8], at: Size, bit: Size = 0) -> List<u8> {
  concat([bytes[..at], [bytes[at] ^ (u8(1) << bit)], bytes[at + 1..]])
}

// A table of 32-bit numbers, as programs and libraries have.
pub fn numbers(values: [u32]) -> List<u8> { values.flat_map(value => value.le_bytes().list()) }
