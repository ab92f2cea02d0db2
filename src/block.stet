// Packs and unpacks one block, which depends on no other. A payload's first byte is its method:
//
//   0   stored   the block's own bytes follow, since they didn't shrink or failed their check
//   1   sorted   the block follows, as modelling.stet codes it
import crc { crc32 }
import ./container { BlockHeader, max_block_size }
import ./damage { Damage }
import ./modelling { Models }

const stored = 0
const sorted = 1

pub data Packed { header: BlockHeader, payload: List<u8> }

// The models only cost time and space on a block that isn't text. Text has few control bytes
// besides whitespace, whereas about one random byte in ten is one.
pub simd fn is_text(contents: [u8]) -> Bool {
  contents.count(byte => byte < ' ' and byte is not '\t'..='\r') <= contents.size / 100
}

// Returns a payload of the sorted kind, even if that's larger than the block.
fn encode(contents: [u8], models: Models) -> List<u8> {
  var payload: List<u8> = [sorted]
  streams = modelling.split(contents, if is_text(contents) { models } else { modelling.no_models })
  streams.write(edit payload)
  payload
}

fn decodes_to(payload: [u8], contents: [u8]) -> Bool {
  decoded = decode(payload, contents.size) catch _ { return false }
  decoded == contents
}

// Nothing proves that the sort and the models are right. If they ever slip, storing the block costs
// some space, but loses nothing.
fn choose_payload(take encoded: List<u8>, contents: [u8], checking: Checking) -> List<u8> {
  if encoded.size <= contents.size and (checking == :unchecked or decodes_to(encoded, contents)) {
    encoded
  } else {
    concat([[stored], contents])
  }
}

// Checking decodes the block again, and so takes as long as unpacking it.
pub type Checking = checked | unchecked

pub fn pack(contents: [u8], models: Models, checking: Checking = :checked) -> Packed uses nothing {
  require 1 <= contents.size <= max_block_size

  // A checked block unpacks to the bytes that were packed.
  claim if checking == :checked { unpack(result) == contents }

  // Packing never adds more than a byte.
  claim result.payload.size <= contents.size + 1

  // A stored payload holds the original.
  claim if result.payload.first() == stored { result.payload[1..] == contents }

  claim result.header.size == contents.size and result.header.payload_size == result.payload.size
  claim result.header.contents_check == crc32(0, contents)
  claim result.header.payload_check == crc32(0, result.payload)

  payload = choose_payload(encode(contents, models), contents, checking)
  header = BlockHeader {
    size: u32(contents.size),
    payload_size: u32(payload.size),
    contents_check: crc32(0, contents),
    payload_check: crc32(0, payload),
  }

  Packed { header, payload }
}

// A quick test, which nearly all bytes that aren't a payload fail.
pub fn has_known_method(payload: [u8], size: Int) -> Bool {
  payload.first() == sorted or (payload.first() == stored and payload.size == size + 1)
}

pub fn unpack(packed: Packed) -> List<u8> fails Damage {
  require packed.header.size <= max_block_size
  proved require packed.header.size <= max_block_size

  // No payload can crash or hang it, even a forged one.
  claim never panics
  claim terminates

  // Nothing gets out unless both the payload and what it unpacks to match their checks.
  claim if succeeds {
    crc32(0, packed.payload) == packed.header.payload_check
      and crc32(0, result) == packed.header.contents_check
      and result.size == packed.header.size
  }

  // The quick test never rules out a block that would unpack.
  claim if succeeds { has_known_method(packed.payload, packed.header.size) }

  header = packed.header
  if crc32(0, packed.payload) != header.payload_check { fail :damaged_payload }
  contents = decode(packed.payload, header.size)
  if contents.size != header.size or crc32(0, contents) != header.contents_check {
    fail :wrong_contents
  }

  contents
}

// A payload with any one byte changed no longer matches its check, and so `unpack` refuses it.
pub proof fn changed_byte_is_caught(payload: [u8], at: Int, byte: u8) {
  require 0 <= at < payload.size, byte != payload[at]

  claim crc32(0, payload.with_item_at(at, byte)) != crc32(0, payload)

  // This holds for any CRC-32, as std proves.
  crc.crc32_shows_change(0, payload, at, byte)
}

fn decode(payload: [u8], max_size: Size) -> List<u8> fails Damage {
  method = payload.first() else fail :invalid_contents
  match method {
    block.stored => payload[1..].list()
    block.sorted => modelling.join(payload[1..], max_size)
    else => fail :invalid_contents
  }
}
