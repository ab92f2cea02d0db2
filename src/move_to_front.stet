// Move-to-front and zero-run coding, in one pass.
//
// Move-to-front replaces each byte with its rank in a list of the most recently used bytes, so a
// byte that repeats becomes a 0. Zero-run coding then replaces each stretch of zeros with its size.
// Together they turn each run of equal bytes into one rank and one size.

// All 256 bytes, with the most recently used first. They're packed eight to a word, lowest first,
// so that the usual ranks move with a few shifts.
pub type Recency { words: [u64; 32] }

const low_bits: u64 = 0x0101_0101_0101_0101
const high_bits: u64 = 0x8080_8080_8080_8080

pub fn Recency.new() -> Recency {
  var words = [u64(0); 32]
  for i in 0..32 { words[i] = 0x0706_0504_0302_0100 + u64(8 * i) * low_bits }
  Recency { words }
}

pub inline fn Recency.byte_at(self, rank: u8) -> u8 {
  u8.wrap(@words[rank / 8] >> (8 * Int(rank % 8)))
}

inline fn Recency.rank_of(self, byte: u8) -> u8 {
  for index, word in @words {
    // The lowest bit that's set in `matches` is in the first byte of `difference` that's zero.
    difference = word ^ (u64(byte) * low_bits)
    matches = (difference -% low_bits) & ~difference & high_bits
    if matches != 0 { return u8(8 * index + matches.trailing_zeros() / 8) }
  }

  panic("the list has every byte")
}

// Moves the byte with this rank to the front, and returns it.
pub inline fn Recency.promote(edit self, rank: u8) -> u8 {
  byte = @byte_at(rank)
  var carry = u64(byte)
  for index in 0..Int(rank / 8) {
    word = @words[index]
    @words[index] = (word <<% 8) | carry
    carry = word >> 56
  }

  edit last = @words[rank / 8]
  moving = u64.max_value() >> (56 - 8 * Int(rank % 8))
  last = (last & ~moving) | (((last <<% 8) | carry) & moving)
  byte
}

// Visits each run of equal bytes with its rank, its byte and its size, which is one more than the
// zeros that follow the rank. Only the first run can have a rank of 0.
pub inline fn each_run(bytes: [u8], visit: fn(u8, u8, Int)) {
  var recency = Recency.new(), start = 0
  while start < bytes.size {
    rank = recency.rank_of(bytes[start])
    end = end_of_run(bytes, start)
    visit(rank, recency.promote(rank), end - start)
    start = end
  }
}

inline fn end_of_run(bytes: [u8], start: Int) -> Int {
  byte = bytes[start]
  var end = start + 1
  while end + 8 <= bytes.size {
    difference = bytes.load_le64(end) ^ (u64(byte) * low_bits)
    if difference != 0 { return end + difference.trailing_zeros() / 8 }
    end += 8
  }

  while end < bytes.size and bytes[end] == byte { end += 1 }
  end
}
