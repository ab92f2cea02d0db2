// Finds bytes of a kind 64 at a time, so that a model's loop has no branch for each byte.
import masks

// Returns a bit for each of the 64 bytes from `start`, or for as many as the text has left.
pub inline fn mask_at(text: [u8], start: Size, is_wanted: fn(u8) -> Bool) -> u64 {
  require start <= text.size

  claim result.bit_width() <= text.size - start

  if text.size - start >= 64 {
    chunk = text[start..start + 64]
    return masks.bitmask_x64(lane => is_wanted(chunk[lane]))
  }

  var mask = u64(0)
  for lane, byte in text[start..] {
    invariant mask.bit_width() <= lane

    mask |= u64(is_wanted(byte)) << lane
  }

  mask
}

// Visits the set bits, from the lowest.
pub inline fn each_bit(mask: u64, visit: fn(Int)) {
  var rest = mask
  while rest != 0 {
    visit(rest.trailing_zeros())
    rest &= rest - 1
  }
}

// For each byte, the positions of its set bits.
const set_bits: List<[u8; 8]> = List.filled_by(256, byte => {
  var lanes = [u8(0); 8], count = 0
  each_bit(u64(byte), lane => {
    lanes[count] = u8(lane)
    count += 1
  })

  lanes
})

// Each item is larger than the one before, and they're all from `low` up to `high`.
pub spec fn rises_within(items: [u32], low: Int, high: Int) -> Bool {
  (every i, item in items { low + i <= item < high }) and every j in 0..items.size {
    every i in 0..j { items[i] < items[j] }
  }
}

proof fn set_bits_rise(byte: u8) {
  claim every j in 0..8 {
    if j < byte.count_ones() {
      j <= set_bits[byte][j] < u64(byte).bit_width()
        and every i in 0..j { set_bits[byte][i] < set_bits[byte][j] }
    }
  }
}

// Lists `start` plus the position of each set bit, and returns how many there are. It may write
// anything in the rest of the 64 items.
pub inline fn list_bits(mask: u64, start: u32, edit found: [u32]) -> Int {
  require found.size >= 64, start < 1 << 31

  claim never panics
  claim 0 <= result <= mask.bit_width()
  claim rises_within(found[..result], start, start + mask.bit_width())

  var count = 0
  for index in 0..8 {
    invariant 0 <= count <= min(8 * index, mask.bit_width())
    invariant rises_within(found[..count], start, start + min(8 * index, mask.bit_width()))

    byte = u8.wrap(mask >> (8 * index))
    proof set_bits_rise(byte)
    prove byte == 0 or 8 * index + u64(byte).bit_width() <= mask.bit_width()
    prove byte.count_ones() <= u64(byte).bit_width() <= 8
    lanes = set_bits[byte]
    for lane in 0..8 {
      found[count + lane] = u32(lanes[lane]) + start + u32(8 * index)
    }

    count += byte.count_ones()
  }

  count
}
