// Finds bytes of a kind 64 at a time, so that a model's loop has no branch for each byte.
import masks

// Returns a bit for each of the 64 bytes from `start`, or for as many as the text has left.
pub inline fn mask_at(text: [u8], start: Size, is_wanted: fn(u8) -> Bool) -> u64 {
  require start <= text.size

  if text.size - start >= 64 {
    chunk = text[start..start + 64]
    return masks.bitmask_x64(lane => is_wanted(chunk[lane]))
  }

  var mask = u64(0)
  for lane, byte in text[start..] { mask |= u64(is_wanted(byte)) << lane }
  mask
}

// Visits the set bits, from the lowest.
pub inline fn each_bit(mask: u64, visit: fn(Int)) {
  var rest = mask
  while rest != 0 {
    visit(rest.trailing_zeros())
    rest &= rest - 1
  }
}

// For each byte, the positions of its set bits.
const set_bits: List<[u8; 8]> = List.filled_by(256, byte => {
  var lanes = [u8(0); 8], count = 0
  each_bit(u64(byte), lane => {
    lanes[count] = u8(lane)
    count += 1
  })

  lanes
})

// Lists `start` plus the position of each set bit, and returns how many there are. It may write
// anything in the rest of the 64 items.
pub inline fn list_bits(mask: u64, start: u32, edit found: [u32]) -> Int {
  require found.size >= 64, start < 1 << 31

  var count = 0
  for index in 0..8 {
    byte = u8.wrap(mask >> (8 * index))
    lanes = set_bits[byte]
    for lane in 0..8 {
      found[count + lane] = u32(lanes[lane]) + start + u32(8 * index)
    }

    count += byte.count_ones()
  }

  count
}
