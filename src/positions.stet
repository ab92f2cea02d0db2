// Finds bytes of a kind 64 at a time, so that a model's loop has no branch for each byte.
import masks

// Returns a bit for each of the 64 bytes from `start`, or for as many as the text has left.
pub inline fn mask_at(text: [u8], start: Size, is_wanted: fn(u8) -> Bool) -> u64 {
  require start <= text.size

  if text.size - start >= 64 {
    chunk = text[start..start + 64]
    return masks.bitmask_x64(lane => is_wanted(chunk[lane]))
  }

  var mask = u64(0)
  for lane, byte in text[start..] { mask |= u64(is_wanted(byte)) << lane }
  mask
}

// Visits the set bits, from the lowest.
pub inline fn each_bit(mask: u64, visit: fn(Int)) {
  var rest = mask
  while rest != 0 {
    visit(rest.trailing_zeros())
    rest &= rest - 1
  }
}
