// Move-to-front and zero-run coding.
//
// Move-to-front replaces each byte with its rank in a list of the most recently used bytes, so a
// byte that repeats becomes a 0. Zero-run coding then replaces each stretch of zeros with its size.
// Together they turn each run of equal bytes into one rank and one size, so the list is only
// touched once for each run.
import masks

// Nearly every rank in a text is below this, so that much of the list is moved as one vector.
const near = 32

// All 256 bytes, with the most recently used first.
pub type Recency { front: [u8; near], back: [u8; 256 - near] }

pub inline fn Recency.new() -> Recency {
  var recency = Recency { front: [0; near], back: [0; 256 - near] }
  for rank in 0..near { recency.front[rank] = u8(rank) }
  for rank in near..256 { recency.back[rank - near] = u8(rank) }
  recency
}

pub inline fn Recency.byte_at(self, rank: u8) -> u8 {
  if rank < near { @front[rank] } else { @back[rank - near] }
}

pub inline fn Recency.rank_of(self, byte: u8) -> u8 {
  matches = masks.bitmask_x32(lane => @front[lane] == byte)
  if matches != 0 { return u8(matches.trailing_zeros()) }

  for start in 0..@back.size by 32 {
    found = masks.bitmask_x32(lane => @back[start + lane] == byte)
    if found != 0 { return u8(near + start + found.trailing_zeros()) }
  }

  panic("the list has every byte")
}

// Moves `byte`, which has this rank, to the front.
pub inline fn Recency.promote(edit self, rank: u8, byte: u8) {
  if rank >= near {
    @back.copy_items(0, 1, rank - near)
    @back[0] = @front[near - 1]
  }

  var moved = [u8(0); near]
  for lane in 0..near {
    moved[lane] = if lane == 0 { byte } else { @front[lane - 1] }
  }

  for lane in 0..near {
    @front[lane] = if u8(lane) <= rank { moved[lane] } else { @front[lane] }
  }
}
