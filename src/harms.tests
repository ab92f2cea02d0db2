// The ways in which the tests damage an archive.
import random
import ./samples

pub type Harm =
  | flip(at: Size, bit: Size)
  | zero(from: Size, to: Size)
  | lose(from: Size, to: Size)
  | insert(at: Size, junk: List<u8>)
  | repeat(at: Size, from: Size, to: Size)
  | cut(at: Size)

pub fn harmed(bytes: [u8], harm: Harm) -> List<u8> {
  match harm {
    :flip(at, bit) => if at < bytes.size { samples.flipped(bytes, at, bit) } else { bytes.list() }
    :zero(from, to) => concat([bytes[..from], List.filled(to - from, u8(0)), bytes[to..]])
    :lose(from, to) => concat([bytes[..from], bytes[to..]])
    :insert(at, junk) => concat([bytes[..at], junk, bytes[at..]])
    :repeat(at, from, to) => concat([bytes[..at], bytes[from..to], bytes[at..]])
    :cut(at) => bytes[..at].list()
  }
}

// Half of these begin or end at one of the `seams`, where the archive's headers were.
pub fn random_harm(file_size: Size, seams: [Int], edit rng: random.Rng) -> Harm {
  spots = List.filled_by(3, _ => {
    if rng.chance(0.5) {
      min(seams[rng.below(seams.size)], file_size)
    } else {
      rng.below(file_size + 1)
    }
  })

  (from, to, at) = (min(spots[0], spots[1]), max(spots[0], spots[1]), spots[2])
  match rng.below(6) {
    0 => :flip(at, rng.below(8))
    1 => :zero(from, to)
    2 => :lose(from, to)
    3 => :insert(at, rng.bytes(rng.between(1, 30)))
    4 => :repeat(at, from, to)
    else => :cut(at)
  }
}
