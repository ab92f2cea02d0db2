// Finds where induced sorting cuts a text.
//
// A suffix is S-type if it's smaller than the next one, and L-type if it's larger. The empty suffix
// is the smallest of all, so the last real one is L-type. An LMS ("leftmost S") suffix is an S-type
// one that follows an L-type one, and an LMS substring runs from one of those to the next, with
// both of its ends.
import masks

// The input is made of bytes, and each shorter text that a sort recurses on is made of i32s.
pub trait Symbol: Equal + Plain {
  number(self) -> Int
  is_below(self, other: Self) -> Bool
}

pub u8 is Symbol {
  fn number(self) -> Int { Int(self) }
  fn is_below(self, other: u8) -> Bool { self < other }
}

pub i32 is Symbol {
  fn number(self) -> Int { Int(self) }
  fn is_below(self, other: i32) -> Bool { self < other }
}

// Has a bit for each position of a text, which is set if an LMS suffix starts there.
pub type Cuts { words: List<u64>, pub readonly count: Int }

pub simd fn Cuts.of<T: Symbol>(text: [T]) -> Cuts {
  var words = List.filled(text.size.ceil_div(64), u64(0)), next_types = u64(0)
  for index in reverse 0..words.size {
    next_types = s_types(text[64 * index..], next_types)
    words[index] = next_types
  }

  // Suffix 0 follows no L-type suffix.
  var follows_s_type = u64(1), count = 0
  for edit word in words {
    types = word
    word = types & ~((types <<% 1) | follows_s_type)
    follows_s_type = types >> 63
    count += word.count_ones()
  }

  Cuts { words, count }
}

// Returns a bit for each of the first 64 suffixes that's S-type, given those of the next 64.
inline fn s_types<T: Symbol>(text: [T], next_types: u64) -> u64 {
  var rises = u64(0), stays = u64(0)
  if text.size > 64 {
    window = text[..65]
    rises = masks.bitmask_x64(lane => window[lane].is_below(window[lane + 1]))
    stays = masks.bitmask_x64(lane => window[lane] == window[lane + 1])
  } else {
    for at in 0..text.size - 1 {
      rises |= u64(text[at].is_below(text[at + 1])) << at
      stays |= u64(text[at] == text[at + 1]) << at
    }
  }

  // A suffix that begins with two equal symbols has the type of the next one.
  rises |= stays & (next_types <<% 63)
  for step in 0..6 {
    rises |= stays & (rises >> (1 << step))
    stays &= stays >> (1 << step)
  }

  rises
}

// Visits the LMS positions from left to right.
pub inline fn Cuts.each<E>(self, visit: fn(Int) fails E) {
  for index, word in @words {
    var rest = word
    while rest != 0 {
      visit(index * 64 + rest.trailing_zeros())
      rest &= rest - 1
    }
  }
}

// Returns how many LMS positions are less than `at`.
pub simd fn Cuts.count_before(self, at: Size) -> Int {
  partial = (@words.get(at / 64) else 0) & ((u64(1) << (at % 64)) - 1)
  @words[..at / 64].sum(word => word.count_ones()) + partial.count_ones()
}
