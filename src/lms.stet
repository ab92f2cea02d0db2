// Finds where induced sorting cuts a text.
//
// A suffix is S-type if it's smaller than the next one, and L-type if it's larger. The empty suffix
// is the smallest of all, so the last real one is L-type. An LMS ("leftmost S") suffix is an S-type
// one that follows an L-type one, and an LMS substring runs from one of those to the next, with
// both of its ends.
import masks
import ./positions { list_bits }

// The input is made of bytes, and each shorter text that a sort recurses on is made of i32s.
pub trait Symbol: Equal + Plain {
  number(self) -> Int
  is_below(self, other: Self) -> Bool

  // How many symbols a Key has room for.
  key_size() -> Int

  // Packs a text's first `size` symbols. The text has at least `key_size()` of them.
  key(text: [Self], size: Int) -> Key
}

// A few symbols, with the first in the highest bits, and then 1s. An LMS substring begins and ends
// with an S-type symbol, which can't be all 1s, so its Key tells it from any other.
pub data Key { high: u64, low: u64 }

const name_bits = 21

// The i32s of a text are all less than this.
pub const max_names = (1 << name_bits) - 1

const byte_padding = paddings(8)
const name_padding = paddings(name_bits)

// Returns the 1s of a Key, for each number of symbols.
fn paddings(symbol_bits: Int) -> [Key; 17] {
  in_word = 64 / symbol_bits
  var keys = [Key { high: 0, low: 0 }; 17]
  for size in 0..=2 * in_word {
    keys[size].high = ones_after(symbol_bits * min(size, in_word))
    keys[size].low = ones_after(symbol_bits * max(size - in_word, 0))
  }

  keys
}

fn ones_after(bits: Int) -> u64 {
  if bits == 64 { 0 } else { u64.max_value() >> bits }
}

pub u8 is Symbol {
  fn number(self) -> Int { Int(self) }
  fn is_below(self, other: u8) -> Bool { self < other }
  fn key_size() -> Int { 16 }

  inline fn key(text: [u8], size: Int) -> Key {
    padding = byte_padding[size]
    Key { high: text.load_be64(0) | padding.high, low: text.load_be64(8) | padding.low }
  }
}

pub i32 is Symbol {
  fn number(self) -> Int { Int(self) }
  fn is_below(self, other: i32) -> Bool { self < other }
  fn key_size() -> Int { 6 }

  inline fn key(text: [i32], size: Int) -> Key {
    padding = name_padding[size]
    Key { high: pack_three(text) | padding.high, low: pack_three(text[3..]) | padding.low }
  }
}

inline fn pack_three(names: [i32]) -> u64 {
  (u64(names[0]) << (64 - name_bits))
    | (u64(names[1]) << (64 - 2 * name_bits))
    | (u64(names[2]) << (64 - 3 * name_bits))
}

// Has a bit for each position of a text, which is set if an LMS suffix starts there.
pub type Cuts { words: List<u64>, pub readonly count: Int }

pub simd fn Cuts.of<T: Symbol>(text: [T]) -> Cuts {
  var words = List.filled(text.size.ceil_div(64), u64(0)), next_types = u64(0)
  for index in reverse 0..words.size {
    next_types = s_types(text[64 * index..], next_types)
    words[index] = next_types
  }

  // Suffix 0 follows no L-type suffix.
  var follows_s_type = u64(1), count = 0
  for edit word in words {
    types = word
    word = types & ~((types <<% 1) | follows_s_type)
    follows_s_type = types >> 63
    count += word.count_ones()
  }

  Cuts { words, count }
}

// Returns a bit for each of the first 64 suffixes that's S-type, given those of the next 64.
inline fn s_types<T: Symbol>(text: [T], next_types: u64) -> u64 {
  var rises = u64(0), stays = u64(0)
  if text.size > 64 {
    window = text[..65]
    rises = masks.bitmask_x64(lane => window[lane].is_below(window[lane + 1]))
    stays = masks.bitmask_x64(lane => window[lane] == window[lane + 1])
  } else {
    for at in 0..text.size - 1 {
      rises |= u64(text[at].is_below(text[at + 1])) << at
      stays |= u64(text[at] == text[at + 1]) << at
    }
  }

  // A suffix that begins with two equal symbols has the type of the next one.
  rises |= stays & (next_types <<% 63)
  for step in 0..6 {
    rises |= stays & (rises >> (1 << step))
    stays &= stays >> (1 << step)
  }

  rises
}

// Visits the LMS positions from left to right.
pub inline fn Cuts.each<E>(self, visit: fn(Int) fails E) {
  for index, word in @words {
    var rest = word
    while rest != 0 {
      visit(index * 64 + rest.trailing_zeros())
      rest &= rest - 1
    }
  }
}

// No two LMS positions are adjacent, so a word has at most 32.
const list_words = 32
pub const max_list_size = 32 * list_words + 1

// Visits the LMS positions a list at a time. Each list but the first begins with the one that ended
// the last, so every substring between two of them is in some list. Returns the last position.
pub inline fn Cuts.each_list<E>(self, visit: fn([u32]) fails E) -> Int {
  require @count > 0

  var list = [u32(0); max_list_size + 64], count = 0
  for first in 0..@words.size by list_words {
    for index in first..min(first + list_words, @words.size) {
      count += list_bits(@words[index], u32(64 * index), edit list[count..])
    }

    if count > 1 {
      visit(list[..count])
      (list[0], count) = (list[count - 1], 1)
    }
  }

  list[0]
}

// Returns how many LMS positions are less than `at`.
pub simd fn Cuts.count_before(self, at: Size) -> Int {
  partial = (@words.get(at / 64) else 0) & ((u64(1) << (at % 64)) - 1)
  @words[..at / 64].sum(word => word.count_ones()) + partial.count_ones()
}

// Returns the first LMS position that's at least `at`. There has to be one.
pub fn Cuts.first_from(self, at: Size) -> Int {
  var index = at / 64, word = @words[index] & (u64.max_value() <<% (at % 64))
  while word == 0 {
    index += 1
    word = @words[index]
  }

  64 * index + word.trailing_zeros()
}
