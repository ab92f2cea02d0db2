// Cuts some rows into ranges, and finds which range a row is in with one look at memory.

// A bit for each of 64 rows, which is set if a range ends there, and how many end before those.
data Word { ends: u64 = 0, earlier: Size = 0 }

pub type Ranges { words: List<Word> }
  claim every index, word in @words { word.earlier == ends_before(@words, 64 * index) }

spec fn has_end(words: [Word], row: Int) -> Bool {
  0 <= row < 64 * words.size and has_bit(words[row / 64].ends, row % 64)
}

spec fn ends_before(words: [Word], row: Int) -> Int {
  claim 0 <= result <= max(row, 0)

  if row <= 0 { 0 } else { ends_before(words, row - 1) + Int(has_end(words, row - 1)) }
}

pub spec fn Ranges.has_room(self, row_count: Int) -> Bool { row_count <= 64 * @words.size }
pub spec fn Ranges.ends_at(self, row: Int) -> Bool { has_end(@words, row) }

// The number of the range that has this row.
pub spec fn Ranges.number_of(self, row: Int) -> Int { ends_before(@words, row) }

// The ranges can be given in any order, and are numbered in the order of their rows.
pub inline fn Ranges.of<T>(row_count: Size, ranges: [T], last_row: fn(T) -> Int) -> Ranges {
  proved require row_count <= 1 << 24 and every range in ranges { 0 <= last_row(range) < row_count }
  claim result.has_room(row_count)
  claim every row in 0..row_count {
    result.ends_at(row) == any range in ranges { last_row(range) == row }
  }

  var words = List.filled(row_count.ceil_div(64), Word {})
  for done, range in ranges {
    invariant every row in 0..row_count {
      has_end(words, row) == any i in 0..done { last_row(ranges[i]) == row }
    }

    add_end(edit words, u32(last_row(range)))
  }

  count_ends(words)
}

inline fn add_end(edit words: [Word], last_row: u32) {
  proved require last_row < 64 * words.size
  claim never panics
  claim every row in 0..64 * words.size {
    has_end(words, row) == (has_end(old words, row) or row == last_row)
  }

  words[last_row / 64].ends |= u64(1) << (last_row % 64)
}

fn count_ends(take words: List<Word>) -> Ranges {
  claim never panics
  claim result.words.size == words.size
  claim every row in 0..64 * words.size { result.ends_at(row) == has_end(words, row) }

  var total = 0
  for index in 0..words.size {
    invariant words.size == (old words).size and total == ends_before(old words, 64 * index)
    invariant every i in 0..index { words[i].earlier == ends_before(old words, 64 * i) }

    proof ends_in_word(old words, index, 64)
    words[index].earlier = total
    total += words[index].ends.count_ones()
  }

  prove every i in 0..words.size {
    ends_before(words, 64 * i) == ends_before(old words, 64 * i)
  } by {
    same_ends(words, old words, 64 * i)
  }

  Ranges { words }
}

pub inline fn Ranges.number_at(self, row: u32) -> Int {
  proved require @has_room(row + 1)
  claim never panics
  claim result == @number_of(row)

  proof ends_in_word(@words, row / 64, row % 64)
  word = @words[row / 64]
  word.earlier + (word.ends & ((u64(1) << (row % 64)) - 1)).count_ones()
}

pub inline fn Ranges.prefetch(self, row: u32) { @words.prefetch(row / 64) }

spec fn low_bits(bits: u64, count: Int) -> u64 {
  if 0 <= count < 64 { bits & ((u64(1) << count) - 1) } else { bits }
}

proof fn one_more_bit(bits: u64, count: Int) {
  require 0 <= count < 64

  claim low_bits(bits, count + 1).count_ones()
      == low_bits(bits, count).count_ones() + Int(has_bit(bits, count)) by {
    cases count
  }
}

proof fn ends_in_word(words: [Word], index: Int, count: Int) {
  require 0 <= index < words.size, 0 <= count <= 64

  claim ends_before(words, 64 * index + count)
    == ends_before(words, 64 * index) + low_bits(words[index].ends, count).count_ones()

  if count > 0 {
    ends_in_word(words, index, count - 1)
    one_more_bit(words[index].ends, count - 1)
  }
}

proof fn same_ends(a: [Word], b: [Word], row: Int) {
  require a.size == b.size, every i, word in a { word.ends == b[i].ends }

  claim ends_before(a, row) == ends_before(b, row)
}

// The next row is in the next range if one ends here, and otherwise in the same one.
pub proof fn number_steps(ranges: Ranges, row: Int) {
  require row >= 0

  claim ranges.number_of(0) == 0
  claim ranges.number_of(row + 1) == ranges.number_of(row) + Int(ranges.ends_at(row))
}
