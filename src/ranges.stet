// Cuts some rows into ranges, and finds which range a row is in with one look at memory.

// A bit for each of 64 rows, which is set if a range ends there, and how many end before those.
data Word { ends: u64 = 0, earlier: Size = 0 }

pub type Ranges { words: List<Word> }

// The ranges can be given in any order, and are numbered in the order of their rows.
pub inline fn Ranges.of<T>(row_count: Size, ranges: [T], last_row: fn(T) -> Int) -> Ranges {
  var words = List.filled(row_count.ceil_div(64), Word {}), total = 0
  for range in ranges {
    row = u32(last_row(range))
    words[row / 64].ends |= u64(1) << (row % 64)
  }

  for edit word in words {
    word.earlier = total
    total += word.ends.count_ones()
  }

  Ranges { words }
}

pub inline fn Ranges.number_at(self, row: u32) -> Int {
  word = @words[row / 64]
  word.earlier + (word.ends & ((u64(1) << (row % 64)) - 1)).count_ones()
}

pub inline fn Ranges.prefetch(self, row: u32) { @words.prefetch(row / 64) }
