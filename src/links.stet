// Links each row of a block-sorted text to the row of the suffix that's one byte longer. The rows
// of a run lead to neighboring rows, so this keeps a number for each run, and not for each row.
import ./ranges { Ranges }
import ./runs { Run, size_of }

pub type Links {
  pub readonly runs: [Run],
  pub readonly first_row: Int,  // The whole text's row, which links to its last byte by itself.
  last_byte: u8,
  ranges: Ranges,
  counts: List<u32>,  // For each run, how many rows up to its end have its byte.

  // The suffixes that begin with byte b are in the rows buckets[b]..buckets[b + 1].
  pub readonly buckets: [u32; 257],
}

pub simd fn Links.of(sorted: [Run], first_row: u32) -> Links {
  var buckets = [u32(0); 257], start = 0
  counts = sorted.map(run => {
    edit count = buckets[Int(run.byte()) + 1]
    count += u32(run.end() - replace(edit start, run.end()))
    count
  })

  for byte in 0..256 { buckets[byte + 1] += buckets[byte] }
  ranges = Ranges.of(size_of(sorted), sorted, run => run.last_row())
  last_byte = sorted[ranges.number_at(first_row)].byte()
  Links { runs: sorted, first_row, last_byte, ranges, counts, buckets }
}

// Returns the number of the run that has this row.
pub inline fn Links.run_at(self, row: u32) -> Int { @ranges.number_at(row) }

// Follows the link from a row of run `number`.
pub inline fn Links.follow(self, number: Int, row: u32) -> u32 {
  run = @runs[number]
  start = @buckets[run.byte()]

  // The last byte by itself is the smallest suffix that begins with that byte, so it goes first.
  if row == @first_row { return start }
  is_displaced = (run.byte() == @last_byte) & (row < @first_row)
  u32(start + Int(@counts[number]) - (run.end() - row) + Int(is_displaced))
}

// Following a row's link takes two trips to memory, and these start them early.
pub inline fn Links.prefetch_run_number(self, row: u32) { @ranges.prefetch(row) }

pub inline fn Links.prefetch_run(self, row: u32) {
  number = @run_at(row)
  @runs.prefetch(number)
  @counts.prefetch(number)
}

pub fn Links.commonest_byte(self) -> u8 {
  sizes = List.filled_by(256, byte => @buckets[byte + 1] - @buckets[byte])
  u8(sizes.find_max_by(size => size) else panic("there are 256 buckets"))
}
