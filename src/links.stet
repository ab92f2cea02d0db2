// Links each row of a block-sorted text to the row of the suffix that's one byte longer. The rows
// of a run lead to neighboring rows, so this keeps a number for each run, and not for each row.
import ./buckets { Bounds, are_bounds, are_sizes, rank, rows_with }
import ./ranges { Ranges }
import ./runs { ByteRun, are_in_order, is_in_run, size_of, start_of }

pub type Links {
  pub readonly runs: [ByteRun],
  pub readonly first_row: Int,  // The whole text's row, which links to its last byte by itself.
  last_byte: u8,
  ranges: Ranges,
  counts: List<u32>,  // For each run, how many rows up to its end have its byte.

  // The suffixes that begin with byte b are in the rows buckets[b]..buckets[b + 1].
  pub readonly buckets: Bounds,
}
  claim are_in_order(@runs) and 0 <= @first_row < size_of(@runs) and are_bounds(@buckets, @runs)
  claim @ranges.has_room(size_of(@runs))
  claim every row in 0..size_of(@runs) { is_in_run(@runs, @ranges.number_of(row), row) }
  claim @runs.get(@ranges.number_of(@first_row))?.byte() == @last_byte
  claim @counts.size == @runs.size
  claim every number, run in @runs { @counts[number] == rows_with(@runs, number + 1, run.byte()) }

pub simd fn Links.of(sorted: [ByteRun], first_row: u32) -> Links {
  proved require are_in_order(sorted) and first_row < size_of(sorted)
  claim never panics
  claim result.runs == sorted and result.first_row == first_row

  var sizes = [u32(0); 257], counts = List.filled(sorted.size, u32(0)), start = 0
  for number, run in sorted {
    invariant start == start_of(sorted, number) and are_sizes(sizes, sorted, number)
    invariant counts.size == sorted.size
    invariant every i in 0..number { counts[i] == rows_with(sorted, i + 1, sorted[i].byte()) }

    proof buckets.run_fits_its_bucket(sorted, number)
    edit count = sizes[Int(run.byte()) + 1]
    count += u32(run.end() - replace(edit start, run.end()))
    counts[number] = count
  }

  ranges = Ranges.of(size_of(sorted), sorted, run => run.last_row())

  // A range ends wherever a run does, so they have the same numbers.
  prove every row in 0..size_of(sorted) { is_in_run(sorted, ranges.number_of(row), row) } by {
    ranges_are_runs(ranges, sorted, row)
  }

  last_byte = sorted[ranges.number_at(first_row)].byte()
  Links {
    runs: sorted,
    first_row,
    last_byte,
    ranges,
    counts,
    buckets: buckets.add_up(sizes, sorted),
  }
}

proof fn ranges_are_runs(found: Ranges, sorted: [ByteRun], row: Int) {
  require are_in_order(sorted), 0 <= row < size_of(sorted)
  require every at in 0..size_of(sorted) {
    found.ends_at(at) == any run in sorted { run.last_row() == at }
  }

  claim is_in_run(sorted, found.number_of(row), row)

  ranges.number_steps(found, max(row - 1, 0))
  if row > 0 { ranges_are_runs(found, sorted, row - 1) }
}

// Returns the number of the run that has this row.
pub inline fn Links.run_at(self, row: u32) -> Int {
  proved require row < size_of(@runs)
  claim never panics
  claim is_in_run(@runs, result, row)

  @ranges.number_at(row)
}

// Whether the rows from `row` up to `end` are all on one side of the whole text's row, or are it.
pub spec fn Links.are_alike(self, row: Int, end: Int) -> Bool {
  row < end <= size_of(@runs) and (@first_row < row or end <= @first_row or end == row + 1)
}

// Follows the link from a row of run `number`.
pub inline fn Links.follow(self, number: Int, row: u32) -> u32 {
  proved require is_in_run(@runs, number, row)
  claim never panics

  // It leads into the bucket of the row's byte, with room for the later rows that have that byte.
  spec byte = Int(@runs[number].byte())
  claim @buckets[byte] <= result < @buckets[byte + 1] <= size_of(@runs)
  claim every end in 0..=size_of(@runs) {
    if @are_alike(row, end) {
      result + rank(@runs, end, byte) - rank(@runs, row, byte) <= @buckets[byte + 1]
    }
  }

  // A bucket has a row for each time that its byte occurs, and the rank counts those so far.
  proof link_has_room(self, number, row, row + 1)
  prove every end in 0..=size_of(@runs) {
    if @are_alike(row, end) { @has_room_for(number, row, end) }
  } by {
    link_has_room(self, number, row, end)
  }

  proof buckets.run_fits_its_bucket(@runs, number)
  proof buckets.rank_in_run(@runs, number, row, byte)
  proof buckets.rank_in_run(@runs, number, row + 1, byte)
  run = @runs[number]
  start = @buckets[run.byte()]

  // The last byte by itself is the smallest suffix that begins with that byte, so it goes first.
  if row == @first_row { return start }
  is_displaced = (run.byte() == @last_byte) & (row < @first_row)
  u32(start + Int(@counts[number]) - (run.end() - row) + Int(is_displaced))
}

spec fn Links.has_room_for(self, number: Int, row: Int, end: Int) -> Bool {
  run = @runs.get(number) else return false
  byte = Int(run.byte())
  is_displaced = byte == @last_byte and row < @first_row
  rank(@runs, end, byte) + Int(is_displaced) <= rows_with(@runs, @runs.size, byte)
}

proof fn link_has_room(links: Links, number: Int, row: Int, end: Int) {
  require is_in_run(links.runs, number, row), links.are_alike(row, end)

  claim links.has_room_for(number, row, end)

  spec byte = Int(links.runs[number].byte())
  spec first_run = links.ranges.number_of(links.first_row)
  buckets.rank_rises(links.runs, end, end, byte)
  buckets.rank_rises(links.runs, min(end, links.first_row), links.first_row, byte)
  buckets.rank_rises(links.runs, links.first_row, links.first_row + 1, byte)
  buckets.rank_in_run(links.runs, first_run, links.first_row, byte)
  buckets.rank_in_run(links.runs, first_run, links.first_row + 1, byte)
}

// Following a row's link takes two trips to memory, and these start them early.
pub inline fn Links.prefetch_run_number(self, row: u32) { @ranges.prefetch(row) }

pub inline fn Links.prefetch_run(self, row: u32) {
  proved require row < size_of(@runs)

  number = @run_at(row)
  @runs.prefetch(number)
  @counts.prefetch(number)
}

pub fn Links.commonest_byte(self) -> u8 {
  claim never panics
  claim @buckets[result] <= @buckets[result + 1] <= size_of(@runs)

  prove every byte in 0..256 { @buckets[byte] <= @buckets[byte + 1] <= size_of(@runs) } by {
    buckets.rows_with_grows(@runs, 0, @runs.size, byte)
    buckets.rows_below_is_bounded(@runs, @runs.size, byte + 1)
  }

  sizes = List.filled_by(256, byte => @buckets[byte + 1] - @buckets[byte])
  u8(sizes.find_max_by(size => size) else panic("there are 256 buckets"))
}
