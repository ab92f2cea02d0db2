// The suffixes that begin with one byte are in neighboring rows, which are that byte's bucket. It
// has a row for each time that the byte occurs in the runs. That's so even if they were forged,
// which is why a link from one row to another never leads outside the text.
import ./runs { ByteRun, are_in_order, size_of, start_of }

// The bucket of byte b is the rows bounds[b]..bounds[b + 1].
pub type Bounds = [u32; 257]

pub spec fn are_bounds(bounds: Bounds, runs: [ByteRun]) -> Bool {
  every byte in 0..=256 { bounds[byte] == rows_below(runs, runs.size, byte) }
}

// Byte b has sizes[b + 1] rows in the first `count` runs.
pub spec fn are_sizes(sizes: Bounds, runs: [ByteRun], count: Int) -> Bool {
  sizes[0] == 0 and every byte in 0..256 { sizes[byte + 1] == rows_with(runs, count, byte) }
}

pub fn bounds_of(runs: [ByteRun]) -> Bounds {
  proved require are_in_order(runs)
  claim never panics
  claim are_bounds(result, runs)

  var sizes = [u32(0); 257], start = 0
  for number, run in runs {
    invariant start == start_of(runs, number) and are_sizes(sizes, runs, number)

    sizes[Int(run.byte()) + 1] += u32(run.end() - replace(edit start, run.end()))
  }

  add_up(sizes, runs)
}

// Turns the buckets' sizes into their bounds.
pub fn add_up(take sizes: Bounds, runs: [ByteRun]) -> Bounds {
  proved require are_in_order(runs) and are_sizes(sizes, runs, runs.size)
  claim never panics
  claim are_bounds(result, runs)

  for done in 0..256 {
    invariant every byte in 0..=done { sizes[byte] == rows_below(runs, runs.size, byte) }
    invariant every byte in done..256 { sizes[byte + 1] == rows_with(runs, runs.size, byte) }

    proof rows_below_is_bounded(runs, runs.size, done + 1)
    sizes[done + 1] += sizes[done]
  }

  sizes
}

// How many rows of the first `count` runs have a byte that's less than `limit`.
pub spec fn rows_below(runs: [ByteRun], count: Int, limit: Int) -> Int {
  if not 0 < count <= runs.size { return 0 }
  last = runs[count - 1]
  rows_below(runs, count - 1, limit)
    + if last.byte() < limit { last.end() - start_of(runs, count - 1) } else { 0 }
}

// How many of them have this byte.
pub spec fn rows_with(runs: [ByteRun], count: Int, byte: Int) -> Int {
  rows_below(runs, count, byte + 1) - rows_below(runs, count, byte)
}

pub proof fn rows_below_is_bounded(runs: [ByteRun], count: Int, limit: Int) {
  require are_in_order(runs), 0 <= count <= runs.size

  claim 0 <= rows_below(runs, count, limit) <= start_of(runs, count)
  claim if limit <= 0 { rows_below(runs, count, limit) == 0 }
  claim if limit >= 256 { rows_below(runs, count, limit) == start_of(runs, count) }
}

pub proof fn rows_with_grows(runs: [ByteRun], fewer: Int, more: Int, byte: Int) {
  require are_in_order(runs), 0 <= fewer <= more <= runs.size

  claim 0 <= rows_with(runs, fewer, byte) <= rows_with(runs, more, byte)
}

// A run's rows come after the earlier ones that have its byte, and all of those are in one bucket.
pub proof fn run_fits_its_bucket(runs: [ByteRun], number: Int) {
  require are_in_order(runs), 0 <= number < runs.size

  spec byte = Int(runs[number].byte())
  claim every other in 0..256 {
    rows_with(runs, number + 1, other)
      == rows_with(runs, number, other)
        + if other == byte { runs[number].end() - start_of(runs, number) } else { 0 }
  }

  claim 0
    <= rows_with(runs, number, byte)
    < rows_with(runs, number + 1, byte)
    <= rows_with(runs, runs.size, byte)
  claim 0 <= rows_below(runs, runs.size, byte)
    and rows_below(runs, runs.size, byte + 1) <= size_of(runs)

  rows_below_is_bounded(runs, runs.size, byte + 1)
}

// How many rows before `row` have this byte.
pub spec fn rank(runs: [ByteRun], row: Int, byte: Int) -> Int {
  opaque
  rank_among(runs, runs.size, row, byte)
}

spec fn rank_among(runs: [ByteRun], count: Int, row: Int, byte: Int) -> Int {
  if not 0 < count <= runs.size { return 0 }
  last = runs[count - 1]
  rank_among(runs, count - 1, row, byte)
    + if last.byte() == byte { max(min(last.end(), row) - start_of(runs, count - 1), 0) } else { 0 }
}

pub proof fn rank_rises(runs: [ByteRun], row: Int, later: Int, byte: Int) {
  require are_in_order(runs), row <= later

  claim 0 <= rank(runs, row, byte) <= rank(runs, later, byte) <= rows_with(runs, runs.size, byte)
}

pub proof fn rank_in_run(runs: [ByteRun], number: Int, row: Int, byte: Int) {
  require are_in_order(runs),
    0 <= number < runs.size,
    start_of(runs, number) <= row <= runs[number].end()

  spec in_run = if runs[number].byte() == byte { row - start_of(runs, number) } else { 0 }
  claim rank(runs, row, byte) == rows_with(runs, number, byte) + in_run

  prove every count in 0..=number {
    rank_among(runs, count, row, byte) == rows_with(runs, count, byte)
  }
}
