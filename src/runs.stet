// Block-sorted bytes come in long runs, so they're passed from step to step as a list of those.

// A row has 24 bits.
pub const max_rows = 1 << 24

// The rows after the run before this one, up to `last_row`, all have one byte.
pub type ByteRun { bits: u32 }

pub inline fn ByteRun.new(byte: u8, last_row: Int) -> ByteRun {
  require 0 <= last_row < max_rows

  claim result.byte() == byte and result.last_row() == last_row

  ByteRun { bits: (u32(last_row) << 8) | u32(byte) }
}

pub inline fn ByteRun.byte(self) -> u8 { u8.wrap(@bits) }
pub inline fn ByteRun.last_row(self) -> Int { Int(@bits >> 8) }
pub inline fn ByteRun.end(self) -> Int { @last_row() + 1 }

pub fn size_of(runs: [ByteRun]) -> Int { runs.last()?.end() else 0 }

// No run is empty.
pub spec fn are_in_order(runs: [ByteRun]) -> Bool {
  every j in 0..runs.size {
    every i in 0..j { runs[i].end() < runs[j].end() }
  }
}

pub spec fn start_of(runs: [ByteRun], number: Int) -> Int {
  if 0 < number <= runs.size { runs[number - 1].end() } else { 0 }
}

pub spec fn is_in_run(runs: [ByteRun], number: Int, row: Int) -> Bool {
  0 <= number < runs.size and start_of(runs, number) <= row < runs[number].end()
}

pub proof fn are_few(runs: [ByteRun]) {
  require are_in_order(runs)

  claim runs.size <= max_rows

  prove every count in 0..=runs.size { count <= start_of(runs, count) }
}
