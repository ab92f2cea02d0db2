import random
import ./samples { runs_of }

test "banana, worked by hand" {
  // The suffixes are a, ana, anana, banana, na and nana.
  sorted = transform("banana")
  expect sorted.runs == runs_of("nnbaaa") and sorted.first_row == 3
}

test "inverting undoes the transform" (first: u8, rest: List<u8>) {
  text = concat([[first], rest])
  expect invert(transform(text)) == text
}

test "sizes at which the lanes begin or grow" {
  size = each(1023, 1024, 1025, 1026, 2048, 2049, 5000)
  letters = each(1, 2, 256)
  var rng = random.new(size)
  text = List.filled_by(size, _ => u8(rng.below(letters)))
  expect invert(transform(text)) == text
}

test "any bytes and rows can be inverted" (seed: u32) {
  var rng = random.new(seed), lane_rows = [u32(0); lane_count]
  size = 1 + rng.below(3000)
  for edit row in lane_rows { row = u32(rng.below(size)) }
  sorted = Sorted { runs: runs_of(rng.bytes(size)), first_row: u32(rng.below(size)), lane_rows }
  expect invert(sorted).size == size
}
