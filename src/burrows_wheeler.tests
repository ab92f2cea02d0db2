import random
import ./block_sort
import ./modelling
import ./samples { made_up, repetitive, runs_of }
import ./suffix_array

fn plain_transform(text: [u8]) -> Sorted {
  suffixes = suffix_array.build(text, 256)
  var rows = List.filled(text.size, u32(0)), lane_rows = [u32(0); lane_count]
  for row, start in suffixes { rows[start] = u32(row) }
  stride = lane_size(text.size)
  if stride > 0 {
    for lane in 0..lane_count { lane_rows[lane] = rows[(lane + 1) * stride] }
  }

  bytes = suffixes.map(start => text[(Int(start) - 1).floor_mod(text.size)])
  Sorted { runs: runs_of(bytes), first_row: rows[0], lane_rows }
}

// Returns whether the text was inverted by words.
fn check_round_trip(text: [u8]) -> Bool {
  sorted = transform(text)
  expect sorted == plain_transform(text)
  expect invert(sorted) == text and invert_by_bytes(sorted) == text
  words = find_words(sorted) else return false
  expect invert_by_words(words, text.size) == text.list()
  true
}

test "banana, worked by hand" {
  // The suffixes are a, ana, anana, banana, na and nana.
  sorted = transform("banana")
  expect sorted.runs == runs_of("nnbaaa") and sorted.first_row == 3
}

test "inverting undoes the transform" (first: u8, rest: List<u8>) {
  _ = check_round_trip(concat([[first], rest]))
}

test "sizes at which the lanes begin or grow" {
  size = each(1023, 1024, 1025, 1026, 2048, 2049, 5000)
  letters = each(1, 2, 256)
  var rng = random.new(size)
  text = List.filled_by(size, _ => u8(rng.below(letters)))
  _ = check_round_trip(text)
}

test "any bytes and rows can be inverted" (seed: u32) {
  var rng = random.new(seed), lane_rows = [u32(0); lane_count]
  size = 1 + rng.below(3000)
  for edit row in lane_rows { row = u32(rng.below(size)) }
  sorted = Sorted { runs: runs_of(rng.bytes(size)), first_row: u32(rng.below(size)), lane_rows }
  expect invert(sorted).size == size
}

test "a repetitive text comes back" (seed: u32) { _ = check_round_trip(repetitive(seed)) }

test "a transcript is inverted by words, wherever it starts and ends" {
  expect check_round_trip(each("", "x", "x ") + made_up(30_000, 1) + each("", " ", "e"))
}

test "so is the sitting that block.tests forges" {
  streams = modelling.split(samples.sitting(), modelling.all_models)
  expect check_round_trip(block_sort.decode(streams.text, max_rows))
}

test "so are words that are longer than one copy" {
  expect check_round_trip("a b c d {"efghijklmnopq".repeat(each(1..5))} ".repeat(100))
}

test "a text with no separator for a whole lane is inverted by bytes" {
  expect not check_round_trip("a ".repeat(2000) + "bcd".repeat(400))
}

test "the search for words gives up if too many endings have one size" {
  var rng = random.new(1)
  words = List.filled_by(4000, _ => concat([" ", rng.bytes(2).map(byte => byte | 0x80)]))
  text = words.flatten().repeat(20)
  links = Links.of(transform(text).runs, transform(text).first_row)
  expect WordLinks.of(links, ' ', text.size / 6) is not none

  // That allows three times as many endings as there are in all.
  expect WordLinks.of(links, ' ', 3 * words.size) is none
}

test "a forged transform gives the same text by words as by bytes" (seed: u32) {
  var rng = random.new(seed), sorted = transform(repetitive(seed))
  row = u32(rng.below(size_of(sorted.runs)))
  at = rng.below(sorted.runs.size)
  match rng.below(3) {
    0 => sorted.first_row = row
    1 => sorted.lane_rows[rng.below(lane_count)] = row
    else => sorted.runs[at] = ByteRun.new(sorted.runs[0].byte(), sorted.runs[at].last_row())
  }

  expect invert(sorted) == invert_by_bytes(sorted)
}
