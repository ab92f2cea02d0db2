import random
import ./samples { repetitive }
import ./suffix_array

// Sorting the shorter text has to put the LMS suffixes in the order that sorting the whole does.
fn check_names<T: Symbol>(text: [T], alphabet_size: Int) -> Names? {
  cuts = Cuts.of(text)
  names = try name_substrings(text, cuts)
  var starts = List<i32>()
  cuts.each(at => starts.push(i32(at)))
  for i, start in starts {
    end = if starts.get(i + 1) is some(next) { next + 1 } else { text.size }
    expect names.spans[names.text[i]].of(text) == text[start..end]
  }

  is_start = Set.of(starts)
  expect suffix_array.build(names.text, names.spans.size).map(i => starts[i])
    == suffix_array.build(text, alphabet_size).filter(start => is_start.has(start))
  names
}

test "names keep the order of their substrings, in bytes and in names" (seed: u32) {
  if check_names(repetitive(seed), 256) is some(names) {
    _ = check_names(names.text, names.spans.size)
  }
}

test "a substring that repeats has one name" {
  names = check_names("banana".repeat(20).bytes, 256) else panic("it repeats")
  expect names.spans.size == 3
}

test "noise is left to the plain sort" {
  var rng = random.new(1)
  expect check_names(rng.bytes(2000), 256) is none
}
