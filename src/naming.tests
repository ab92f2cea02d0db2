import random
import ./samples { repetitive }
import ./suffix_array

// Sorting the shorter text has to put the LMS suffixes in the order that sorting the whole does.
fn check_names<T: Symbol>(text: [T], alphabet_size: Int) -> Names? {
  cuts = Cuts.of(text)
  names = try name_substrings(text, cuts)
  var starts = List<i32>()
  cuts.each(at => starts.push(i32(at)))
  for i, start in starts {
    end = if starts.get(i + 1) is some(next) { next + 1 } else { text.size }
    expect names.spans[names.text[i]].of(text) == text[start..end]
  }

  is_start = Set.of(starts)
  expect suffix_array.build(names.text, names.spans.size).map(i => starts[i])
    == suffix_array.build(text, alphabet_size).filter(start => is_start.has(start))
  names
}

test "names keep the order of their substrings, in bytes and in names" (seed: u32) {
  if check_names(repetitive(seed), 256) is some(names) {
    _ = check_names(names.text, names.spans.size)
  }
}

test "a substring that repeats has one name" {
  names = check_names("banana".repeat(20).bytes, 256) else panic("it repeats")
  expect names.spans.size == 3
}

test "noise is left to the plain sort" {
  var rng = random.new(1)
  expect check_names(rng.bytes(2000), 256) is none
}

test "substrings that were made to collide are left to the plain sort too" {
  var usual = List<List<u8>>(), colliding = List<List<u8>>()
  for letters in 0..100_000 {
    word: List<u8> = [0, u8(1 + letters % 50), u8(100 + letters / 50 % 100), u8(1 + letters / 5000)]
    if usual.size < 2 * max_probes { usual.push(word) }
    if hash_of(first_key(word + [0], 0, 5)) >> 54 == 0 { colliding.push(word) }
  }

  expect max_probes < colliding.size < usual.size
  expect check_names(usual.flatten().repeat(20), 256) is not none
  expect check_names(colliding.flatten().repeat(20), 256) is none
}
