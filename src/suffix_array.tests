import random
import ./samples

// Sorts the suffixes by comparing them.
fn plain_build(text: [u8]) -> List<i32> {
  var starts = List.filled_by(text.size, i => i32(i))
  starts.sort_with((a, b) => text[a..].less(text[b..]))
  starts
}

test "banana, worked by hand" { expect build("banana".bytes, 256) == [5, 3, 1, 0, 4, 2] }

test "any bytes sort as they do by comparison" (text: List<u8>) {
  expect build(text, 256) == plain_build(text)
}

test "every text of up to 11 bytes that has only the lowest and highest byte" {
  for size in 0..=11 {
    for bits in 0..1 << size {
      text = List.filled_by(size, i => u8(255 * ((bits >> i) & 1)))
      expect build(text, 256) == plain_build(text)
    }
  }
}

type Letters = Int where 1 <= it <= 4
type Period = Int where 1 <= it <= 300

// These have many equal substrings, so the sort has to recurse.
test "a repeated phrase with a few slips" (seed: u32, letters: Letters, period: Period) {
  var rng = random.new(seed)
  phrase = List.filled_by(period, _ => u8(rng.below(letters)))
  var text = List.filled_by(1 + rng.below(700), i => phrase[i % period])
  for _ in 0..rng.below(4) { text[rng.below(text.size)] = u8(rng.below(5)) }
  expect build(text, 256) == plain_build(text)
}

test "a Fibonacci word, which recurses deeply" {
  var shorter = "a", longer = "ab"
  while longer.size < 2000 { (shorter, longer) = (longer, longer + shorter) }
  expect build(longer.bytes, 256) == plain_build(longer)
}

test "a text of names sorts as the same bytes do" (text: List<u8>) {
  expect build(text.map(byte => 7 * i32(byte)), 7 * 256) == plain_build(text)
}

test "so does one with too many names to list their starts" {
  text = samples.repetitive(1)
  step = most_listed / 256
  expect build(text.map(byte => i32(step * byte)), step * 256) == plain_build(text)
}

test "packed starts read back" (sizes: List<(u8, u8)>) {
  var total = i32(0), starts = List.filled(sizes.size + 1, [i32(0); 2])
  for queue in 0..2 {
    for symbol, edit places in starts {
      places[queue] = total
      if sizes.get(symbol) is some(size) {
        total += if queue == 0 { size.0 } else { size.1 }
      }
    }
  }

  expect PackedStarts.of(starts).list() == starts
}
