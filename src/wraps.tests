import random
import ./plain_wraps
import ./samples { Scrap, joined, made_up }

// Returns the size of the stream.
fn check_round_trip(original: [u8]) -> Int {
  var text = original.list()
  stream = extract(edit text)
  expect stream == plain_wraps.stream_for(original)
  expect text == original.replace("\n", " ")
  restore(edit text, stream)
  expect text == original
  stream.size
}

test "any bytes come back" (bytes: List<u8>) { _ = check_round_trip(bytes) }

test "ragged lines come back" (scraps: List<Scrap>) { _ = check_round_trip(joined(scraps)) }

test "the width is found" {
  width = each(20, 62, 79, 150)
  expect guess_width(made_up(8000, 1, width)) == width
}

test "a line costs under half a bit, even if the width changes or letters take two bytes" {
  text =
    made_up(3 * stretch_size, 1, 50).first_bytes(2 * stretch_size) + made_up(stretch_size, 2, 77)
  expect 8 * check_round_trip(text) < text.count("\n") / 2

  accented = made_up(2 * stretch_size, 1, 50).replace("e", "é")
  expect 8 * check_round_trip(accented) < accented.count("\n") / 2
}

test "wrapped lines with slips come back" (seed: u32) {
  var rng = random.new(seed), text = List<u8>(), column = 0
  width = rng.between(20, 200)
  for _ in 0..rng.below(1500) {
    word = if rng.chance(0.1) {
      Scrap.all[rng.below(Scrap.all.size)].text.repeat(if rng.chance(0.1) { 40 } else { 1 })
    } else {
      "o".repeat(rng.between(1, 7))
    }

    is_break = column + word.size >= width or rng.chance(0.01)
    text.extend("{if is_break { "\n" } else { " " }}{word}")
    column = if is_break { word.size } else { column + 1 + word.size }
  }

  _ = check_round_trip(text)
}

test "a stretch can end anywhere in a line, and a word can be longer than a stretch" {
  lines = "I beg to move, That the Bill be now read a Second time.\n".repeat(stretch_size / 56 + 9)
  for size in [0, 1, 2, 3, 20, 31, 32, 33, 2 * stretch_size] {
    _ = check_round_trip("x".repeat(size) + lines + "Order, order and\n".repeat(50))
  }
}
