import ./samples { Scrap, joined, made_up }

// Returns the size of the stream.
fn check_round_trip(original: [u8]) -> Int {
  var text = original.list()
  stream = extract(edit text)
  expect text == original.replace("\n", " ")
  restore(edit text, stream)
  expect text == original
  stream.size
}

test "any bytes come back" (bytes: List<u8>) { _ = check_round_trip(bytes) }

test "ragged lines come back" (scraps: List<Scrap>) { _ = check_round_trip(joined(scraps)) }

test "the width is found" {
  width = each(20, 62, 79, 150)
  expect guess_width(made_up(8000, 1, width)) == width
}

test "a line costs under half a bit, even if the width changes or letters take two bytes" {
  text =
    made_up(3 * stretch_size, 1, 50).first_bytes(2 * stretch_size) + made_up(stretch_size, 2, 77)
  expect 8 * check_round_trip(text) < text.count("\n") / 2

  accented = made_up(2 * stretch_size, 1, 50).replace("e", "é")
  expect 8 * check_round_trip(accented) < accented.count("\n") / 2
}
