test "any text comes back" (text: List<u8>) { expect decode(encode(text), text.size) == text }

test "repetition shrinks to almost nothing" {
  text = "the honourable member will resume his seat. ".repeat(200)
  expect encode(text.bytes).size < 200
  expect decode(encode(text.bytes), text.size) == text.bytes
}

test "a text that's larger than the caller allows is refused" {
  expect decode(encode("order"), 4) fails :invalid_contents
}

test "a row outside the text is refused" {
  var encoded = encode("order")
  encoded[each(1, 2, 17)] = 5
  expect decode(encoded, 5) fails :invalid_contents
}
