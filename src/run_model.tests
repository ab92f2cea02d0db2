type RunSize = Int where 1 <= it <= 40

test "any runs come back" (runs: List<(u8, RunSize)>) {
  bytes = runs.flat_map(((byte, size)) => List.filled(size, byte))
  expect decode(encode(bytes), bytes.size) == bytes
}

test "a long run takes a few bytes" {
  bytes = List.filled(100_000, each(u8(0), u8(255)))
  expect encode(bytes).size <= 16
  expect decode(encode(bytes), bytes.size) == bytes
}

test "runs that don't add up to the size are refused" {
  expect decode(encode("aaabbb"), each(3, 5, 7)) fails :invalid_contents
}
