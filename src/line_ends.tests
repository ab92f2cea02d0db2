type Piece = carriage_return | line_feed | letter

test "only a CR that's just before an LF is taken out" {
  expect extract("a\r\nb\nc\rd\r\r\n\r").0 == "a\nb\nc\rd\r\n\r".bytes
}

test "any mix of line ends comes back" (pieces: List<Piece>) {
  text = pieces.map(piece => "\r\na"[Int(piece)])
  (rest, stream) = extract(text)
  expect restore(rest, stream, text.size) == text
}

test "a text that would grow too large is refused" {
  (rest, stream) = extract("a\r\n")
  expect restore(rest, stream, 2) fails :invalid_contents
}
