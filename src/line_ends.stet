// Turns each CR LF into LF, so that no CR is left in the middle of a phrase once its line break has
// been moved out. The stream has a bit for each LF, which says whether it had a CR.
import ./damage { Damage }
import ./estimates { Estimate }
import ./range_coder { Decoder, Encoder }

// Returns the text without those CRs, and the stream that `restore` needs.
pub fn extract(text: [u8]) -> (List<u8>, List<u8>) {
  var rest = List<u8>(), encoder = Encoder.new(), estimate = Estimate.new(), unread = text
  rest.reserve(text.size)
  while unread.cut('\n') is (line, some(after)) {
    has_return = estimate.code(edit encoder, line.ends_with("\r"))
    rest.extend(line[..line.size - Int(has_return)])
    rest.push('\n')
    unread = after
  }

  rest.extend(unread)
  (rest, encoder.finish())
}

// Refuses to return a text of more than max_size bytes.
pub fn restore(rest: [u8], stream: [u8], max_size: Size) -> List<u8> fails Damage {
  claim never panics
  claim terminates
  claim if succeeds { result.size <= max_size }

  var text = List<u8>(), decoder = Decoder.new(stream), estimate = Estimate.new(), unread = rest
  text.reserve(max_size)
  while unread.cut('\n') is (line, some(after)) {
    text.extend(line)
    if estimate.code(edit decoder, false) { text.push('\r') }
    text.push('\n')
    unread = after
  }

  text.extend(unread)
  decoder.finish()
  if text.size > max_size { fail :invalid_contents }
  text
}
