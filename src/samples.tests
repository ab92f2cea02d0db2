// Inputs that the tests of several modules share.
import ./transcript { Transcript }

pub fn made_up(size: Size, seed: Int, fixed_width: Int? = none) -> Text {
  var transcript = Transcript.new(size, seed, fixed_width), text = ""
  while transcript.next_sitting() is some(sitting) { text.add(sitting) }
  text
}

// A few pieces that make ragged lines, odd capitals and things that are nearly speakers' names.
pub table Scrap   | text: Str {
  space           | " "
  newline         | "\n"
  blank_line      | "\n\n"
  carriage_return | "\r"
  colon           | ":"
  stop            | ". "
  lower           | "order"
  title           | "Order"
  upper           | "ORDER"
  mixed           | "mcOrDer"
  long            | "Unparliamentarily"
  late_capital    | "unparliamentarY"
  letter          | "I"
  accent          | "É"
  near_letters    | "@[`\{"
  member          | "\nMr. OTTER (Fenby): "
  chair           | "\n\nThe SPEAKER:"
}

pub fn joined(scraps: [Scrap]) -> List<u8> { scraps.flat_map(scrap => scrap.text.bytes.list()) }
