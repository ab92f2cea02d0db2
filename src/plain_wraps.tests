// The model of line breaks, written the plain way, a gap at a time.
import ./plain_coding { Encoder, Estimates }

const stretch_size = 1 << 14
const max_width = 1000

const fit_classes: [u8; 32] = [
  0, 1, 1, 1, 1, 1, 1, 1, 2, 2, 2, 2, 2, 3, 3, 3, 4, 5, 6, 6, 6, 6, 6, 6, 6, 6, 6, 6, 6, 6, 6, 7,
]

type Before = word | sentence | space | line_break | blank_line

fn columns_in(bytes: [u8]) -> Int { bytes.count(byte => byte & 0xc0 != 0x80) }

fn guess_width(stretch: [u8]) -> Int {
  var votes = [0; max_width + 1], above = 0, best = max_width, best_votes = 0
  for line in stretch.split('\n') {
    word = columns_in(line[..line.find_or_end(' ')])
    if above > 0 and word > 0 {
      for width in above..=min(above + word, max_width) { votes[width] += 1 }
    }

    above = columns_in(line)
  }

  for width, count in votes {
    if count > best_votes { (best, best_votes) = (width, count) }
  }

  best
}

pub fn stream_for(text: [u8]) -> List<u8> {
  var encoder = Encoder.new(), numbers = Estimates {}, estimates = Estimates {}
  widths = text.chunks(stretch_size).map(stretch => guess_width(stretch))
  for width in widths { numbers.code_number(edit encoder, width) }

  gaps = ascii_set(" \n")
  var at = text.find_in_or_end(gaps), before = Before.line_break, column = columns_in(text[..at])
  while at < text.size {
    word = text[at + 1..][..text[at + 1..].find_in_or_end(gaps)]
    column += 1 + columns_in(word)
    fit = fit_classes[(column - widths[at / stretch_size]).clamp(-16, 15) + 16]
    is_break = text[at] == '\n'
    estimates.code(edit encoder, (Int(before), Int(word.is_empty()), Int(fit)), is_break)
    if is_break { column = columns_in(word) }

    before = match word.last() {
      some('.' | '!' | '?' | ':') => :sentence
      some(_) => :word
      none if not is_break => :space
      none => if before is :line_break | :blank_line { :blank_line } else { :line_break }
    }

    at += 1 + word.size
  }

  encoder.finish()
}
