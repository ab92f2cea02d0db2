// Moves line breaks out of a text, and leaves a space in place of each.
//
// A gap is a space or a line break. The stream has the column width of each stretch of the text,
// and then a bit for each gap, which says whether it was a break. That bit is predicted from
// whether the next word would have fitted, so a tidy wrap costs almost nothing, and a ragged line
// only costs more bits.
import ./estimates { Estimate, NumberModel }
import ./positions { each_bit, mask_at }
import ./range_coder { Coder, Decoder, Encoder }

// The width can change after this many bytes.
const stretch_size = 1 << 14

// Longer lines are taken not to be wrapped.
const max_width = 1000

// Returns the stream that `restore` needs.
pub fn extract(edit text: [u8]) -> List<u8> {
  widths = text.chunks(stretch_size).map(stretch => guess_width(stretch))
  var encoder = Encoder.new(), model = NumberModel.new()
  for width in widths { _ = model.code(edit encoder, width) }
  code_gaps(edit encoder, edit text, widths, ' ')
  encoder.finish()
}

pub fn restore(edit text: [u8], stream: [u8]) {
  var decoder = Decoder.new(stream), model = NumberModel.new()
  widths = List.filled_by(text.size.ceil_div(stretch_size), _ => Int(model.code(edit decoder, 1)))
  code_gaps(edit decoder, edit text, widths, '\n')
  decoder.finish()
}

// In UTF-8, these bytes continue a character, and so take no column.
inline fn is_continuation(byte: u8) -> Bool { byte & 0xc0 == 0x80 }

simd fn columns_in(bytes: [u8]) -> Int { bytes.count(byte => not is_continuation(byte)) }

// Each line votes for the widths at which it fits, and the next line's first word wouldn't have.
fn guess_width(stretch: [u8]) -> Int {
  var vote_changes = [0; max_width + 2], above = 0
  for line in stretch.split('\n') {
    word = columns_in(line[..line.find_or_end(' ')])
    if 0 < above <= max_width and word > 0 {
      vote_changes[above] += 1
      vote_changes[min(above + word, max_width) + 1] -= 1
    }

    above = columns_in(line)
  }

  var best = max_width, best_votes = 0, votes = 0
  for width in 1..=max_width {
    votes += vote_changes[width]
    if votes > best_votes { (best, best_votes) = (width, votes) }
  }

  best
}

// What comes just before a gap.
type Before = word | sentence | space | line_break | blank_line

// Classes for how far past the width the next word would end, from 16 short to 15 over.
const fit_classes: [u8; 32] = [
  0, 1, 1, 1, 1, 1, 1, 1, 2, 2, 2, 2, 2, 3, 3, 3, 4, 5, 6, 6, 6, 6, 6, 6, 6, 6, 6, 6, 6, 6, 6, 7,
]

const sentence_ends = ascii_set(".!?:")

// A gap's place in bytes and in columns, both from the start of the text.
data Gap { at: Int, column: Int }

type Model {
  // By what's before the gap, whether another gap follows it, and the class of the fit.
  estimates: [[[Estimate; 8]; 2]; 5],
  before: Before = :line_break,
  line_start: Int = 0,  // In columns from the start of the text.
}

// Codes every gap, and writes `break_byte` at those that are breaks.
simd fn code_gaps(edit coder: any Coder, edit text: [u8], widths: [Int], break_byte: u8) {
  var model = Model { estimates: [[[Estimate.new(); 8]; 2]; 5] }

  // A gap is coded once the next one is found, since that's where its word ends.
  var waiting: Gap? = none, continuations = 0
  for start in 0..text.size by 64 {
    continues = mask_at(text, start, is_continuation)
    each_bit(mask_at(text, start, byte => (byte == ' ') | (byte == '\n')), lane => {
      earlier = continuations + (continues & ((u64(1) << lane) - 1)).count_ones()
      next = Gap { at: start + lane, column: start + lane - earlier }
      if waiting is some(gap) {
        model.code(edit coder, edit text, widths, break_byte, gap, next)
      }

      waiting = next
    })

    continuations += continues.count_ones()
  }

  end = Gap { at: text.size, column: text.size - continuations }
  if waiting is some(gap) {
    model.code(edit coder, edit text, widths, break_byte, gap, end)
  }
}

inline fn Model.code(
  edit self,
  edit coder: any Coder,
  edit text: [u8],
  widths: [Int],
  break_byte: u8,
  gap: Gap,
  next: Gap,
) {
  overhang = next.column - @line_start - widths[gap.at / stretch_size]
  is_doubled = next.at == gap.at + 1
  edit estimate =
    @estimates[Int(@before)][Int(is_doubled)][fit_classes[overhang.clamp(-16, 15) + 16]]
  is_break = estimate.code(edit coder, text[gap.at] == '\n')
  text[gap.at] = if is_break { break_byte } else { ' ' }
  if is_break { @line_start = gap.column + 1 }

  @before = if not is_doubled {
    if sentence_ends.has(text[next.at - 1]) { :sentence } else { :word }
  } else if not is_break {
    :space
  } else if @before is :line_break | :blank_line {
    :blank_line
  } else {
    :line_break
  }
}
