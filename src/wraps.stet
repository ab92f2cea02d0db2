// Moves line breaks out of a text, and leaves a space in place of each.
//
// A gap is a space or a line break. The stream has the column width of each stretch of the text,
// and then a bit for each gap, which says whether it was a break. That bit is predicted from
// whether the next word would have fitted, so a tidy wrap costs almost nothing, and a ragged line
// only costs more bits.
import ./container { max_block_size }
import ./estimates { Estimate, NumberModel }
import ./positions { each_bit, list_bits, mask_at, rises_within }
import ./range_coder { Coder, Decoder, Encoder }

// The width can change after this many bytes.
const stretch_size = 1 << 14

// Longer lines are taken not to be wrapped.
const max_width = 1000

// Returns the stream that `restore` needs.
pub fn extract(edit text: [u8]) -> List<u8> {
  widths = text.chunks(stretch_size).map(stretch => guess_width(stretch))
  var encoder = Encoder.new(), model = NumberModel.new()
  for width in widths { _ = model.code(edit encoder, width) }
  code_gaps(edit encoder, edit text, widths, ' ')
  encoder.finish()
}

pub fn restore(edit text: [u8], stream: [u8]) {
  require text.size <= max_block_size

  claim never panics
  claim terminates

  var decoder = Decoder.new(stream), model = NumberModel.new()
  widths = List.filled_by(text.size.ceil_div(stretch_size), _ => Int(model.code(edit decoder, 1)))
  code_gaps(edit decoder, edit text, widths, '\n')
  decoder.finish()
}

// In UTF-8, these bytes continue a character, and so take no column.
inline fn is_continuation(byte: u8) -> Bool { byte & 0xc0 == 0x80 }

// Returns how many columns text[start..end] takes.
inline fn columns_in(text: [u8], start: Size, end: Size) -> Int {
  require start <= end <= text.size

  claim never panics
  claim 0 <= result <= end - start

  var count = end - start
  for at in start..end by 64 {
    invariant max(end - at, 0) <= count <= end - start

    continues = mask_at(text, at, is_continuation)
    prove (continues <<% max(64 - (end - at), 0)).count_ones() <= min(end - at, 64)
    count -= (continues <<% max(64 - (end - at), 0)).count_ones()
  }

  count
}

simd fn has_wide_letters(bytes: [u8]) -> Bool { bytes.any(is_continuation) }

// Each line votes for the widths at which it fits, and the next line's first word wouldn't have.
simd fn guess_width(stretch: [u8]) -> Int {
  require stretch.size <= stretch_size

  is_narrow = not has_wide_letters(stretch)
  var vote_changes = [i32(0); max_width + 2], widest = 0, above = 0, start = 0
  for chunk in 0..=stretch.size by 64 {
    var ends = mask_at(stretch, chunk, byte => byte == '\n')
    if stretch.size - chunk < 64 { ends |= u64(1) << (stretch.size - chunk) }
    each_bit(ends, lane => {
      end = chunk + lane
      word_end = next_gap(stretch, start)
      word = if is_narrow { word_end - start } else { columns_in(stretch, start, word_end) }
      if 0 < above <= max_width and word > 0 {
        vote_changes[above] += 1
        vote_changes[min(above + word, max_width) + 1] -= 1
        widest = max(widest, above)
      }

      above = if is_narrow { end - start } else { columns_in(stretch, start, end) }
      start = end + 1
    })
  }

  var best = max_width, best_votes = 0, votes = 0
  for width in 1..=widest {
    votes += vote_changes[width]
    if votes > best_votes { (best, best_votes) = (width, votes) }
  }

  best
}

inline fn is_gap(byte: u8) -> Bool { (byte == ' ') | (byte == '\n') }

// Returns the first gap at or after `start`, or else the text's end.
inline fn next_gap(text: [u8], start: Size) -> Size {
  claim never panics
  claim min(start, text.size) <= result <= text.size

  for at in start..text.size by 64 {
    gaps = mask_at(text, at, is_gap)
    if gaps != 0 { return at + gaps.trailing_zeros() }
  }

  text.size
}

// What comes just before a gap.
type Before = word | sentence | space | line_break | blank_line

// Classes for how far past the width the next word would end, from 16 short to 15 over.
const fit_classes: [u8; 32] = [
  0, 1, 1, 1, 1, 1, 1, 1, 2, 2, 2, 2, 2, 3, 3, 3, 4, 5, 6, 6, 6, 6, 6, 6, 6, 6, 6, 6, 6, 6, 6, 7,
]

// An estimate is chosen by what's before the gap, whether another gap follows it, and the fit.
const doubled_offset = 8
const before_offset = 2 * doubled_offset

inline fn context_of(before: Before) -> u8 { u8(before_offset * Int(before)) }

// What's before a gap, going by the byte before it. Any gap there counts as a space.
const endings: List<u8> = List.filled_by(
  256,
  byte => context_of(
    if ".!?:".has(u8(byte)) { :sentence } else if is_gap(u8(byte)) { :space } else { :word }
  ),
)

// Gaps are listed and then coded, for this many bytes at a time.
const batch_size = 4096

type Count = Int where 0 <= it <= batch_size

// The last gap in the list belongs to the next batch, and is where this one's last word ends.
type Batch {
  count: Count = 0,
  gaps: [u32; batch_size + 64] = [0; batch_size + 64],
  // Where they are in columns, from any origin.
  columns: [u32; batch_size + 1] = [0; batch_size + 1],
  befores: [u8; batch_size + 1] = [0; batch_size + 1],
  contexts: [u8; batch_size + 1] = [0; batch_size + 1],  // All of each gap's context but the fit.
}

// Lists the gaps from the one at `start` up to `end`.
simd fn Batch.find_gaps(edit self, text: [u8], start: Size, end: Size) {
  require start < end <= min(start + batch_size, text.size)

  proved require @columns[0] <= text.size <= max_block_size
  claim never panics
  claim @columns[0] <= text.size
  claim end <= @gaps[@count] <= text.size and every i in 0..@count { @gaps[i] < text.size }

  var count = 0, continues = u64(0)
  for at in start..end by 64 {
    invariant 0 <= count <= min(at, end) - start
    invariant rises_within(@gaps[..count], start, min(at, end))

    count += list_bits(mask_at(text[..end], at, is_gap), u32(at), edit @gaps[count..])
    continues |= mask_at(text, at, is_continuation)
  }

  next = next_gap(text, end)
  (@count, @gaps[count]) = (count, u32(next))
  if continues == 0 and columns_in(text, end, next) == next - end {
    @columns[..=count].copy_from(@gaps[..=count])
  } else {
    for i in 0..count {
      invariant @columns[0] <= text.size and @columns[i] <= text.size + @gaps[i]

      @columns[i + 1] = @columns[i] + u32(columns_in(text, @gaps[i], @gaps[i + 1]))
    }
  }

  for i in 1..@count + 1 { @befores[i] = endings[text[Int(@gaps[i]) - 1]] }
  for i in 0..@count {
    @contexts[i] = @befores[i]
      | if @befores[i + 1] == context_of(:space) { doubled_offset } else { 0 }
  }
}

// Corrects the context of the gap just after gap i, now that gap i is known to be a break.
inline fn Batch.follow_break(edit self, i: Int) {
  is_blank = @contexts[i] >= context_of(:line_break)
  @befores[i + 1] = context_of(if is_blank { :blank_line } else { :line_break })
  @contexts[i + 1] = @befores[i + 1] | (@contexts[i + 1] & doubled_offset)
}

type Model {
  estimates: [Estimate; 256] = [Estimate.new(); 256],
  column: Int,  // That of the next gap.
}

// Codes every gap, and writes `break_byte` at those that are breaks.
simd fn code_gaps(edit coder: any Coder, edit text: [u8], widths: [Int], break_byte: u8) {
  require text.size <= max_block_size, widths.size == text.size.ceil_div(stretch_size)
  require widths.all(width => 0 < width < 1 << 25)

  var at = next_gap(text, 0), batch = Batch {}, model = Model { column: columns_in(text, 0, at) }
  batch.befores[0] = context_of(:line_break)
  while at < text.size {
    invariant batch.columns[0] <= text.size
    invariant model.column.abs() <= (at + 1) << 33

    stretch = at / stretch_size
    end = min(at + batch_size, min((stretch + 1) * stretch_size, text.size))
    batch.find_gaps(text, at, end)
    model.code(edit coder, edit text, edit batch, widths[stretch], break_byte)
    at = batch.gaps[batch.count]
    batch.befores[0] = batch.befores[batch.count]
  }
}

simd fn Model.code(
  edit self,
  edit coder: any Coder,
  edit text: [u8],
  edit batch: Batch,
  width: Int,
  break_byte: u8,
) {
  require 0 < width < 1 << 25

  proved require @column.abs() <= 1 << 60
  proved require every i in 0..batch.count { batch.gaps[i] < text.size }
  claim @column.abs() <= (old @column).abs() + (1 << 33)

  // The column at which this line is full.
  var limit = Int(batch.columns[0]) - @column + width
  for i in 0..batch.count {
    invariant (limit - width).abs() <= (old @column).abs() + (1 << 32)

    overhang = Int(batch.columns[i + 1]) - limit
    context = batch.contexts[i]
    edit estimate = @estimates[context | fit_classes[overhang.clamp(-16, 15) + 16]]
    edit gap = text[batch.gaps[i]]
    if coder.code(estimate.chance(), gap == '\n') {
      estimate.learn(true)
      gap = break_byte
      limit = Int(batch.columns[i]) + 1 + width
      if context & doubled_offset != 0 { batch.follow_break(i) }
    } else {
      estimate = estimate.after_another(false)
      gap = ' '
    }
  }

  @column = Int(batch.columns[batch.count]) - limit + width
}
