// Entropy-codes block-sorted bytes, as a move-to-front rank and a size for each run.
//
// Each is a Number (see estimates.stet). Its width is coded by two contexts at once, and its digits
// by none.
import ./damage { Damage }
import ./estimates { Estimate, Width, max_width, node_of, tree_size, width_of }
import ./move_to_front { Recency }
import ./range_coder { Decoder, Encoder }
import ./runs { ByteRun }

// A Number can't be 0. That rank occurs at most once, so it gets the longest code.
const rank_zero_code = 256

// All the estimates are in one table, which begins with a tree of digits for each width.
const rank_digits = 0
const size_digits = rank_digits + (max_width + 1) * tree_size
const first_layer = size_digits + (max_width + 1) * tree_size

// Then there's a layer for each bit of a width's unary code, which keeps the usual ones together in
// the cache. Each layer has these contexts.
const ranks_by_rival = first_layer                  // The byte of rank 1, and the ranks' trend.
const ranks_by_history = ranks_by_rival + 256 * 16  // The last four ranks, and the last size.
const sizes_by_byte = ranks_by_history + 256 * 4    // The run's byte, and the trend of its sizes.
const sizes_by_history = sizes_by_byte + 256 * 16   // The last two ranks, and the sizes' trend.

// The spare 16 keep the layers from sharing sets of the cache.
const layer_size = sizes_by_history + 16 * 16 - first_layer + 16

spec fn is_context(place: Int) -> Bool { first_layer <= place < first_layer + layer_size }

// A short text can't have wide sizes, and filling their layers would take most of its time.
fn layers_for(total_size: Size) -> Width {
  min(width_of(max(total_size, rank_zero_code)) + 1, max_width)
}

fn new_table(layers: Width) -> List<Estimate> {
  List.filled(first_layer + layers * layer_size, Estimate.new())
}

// A running average of recent numbers' widths, in 256ths.
type Trend = u16

inline fn follow(edit trend: Trend, width: Width) {
  trend = u16((7 * Int(trend) + 256 * width) / 8)
}

// A level is 96 wide, and the last takes all that are left.
const levels: List<u8> = List.filled_by(65536 / 32, i => u8(min(i / 3, 15)))

inline fn level_of(trend: Trend) -> Int { levels[trend / 32] }

// What the contexts are made of, apart from each byte's trend.
type History {
  ranks: u8 = 0,  // Two bits for each of the last four, with the latest lowest.
  rank_trend: Trend = 0,
  size_trend: Trend = 0,
  last_size_width: Width = 0,
  last_byte: u8 = 0,
  rival: u8 = 1,  // The byte before that one, which has rank 1 and is the likeliest to come next.
}

inline fn History.rank_contexts(self) -> (Int, Int) {
  claim is_context(result.0) and is_context(result.1)

  (
    ranks_by_rival + 16 * Int(@rival) + level_of(@rank_trend),
    ranks_by_history + 4 * Int(@ranks) + min(@last_size_width, 3),
  )
}

inline fn History.add_rank(edit self, code: Int, width: Width) {
  follow(edit @rank_trend, width)
  @ranks = (@ranks <<% 2) | u8(min(code - 1, 3))
}

inline fn History.size_contexts(self, byte: u8, byte_trend: Trend) -> (Int, Int) {
  claim is_context(result.0) and is_context(result.1)

  (
    sizes_by_byte + 16 * Int(byte) + level_of(byte_trend),
    sizes_by_history + 16 * Int(@ranks % 16) + level_of(@size_trend),
  )
}

inline fn History.add_size(edit self, byte: u8, edit byte_trend: Trend, width: Width) {
  follow(edit @size_trend, width)
  follow(edit byte_trend, width)
  @last_size_width = width
  @rival = replace(edit @last_byte, byte)
}

// The encoder first lists the bits of a batch of runs, and then codes them in one loop, so that no
// branch depends on a number's width. A Step has a bit and the places of its two estimates. A digit
// names its one estimate twice.
type Step = u64

const one_bit: Step = 1 << 63

inline fn new_step(first: Int, second: Int) -> Step { u64(first) | (u64(second) << 32) }

const batch_size = 128

// A short number's steps are written this many at a time, and then the spare ones are overwritten.
const lanes = 8

const most_steps = batch_size * 2 * 2 * max_width + lanes

// For each short number, the steps for its digits, as if the trees began the table.
const short_digits: List<[Step; lanes]> = List.filled_by(1 << lanes, number => {
  var steps = [Step(0); lanes]
  if number > 0 { list_digits(0, number, edit steps) }
  steps
})

fn list_digits(trees: Int, number: Int, edit steps: [Step]) {
  width = width_of(number)
  for i in 0..width {
    place = trees + width * tree_size + node_of(number >> (width - i))
    steps[i] = new_step(place, place) | (one_bit * u64((number >> (width - i - 1)) & 1))
  }
}

// Writes a number's steps at `count`, and returns its width.
inline fn list_number(
  contexts: (Int, Int),
  trees: Int,
  number: Int,
  edit steps: [Step; most_steps],
  edit count: Int,
) -> Width {
  width = width_of(number)
  first = new_step(contexts.0, contexts.1)
  layer = new_step(layer_size, layer_size)
  if number < 1 << lanes {
    edit room = steps[count..count + 2 * lanes]
    for i in 0..lanes { room[i] = first + (one_bit | (u64(i) * layer)) }
    room[width] = first + u64(width) * layer
    digits = short_digits[number]
    for i in 0..lanes { room[width + 1 + i] = digits[i] + new_step(trees, trees) }
    count += 2 * width + 1
  } else {
    count += list_long_number(first, trees, number, edit steps[count..])
  }

  width
}

// Returns how many steps it wrote.
fn list_long_number(first: Step, trees: Int, number: Int, edit steps: [Step]) -> Int {
  width = width_of(number)
  unary_size = min(width + 1, max_width)
  for i in 0..unary_size {
    steps[i] = first + u64(i) * new_step(layer_size, layer_size) + one_bit * u64(i < width)
  }

  list_digits(trees, number, edit steps[unary_size..])
  unary_size + width
}

simd fn code_steps(steps: [Step], edit table: [Estimate], take encoder: Encoder) -> Encoder {
  var local = encoder
  for step in steps {
    first_place = u32.wrap(step)
    second_place = (step & ~one_bit) >> 32
    first = table[first_place]
    second = table[second_place]
    bit = local.code_branchless(first.average_with(second), step >= one_bit)
    table[first_place] = first.after(bit)
    table[second_place] = second.after(bit)
  }

  local
}

// Neighboring runs have different bytes.
pub simd fn encode(sorted: [ByteRun]) -> List<u8> {
  var encoder = Encoder.new(), table = new_table(layers_for(runs.size_of(sorted)))
  var recency = Recency.new(), history = History {}, byte_trends = [Trend(0); 256]
  var steps = [Step(0); most_steps], start = 0
  for batch in sorted.chunks(batch_size) {
    var count = 0
    for run in batch {
      byte = run.byte()
      rank = recency.rank_of(byte)
      recency.promote(rank, byte)
      code = if rank == 0 { rank_zero_code } else { Int(rank) }
      history.add_rank(
        code,
        list_number(history.rank_contexts(), rank_digits, code, edit steps, edit count),
      )

      contexts = history.size_contexts(byte, byte_trends[byte])
      width = list_number(contexts, size_digits, run.end() - start, edit steps, edit count)
      history.add_size(byte, edit byte_trends[byte], width)
      start = run.end()
    }

    encoder = code_steps(steps[..count], edit table, encoder)
  }

  encoder.finish()
}

// Returns a number and its width. One that's too wide for the layers still comes out too large.
inline fn read_number(
  edit decoder: Decoder,
  edit table: [Estimate],
  layers: Width,
  contexts: (Int, Int),
  trees: Int,
) -> (Int, Width) {
  proved require layers >= 1 and table.size == first_layer + layers * layer_size
  proved require is_context(contexts.0) and is_context(contexts.1) and 0 <= trees <= size_digits
  claim never panics
  claim terminates
  claim 1 <= result.0 < 2 << max_width

  if not read_by_both(edit decoder, edit table, contexts.0, contexts.1) { return (1, 0) }

  var width = 1
  while width < layers
      and read_by_both(
        edit decoder,
        edit table,
        contexts.0 + width * layer_size,
        contexts.1 + width * layer_size,
      ) {
    width += 1
  }

  edit tree = table[trees + width * tree_size..][..tree_size]
  var number = 2 + Int(tree[1].code_branchless(edit decoder, false))
  for digit in 1..width {
    invariant 2 <= number < 2 << digit

    number = 2 * number + Int(tree[node_of(number)].code_branchless(edit decoder, false))
  }

  (number, width)
}

inline fn read_by_both(edit decoder: Decoder, edit table: [Estimate], a: Int, b: Int) -> Bool {
  proved require 0 <= a < table.size and 0 <= b < table.size
  claim never panics

  (first, second) = (table[a], table[b])
  if decoder.code(first.average_with(second), false) {
    (table[a], table[b]) = (first.after(true), second.after(true))
    true
  } else {
    (table[a], table[b]) = (first.after(false), second.after(false))
    false
  }
}

pub simd fn decode(input: [u8], total_size: Size) -> List<ByteRun> {
  require total_size <= runs.max_rows

  claim never panics
  claim terminates
  claim if succeeds {
    runs.are_in_order(result) and runs.size_of(result) == total_size
  }

  layers = layers_for(total_size)
  var decoder = Decoder.new(input), table = new_table(layers)
  var recency = Recency.new(), history = History {}, byte_trends = [Trend(0); 256]
  var found = List<ByteRun>(), filled = 0
  found.reserve(min(total_size, 3 * input.size))
  while filled < total_size {
    invariant runs.are_in_order(found) and runs.size_of(found) == filled <= total_size

    (code, rank_width) =
      read_number(edit decoder, edit table, layers, history.rank_contexts(), rank_digits)
    if code > rank_zero_code { fail Damage.invalid_contents }
    history.add_rank(code, rank_width)
    rank = u8(code % rank_zero_code)
    byte = recency.byte_at(rank)
    recency.promote(rank, byte)

    contexts = history.size_contexts(byte, byte_trends[byte])
    (size, width) = read_number(edit decoder, edit table, layers, contexts, size_digits)
    if size > total_size - filled { fail Damage.invalid_contents }
    history.add_size(byte, edit byte_trends[byte], width)
    filled += size
    found.push(ByteRun.new(byte, filled - 1))
  }

  decoder.finish()
  found
}
