// Estimates that learn how likely a bit is, and a code for numbers that's made of such bits.
import ./range_coder { Chance, Coder }

// An estimate starts as the average of the bits so far. After this many, it favors recent ones.
const memory = 255

// How far an estimate moves toward a bit, in 65,536ths, by the number of bits that it has seen.
const steps: [u32; memory + 1] = learning_steps()

fn learning_steps() -> [u32; memory + 1] {
  var result = [u32(0); memory + 1]
  for seen in 0..=memory { result[seen] = u32(2 * 65536 / (2 * seen + 3)) }
  result
}

// The high 24 bits are the chance of a 1, and the low 8 count the bits seen.
pub type Estimate { state: u32 }

pub fn Estimate.new() -> Estimate { Estimate { state: 1 << 31 } }

pub inline fn Estimate.chance(self) -> Chance { u16(@state >> 16) }

pub inline fn Estimate.seen(self) -> u8 { u8.wrap(@state) }

// Returns an estimate that starts from this one's chance, but is still quick to change its mind.
pub inline fn Estimate.as_first_guess(self) -> Estimate { Estimate { state: @state & 0xffff_ff00 } }

pub inline fn Estimate.learn(edit self, bit: Bool) {
  chance = Int(@state >> 8)

  // The targets stop short of certainty, so that a surprise costs at most 16 bits.
  target = if bit { 0xff_ffff } else { 0x100 }
  moved = chance + (((target - chance) * Int(steps[@seen()])) >> 16)
  @state = u32((moved << 8) | min(Int(@seen()) + 1, memory))
}

pub inline fn Estimate.code(edit self, edit coder: any Coder, bit: Bool) -> Bool {
  coded = coder.code(@chance(), bit)
  @learn(coded)
  coded
}

// Codes a bit at the average chance of two estimates, each of which knows something different.
inline fn code_by_both(
  edit coder: any Coder,
  edit first: Estimate,
  edit second: Estimate,
  bit: Bool,
) -> Bool {
  coded = coder.code(u16((Int(first.chance()) + second.chance()) / 2), bit)
  first.learn(coded)
  second.learn(coded)
  coded
}

// A number is coded as its width, in unary, and then that many digits (an Elias gamma code). Its
// width is how many binary digits follow its leading 1.
const max_width = 24

pub type Number = Int where 1 <= it < 2 << max_width
pub type Width = Int where 0 <= it <= max_width

pub inline fn width_of(number: Number) -> Width { u64(number).bit_width() - 1 }

// For each width, the chance that a number is wider still.
pub type Widths = [Estimate; max_width]

pub fn new_widths() -> Widths { [Estimate.new(); max_width] }

pub inline fn code_width_by_both(
  edit coder: any Coder,
  edit first: Widths,
  edit second: Widths,
  width: Width,
) -> Width {
  for i in 0..max_width {
    if not code_by_both(edit coder, edit first[i], edit second[i], width > i) { return i }
  }

  max_width
}

// The first few digits of a number are each estimated from all the ones before them.
const tree_size = 32

pub type Digits { trees: [[Estimate; tree_size]; max_width + 1] }

pub fn Digits.new() -> Digits {
  Digits { trees: [[Estimate.new(); tree_size]; max_width + 1] }
}

// As with a bit, a Decoder ignores `number`, and returns the one that it reads.
pub inline fn Digits.code(
  edit self,
  edit coder: any Coder,
  width: Width,
  number: Number,
) -> Number {
  var coded = 1
  for place in reverse 0..width {
    node = if coded < tree_size { coded } else { 0 }
    coded = 2 * coded + Int(@trees[width][node].code(edit coder, (number >> place) & 1 == 1))
  }

  coded
}

// Learns which numbers are common, without any context.
pub type NumberModel { widths: Widths, digits: Digits }

pub fn NumberModel.new() -> NumberModel {
  NumberModel { widths: new_widths(), digits: Digits.new() }
}

pub fn NumberModel.code(edit self, edit coder: any Coder, number: Number) -> Number {
  var width = 0
  while width < max_width and @widths[width].code(edit coder, width_of(number) > width) {
    width += 1
  }

  @digits.code(edit coder, width, number)
}
