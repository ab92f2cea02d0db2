// Estimates that learn how likely a bit is, and a code for numbers that's made of such bits.
import ./range_coder { Chance, Coder }

// An estimate starts as the average of the bits so far. After this many, it favors recent ones.
const memory = 255

// A chance has 24 bits, and stops short of certainty so that a surprise costs at most 16 bits.
const least_chance = 0x100
const most_chance = 0xff_ffff

// The high 8 bits count the bits seen. The low 24 are the chance of a 1.
pub type Estimate { state: u32 }

// Each bit moves the chance 2 / (2 * seen + 3) of the way to its limit, and adds one to the count.
// These tables do both at once: the next state is (state * keep + add) / 65,536.
data Rates { keep: [Keep; memory + 1], add: [[Add; memory + 1]; 2] }

type Keep = u64 where it <= 65536
type Add = u64 where it < 1 << 48

const rates = learning_rates()

fn learning_rates() -> Rates {
  var result = Rates { keep: [0; memory + 1], add: [[0; memory + 1]; 2] }
  for seen in 0..=memory {
    step = 2 * 65536 / (2 * seen + 3)
    recount = (min(seen + 1, memory) << 40) - (seen << 24) * (65536 - step)
    result.keep[seen] = u64(65536 - step)
    result.add[0][seen] = u64(recount + least_chance * step)
    result.add[1][seen] = u64(recount + most_chance * step)
  }

  result
}

pub fn Estimate.new() -> Estimate { Estimate { state: 1 << 23 } }

pub inline fn Estimate.chance(self) -> Chance { u16.wrap(@state >> 8) }

// Combines two estimates, each of which knows something different.
pub inline fn Estimate.average_with(self, other: Estimate) -> Chance {
  u16(((@state & 0xff_ff00) + (other.state & 0xff_ff00)) >> 9)
}

// Returns an estimate that starts from this one's chance, but is still quick to change its mind.
pub inline fn Estimate.as_first_guess(self) -> Estimate { Estimate { state: @state & 0xff_ffff } }

inline fn Estimate.seen(self) -> u8 { u8(@state >> 24) }

pub inline fn Estimate.after(self, bit: Bool) -> Estimate {
  claim never panics

  @after_seeing(@seen(), bit)
}

// The tables never take a count past its 8 bits.
proof fn state_fits(estimate: Estimate, bit: Bool) {
  claim estimate.state * rates.keep[estimate.seen()] + rates.add[Int(bit)][estimate.seen()]
    < 1 << 48
}

inline fn Estimate.after_seeing(self, seen: u8, bit: Bool) -> Estimate {
  proved require seen == @seen()

  proof state_fits(self, bit)
  Estimate { state: u32((u64(@state) * rates.keep[seen] + rates.add[Int(bit)][seen]) >> 16) }
}

// Does what `after` does, without waiting for the tables once the rate is steady. That's quicker if
// one estimate learns many bits in a row.
pub inline fn Estimate.after_another(self, bit: Bool) -> Estimate {
  if @seen() == memory { @after_seeing(memory, bit) } else { @after(bit) }
}

pub inline fn Estimate.learn(edit self, bit: Bool) { self = @after(bit) }

pub inline fn Estimate.code(edit self, edit coder: any Coder, bit: Bool) -> Bool {
  claim never panics
  claim terminates

  coded = coder.code(@chance(), bit)
  @learn(coded)
  coded
}

pub inline fn Estimate.code_branchless(edit self, edit coder: any Coder, bit: Bool) -> Bool {
  coded = coder.code_branchless(@chance(), bit)
  @learn(coded)
  coded
}

// A number is coded as its width, in unary, and then that many digits (an Elias gamma code). Its
// width is how many binary digits follow its leading 1.
pub const max_width = 24

pub type Number = Int where 1 <= it < 2 << max_width
pub type Width = Int where 0 <= it <= max_width

pub inline fn width_of(number: Number) -> Width { u64(number).bit_width() - 1 }

// The first few digits of a number are each estimated from all the ones before them.
pub const tree_size = 32

// Returns which of a tree's estimates is for the digit that follows these.
pub inline fn node_of(digits: Int) -> Int {
  if digits < tree_size { digits } else { 0 }
}

// Learns which numbers are common, without any context.
pub type NumberModel {
  widths: [Estimate; max_width],  // For each width, the chance that a number is wider still.
  trees: [[Estimate; tree_size]; max_width + 1],
}

pub fn NumberModel.new() -> NumberModel {
  NumberModel {
    widths: [Estimate.new(); max_width],
    trees: [[Estimate.new(); tree_size]; max_width + 1],
  }
}

// As with a bit, a Decoder ignores `number`, and returns the one that it reads.
pub fn NumberModel.code(edit self, edit coder: any Coder, number: Number) -> Number {
  var width = 0, coded = 1
  while width < max_width and @widths[width].code(edit coder, width_of(number) > width) {
    width += 1
  }

  for place in reverse 0..width {
    invariant 1 <= coded < 2 << (width - place)

    digit = @trees[width][node_of(coded)].code_branchless(edit coder, (number >> place) & 1 == 1)
    coded = 2 * coded + Int(digit)
  }

  coded
}
