// Estimates that learn how likely a bit is, and a code for numbers that's made of such bits.
import ./range_coder { Chance, Coder }

// An estimate starts as the average of the bits so far. After this many, it favors recent ones.
const memory = 255

// How far an estimate moves toward a bit, in 65,536ths, by the number of bits that it has seen.
const steps: [u32; memory + 1] = learning_steps()

fn learning_steps() -> [u32; memory + 1] {
  var result = [u32(0); memory + 1]
  for seen in 0..=memory { result[seen] = u32(2 * 65536 / (2 * seen + 3)) }
  result
}

// The high 24 bits are the chance of a 1, and the low 8 count the bits seen.
pub type Estimate { state: u32 }

pub fn Estimate.new() -> Estimate { Estimate { state: 1 << 31 } }

pub inline fn Estimate.chance(self) -> Chance { u16(@state >> 16) }

pub inline fn Estimate.seen(self) -> u8 { u8.wrap(@state) }

// Returns an estimate that starts from this one's chance, but is still quick to change its mind.
pub inline fn Estimate.as_first_guess(self) -> Estimate { Estimate { state: @state & 0xffff_ff00 } }

pub inline fn Estimate.learn(edit self, bit: Bool) {
  chance = Int(@state >> 8)

  // The targets stop short of certainty, so that a surprise costs at most 16 bits.
  target = if bit { 0xff_ffff } else { 0x100 }
  moved = chance + (((target - chance) * Int(steps[@seen()])) >> 16)
  @state = u32((moved << 8) | min(Int(@seen()) + 1, memory))
}

pub inline fn Estimate.code(edit self, edit coder: any Coder, bit: Bool) -> Bool {
  coded = coder.code(@chance(), bit)
  @learn(coded)
  coded
}

const max_extra_bits = 24

// The first few bits of a number are each estimated from all the ones before them.
const tree_size = 32

pub type Number = Int where 1 <= it < 2 << max_extra_bits

// Learns which numbers are common. It codes how many bits follow a number's leading 1, in unary,
// and then those bits (an Elias gamma code).
pub type NumberModel {
  is_wider: [Estimate; max_extra_bits],
  bits: [[Estimate; tree_size]; max_extra_bits + 1],
}

pub fn NumberModel.new() -> NumberModel {
  NumberModel {
    is_wider: [Estimate.new(); max_extra_bits],
    bits: [[Estimate.new(); tree_size]; max_extra_bits + 1],
  }
}

// As with a bit, a Decoder ignores `number`, and returns the one that it reads.
pub inline fn NumberModel.code(edit self, edit coder: any Coder, number: Number) -> Number {
  var extra_bits = 0
  while extra_bits < max_extra_bits
      and @is_wider[extra_bits].code(edit coder, number >> (extra_bits + 1) > 0) {
    extra_bits += 1
  }

  var coded = 1
  for place in reverse 0..extra_bits {
    node = if coded < tree_size { coded } else { 0 }
    coded = 2 * coded + Int(@bits[extra_bits][node].code(edit coder, (number >> place) & 1 == 1))
  }

  coded
}
