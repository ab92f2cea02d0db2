// A binary arithmetic coder, which is the entropy coder for every stream.
//
// Both sides keep an interval of 64-bit numbers, and each bit narrows it to one of two parts, whose
// sizes follow the bit's chance. Once the two ends have the same high 32 bits, those are written.
// So there's never a carry.
import ./damage { Damage }

// The chance that a bit is 1, in 65,536ths. Either bit can be coded at any chance.
pub type Chance = u16

// A model is written once, against this trait, so that packing and unpacking can't disagree.
pub trait Coder {
  // An Encoder writes `bit` and returns it. A Decoder ignores `bit`, and returns the one it reads.
  code(edit self, chance: Chance, bit: Bool) -> Bool
}

type Interval { low: u64 = 0, high: u64 = u64.max_value() }

// Returns the last number of the part that stands for a 1.
inline fn split(low: u64, high: u64, chance: Chance) -> u64 {
  // Neither part is empty, so no bit is ever impossible to write.
  claim if low < high { low <= result < high }

  low + (high - low) / 65536 * u64(chance)
}

inline fn Interval.narrow(edit self, middle: u64, bit: Bool) {
  @low = if bit { @low } else { middle + 1 }
  @high = if bit { middle } else { @high }
}

inline fn Interval.has_settled_word(self) -> Bool { (@low ^ @high) >> 32 == 0 }

inline fn Interval.shift(edit self) {
  @low = @low <<% 32
  @high = (@high <<% 32) | 0xffff_ffff
}

pub type Encoder { interval: Interval, output: List<u8> }

pub fn Encoder.new() -> Encoder { Encoder { interval: Interval {}, output: [] } }

pub Encoder is Coder {
  inline fn code(edit self, chance: Chance, bit: Bool) -> Bool {
    @interval.narrow(split(@interval.low, @interval.high, chance), bit)
    while @interval.has_settled_word() {
      @output.put_be32(u32(@interval.low >> 32))
      @interval.shift()
    }

    bit
  }
}

pub fn Encoder.finish(take self) -> List<u8> {
  @output.put_be64(@interval.low)
  @output
}

pub type Decoder { interval: Interval, value: u64, input: [u8], position: Int }

pub fn Decoder.new(input: [u8]) -> Decoder {
  value = input.be64(0) else fail Damage.invalid_contents
  Decoder { interval: Interval {}, value, input, position: 8 }
}

pub Decoder is Coder {
  inline fn code(edit self, chance: Chance, _bit: Bool) -> Bool {
    middle = split(@interval.low, @interval.high, chance)
    bit = @value <= middle
    @interval.narrow(middle, bit)
    while @interval.has_settled_word() {
      // Past the end it reads zeros, and `finish` refuses the stream.
      @value = (@value <<% 32) | u64(@input.be32(@position) else 0)
      @position += 4
      @interval.shift()
    }

    bit
  }
}

// Fails unless the stream ends just as an Encoder would have ended it here.
pub fn Decoder.finish(self) {
  if @position != @input.size or @value != @interval.low { fail Damage.invalid_contents }
}
