// A binary arithmetic coder, which is the entropy coder for every stream.
//
// Both sides keep an interval of 64-bit numbers, and each bit narrows it to one of two parts, whose
// sizes follow the bit's chance. Once the two ends have the same high 32 bits, those are written.
// So there's never a carry.
import ./damage { Damage }

// The chance that a bit is 1, in 65,536ths. Either bit can be coded at any chance.
pub type Chance = u16

// A model is written once, against this trait, so that packing and unpacking can't disagree.
pub trait Coder {
  // An Encoder writes `bit` and returns it. A Decoder ignores `bit`, and returns the one it reads.
  code(edit self, chance: Chance, bit: Bool) -> Bool

  // Does the same without a branch on the bit, which is quicker if the bit is hard to predict.
  code_branchless(edit self, chance: Chance, bit: Bool) -> Bool

  // This is always true. It lets a loop's invariant restate the rule of either type.
  is_valid(self) -> Bool
}

// An interval is the numbers from high - span to high. A 1 keeps its lower part and a 0 its upper,
// so the usual bit only changes the span. Between bits the span is never 0.

// Returns the spans of the parts that stand for a 0 and for a 1.
inline fn split(span: u64, chance: Chance) -> (u64, u64) {
  proved require span > 0
  claim never panics

  // The parts fill the interval and neither is empty, so no bit is ever impossible to write.
  claim if span > 0 { i128(result.0) + i128(result.1) + 1 == i128(span) }

  lower = (span >> 16) * u64(chance)
  (span - lower - 1, lower)
}

// This is false for nearly every bit, and quicker than `has_settled_word`.
inline fn may_have_settled(span: u64) -> Bool { span >> 32 == 0 }

inline fn has_settled_word(high: u64, span: u64) -> Bool {
  proved require span <= high
  claim never panics
  claim result == ((high - span) >> 32 == high >> 32)

  ((high - span) ^ high) >> 32 == 0
}

inline fn shifted(number: u64, word: u32) -> u64 {
  claim result == number % (1 << 32) * (1 << 32) + word

  (number <<% 32) | u64(word)
}

inline fn mask_of(bit: Bool) -> u64 { u64(0) -% u64(bit) }

pub type Encoder { high: u64, span: u64, output: List<u8> }
  claim 0 < @span <= @high

pub fn Encoder.new() -> Encoder {
  Encoder { high: u64.max_value(), span: u64.max_value(), output: [] }
}

pub Encoder is Coder {
  fn is_valid(self) -> Bool { 0 < @span <= @high }

  inline fn code(edit self, chance: Chance, bit: Bool) -> Bool { @code_branchless(chance, bit) }

  inline fn code_branchless(edit self, chance: Chance, bit: Bool) -> Bool {
    claim never panics
    claim terminates

    (upper, lower) = split(@span, chance)
    @high -= (upper + 1) & mask_of(bit)
    @span = if bit { lower } else { upper }
    if may_have_settled(@span) {
      while has_settled_word(@high, @span) {
        invariant @span <= @high
        decreases u64.max_value() - @span

        @output.put_be32(u32(@high >> 32))
        @high = shifted(@high, u32.max_value())
        @span = shifted(@span, u32.max_value())
      }
    }

    bit
  }
}

pub inline fn Encoder.finish(take self) -> List<u8> {
  @output.put_be64(@high - @span)
  @output
}

// The interval's high end is value + depth, so each bit changes just two numbers.
pub type Decoder { depth: u64, span: u64, value: u64, input: [u8], position: Size }
  // Whatever the input, the value is inside the interval, and the interval fits in 64 bits.
  claim 0 < @span and @depth <= @span <= @value + @depth <= u64.max_value()

pub inline fn Decoder.new(input: [u8]) -> Decoder {
  value = input.be64(0) else fail Damage.invalid_contents
  Decoder { depth: ~value, span: u64.max_value(), value, input, position: 8 }
}

pub Decoder is Coder {
  fn is_valid(self) -> Bool {
    0 < @span and @depth <= @span <= i128(@value) + @depth <= u64.max_value()
  }

  inline fn code(edit self, chance: Chance, _bit: Bool) -> Bool {
    claim never panics
    claim terminates

    (upper, lower) = split(@span, chance)
    if @depth > upper {
      @narrow(@depth - upper - 1, lower)
      true
    } else {
      @narrow(@depth, upper)
      false
    }
  }

  inline fn code_branchless(edit self, chance: Chance, _bit: Bool) -> Bool {
    claim never panics
    claim terminates

    (upper, lower) = split(@span, chance)
    bit = @depth > upper

    // For a 0 the subtraction wraps, and so gives the larger number.
    @narrow(min(@depth, @depth -% upper -% 1), if bit { lower } else { upper })
    bit
  }
}

inline fn Decoder.narrow(edit self, depth: u64, span: u64) {
  proved require depth <= span <= @value + depth <= u64.max_value()
  claim never panics
  claim terminates

  (@depth, @span) = (depth, span)
  if may_have_settled(@span) {
    while has_settled_word(@value + @depth, @span) {
      invariant @depth <= @span <= @value + @depth <= u64.max_value()
      decreases u64.max_value() - @span

      // Past the end it reads zeros, and `finish` refuses the stream.
      word = if @position <= @input.size - 4 { @input.load_be32(@position) } else { 0 }
      @position = min(@position, @input.size) + 4
      @value = shifted(@value, word)
      @depth = shifted(@depth, ~word)
      @span = shifted(@span, u32.max_value())
    }
  }
}

// Fails unless the stream ends just as an Encoder would have ended it here.
pub inline fn Decoder.finish(self) {
  if @position != @input.size or @depth != @span { fail Damage.invalid_contents }
}
