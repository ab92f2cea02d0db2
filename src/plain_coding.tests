// The range coder and its estimates, written the plain way. The plain models code with these, and
// the tests check that the fast ones write the same bytes.

pub type Encoder { low: u64, high: u64, output: List<u8> }

pub fn Encoder.new() -> Encoder { Encoder { low: 0, high: u64.max_value(), output: [] } }

pub fn Encoder.code(edit self, chance: Int, bit: Bool) {
  middle = @low + (@high - @low) / 65536 * u64(chance)
  if bit { @high = middle } else { @low = middle + 1 }
  while @low >> 32 == @high >> 32 {
    @output.put_be32(u32(@low >> 32))
    @low = @low <<% 32
    @high = (@high <<% 32) | 0xffff_ffff
  }
}

pub fn Encoder.finish(take self) -> List<u8> {
  @output.put_be64(@low)
  @output
}

pub data Estimate { fine_chance: Int = 1 << 23, seen: Int = 0 }

pub fn Estimate.chance(self) -> Int { @fine_chance >> 8 }

pub fn Estimate.learn(edit self, bit: Bool) {
  target = if bit { 0xff_ffff } else { 0x100 }
  @fine_chance += ((target - @fine_chance) * (2 * 65536 / (2 * @seen + 3))) >> 16
  @seen = min(@seen + 1, 255)
}

pub fn Estimate.code(edit self, edit encoder: Encoder, bit: Bool) {
  encoder.code(@chance(), bit)
  @learn(bit)
}

// An estimate for each context that has come up.
pub data Estimates { by_context: Map<(Int, Int, Int), Estimate> = Map() }

pub fn Estimates.code(edit self, edit encoder: Encoder, context: (Int, Int, Int), bit: Bool) {
  @by_context.get_or_insert(context, Estimate {}).code(edit encoder, bit)
}

pub fn width_of(number: Int) -> Int { u64(number).bit_width() - 1 }

pub fn Estimates.code_digits(edit self, edit encoder: Encoder, number: Int) {
  for place in reverse 0..width_of(number) {
    so_far = number >> (place + 1)
    node = if so_far < 32 { so_far } else { 0 }
    @code(edit encoder, (0, width_of(number), node), (number >> place) & 1 == 1)
  }
}

pub fn Estimates.code_number(edit self, edit encoder: Encoder, number: Int) {
  for i in 0..min(width_of(number) + 1, 24) { @code(edit encoder, (1, i, 0), width_of(number) > i) }
  @code_digits(edit encoder, number)
}
