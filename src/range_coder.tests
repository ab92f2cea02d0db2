import random
import ./plain_coding

fn encode_all(bits: [(Chance, Bool)]) -> List<u8> {
  var encoder = Encoder.new()
  for (chance, bit) in bits { _ = encoder.code(chance, bit) }
  encoder.finish()
}

fn decode_all(input: [u8], chances: [Chance]) -> List<(Chance, Bool)> {
  var decoder = Decoder.new(input)
  bits = chances.map(chance => (chance, decoder.code(chance, false)))
  decoder.finish()
  bits
}

test "any bits come back, at any chances" (bits: List<(Chance, Bool)>) {
  expect decode_all(encode_all(bits), bits.map(pair => pair.0)) == bits
}

test "a long run of surprises comes back" (seed: u32) {
  var rng = random.new(seed)
  chances: [Chance; 5] = [0, 1, 32768, 65534, 65535]
  bits = List.filled_by(500, _ => (chances[rng.below(5)], rng.chance(0.5)))
  expect decode_all(encode_all(bits), bits.map(pair => pair.0)) == bits
}

test "the size is close to the entropy" {
  // One bit in 16 is set, which is 0.3373 bits of information each, or 675 bytes in all.
  bits = List.filled_by(16_000, i => (Chance(4096), i % 16 == 0))
  expect 675 <= encode_all(bits).size <= 675 + 8
}

test "a stream that's too short or too long is refused" {
  bits = List.filled_by(200, i => (Chance(30_000), i % 3 == 0))
  chances = bits.map(pair => pair.0)
  encoded = encode_all(bits)
  for size in 0..encoded.size {
    expect decode_all(encoded[..size], chances) fails :invalid_contents
  }

  expect decode_all(concat([encoded, [0]]), chances) fails :invalid_contents
}

test "it writes what the plain coder does" (bits: List<(Chance, Bool)>) {
  var plain = plain_coding.Encoder.new()
  for (chance, bit) in bits { plain.code(chance, bit) }
  encoded = encode_all(bits)
  expect encoded == plain.finish()

  var decoder = Decoder.new(encoded)
  for (chance, bit) in bits { expect decoder.code_branchless(chance, false) == bit }
  decoder.finish()
}
