import random
import ./plain_coding
import ./range_coder { Decoder, Encoder }

test "any numbers come back" (numbers: List<Number>) {
  var encoder = Encoder.new(), writing = NumberModel.new()
  for number in numbers { expect writing.code(edit encoder, number) == number }
  encoded = encoder.finish()

  var decoder = Decoder.new(encoded), reading = NumberModel.new()
  expect numbers.map(_ => reading.code(edit decoder, 1)) == numbers
  decoder.finish()
}

test "an estimate learns a steady bit, and a steady share" {
  var zeros = Estimate.new(), ones = Estimate.new(), quarter = Estimate.new()
  for i in 0..5000 {
    zeros.learn(false)
    ones.learn(true)
    quarter.learn(i % 4 == 0)
  }

  expect zeros.chance() == 1 and ones.chance() >= 65534
  expect 16_000 < quarter.chance() < 16_800
}

test "an estimate moves just as the plain one does" (seed: u32) {
  var rng = random.new(seed), estimate = Estimate.new(), plain = plain_coding.Estimate {}
  for _ in 0..3 {
    share = [0.0, 0.01, 0.5, 1.0][rng.below(4)]
    for _ in 0..rng.below(3000) {
      bit = rng.chance(share)
      estimate.learn(bit)
      plain.learn(bit)
      expect Int(estimate.state) == (plain.seen << 24) + plain.fine_chance
      expect estimate.chance() == plain.chance()
    }

    if rng.chance(0.5) { (estimate, plain.seen) = (estimate.as_first_guess(), 0) }
  }
}
