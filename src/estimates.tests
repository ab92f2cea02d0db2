import ./range_coder { Decoder, Encoder }

test "any numbers come back" (numbers: List<Number>) {
  var encoder = Encoder.new(), writing = NumberModel.new()
  for number in numbers { expect writing.code(edit encoder, number) == number }
  encoded = encoder.finish()

  var decoder = Decoder.new(encoded), reading = NumberModel.new()
  expect numbers.map(_ => reading.code(edit decoder, 1)) == numbers
  decoder.finish()
}

test "an estimate learns a steady bit, and a steady share" {
  var zeros = Estimate.new(), ones = Estimate.new(), quarter = Estimate.new()
  for i in 0..5000 {
    zeros.learn(false)
    ones.learn(true)
    quarter.learn(i % 4 == 0)
  }

  expect zeros.chance() == 1 and ones.chance() >= 65534
  expect 16_000 < quarter.chance() < 16_800
}
