import random

type Offset = Int where 0 <= it <= 2000

test "any ranges, in any order, get their own CRCs" (ranges: List<(Offset, Offset)>, seed: u32) {
  var rng = random.new(seed), checks = RangeChecks.new()
  stream = rng.bytes(2000)
  for (a, b) in ranges {
    bytes = stream[min(a, b)..max(a, b)]
    expect checks.of(bytes, min(a, b)) == crc32(0, bytes)
  }
}

test "a range at every offset, with no more stops kept than the longest needs" {
  var rng = random.new(1), checks = RangeChecks.new()
  stream = rng.bytes(5000)
  for offset in 0..stream.size {
    bytes = stream[offset..].first_items(rng.below(10 * stride))
    expect checks.of(bytes, offset) == crc32(0, bytes)
    expect checks.running.size <= 10 and checks.factors.size <= 10
  }
}
