import random

// Compares whole suffixes.
fn plain_cuts(text: [u8]) -> List<Int> {
  List.filled_by(text.size, at => at).filter(at => {
    at > 0 and text[at..].less(text[at - 1..]) and text[at..].less(text[at + 1..])
  })
}

type Letters = Int where 1 <= it <= 4

test "the cuts are the LMS positions" (seed: u32, letters: Letters) {
  // Some runs are longer than a word of the mask.
  var rng = random.new(seed), text = List<u8>(), found = List<Int>()
  for _ in 0..rng.below(100) {
    text.grow_by(if rng.chance(0.03) { rng.below(150) } else { 1 }, u8(85 * rng.below(letters)))
  }

  cuts = Cuts.of(text)
  cuts.each(at => found.push(at))
  expect found == plain_cuts(text) and cuts.count == found.size
  expect Cuts.of(text.map(byte => i32(byte))) == cuts
  for end in 0..=text.size { expect cuts.count_before(end) == found.count(at => at < end) }
}
