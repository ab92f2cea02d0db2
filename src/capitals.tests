import random
import ./plain_capitals
import ./samples { Scrap, joined, made_up }

// Returns the size of the stream.
fn check_round_trip(original: [u8]) -> Int {
  var text = original.list()
  stream = extract(edit text)
  expect stream == plain_capitals.stream_for(original)
  expect text == original.map(byte => if byte is 'A'..='Z' { byte + 32 } else { byte })
  restore(edit text, stream)
  expect text == original
  stream.size
}

test shape_of {
  "order"   => :lower
  "Order"   => :title
  "I"       => :title
  "ORDER"   => :upper
  "McOrder" => :mixed
  "oRder"   => :mixed
}

test "any bytes come back" (bytes: List<u8>) { _ = check_round_trip(bytes) }

test "odd capitals come back" (scraps: List<Scrap>) { _ = check_round_trip(joined(scraps)) }

test "every byte comes back between two letters" {
  _ = check_round_trip(List.filled_by(3 * 256, i => if i % 3 == 1 { u8(i / 3) } else { 'Q' }))
}

test "a word that ends the text or crosses a mask's edge comes back" {
  for size in [63, 64, 65, 128, 129] {
    for word in ["A", "Ab", "ABC", "abcdefghiJ"] { _ = check_round_trip(word.pad_start(size)) }
    _ = check_round_trip("Z".repeat(size))
  }
}

test "a capital in a transcript costs under a bit" {
  text = made_up(30_000, 1)
  expect 8 * check_round_trip(text) < text.bytes.count(byte => byte is 'A'..='Z')
}

test "a batch can end anywhere, even at the last word" {
  count = batch_size + each(-1..=2) + each(0, batch_size)
  _ = check_round_trip("Ab ".repeat(count - 1) + each("cD", "EF. ", "g"))
}

test "many batches of odd capitals come back" (seed: u32) {
  var rng = random.new(seed)
  scraps = List.filled_by(rng.below(2000), _ => Scrap.all[rng.below(Scrap.all.size)])
  _ = check_round_trip(joined(scraps))
}
