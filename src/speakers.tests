import sim
import ./samples { Scrap, joined }

fn round_trip(text: [u8]) -> List<u8> {
  parts = extract(text, text)
  restore(parts.text, parts.turns, parts.names, text.size)
}

const exchange = "\nMr. OTTER (Fenby): Eels.\nThe SPEAKER: Order.\nMr. OTTER (Fenby): At 10:30."

test "each name is taken out, and spelled once" {
  parts = extract(exchange, exchange)
  expect parts.text == "\n: Eels.\n: Order.\n: At 10:30.".bytes
  expect parts.names == "Mr. OTTER (Fenby):The SPEAKER:".bytes
}

test "a name that wraps is found by the layout" {
  parts = extract("Eels.  Mr. OTTER (Fenby North): No.", "Eels.\n\nMr. OTTER (Fenby\nNorth): No.")
  expect parts.text == "Eels.  : No.".bytes
}

test "ordinary words before a colon stay in the text" {
  text = each("\nThe Mayor writes: no", "\nsaid the Mayor: no", "\n:", ":")
  expect extract(text.bytes, text).text == text.bytes
}

test "any bytes come back" (bytes: List<u8>) { expect round_trip(bytes) == bytes }

test "things that are nearly names come back" (scraps: List<Scrap>) {
  expect round_trip(joined(scraps)) == joined(scraps)
}

test "more speakers than have recent codes come back" (members: List<u8>) {
  text = (List.filled_by(40, i => u8(i)) + members).map(n => "\nM{n % 50}: Aye.").join("")
  expect round_trip(text) == text.bytes
}

test "once there are too many speakers, only new names stay in the text" {
  crowd = List.filled_by(max_speakers, n => "\nM{n}:").join("")
  text = crowd + "\nLate:\nM7:"
  parts = extract(text.bytes, text)
  expect parts.text == ("\n:".repeat(max_speakers) + "\nLate:\n:").bytes
  expect restore(parts.text, parts.turns, parts.names, text.size) == text.bytes
}

test "streams that don't belong together are refused" {
  parts = extract(exchange, exchange)
  expect restore(parts.text, parts.turns, parts.names, exchange.size - 1) fails :invalid_contents
  for names in ["", "Mr. OTTER (Fenby):", "A:B:C:"] {
    expect restore(parts.text, parts.turns, names, 1000) fails :invalid_contents
  }
}

// A few forged bytes can repeat a long name at every colon, which would take terabytes.
test "a text that would grow too large is refused as soon as it has" {
  var encoder = Encoder.new(), model = Model.new()
  for _ in 0..2000 { _ = model.code(edit encoder, 0) }
  (colons, turns, names) = (":".repeat(2000), encoder.finish(), "A".repeat(5000) + ":")
  allocated = sim.bytes_allocated(() => {
    expect restore(colons, turns, names, 10_000) fails :invalid_contents
  })

  expect allocated < 100_000
}

test "a code for a speaker who hasn't spoken is refused" {
  var encoder = Encoder.new(), model = Model.new()
  _ = model.codes[0].code(edit encoder, each(returning_code, first_recent_code, 1000))
  _ = model.numbers.code(edit encoder, 1)
  expect restore(":", encoder.finish(), "A:", 1000) fails :invalid_contents
}
