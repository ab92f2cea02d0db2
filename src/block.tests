import random
import ./modelling { all_models }
import ./samples { made_up, repetitive }

const speech = "Mr. OTTER (Fenby): I beg to move, That the\nBill be now read.\n\n".repeat(6)

test "any block comes back" (first: u8, rest: List<u8>) {
  contents = concat([[first], rest])
  expect unpack(pack(contents, all_models, each(Checking.all))) == contents
}

// The check would hide a slip in the sort or the models from any test of a round trip.
test "the check never has to step in" (seed: u32) {
  for contents in [repetitive(seed), made_up(2000, seed).bytes.list()] {
    expect decodes_to(encode(contents, all_models), contents)
    expect pack(contents, all_models, :checked) == pack(contents, all_models, :unchecked)
  }
}

test "a block that's coded wrongly is stored" {
  right = encode(speech, all_models)
  for wrong in [encode(speech.lower_ascii(), all_models), right[..right.size - 1].list()] {
    expect choose_payload(wrong, speech, :checked) == concat([[stored], speech])
    expect choose_payload(wrong, speech, :unchecked) == wrong
  }

  expect choose_payload(right, speech, :checked) == right
}

test "text is sorted, and noise is stored" {
  packed = pack(speech.bytes, all_models)
  expect packed.payload.size < speech.size / 2 and unpack(packed) == speech.bytes

  var rng = random.new(1)
  noise = rng.bytes(2000)
  expect pack(noise, all_models).payload == concat([[stored], noise])
}

test "a text that's too short to shrink is stored as it was" {
  text = "\nThe SPEAKER: Order,\r\nORDER!"
  expect pack(text.bytes, all_models).payload == concat([[stored], text])
}

test "the models are used for text, and not for other bytes" {
  expect pack(speech.bytes, all_models) != pack(speech.bytes, modelling.no_models)

  binary = concat([speech, List.filled(20, u8(0))])
  expect pack(binary, all_models) == pack(binary, modelling.no_models)
}

test "a block that unpacks to other bytes is refused" {
  var packed = pack(speech.bytes, all_models)
  packed.header.contents_check ^= 1
  expect unpack(packed) fails :wrong_contents
}

// Someone who means harm can mend the payload's check, and so reach the decoders.
test "a forged payload is refused, or gives the right bytes" (changes: List<(u16, u8)>, cut: u8?) {
  var packed = pack(speech.bytes, all_models)
  for (at, byte) in changes.first_items(3) { packed.payload[Int(at) % packed.payload.size] = byte }
  if cut is some(size) { packed.payload.truncate(size) }
  packed.header.payload_check = crc32(0, packed.payload)
  contents = unpack(packed) catch _ { return }
  expect contents == speech.bytes
}
