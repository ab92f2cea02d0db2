import leb128
import random
import ./block_sort
import ./burrows_wheeler { Sorted, lane_count }
import ./modelling { all_models }
import ./runs
import ./run_model
import ./samples { header_for, made_up, repetitive, sitting, runs_of }

const speech = "Mr. OTTER (Fenby): I beg to move, That the\nBill be now read.\n\n".repeat(6)

test "any block comes back" (first: u8, rest: List<u8>) {
  contents = concat([[first], rest])
  expect unpack(pack(contents, all_models, each(Checking.all))) == contents
}

// The check would hide a slip in the sort or the models from any test of a round trip.
test "the check never has to step in" (seed: u32) {
  for contents in [repetitive(seed), made_up(2000, seed).bytes.list()] {
    expect decodes_to(encode(contents, all_models), contents)
    expect pack(contents, all_models, :checked) == pack(contents, all_models, :unchecked)
  }
}

test "a block that's coded wrongly is stored" {
  right = encode(speech, all_models)
  for wrong in [encode(speech.lower_ascii(), all_models), right[..right.size - 1].list()] {
    expect choose_payload(wrong, speech, :checked) == concat([[stored], speech])
    expect choose_payload(wrong, speech, :unchecked) == wrong
  }

  expect choose_payload(right, speech, :checked) == right
}

test "text is sorted, and noise is stored" {
  packed = pack(speech.bytes, all_models)
  expect packed.payload.size < speech.size / 2 and unpack(packed) == speech.bytes

  var rng = random.new(1)
  noise = rng.bytes(2000)
  expect pack(noise, all_models).payload == concat([[stored], noise])
}

test "a text that's too short to shrink is stored as it was" {
  text = "\nThe SPEAKER: Order,\r\nORDER!"
  expect pack(text.bytes, all_models).payload == concat([[stored], text])
}

test "the models are used for text, and not for other bytes" {
  expect pack(speech.bytes, all_models) != pack(speech.bytes, modelling.no_models)

  binary = concat([speech, List.filled(20, u8(0))])
  expect pack(binary, all_models) == pack(binary, modelling.no_models)
}

test "a block that unpacks to other bytes is refused" {
  var packed = pack(speech.bytes, all_models)
  packed.header.contents_check ^= 1
  expect unpack(packed) fails :wrong_contents
}

// Someone who means harm can mend the payload's check, and so reach the decoders.
fn check_forgery(contents: [u8], payload: [u8]) {
  header = header_for(contents, payload)
  unpacked = unpack(Packed { header, payload }) catch _ { return }
  expect unpacked == contents
}

test "a forged payload is refused, or gives the right bytes" (changes: List<(u16, u8)>, cut: u16?) {
  for contents in [speech.bytes.list(), sitting()] {
    var payload = encode(contents, all_models)
    expect decodes_to(payload, contents)
    for (at, byte) in changes.first_items(3) { payload[Int(at) % payload.size] = byte }
    if cut is some(size) { payload.truncate(Int(size) % payload.size) }
    check_forgery(contents, payload)
  }
}

type Forgery = first_row | lane_row | swapped_rows | changed_byte | swapped_bytes | moved_bytes

fn forge(edit transform: Sorted, forgery: Forgery, edit rng: random.Rng) {
  var bytes = List<u8>()
  for run in transform.runs { bytes.grow_to(run.end(), run.byte()) }

  (a, b, lane) = (rng.below(bytes.size), rng.below(bytes.size), rng.below(lane_count))
  match forgery {
    :first_row => transform.first_row = u32(a)
    :lane_row => transform.lane_rows[lane] = u32(a)
    :swapped_rows => transform.lane_rows.swap(lane, rng.below(lane_count))
    :changed_byte => bytes[a] = bytes[b] ^ u8(rng.below(2))
    :swapped_bytes => bytes.swap(a, b)
    :moved_bytes => bytes[min(a, b)..max(a, b)].reverse()
  }

  transform.runs = runs_of(bytes)
}

// Codes it as block_sort.stet does.
fn encode_transform(transform: Sorted) -> List<u8> {
  var output = List<u8>()
  leb128.put(edit output, u64(runs.size_of(transform.runs)))
  leb128.put(edit output, transform.first_row)
  for row in transform.lane_rows { leb128.put(edit output, row) }
  output + run_model.encode(transform.runs)
}

// The entropy decoder refuses nearly any changed byte. These forgeries are coded properly, so they
// reach the inverse of the sort, and the models then get a text that isn't theirs.
test "so is a forged transform" (forgeries: List<Forgery>, seed: u32) {
  contents = sitting()
  var rng = random.new(seed), streams = modelling.split(contents, all_models)
  var transform = burrows_wheeler.transform(block_sort.decode(streams.text, contents.size))
  expect encode_transform(transform) == streams.text

  for forgery in forgeries.first_items(4) { forge(edit transform, forgery, edit rng) }
  streams.text = encode_transform(transform)
  expect block_sort.decode(streams.text, contents.size).size == runs.size_of(transform.runs)

  var payload: List<u8> = [sorted]
  streams.write(edit payload)
  check_forgery(contents, payload)
}
