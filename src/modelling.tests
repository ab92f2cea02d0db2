import random
import ./samples { Scrap, joined, made_up }

fn round_trip(contents: [u8], models: Models) -> List<u8> {
  var payload = List<u8>()
  split(contents, models).write(edit payload)
  join(payload, contents.size)
}

test "any bytes come back, with any models" (bytes: List<u8>, models: Models) {
  expect round_trip(bytes, models) == bytes
}

test "an untidy transcript comes back, with any models" (scraps: List<Scrap>, models: Models) {
  expect round_trip(joined(scraps), models) == joined(scraps)
}

test "CR LF line ends cost only a few bytes" {
  text = made_up(5000, 1)
  streams = split(text.replace("\n", "\r\n").bytes, all_models)
  expect streams.returns.size <= 12
  expect Streams { ..streams, returns: [] } == split(text.bytes, all_models)
}

type Victim = returns | breaks | turns | names | capitals | text

// A decoder reads all of its stream before it can tell that it's forged.
test "noise in place of any one stream is refused" (
  scraps: List<Scrap>,
  victim: Victim,
  seed: u32,
) {
  var rng = random.new(seed), payload = List<u8>()
  var streams = split(joined(scraps), all_models)
  noise = rng.bytes(8 + rng.below(100))
  match victim {
    :returns => streams.returns = noise
    :breaks => streams.breaks = noise
    :turns => streams.turns = noise
    :capitals => streams.capitals = noise

    // These get a plausible size and rows, so that the noise reaches the entropy decoder.
    :names => streams.names = concat([[100], List.filled(17, u8(0)), noise])
    :text => streams.text = concat([[100], List.filled(17, u8(0)), noise])
  }

  streams.write(edit payload)
  expect join(payload, 10_000) fails :invalid_contents
}
