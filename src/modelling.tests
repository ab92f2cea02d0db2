import ./samples { Scrap, joined }

fn round_trip(contents: [u8], models: Models) -> List<u8> {
  var payload = List<u8>()
  split(contents, models).write(edit payload)
  join(payload, contents.size)
}

test "any bytes come back, with any models" (bytes: List<u8>, models: Models) {
  expect round_trip(bytes, models) == bytes
}

test "an untidy transcript comes back, with any models" (scraps: List<Scrap>, models: Models) {
  expect round_trip(joined(scraps), models) == joined(scraps)
}
