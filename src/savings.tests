import ./samples { made_up }

test "the table, worked by hand" {
  expect Sizes { original: 8000, archives: [1000, 800, 990, 1005, 750] }.table().lines() == [
    "                       bytes  bits a byte  saved",
    "original               8,000",
    "plain block sorting    1,000        1.000   0.0%",
    "with only line breaks    800        0.800  20.0%",
    "with only speakers       990        0.990   1.0%",
    "with only capitals     1,005        1.005  -0.5%",
    "with all three           750        0.750  25.0%",
  ]
}

test "the models save over a tenth of a transcript's archive" {
  sizes = measure_block(made_up(50_000, 1))
  expect 10 * sizes.archives[Int(Way.all_models)] < 9 * sizes.archives[Int(Way.plain)]
}

// Up to 1% of a text's bytes may be control bytes, so these fall on both sides of that.
type ControlCount = Int where 0 <= it <= 40

test "each way's size is what packing that way gives" (seed: Int, controls: ControlCount) {
  contents = concat([made_up(2000, seed).bytes[..2000], List.filled(controls, u8(1))])
  sizes = measure_block(contents)
  expect sizes.original == contents.size
  for way in Way.all {
    packed = block.pack(contents, way.models, :unchecked)
    expect sizes.archives[Int(way)] == block_header_size + packed.payload.size
  }
}
