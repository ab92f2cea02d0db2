import ./burrows_wheeler
import ./plain_coding { Estimates }
import ./samples { made_up, runs_of }

data Tables {
  first: Estimates = Estimates {},
  second: Estimates = Estimates {},
  digits: Estimates = Estimates {},
}

// Codes a number's width by two contexts at once, and then its digits.
fn plain_code(
  edit encoder: plain_coding.Encoder,
  edit tables: Tables,
  first: (Int, Int),
  second: (Int, Int),
  number: Int,
) -> Int {
  width = plain_coding.width_of(number)
  for i in 0..min(width + 1, 24) {
    edit a = tables.first.by_context.get_or_insert((first.0, first.1, i), plain_coding.Estimate {})
    edit b =
      tables.second.by_context.get_or_insert((second.0, second.1, i), plain_coding.Estimate {})
    encoder.code((a.chance() + b.chance()) / 2, width > i)
    a.learn(width > i)
    b.learn(width > i)
  }

  tables.digits.code_digits(edit encoder, number)
  width
}

fn plain_level(trend: Int) -> Int { min(trend / 96, 15) }
fn plain_follow(edit trend: Int, width: Int) { trend = (7 * trend + 256 * width) / 8 }

fn plain_encode(sorted: [ByteRun]) -> List<u8> {
  var encoder = plain_coding.Encoder.new(), order = List.filled_by(256, i => u8(i))
  var ranks = Tables {}, sizes = Tables {}
  var history = 0, rank_trend = 0, size_trend = 0, byte_trends = [0; 256]
  var size_width = 0, last_byte = 0, rival = 1, start = 0
  for run in sorted {
    byte = Int(run.byte())
    rank = order.find(run.byte()) else panic("the list has every byte")
    order.insert(0, order.remove(rank))
    code = if rank == 0 { 256 } else { rank }
    by_rival = (rival, plain_level(rank_trend))
    rank_width = plain_code(edit encoder, edit ranks, by_rival, (history, min(size_width, 3)), code)
    plain_follow(edit rank_trend, rank_width)
    history = (4 * history + min(code - 1, 3)) % 256

    by_byte = (byte, plain_level(byte_trends[byte]))
    by_history = (history % 16, plain_level(size_trend))
    size_width = plain_code(edit encoder, edit sizes, by_byte, by_history, run.end() - start)
    plain_follow(edit size_trend, size_width)
    plain_follow(edit byte_trends[byte], size_width)
    (rival, last_byte, start) = (last_byte, byte, run.end())
  }

  encoder.finish()
}

fn check_runs(sorted: [ByteRun]) {
  encoded = encode(sorted)
  expect encoded == plain_encode(sorted)
  expect decode(encoded, runs.size_of(sorted)) == sorted
}

type RunSize = Int where 1 <= it <= 40

test "any runs come back" (pieces: List<(u8, RunSize)>) {
  check_runs(runs_of(pieces.flat_map(((byte, size)) => List.filled(size, byte))))
}

test "a transcript's runs come back" {
  check_runs(burrows_wheeler.transform(made_up(20_000, 1).bytes).runs)
}

test "sizes of every width come back, even a whole batch of long ones" {
  least = 1 << each(0..=24)
  for size in [least, least + least / 3, 2 * least - 1] {
    count = min(runs.max_rows / size, batch_size + 1)
    check_runs(List.filled_by(count, i => ByteRun.new(u8(i), (i + 1) * size - 1)))
  }
}

test "a long run takes a few bytes" {
  sorted = [ByteRun.new(each(u8(0), u8(255)), 99_999)]
  expect encode(sorted).size <= 16
  check_runs(sorted)
}

test "runs that don't add up to the size are refused" {
  expect decode(encode(runs_of("aaabbb")), each(3, 5, 7)) fails :invalid_contents
}

test "a size that's too wide for a short text's table is refused" {
  expect decode(encode([ByteRun.new(0, each(511, 512, 99_999))]), 300) fails :invalid_contents
}
