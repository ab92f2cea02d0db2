fn plain_ranks(bytes: [u8]) -> List<u8> {
  var order = List.filled_by(256, i => u8(i))
  bytes.map(byte => {
    rank = order.find(byte) else panic("the list has every byte")
    order.insert(0, order.remove(rank))
    u8(rank)
  })
}

fn runs_of(bytes: [u8]) -> List<(u8, u8, Int)> {
  var runs = List<(u8, u8, Int)>()
  var recency = Recency.new()
  for run in bytes.chunks_by(byte => byte) {
    rank = recency.rank_of(run[0])
    recency.promote(rank, run[0])
    runs.push((rank, run[0], run.size))
  }

  runs
}

test "a few runs, worked by hand" {
  expect runs_of([0, 0, 2, 2, 2, 1, 2]) == [(0, 0, 2), (2, 2, 3), (2, 1, 1), (1, 2, 1)]
}

type RunSize = Int where 1 <= it <= 20

test "the runs spell out the ranks of a plain list" (pieces: List<(u8, RunSize)>) {
  bytes = pieces.flat_map(((byte, size)) => List.filled(size, byte))
  runs = runs_of(bytes)
  expect runs.flat_map(((_, byte, size)) => List.filled(size, byte)) == bytes
  expect runs.flat_map(((rank, _, size)) => concat([[rank], List.filled(size - 1, u8(0))]))
    == plain_ranks(bytes)
  expect runs.size == bytes.chunks_by(byte => byte).size
}

test "promoting any rank moves just that byte" (ranks: List<u8>) {
  var recency = Recency.new(), order = List.filled_by(256, i => u8(i))
  for rank in ranks {
    order.insert(0, order.remove(rank))
    expect recency.byte_at(rank) == order[0]
    recency.promote(rank, order[0])
  }

  expect List.filled_by(256, rank => recency.byte_at(u8(rank))) == order
}
