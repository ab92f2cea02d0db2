const sample = BlockHeader { size: 100, payload_size: 40, contents_check: 7, payload_check: 9 }

test "an archive's header reads back" (block_size: BlockSize) {
  (bytes, chain) = write_archive_header(block_size)
  expect bytes.size == archive_header_size and read_archive_header(bytes) == chain
}

test "other files are told apart from short and later archives" {
  expect read_archive_header("hello") fails :not_an_archive
  expect read_archive_header(each("", "HN", "HNSD")) fails :truncated
  expect read_archive_header(concat(["HNSD", [2], "12345678"])) fails :unknown_version
}

test "a forged block size is refused" {
  var bytes = concat([magic, [version]])
  bytes.put_le32(each(u32(0), u32((1 << 24) + 1), u32.max_value()))
  bytes.put_le32(crc32(0, bytes))
  expect read_archive_header(bytes) fails :damaged_header
}

test "blocks' headers read back only in their own order" {
  var writing = write_archive_header(100).1
  first = writing.write_header(sample)
  second = writing.write_header(sample)
  end = writing.write_header(end_marker)

  var reading = write_archive_header(100).1
  expect reading.read_header(first) == sample
  expect reading.read_header(second) == sample
  expect reading.read_header(end) is none

  reading = write_archive_header(100).1
  expect reading.read_header(first) == sample
  expect reading.read_header(if each(true, false) { first } else { end }) fails :damaged_header
}

test "a forged header with an impossible size is refused" {
  (size, payload_size) = each((u32(0), u32(1)), (u32(101), u32(5)), (u32(50), u32(52)))
  var writing = write_archive_header(100).1, reading = write_archive_header(100).1
  forged = writing.write_header(BlockHeader { size, payload_size })
  expect reading.read_header(forged) fails :damaged_header
}
