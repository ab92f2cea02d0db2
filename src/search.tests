import random
import system { FakeDisk }
import ./harms { Harm, harmed }
import ./samples { archive_parts, flipped, numbers, stored_block }

with Fs, Disk, FileInfo, FileControl = FakeDisk.new()

fn blocks_in(bytes: [u8]) -> List<List<u8>> {
  Fs.files["archive"] = bytes.list()
  var search = BlockSearch.new(io.reader("archive")), found = List<List<u8>>()
  while search.next() is some(candidate) {
    if candidate.unpack() is some(intact) { found.push(intact.contents) }
  }

  expect search.position() == bytes.size
  found
}

fn noise(size: Size) -> List<u8> {
  var rng = random.new(size)
  rng.bytes(size)
}

fn blocks_of(contents: [u8], size: Size) -> List<List<u8>> {
  contents.chunks(size).map(chunk => chunk.list())
}

test "a byte that's changed, lost or inserted anywhere costs no other block" {
  contents = concat(["Order! ".repeat(20), noise(100), "Hear, hear! ".repeat(9)])
  (parts, blocks) = (archive_parts(contents, 100), blocks_of(contents, 100))
  part = each(0..parts.size)
  others = blocks.filter(block => block != blocks.get(part - 1))
  for at in 0..parts[part].size {
    for harm in [Harm.flip(at, at % 8), :lose(at, at + 1), :insert(at, ['?'])] {
      found = blocks_in(concat([
        parts[..part].flatten(),
        harmed(parts[part], harm),
        parts[part + 1..].flatten(),
      ]))
      expect found == others or found == blocks
      if harm is :flip(_, _) {
        expect found == if 16 <= at < 20 { blocks } else { others }
      }
    }
  }
}

test "a lost byte that the next header begins with costs no block" {
  // The first byte of each header is the block's size, which is a newline's code.
  parts = archive_parts("Ayes, 44.\nNoes, 37.\n", 10)
  bytes = concat([parts[0], parts[1][..parts[1].size - 1], parts[2], parts[3]])
  expect blocks_in(bytes) == blocks_of("Ayes, 44.\nNoes, 37.\n", 10)

  contents = noise(Int(archive_parts("", 1000)[0][12]))
  whole = archive_parts(contents, 1000).flatten()
  expect blocks_in(harmed(whole, :lose(12, 13))) == [contents]
}

test "an inner archive is searched only if its block's header is damaged" {
  inner = archive_parts(noise(200), 100).flatten()
  outer = archive_parts(inner, 1000).flatten()
  expect outer.contains(inner) and blocks_in(outer) == [inner]
  for at in 13..outer.size - 20 {
    expected: List<List<u8>> = match at - 13 {
      0..=15 => blocks_of(noise(200), 100)
      16..=19 => [inner]  // The header's own check.
      else => []
    }

    expect blocks_in(flipped(outer, at, 7)) == expected
  }
}

test "no loss from a block that holds part of an archive costs another block" {
  inner = archive_parts(noise(400), each(60, 250)).flatten()
  (parts, blocks) = (archive_parts(inner, 110), blocks_of(inner, 110))
  part = each(1..=blocks.size)
  for kept in 0..parts[part].size {
    found =
      blocks_in(concat([parts[..part].flatten(), parts[part][..kept], parts[part + 1..].flatten()]))
    expect found.first_items(part - 1) == blocks[..part - 1]
    expect found.last_items(blocks.size - part) == blocks[part..]
  }
}

const min_junk_size = block_header_size + 1

fn junk(size: Size, edit rng: random.Rng) -> List<u8> {
  match rng.below(4) {
    0 => rng.bytes(size)
    1 => List.filled(size, u8(0))
    2 => "Order! ".repeat(size).bytes[..size].list()
    else => {
      values: List<u32> = [0, 0, 0, 0xffff_ffff, u32(rng.below(500))]
      numbers(List.filled_by(size, _ => values[rng.below(values.size)]))[..size].list()
    }
  }
}

// Makes the junk at each of `spots` look like a header that continues the one before. Some match
// what would be their payloads too, but none of those unpacks.
fn plant_decoys(edit file: List<u8>, spots: [Int], edit rng: random.Rng) {
  var check = u32.wrap(rng.next())
  for index, at in spots {
    file[at + block_header_size] = 1
    payload = file[at + block_header_size..spots.get(index + 1) else file.size].list()
    payload_check = if rng.chance(0.5) { crc32(0, payload) } else { 0 }
    fields = numbers([u32(payload.size), u32(payload.size), u32.wrap(rng.next()), payload_check])
    check = crc32(check, fields)
    file[at..at + block_header_size].copy_from(concat([fields, check.le_bytes()]))
  }
}

test "no junk, whatever it looks like, costs a block that it didn't touch" (seed: u32) {
  var rng = random.new(seed)
  contents = rng.bytes(60 * rng.between(1, 8))
  blocks = blocks_of(contents, 60)
  var file = List<u8>(), untouched = List<List<u8>>(), spots = List<Int>()
  for index, part in archive_parts(contents, 60) {
    // Junk is put before the part, or over its end, or both.
    overwritten = if part.size > min_junk_size and rng.chance(0.3) {
      rng.between(min_junk_size, part.size)
    } else {
      0
    }

    inserted = if rng.chance(0.3) { rng.between(min_junk_size, 400) } else { 0 }
    for (bytes, size) in [(part[..0], inserted), (part[..part.size - overwritten], overwritten)] {
      file.extend(bytes)
      if size > 0 and rng.chance(0.7) {
        spots.push(file.size + rng.below(size - block_header_size))
      }

      file.extend(junk(size, edit rng))
    }

    if overwritten == 0 and blocks.get(index - 1) is some(block) { untouched.push(block) }
  }

  plant_decoys(edit file, spots, edit rng)
  expect blocks_in(file) == untouched
}

// Makes the bytes from `at` up to `end` an intact block, by rewriting only the first 21.
fn plant_block(edit file: List<u8>, at: Size, end: Size) {
  var (_, chain) = container.write_archive_header(1000)
  file[at..end].copy_from(stored_block(file[at + block_header_size + 1..end], edit chain))
}

test "whatever its payloads are changed to, an archive gives just its other blocks" (seed: u32) {
  var rng = random.new(seed)
  contents = archive_parts(rng.bytes(rng.below(500)), rng.between(20, 200)).flatten()
  block_size = rng.between(50, 200)
  (parts, blocks) = (archive_parts(contents, block_size), blocks_of(contents, block_size))
  var file = parts.flatten(), untouched = List<List<u8>>()

  // Going backward keeps each planted block intact, however far it reaches.
  for index, block in reverse blocks {
    start = parts[..index + 1].sum(part => part.size) + block_header_size
    end = start + parts[index + 1].size - block_header_size
    if rng.chance(0.4) {
      untouched.insert(0, block)
    } else if end - start > block_header_size and rng.chance(0.7) {
      at = rng.between(start, end - block_header_size - 1)
      plant_block(edit file, at, rng.between(at + block_header_size + 2, file.size))
    } else {
      file = flipped(file, rng.between(start, end - 1), rng.below(8))
    }
  }

  expect blocks_in(file) == untouched
}

test "a block that goes across a damaged one's end is kept, unless that one is anchored" {
  contents = noise(500)
  (parts, blocks) = (archive_parts(contents, 100), blocks_of(contents, 100))
  var file = parts.flatten()

  // The third block holds one that ends in the fourth's header.
  (start, end) = (parts[..3].sum(part => part.size), parts[..4].sum(part => part.size))
  plant_block(edit file, start + 50, end + 1)
  planted = file[start + 50 + block_header_size + 1..end + 1].list()
  expect blocks_in(file) == blocks[..2] + blocks[3..]
  expect blocks_in(file[..end + block_header_size]) == blocks[..2]
  expect blocks_in(flipped(file, 0)) == blocks[..2] + [planted] + blocks[3..]
}

test "after a damaged header, blocks that follow are passed over, one after another" {
  inner = archive_parts(noise(30), 100).flatten()
  var file = flipped(samples.stored_archive(concat([inner, inner, inner, inner]), inner.size), 0)
  for count in [2, 3] {
    file = flipped(file, archive_header_size + count * (block_header_size + 1 + inner.size) - 1)
  }

  expect blocks_in(file) == [inner, inner]
}

test "another version is refused only if its header is valid" {
  later = flipped(archive_parts("Order!", 100).flatten(), 4, 1)
  expect blocks_in(later) == blocks_of("Order!", 100)
  expect blocks_in(concat([
    later[..9],
    crc32(0, later[..9]).le_bytes(),
    later[13..],
  ])) fails Refusal { damage: :unknown_version, offset: 0 }
}
