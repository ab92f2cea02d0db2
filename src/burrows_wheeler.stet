// The Burrows-Wheeler transform. It has a row for each suffix of the text, in sorted order, and
// keeps the byte before each suffix. That brings together the bytes that come before the same
// words.
//
// To invert it, we follow links from each row to the row of the next longer suffix. Nearly every
// step misses the cache, so the text is cut into lanes, and their steps overlap. If the text
// repeats its words, each step covers a whole one (see word_links.stet).
import ./buckets { rows_below, rows_with }
import ./links { Links }
import ./run_sort { SuffixRun, count_of, value_of }
import ./runs { ByteRun, are_in_order, max_rows, size_of, start_of }
import ./word_links { WordLinks, copy_size }

pub const lane_count = 16

// Lanes are a multiple of this in size.
const lane_unit = 64

pub data Sorted {
  // The byte before each suffix. The whole text's row has the text's last byte.
  runs: List<ByteRun>,
  first_row: u32,                // The whole text's row.
  lane_rows: [u32; lane_count],  // The row of the suffix that follows each lane.
}

pub fn Sorted.has_rows_in_range(self) -> Bool {
  @first_row < size_of(@runs) and @lane_rows.all(row => row < size_of(@runs))
}

pub fn transform(take text: List<u8>) -> Sorted {
  require 0 < text.size <= max_rows

  stride = lane_size(text.size)
  marks = List.filled_by(if stride == 0 { 1 } else { 1 + lane_count }, lane => lane * stride)
  marked_bytes = marks.map(mark => text[(mark - 1).floor_mod(text.size)])
  join_by_byte(run_sort.sort(text, 256, marks), marked_bytes)
}

// Turns the sort's runs, which hold counts, into whole runs of one byte, which hold rows. A marked
// suffix gets its own byte back, and its row is recorded.
fn join_by_byte(pieces: [SuffixRun], marked_bytes: [u8]) -> Sorted {
  var joined = List.filled(pieces.size, ByteRun.new(0, 0)), rows = [u32(0); 1 + lane_count]
  var count = 0, end = 0, last_byte = -1
  for piece in pieces {
    byte = u8.of(value_of(piece)) else {
      mark = value_of(piece) - 256
      rows[mark] = u32(end)
      marked_bytes[mark]
    }

    end += count_of(piece)
    count += Int(byte != last_byte)
    joined[count - 1] = ByteRun.new(byte, end - 1)
    last_byte = byte
  }

  joined.truncate(count)
  var lane_rows = [u32(0); lane_count]
  lane_rows.copy_from(rows[1..])
  Sorted { runs: joined, first_row: rows[0], lane_rows }
}

// If `sorted` didn't come from `transform`, this still returns some text of the same size.
pub fn invert(take sorted: Sorted) -> List<u8> {
  require sorted.has_rows_in_range()

  proved require are_in_order(sorted.runs)
  claim never panics
  claim terminates
  claim result.size == size_of(sorted.runs)

  if find_words(sorted) is some(words)
      and invert_by_words(words, size_of(sorted.runs)) is some(text) {
    return text
  }

  invert_by_bytes(sorted)
}

// The words of each lane and of the tail are walked side by side, this many at a time.
const walk_count = lane_count + 1
const batch_size = 128

// Where a walk through the words starts or ends.
data Stop { at: Int, row: u32 }

// Each stop is at the last separator up to the start of a lane, or of the tail. The first is that
// of the last word, which is taken to wrap around to the text's start, so it may be negative.
data Words { links: WordLinks, stops: [Stop; walk_count] }

spec fn Words.fit(self, size: Int) -> Bool {
  -size < @stops[0].at <= 0
    and (every lane in 1..walk_count { 0 <= @stops[lane].at <= size })
    and every stop in @stops { stop.row < @links.next.size }
}

// Returns none if the words are too short, too long or too varied to save any time.
fn find_words(sorted: Sorted) -> Words? {
  proved require are_in_order(sorted.runs) and sorted.has_rows_in_range()
  claim never panics
  claim terminates
  claim if result is some(words) { words.fit(size_of(sorted.runs)) }

  size = size_of(sorted.runs)
  stride = lane_size(size)
  if stride == 0 or sorted.runs.size > size / 2 { return none }

  links = Links.of(sorted.runs, sorted.first_row)
  separator = links.commonest_byte()
  (first, end) = (links.buckets[separator], links.buckets[Int(separator) + 1])
  if end - first > size / 3 { return none }

  var stops = [Stop { at: 0, row: 0 }; walk_count]
  for lane, edit stop in stops {
    var row = if lane == 0 { sorted.first_row } else { sorted.lane_rows[lane - 1] }, steps = 0
    while not (first <= row < end) {
      invariant row < size and 0 <= steps <= stride
      decreases stride - steps

      if steps == stride { return none }
      row = links.follow(links.run_at(row), row)
      steps += 1
    }

    stop = Stop { at: lane * stride - steps, row: row - first }
  }

  Words { links: try WordLinks.of(links, separator, size / 6), stops }
}

// Returns none if a lane doesn't lead to the next one's row, as it does in any real transform.
simd fn invert_by_words(words: Words, size: Size) -> List<u8>? {
  proved require words.fit(size) and size <= max_rows
  claim never panics
  claim terminates
  claim if result is some(text) { text.size == size }

  links = words.links
  var text = List.filled(size, u8(0)), lanes = copy words.stops, ends = copy words.stops
  ends.rotate_left(1)
  ends[lane_count].at += size

  wrapping = links.word_at(lanes[0].row)
  for i, byte in links.bytes[wrapping.start..][..wrapping.size] {
    text[(lanes[0].at + i).floor_mod(size)] = byte
  }

  lanes[0] = Stop { at: lanes[0].at + wrapping.size, row: links.next[lanes[0].row] }
  if lanes[0].at < 0 { return none }

  // Each lane's next rows are found first, in a loop that does nothing but wait for memory.
  var trail = [u32(0); (batch_size + 1) * walk_count], is_busy = true
  while is_busy {
    invariant text.size == size and are_walking(lanes, trail, links)
    decreases distance_left(lanes) + Int(is_busy)

    for lane, stop in lanes { trail[lane] = stop.row }

    links.follow(edit trail, walk_count)
    is_busy = false
    spec distance = distance_left(lanes)
    for lane in 0..walk_count {
      invariant distance_left(lanes) + Int(is_busy) <= distance

      (count, at) = spell(links, trail[lane..], edit text[..ends[lane].at], lanes[lane].at)
      lanes[lane] = Stop { at, row: trail[lane + count * walk_count] }
      is_busy = is_busy or count == batch_size
    }
  }

  if lanes == ends { text } else { none }
}

spec fn are_walking(lanes: [Stop], trail: [u32], links: WordLinks) -> Bool {
  (every stop in lanes { 0 <= stop.at <= max_rows and stop.row < links.next.size })
    and every row in trail { row < links.next.size }
}

spec fn distance_left(lanes: [Stop]) -> Int { lanes.sum(stop => max_rows - stop.at) }

// Writes a batch of one lane's words at `start`, or as many as fit. Returns their count and end.
simd fn spell(links: WordLinks, trail: [u32], edit text: [u8], start: Int) -> (Int, Int) {
  require trail.size > batch_size * walk_count, 0 <= start <= max_rows

  proved require every row in trail { row < links.next.size }
  claim never panics
  claim 0 <= result.0 <= batch_size and start + result.0 <= result.1 <= max(start, text.size)

  var at: Size = start
  for i in 0..batch_size {
    word = links.word_at(trail[i * walk_count])
    if word.size <= copy_size and at + copy_size <= text.size {
      text[at..at + copy_size].copy_from(links.bytes[word.start..Int(word.start) + copy_size])
    } else {
      if at + word.size > text.size { return (i, at) }
      text[at..at + word.size].copy_from(links.bytes[word.start..][..word.size])
    }

    at += word.size
  }

  (batch_size, at)
}

fn invert_by_bytes(take sorted: Sorted) -> List<u8> {
  proved require are_in_order(sorted.runs) and sorted.has_rows_in_range()
  claim never panics
  claim terminates
  claim result.size == size_of(sorted.runs)

  links = link_rows(take sorted.runs, sorted.first_row)
  var text = List.filled(links.size, u8(0))
  var rows = copy sorted.lane_rows
  var tail_row = sorted.first_row
  stride = lane_size(text.size)
  for offset in reverse 0..stride {
    invariant every row in rows { row < links.size }

    for lane in 0..lane_count { text[lane * stride + offset] = step(links, edit rows[lane]) }
  }

  for at in reverse lane_count * stride..text.size { text[at] = step(links, edit tail_row) }

  text
}

// The lanes always leave a short tail. Taking one off also keeps the usual block sizes from giving
// a power of two, at which the lanes would all compete for one set of the cache.
fn lane_size(text_size: Size) -> Size { max(text_size - 1, 0) / lane_count / lane_unit * lane_unit }

// Each link has the next row in its high 24 bits, and this row's byte in its low 8.
fn link_rows(take sorted: List<ByteRun>, first_row: Int) -> List<u32> {
  proved require are_in_order(sorted) and 0 <= first_row < size_of(sorted)
  claim never panics
  claim terminates
  claim result.size == size_of(sorted) and every link in result { link >> 8 < result.size }

  var next_rows = [u32(0); 256], links = List<u32>()
  next_rows.copy_from(buckets.bounds_of(sorted)[..256])

  // The last byte by itself is the smallest suffix that begins with that byte, so it goes first.
  first_run = sorted.partition_point(run => run.last_row() < first_row)
  last_byte = sorted[first_run].byte()
  spec size = size_of(sorted)
  proof buckets.run_fits_its_bucket(sorted, first_run)
  first_link = new_link(last_byte, edit next_rows)
  links.reserve_exact(size_of(sorted))
  for number, run in sorted {
    invariant links.size == start_of(sorted, number) and every link in links { link >> 8 < size }
    invariant every byte in 0..256 {
      next_rows[byte]
        == rows_below(sorted, sorted.size, byte)
          + rows_with(sorted, number, byte)
          + Int(byte == last_byte and number <= first_run)
    }

    proof buckets.run_fits_its_bucket(sorted, number)
    proof buckets.rows_with_grows(sorted, min(number + 1, first_run), first_run, last_byte)
    spec before = next_rows
    spec start = links.size
    for row in links.size..run.end() {
      invariant links.size == row and every link in links { link >> 8 < size }
      invariant every byte in 0..256 {
        next_rows[byte]
          == before[byte]
            + if byte == run.byte() { row - start - Int(start <= first_row < row) } else { 0 }
      }

      links.push(if row == first_row { first_link } else { new_link(run.byte(), edit next_rows) })
    }
  }

  links
}

inline fn new_link(byte: u8, edit next_rows: [u32; 256]) -> u32 {
  proved require next_rows[byte] < max_rows
  claim never panics
  claim result >> 8 == (old next_rows)[byte]
  claim every other in 0..256 {
    next_rows[other] == (old next_rows)[other] + Int(other == byte)
  }

  row = next_rows[byte]
  next_rows[byte] = row + 1
  (row << 8) | u32(byte)
}

inline fn step(links: [u32], edit row: u32) -> u8 {
  link = links[row]
  row = link >> 8
  u8.wrap(link)
}
