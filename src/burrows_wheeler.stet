// The Burrows-Wheeler transform. It has a row for each suffix of the text, in sorted order, and
// keeps the byte before each suffix. That brings together the bytes that come before the same
// words.
//
// To invert it, we follow links from each row to the row of the next longer suffix. Nearly every
// step misses the cache, so the text is cut into lanes, and their steps overlap.
import ./run_sort { count_of, value_of }

// A link has 24 bits for its row.
pub const max_size = 1 << 24

pub const lane_count = 16

// Lanes are a multiple of this in size.
const lane_unit = 64

pub data Sorted {
  // The byte before each suffix. The whole text's row has the text's last byte.
  bytes: List<u8>,
  first_row: u32,                // The whole text's row.
  lane_rows: [u32; lane_count],  // The row of the suffix that follows each lane.
}

pub fn Sorted.has_rows_in_range(self) -> Bool {
  @first_row < @bytes.size and @lane_rows.all(row => row < @bytes.size)
}

pub fn transform(text: [u8]) -> Sorted {
  require 0 < text.size <= max_size

  stride = lane_size(text.size)
  marks = List.filled_by(if stride == 0 { 1 } else { 1 + lane_count }, lane => lane * stride)
  var bytes = List<u8>(), rows = [u32(0); 1 + lane_count]
  for run in run_sort.sort(text, 256, marks) {
    if u8.of(value_of(run)) is some(byte) {
      bytes.grow_by(count_of(run), byte)
    } else {
      mark = value_of(run) - 256
      rows[mark] = u32(bytes.size)
      bytes.push(text[(marks[mark] - 1).floor_mod(text.size)])
    }
  }

  var lane_rows = [u32(0); lane_count]
  lane_rows.copy_from(rows[1..])
  Sorted { bytes, first_row: rows[0], lane_rows }
}

// If `sorted` didn't come from `transform`, this still returns some text of the same size.
pub fn invert(take sorted: Sorted) -> List<u8> {
  require sorted.bytes.size <= max_size, sorted.has_rows_in_range()

  links = link_rows(sorted.bytes, sorted.first_row)
  var text = take sorted.bytes, rows = copy sorted.lane_rows, tail_row = sorted.first_row
  stride = lane_size(text.size)
  for offset in reverse 0..stride {
    for lane in 0..lane_count { text[lane * stride + offset] = step(links, edit rows[lane]) }
  }

  for at in reverse lane_count * stride..text.size { text[at] = step(links, edit tail_row) }

  text
}

// The lanes always leave a short tail. Taking one off also keeps the usual block sizes from giving
// a power of two, at which the lanes would all compete for one set of the cache.
fn lane_size(text_size: Size) -> Size { max(text_size - 1, 0) / lane_count / lane_unit * lane_unit }

// Each link has the next row in its high 24 bits, and this row's byte in its low 8.
fn link_rows(bytes: [u8], first_row: u32) -> List<u32> {
  var next_rows = count_bytes(bytes), total = u32(0)
  for edit next in next_rows { total += replace(edit next, total) }

  // The last byte by itself is the smallest suffix that begins with that byte, so it goes first.
  var links = List.filled(bytes.size, u32(0))
  links[first_row] = new_link(bytes[first_row], edit next_rows)
  for row in 0..Int(first_row) { links[row] = new_link(bytes[row], edit next_rows) }
  for row in Int(first_row) + 1..bytes.size { links[row] = new_link(bytes[row], edit next_rows) }
  links
}

// Sorted bytes come in runs, so with a single table each addition would wait for the last.
fn count_bytes(bytes: [u8]) -> [u32; 256] {
  var tables = [[u32(0); 256]; 8], counts = [u32(0); 256]
  whole = bytes.size / 8 * 8
  for start in 0..whole by 8 {
    for i in 0..8 { tables[i][bytes[start + i]] += 1 }
  }

  for byte in bytes[whole..] { counts[byte] += 1 }
  for table in tables {
    for byte in 0..256 { counts[byte] += table[byte] }
  }

  counts
}

inline fn new_link(byte: u8, edit next_rows: [u32; 256]) -> u32 {
  row = next_rows[byte]
  next_rows[byte] = row + 1
  (row << 8) | u32(byte)
}

inline fn step(links: [u32], edit row: u32) -> u8 {
  link = links[row]
  row = link >> 8
  u8.wrap(link)
}
