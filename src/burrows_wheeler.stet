// The Burrows-Wheeler transform. It has a row for each suffix of the text, in sorted order, and
// keeps the byte before each suffix. That brings together the bytes that come before the same
// words.
//
// To invert it, we follow links from each row to the row of the next longer suffix. Nearly every
// step misses the cache, so the text is cut into lanes, and their steps overlap.
import ./run_sort { count_of, value_of }
import ./runs { Run, max_size, size_of }

pub const lane_count = 16

// Lanes are a multiple of this in size.
const lane_unit = 64

pub data Sorted {
  // The byte before each suffix. The whole text's row has the text's last byte.
  runs: List<Run>,
  first_row: u32,                // The whole text's row.
  lane_rows: [u32; lane_count],  // The row of the suffix that follows each lane.
}

pub fn Sorted.has_rows_in_range(self) -> Bool {
  @first_row < size_of(@runs) and @lane_rows.all(row => row < size_of(@runs))
}

pub fn transform(text: [u8]) -> Sorted {
  require 0 < text.size <= max_size

  stride = lane_size(text.size)
  marks = List.filled_by(if stride == 0 { 1 } else { 1 + lane_count }, lane => lane * stride)
  pieces = run_sort.sort(text, 256, marks)
  var joined = List.filled(pieces.size, Run.new(0, 0)), rows = [u32(0); 1 + lane_count]
  var count = 0, end = 0, last_byte = -1
  for piece in pieces {
    byte = u8.of(value_of(piece)) else {
      mark = value_of(piece) - 256
      rows[mark] = u32(end)
      text[(marks[mark] - 1).floor_mod(text.size)]
    }

    end += count_of(piece)
    count += Int(byte != last_byte)
    joined[count - 1] = Run.new(byte, end - 1)
    last_byte = byte
  }

  joined.truncate(count)
  var lane_rows = [u32(0); lane_count]
  lane_rows.copy_from(rows[1..])
  Sorted { runs: joined, first_row: rows[0], lane_rows }
}

// If `sorted` didn't come from `transform`, this still returns some text of the same size.
pub fn invert(take sorted: Sorted) -> List<u8> {
  require sorted.has_rows_in_range()

  links = link_rows(take sorted.runs, sorted.first_row)
  var text = List.filled(links.size, u8(0))
  var rows = copy sorted.lane_rows
  var tail_row = sorted.first_row
  stride = lane_size(text.size)
  for offset in reverse 0..stride {
    for lane in 0..lane_count { text[lane * stride + offset] = step(links, edit rows[lane]) }
  }

  for at in reverse lane_count * stride..text.size { text[at] = step(links, edit tail_row) }

  text
}

// The lanes always leave a short tail. Taking one off also keeps the usual block sizes from giving
// a power of two, at which the lanes would all compete for one set of the cache.
fn lane_size(text_size: Size) -> Size { max(text_size - 1, 0) / lane_count / lane_unit * lane_unit }

// Each link has the next row in its high 24 bits, and this row's byte in its low 8.
fn link_rows(take sorted: List<Run>, first_row: Int) -> List<u32> {
  var next_rows = [u32(0); 256], links = List<u32>(), total = u32(0), start = 0
  for run in sorted {
    next_rows[run.byte()] += u32(run.end() - replace(edit start, run.end()))
  }

  for edit next in next_rows { total += replace(edit next, total) }

  // The last byte by itself is the smallest suffix that begins with that byte, so it goes first.
  last_byte = sorted[sorted.partition_point(run => run.last_row() < first_row)].byte()
  first_link = new_link(last_byte, edit next_rows)
  links.reserve_exact(total)
  for run in sorted {
    for row in links.size..run.end() {
      links.push(if row == first_row { first_link } else { new_link(run.byte(), edit next_rows) })
    }
  }

  links
}

inline fn new_link(byte: u8, edit next_rows: [u32; 256]) -> u32 {
  row = next_rows[byte]
  next_rows[byte] = row + 1
  (row << 8) | u32(byte)
}

inline fn step(links: [u32], edit row: u32) -> u8 {
  link = links[row]
  row = link >> 8
  u8.wrap(link)
}
