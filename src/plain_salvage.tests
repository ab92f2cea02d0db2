// What `salvage --mark` should write, worked out slowly from the rules, with the whole file in
// hand. Of the real code, it uses only the unpacking of one block.
import crc { crc32 }
import ./block { Packed }
import ./container { BlockHeader }
import ./plain_dates { date_of }

pub data Salvaged { text: List<u8> = [], report: Text = "", piece: List<u8> = [] }

pub fn salvage(file: [u8]) -> Salvaged {
  var out = Salvaged {}, kept_to = 0, covered_to = 0, has_ended = false, has_block = false
  var last_check: u32? = none, covered_check: u32? = none
  if file.starts_with(concat(["HNSD", [1]])) and file.le32(9) == crc32(0, file.first_items(9)) {
    kept_to = 13
    covered_to = 13
    last_check = file.le32(9)
    covered_check = last_check
  }

  in_place = headers_in_place(file, 13, last_check)
  for at in 0..file.size - 19 {
    if in_place.any(later => at < later) and not in_place.has(at) { continue }

    end = at + 20 + Int(file.load_le32(at + 4))
    follows = at == kept_to and continues(file, at, last_check)
    if follows and file[at..at + 16].all(byte => byte == 0) {
      kept_to = end
      last_check = none
      has_ended = true
    } else if end > covered_to and intact_at(file, at) is some(contents) {
      if not follows { out.add_break(min(kept_to, at), at) }
      out.piece.extend(contents)
      kept_to = end
      covered_to = end
      last_check = file.le32(at + 16)
      covered_check = last_check
      has_ended = false
      has_block = true
    } else if at == covered_to
        and continues(file, at, covered_check)
        and continues(file, end, file.le32(at + 16)) {
      covered_to = end
      covered_check = file.le32(at + 16)
    }
  }

  if kept_to < file.size or not has_ended { out.add_break(kept_to, file.size) }
  out.end_piece()
  if not has_block { out.text.clear() }
  out
}

// Where the headers are, from the one at `at` on, for as long as each is unchanged and in place.
fn headers_in_place(file: [u8], at: Int, check: u32?) -> List<Int> {
  if not continues(file, at, check) { return [] }
  [at] + headers_in_place(file, at + 20 + Int(file.load_le32(at + 4)), file.le32(at + 16))
}

fn continues(file: [u8], at: Int, check: u32?) -> Bool {
  check is some(previous)
    and file.le32(at + 16) is some(recorded)
    and recorded == crc32(previous, file[at..at + 16])
}

fn intact_at(file: [u8], at: Int) -> List<u8>? {
  header = BlockHeader {
    size: file.load_le32(at),
    payload_size: file.load_le32(at + 4),
    contents_check: file.load_le32(at + 8),
    payload_check: file.load_le32(at + 12),
  }

  if not (1 <= header.size <= 1 << 24) or header.payload_size > header.size + 1 { return none }
  payload = try file.slice(at + 20, at + 20 + Int(header.payload_size))
  block.unpack(Packed { header, payload }) catch _ { return none }
}

fn Salvaged.add_break(edit self, from: Int, to: Int) {
  @end_piece()
  @report.add("damaged: {to - from} bytes at byte {from}\n")
  @text.extend("\n[text may be missing here]\n")
}

fn Salvaged.end_piece(edit self) {
  if @piece.is_empty() { return }

  lines = @piece.split('\n').list()
  dates = lines[..lines.size - 1].filter_map(line => date_of(line.utf8_lossy()))
  span = if dates.is_empty() { "" } else { ", {dates[0]} to {dates[dates.size - 1]}" }
  @report.add("intact: {@piece.size} bytes{span}\n")
  @text.append(replace(edit @piece, []))
}
