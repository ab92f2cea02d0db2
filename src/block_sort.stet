// Plain block sorting, from a text to its coded form and back.
//
//   varint       the text's size. If that's 0, nothing follows
//   17 varints   the row of the whole text, and of each lane (see burrows_wheeler.stet)
//   the rest     the sorted bytes, as run_model.stet codes them
import cursor
import leb128
import ./burrows_wheeler { Sorted, lane_count }
import ./damage { Damage }
import ./run_model
import ./runs

pub fn encode(take text: List<u8>) -> List<u8> {
  var output = List<u8>()
  leb128.put(edit output, u64(text.size))
  if text.is_empty() { return output }

  sorted = burrows_wheeler.transform(text)
  leb128.put(edit output, sorted.first_row)
  for row in sorted.lane_rows { leb128.put(edit output, row) }
  output.append(run_model.encode(sorted.runs))
  output
}

// Refuses a text of more than max_size bytes, before it takes any memory for it.
pub fn decode(input: [u8], max_size: Size) -> List<u8> fails Damage {
  require max_size <= runs.max_rows

  claim never panics
  claim terminates
  claim if succeeds { result.size <= max_size }

  var fields = cursor.new(input)
  size = read_below(edit fields, max_size + 1)
  if size == 0 {
    return if fields.is_at_end() { [] } else { fail :invalid_contents }
  }

  first_row = read_below(edit fields, size)
  var lane_rows = [u32(0); lane_count]
  for edit row in lane_rows { row = read_below(edit fields, size) }
  burrows_wheeler.invert(Sorted { runs: run_model.decode(fields.rest, size), first_row, lane_rows })
}

fn read_below(edit fields: cursor.Cursor, limit: Int) -> u32 fails Damage {
  number = fields.varint_size() catch _ { fail :invalid_contents }
  if number >= limit { fail :invalid_contents }
  u32(number)
}
