// Splits a block into streams, codes each of them, and joins them again.
//
// In a payload, each side stream has its size before it as a varint, and the text comes last. A
// model that wasn't used has empty streams, so with none of them this is plain block sorting.
import cursor
import ./block_sort
import ./capitals
import ./container { max_block_size }
import ./damage { Damage }
import ./line_ends
import ./speakers
import ./wraps

// Which things to move out of the text before it's sorted.
pub data Models { wraps: Bool = false, speakers: Bool = false, capitals: Bool = false }

pub const no_models = Models {}
pub const all_models = Models { wraps: true, speakers: true, capitals: true }

pub data Streams {
  returns: List<u8> = [],
  breaks: List<u8> = [],
  turns: List<u8> = [],
  names: List<u8> = [],
  capitals: List<u8> = [],
  text: List<u8> = [],
}

pub fn split(contents: [u8], models: Models) -> Streams {
  if not (models.wraps and contents.contains("\r\n")) { return split_lines(contents, models) }

  (lines, returns) = line_ends.extract(contents)
  Streams { ..split_lines(lines, models), returns }
}

fn split_lines(contents: [u8], models: Models) -> Streams {
  var streams = Streams {}, text = contents.list()
  if models.wraps { streams.breaks = wraps.extract(edit text) }
  if models.speakers {
    extracted = speakers.extract(text, contents)
    streams.turns = take extracted.turns
    streams.names = block_sort.encode(extracted.names)
    text = take extracted.text
  }

  if models.capitals { streams.capitals = capitals.extract(edit text) }
  streams.text = block_sort.encode(text)
  streams
}

pub fn Streams.write(self, edit payload: List<u8>) {
  cursor.put_length_prefixed(edit payload, @returns)
  cursor.put_length_prefixed(edit payload, @breaks)
  cursor.put_length_prefixed(edit payload, @turns)
  cursor.put_length_prefixed(edit payload, @names)
  cursor.put_length_prefixed(edit payload, @capitals)
  payload.extend(@text)
}

// Reads what `Streams.write` wrote, and undoes `split`.
pub fn join(payload: [u8], max_size: Size) -> List<u8> fails Damage {
  require max_size <= max_block_size

  claim never panics
  claim terminates
  claim if succeeds { result.size <= max_size }

  var fields = cursor.new(payload)
  returns = read_stream(edit fields)
  breaks = read_stream(edit fields)
  turns = read_stream(edit fields)
  names = read_stream(edit fields)
  shapes = read_stream(edit fields)

  var text = block_sort.decode(fields.rest, max_size)
  if not shapes.is_empty() { capitals.restore(edit text, shapes) }
  if not turns.is_empty() {
    text = speakers.restore(text, turns, block_sort.decode(names, max_size), max_size)
  }

  if not breaks.is_empty() { wraps.restore(edit text, breaks) }
  if not returns.is_empty() { text = line_ends.restore(text, returns, max_size) }
  text
}

fn read_stream(edit fields: cursor.Cursor) -> [u8] fails Damage {
  fields.length_prefixed() catch _ { fail :invalid_contents }
}
