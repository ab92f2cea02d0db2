// Splits a block into streams, codes each of them, and joins them again.
//
// In a payload, each side stream has its size before it as a varint, and the text comes last. A
// model that wasn't used has empty streams, so with none of them this is plain block sorting.
import cursor
import ./block_sort
import ./damage { Damage }
import ./wraps

// Which things to move out of the text before it's sorted.
pub data Models { wraps: Bool = false }

pub const no_models = Models {}
pub const all_models = Models { wraps: true }

pub data Streams { breaks: List<u8> = [], text: List<u8> = [] }

pub fn split(contents: [u8], models: Models) -> Streams {
  var streams = Streams {}, text = contents.list()
  if models.wraps { streams.breaks = wraps.extract(edit text) }
  streams.text = block_sort.encode(text)
  streams
}

pub fn Streams.write(self, edit payload: List<u8>) {
  cursor.put_length_prefixed(edit payload, @breaks)
  payload.extend(@text)
}

// Reads what `Streams.write` wrote, and undoes `split`.
pub fn join(payload: [u8], max_size: Size) -> List<u8> fails Damage {
  var fields = cursor.new(payload)
  breaks = fields.length_prefixed() catch _ { fail :invalid_contents }

  var text = block_sort.decode(fields.rest, max_size)
  if not breaks.is_empty() { wraps.restore(edit text, breaks) }
  text
}
