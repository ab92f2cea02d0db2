// Moves speakers' names out of a text, and leaves just the colon that followed each.
//
// One stream spells out each name once, with a colon after it. The other has a code for every colon
// in the text, which says whose name came before it, if anyone's. So no byte has to be reserved as
// a marker, and a wrong guess at what's a name only costs some bits.
import ./damage { Damage }
import ./estimates { Number, NumberModel }
import ./range_coder { Coder, Decoder, Encoder }

// How far before a colon to look for the line break that starts a name.
const name_reach = 102

// A debate goes back and forth between a few members, so those have codes of their own.
const recent_count = 12

// Once a text has had this many speakers, new names stay in it. A file can have a new name every
// few bytes, and remembering them all would take more memory than the sort does.
const max_speakers = 1 << 16

// The codes for a colon. Those from first_recent_code on are ranks among the recent speakers.
const nobody_code = 1
const newcomer_code = 2
const returning_code = 3  // The speaker's number follows.
const first_recent_code = 4

pub data Extracted { text: List<u8>, turns: List<u8>, names: List<u8> }

type Context = Int where 0 <= it < 4

type Model {
  codes: [NumberModel; 4],  // By the last code.
  numbers: NumberModel,
  context: Context = 0,
  recent: List<Size> = [],  // The latest speaker is first.
  speaker_count: Size = 0,
}

fn Model.new() -> Model {
  Model { codes: [NumberModel.new(); 4], numbers: NumberModel.new() }
}

fn Model.code_for(self, speaker: Int?) -> Number {
  number = speaker else return nobody_code
  if @recent.find(Size(number)) is some(rank) { return first_recent_code + rank }
  if number == @speaker_count { newcomer_code } else { returning_code }
}

// Codes who is speaking, if anyone is. Speakers are numbered in the order that they first speak.
// Only a Decoder can fail.
fn Model.code(edit self, edit coder: any Coder, speaker: Int?) -> Int? fails Damage {
  // The count only grows when a newcomer is returned.
  claim if succeeds {
    @speaker_count == max(old @speaker_count, (result else -1) + 1)
      and (result is none or 0 <= (result else 0) <= old @speaker_count)
  }

  code = @codes[@context].code(edit coder, @code_for(speaker))
  if code == nobody_code { return none }
  @context = min(code - newcomer_code, @codes.size - 1)

  number = if code == newcomer_code {
    @speaker_count += 1
    @speaker_count - 1
  } else if code == returning_code {
    @numbers.code(edit coder, if speaker is some(known) { known + 1 } else { 1 }) - 1
  } else {
    @recent.get(code - first_recent_code) else fail :invalid_contents
  }

  if number >= @speaker_count { fail :invalid_contents }
  @recent.retain(other => other != number)
  @recent.insert(0, number)
  @recent.truncate(recent_count)
  number
}

fn is_capital(byte: u8) -> Bool { byte is 'A'..='Z' }

// Returns the size of the name that `passage` ends with, or 0. A name starts a paragraph, which
// lets it wrap, or else a line. It has capitals at its start and in its last word.
fn name_size(passage: [u8]) -> Size {
  tail = passage.last_items(name_reach)
  (_, paragraph) = tail.cut_last_bytes("\n\n")
  name = paragraph else tail.cut_last('\n').1 else return 0
  last_word = name.cut_last(' ').1 else name
  if not name.is_empty() and is_capital(name[0]) and last_word.any(is_capital) {
    name.size
  } else {
    0
  }
}

// `layout` is the same text with its line breaks still in place, and is only used to find names.
pub fn extract(take text: List<u8>, layout: [u8]) -> Extracted {
  require layout.size == text.size

  var names = List<u8>(), numbers = Map<List<u8>, Int>()
  var encoder = Encoder.new(), model = Model.new(), start = 0, kept = 0
  while text[start..].find(':') is some(distance) {
    colon = start + distance
    found = text[colon - name_size(layout[start..colon])..colon]
    name = if numbers.size < max_speakers or numbers.has(found) { found } else { found[..0] }
    var speaker: Int? = none
    if not name.is_empty() {
      if not numbers.has(name) { names.extend(text[colon - name.size..=colon]) }
      speaker = numbers.get_or_insert(name, model.speaker_count)
    }

    _ = model.code(edit encoder, speaker) catch _ { panic("an Encoder codes what it's given") }
    passage_size = distance - name.size
    text.copy_items(start, kept, passage_size)
    text[kept + passage_size] = ':'
    kept += passage_size + 1
    start = colon + 1
  }

  text.remove_range(kept, start)
  Extracted { text, turns: encoder.finish(), names }
}

// Refuses to make a text of more than max_size bytes.
pub fn restore(rest: [u8], turns: [u8], names: [u8], max_size: Size) -> List<u8> fails Damage {
  claim never panics
  claim terminates

  claim if succeeds { result.size <= max_size }

  var text = List<u8>(), decoder = Decoder.new(turns), model = Model.new()
  var known = List<[u8]>(), unused_names = names, unread = rest
  text.reserve(max_size)
  while unread.cut(':') is (passage, some(after)) {
    text.extend(passage)
    if model.code(edit decoder, none) is some(speaker) {
      if speaker == known.size {
        (name, some(later)) = unused_names.cut(':') else fail :invalid_contents
        known.push(name)
        unused_names = later
      }

      text.extend(known[speaker])
    }

    text.push(':')
    unread = after
    if text.size > max_size { fail :invalid_contents }
  }

  text.extend(unread)
  decoder.finish()
  if text.size > max_size or not unused_names.is_empty() { fail :invalid_contents }
  text
}
