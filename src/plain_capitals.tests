// The model of capitals, written the plain way, a word at a time.
import ./plain_coding { Encoder, Estimate, Estimates }

fn mix(hash: u64, more: u64) -> u64 { (hash.rotate_left(23) ^ more) *% 0x9e37_79b9_7f4a_7c15 }

fn is_capital(byte: u8) -> Bool { byte is 'A'..='Z' }

// The shapes are lower, title, upper and mixed.
fn shape_of(word: [u8]) -> Int {
  capitals = word.count(is_capital)
  if capitals == 0 { return 0 }
  if capitals == 1 and is_capital(word[0]) { return 1 }
  if capitals == word.size { 2 } else { 3 }
}

data Word { letters: [u8], separator: u64, hash: u64 }

fn words_of(text: [u8]) -> List<Word> {
  var words = List<Word>(), separator = u64(0)
  for chunk in text.chunks_by(byte => byte.is_letter()) {
    if chunk[0].is_letter() {
      hash = mix(u64(chunk.size), chunk.first_items(8).lower_ascii().load_le64_padded())
      words.push(Word { letters: chunk, separator, hash })
    } else {
      separator = chunk.last_items(2).reversed().load_le64_padded()
    }
  }

  words
}

// Estimate i is the chance that a shape is more than i, given that it's at least i.
data Odds { tag: u32 = 0, estimates: [Estimate; 3] = [Estimate {}; 3] }

fn place_of(table: [Odds], context: u64) -> Int { Int(context >> 40) % table.size }

fn has(table: [Odds], context: u64) -> Bool {
  table[place_of(table, context)].tag == u32.wrap(context >> 16)
}

fn introduce(edit table: [Odds], contexts: [u64]) {
  var general = Odds {}
  for context in contexts {
    if not has(table, context) {
      general.tag = u32.wrap(context >> 16)
      for edit estimate in general.estimates { estimate.seen = 0 }
      table[place_of(table, context)] = general
    }

    general = table[place_of(table, context)]
  }
}

pub fn stream_for(text: [u8]) -> List<u8> {
  var table = List.filled(1 << (u64(text.size).bit_width() - 2).clamp(8, 17), Odds {})
  var encoder = Encoder.new(), letters = Estimates {}, last_shape = 0
  words = words_of(text)
  for i, word in words {
    shape = shape_of(word.letters)
    by_punctuation = mix(u64(last_shape) + 1, word.separator)
    by_word = mix(by_punctuation, word.hash)
    by_phrase = mix(mix(by_word, words.get(i - 1)?.hash else 0), words.get(i + 1)?.hash else 0)
    is_new = not has(table, by_phrase)
    if is_new { introduce(edit table, [by_punctuation, by_word, by_phrase]) }
    for step in 0..=min(shape, 2) {
      table[place_of(table, by_phrase)].estimates[step].code(edit encoder, shape > step)
    }

    for context in [by_word, by_punctuation] {
      for step in 0..=min(shape, 2) {
        if is_new {
          table[place_of(table, context)].estimates[step].learn(shape > step)
        }
      }
    }

    for at, letter in word.letters {
      follows_capital = at > 0 and is_capital(word.letters[at - 1])
      if shape == 3 {
        letters.code(edit encoder, (min(at, 2), Int(follows_capital), 0), is_capital(letter))
      }
    }

    last_shape = shape
  }

  encoder.finish()
}
