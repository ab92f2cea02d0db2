// Moves capital letters out of a text, and leaves it in lower case.
//
// A word is a run of ASCII letters, and the stream gives each word's shape. That's predicted from
// the phrase around the word if it has been seen before, or else from the word and the punctuation
// before it, or else from just the punctuation.
import ./estimates { Estimate }
import ./positions { each_bit, mask_at }
import ./range_coder { Coder, Decoder, Encoder }

// Returns the stream that `restore` needs.
pub fn extract(edit text: [u8]) -> List<u8> {
  var encoder = Encoder.new()
  code_words(edit encoder, edit text)
  for edit byte in text { byte = byte.lower_ascii() }
  encoder.finish()
}

pub fn restore(edit text: [u8], stream: [u8]) {
  var decoder = Decoder.new(stream)
  code_words(edit decoder, edit text)
  decoder.finish()
}

// As in order, Order, ORDER and McOrder. A mixed word has a bit for each of its letters.
type Shape = lower | title | upper | mixed

// An ASCII letter is a capital if this bit is clear.
const case_bit: u8 = 0x20
const case_bits: u64 = 0x2020_2020_2020_2020

inline fn is_capital(letter: u8) -> Bool { letter & case_bit == 0 }

// Neither the hash nor anything else that predicts a word's shape may depend on that shape.
data Word { start: Int, end: Int, hash: u64, may_have_capitals: Bool }

inline fn mix(hash: u64, more: u64) -> u64 {
  (hash.rotate_left(23) ^ more) *% 0x9e37_79b9_7f4a_7c15
}

// The hash covers the word's size and its first eight letters.
inline fn word_at(text: [u8], start: Int, end: Int) -> Word {
  size = end - start
  bytes = text.le64(start) else text[start..].load_le64_padded()
  in_word = u64.max_value() >> (64 - 8 * min(size, 8))
  Word {
    start,
    end,
    hash: mix(u64(size), (bytes | case_bits) & in_word),
    may_have_capitals: (size > 8) | (~bytes & case_bits & in_word != 0),
  }
}

fn shape_of(letters: [u8]) -> Shape {
  capitals = letters.count(is_capital)
  if capitals == 0 { return :lower }
  if capitals == 1 and is_capital(letters[0]) { return :title }
  if capitals == letters.size { :upper } else { :mixed }
}

// What one context has learned. Each estimate is used only if the ones before it came out true.
data Odds {
  tag: u32 = 0,  // Tells apart the contexts that share a place in the table.
  has_capital: Estimate = Estimate.new(),
  is_not_title: Estimate = Estimate.new(),
  is_mixed: Estimate = Estimate.new(),
}

inline fn Odds.code(edit self, edit coder: any Coder, shape: Shape) -> Shape {
  if not @has_capital.code(edit coder, shape != :lower) { return :lower }
  if not @is_not_title.code(edit coder, shape != :title) { return :title }
  if @is_mixed.code(edit coder, shape == :mixed) { :mixed } else { :upper }
}

fn Odds.learn(edit self, shape: Shape) {
  @has_capital.learn(shape != :lower)
  if shape != :lower { @is_not_title.learn(shape != :title) }
  if shape is :upper | :mixed { @is_mixed.learn(shape == :mixed) }
}

type Model {
  table: List<Odds>,
  mixed_letters: [Estimate; 6],  // By whether the last letter was a capital, and the position.
  previous: Word = Word { start: 0, end: 0, hash: 0, may_have_capitals: false },
  previous_shape: Shape = :lower,
}

fn Model.new(text_size: Size) -> Model {
  size = 1 << (u64(text_size).bit_width() - 2).clamp(8, 17)
  Model { table: List.filled(size, Odds {}), mixed_letters: [Estimate.new(); 6] }
}

inline fn Model.place(self, context: u64) -> Int { Int(context >> 40) & (@table.size - 1) }

inline fn tag_of(context: u64) -> u32 { u32.wrap(context >> 16) }

// If a context isn't in the table, this adds it with the odds of a more general one.
fn Model.introduce(edit self, context: u64, general: Odds) -> Odds {
  edit odds = @table[@place(context)]
  if odds.tag != tag_of(context) {
    odds = Odds {
      tag: tag_of(context),
      has_capital: general.has_capital.as_first_guess(),
      is_not_title: general.is_not_title.as_first_guess(),
      is_mixed: general.is_mixed.as_first_guess(),
    }
  }

  odds
}

// Codes the word's shape, and gives it its capitals if it hasn't got them.
inline fn Model.code(
  edit self,
  edit coder: any Coder,
  edit text: [u8],
  word: Word,
  next_hash: u64,
) {
  var separator = u64(0)
  for byte in text[@previous.end..word.start].last_items(2) {
    separator = (separator << 8) | u64(byte)
  }

  by_punctuation = mix(u64(Int(@previous_shape)) + 1, separator)
  by_word = mix(by_punctuation, word.hash)
  by_phrase = mix(mix(by_word, @previous.hash), next_hash)

  is_new = @table[@place(by_phrase)].tag != tag_of(by_phrase)
  if is_new {
    _ = @introduce(by_phrase, @introduce(by_word, @introduce(by_punctuation, Odds {})))
  }

  edit letters = text[word.start..word.end]
  given = if word.may_have_capitals { shape_of(letters) } else { :lower }
  shape = @table[@place(by_phrase)].code(edit coder, given)

  // The general contexts only stand in for new phrases, so they learn only from those.
  if is_new {
    @table[@place(by_word)].learn(shape)
    @table[@place(by_punctuation)].learn(shape)
  }

  match shape {
    :lower => {}
    :title => letters[0] &= ~case_bit
    :upper => for edit letter in letters { letter &= ~case_bit }
    :mixed => @code_letters(edit coder, edit letters)
  }

  @previous = word
  @previous_shape = shape
}

inline fn Model.code_letters(edit self, edit coder: any Coder, edit letters: [u8]) {
  var was_capital = false
  for i, edit letter in letters {
    was_capital =
      @mixed_letters[2 * min(i, 2) + Int(was_capital)].code(edit coder, is_capital(letter))
    if was_capital { letter &= ~case_bit }
  }
}

simd fn code_words(edit coder: any Coder, edit text: [u8]) {
  // A word is coded once the next one is found, since that's part of its phrase.
  var model = Model.new(text.size), waiting: Word? = none
  var word_start = 0, is_in_word = false

  // The range is inclusive so that a word at the very end still meets a mask in which it ends.
  for start in 0..=text.size by 64 {
    letters = mask_at(text, start, byte => (byte | case_bit) -% 'a' < 26)
    each_bit(letters ^ ((letters <<% 1) | u64(is_in_word)), lane => {
      is_in_word = not is_in_word
      if is_in_word {
        word_start = start + lane
      } else {
        next = word_at(text, word_start, start + lane)
        if waiting is some(word) { model.code(edit coder, edit text, word, next.hash) }
        waiting = next
      }
    })
  }

  if waiting is some(word) { model.code(edit coder, edit text, word, 0) }
}
