// Moves capital letters out of a text, and leaves it in lower case.
//
// A word is a run of ASCII letters, and the stream gives each word's shape. That's predicted from
// the phrase around the word if it has been seen before, or else from the word and the punctuation
// before it, or else from just the punctuation.
//
// Words are found and hashed a batch at a time, in vectors, so that little is left for the loop
// that has to code them one by one.
import ./container { max_block_size }
import ./estimates { Estimate }
import ./positions { list_bits, mask_at, rises_within }
import ./range_coder { Coder, Decoder, Encoder }

// Returns the stream that `restore` needs.
pub fn extract(edit text: [u8]) -> List<u8> {
  var encoder = Encoder.new()
  code_words(edit encoder, edit text, true)
  encoder.finish()
}

pub fn restore(edit text: [u8], stream: [u8]) {
  require text.size <= max_block_size

  claim never panics
  claim terminates

  var decoder = Decoder.new(stream)
  code_words(edit decoder, edit text, false)
  decoder.finish()
}

// As in order, Order, ORDER and McOrder. A mixed word has a bit for each of its letters.
type Shape = lower | title | upper | mixed

// An ASCII letter is a capital if this bit is clear.
const case_bit: u8 = 0x20
const case_bits: u64 = 0x2020_2020_2020_2020

inline fn is_letter(byte: u8) -> Bool { (byte | case_bit) -% 'a' < 26 }
inline fn is_capital(letter: u8) -> Bool { letter & case_bit == 0 }

inline fn mix(hash: u64, more: u64) -> u64 {
  (hash.rotate_left(23) ^ more) *% 0x9e37_79b9_7f4a_7c15
}

fn shape_of(letters: [u8]) -> Shape {
  capitals = letters.count(is_capital)
  if capitals == 0 { return :lower }
  if capitals == 1 and is_capital(letters[0]) { return :title }
  if capitals == letters.size { :upper } else { :mixed }
}

// What one context has learned. Each estimate is used only if the ones before it came out true.
data Odds {
  tag: u32 = 0,  // Tells apart the contexts that share a place in the table.
  has_capital: Estimate = Estimate.new(),
  is_not_title: Estimate = Estimate.new(),
  is_mixed: Estimate = Estimate.new(),
}

// Codes the shape of a word that's known to have a capital.
inline fn Odds.code_capitals(edit self, edit coder: any Coder, shape: Shape) -> Shape {
  claim never panics
  claim terminates

  if not @is_not_title.code(edit coder, shape != :title) { return :title }
  if @is_mixed.code(edit coder, shape == :mixed) { :mixed } else { :upper }
}

inline fn Odds.learn(edit self, shape: Shape) {
  claim never panics

  @has_capital.learn(shape != :lower)
  if shape != :lower { @is_not_title.learn(shape != :title) }
  if shape is :upper | :mixed { @is_mixed.learn(shape == :mixed) }
}

const batch_size = 256
const lanes = 8

// How many words ahead the table is prefetched.
const lookahead = 16

// A batch also knows the word before it, at index 0, and the one after it.
const room = batch_size + 2 * lookahead

type Batch {
  // Word i starts at edges[2 * i] and ends at edges[2 * i + 1]. More may have been found.
  edges: [u32; 2 * room + 64] = [0; 2 * room + 64],
  edge_count: Int = 2,
  scanned: Size = 0,
  is_in_word: Bool = false,

  heads: [u64; room] = [0; room],       // The eight bytes at each word's start.
  separators: [u64; room] = [0; room],  // Up to two bytes between it and the last word.

  // A hash covers a word's size and its first eight letters, and doesn't depend on its shape.
  hashes: [u64; room] = [0; room],

  // When restoring, a shape is :lower until it has been decoded.
  shapes: [Shape; room] = [:lower; room],

  phrases: [u64; room] = [0; room],  // The context of each word's phrase.
}

inline fn Batch.start(self, i: Int) -> Int { @edges[2 * i] }
inline fn Batch.end(self, i: Int) -> Int { @edges[2 * i + 1] }

// The edges that have been found, apart from those of the word before the batch, are in order.
spec fn Batch.is_in(self, text_size: Int) -> Bool {
  2 <= @edge_count < 2 * (batch_size + 2) + 64
    and @scanned <= text_size + 64
    and rises_within(@edges[2..@edge_count], 0, min(@scanned, text_size + 1))
}

// Finds the next words, and returns how many of them to code.
simd fn Batch.find_words(edit self, text: [u8]) -> Int {
  proved require @is_in(text.size) and text.size <= max_block_size
  claim never panics
  claim terminates
  claim @is_in(text.size) and 0 <= result <= batch_size and 2 * result + 2 <= @edge_count
  claim @edge_count - @scanned <= old @edge_count - old @scanned

  var count = @edge_count, start = @scanned, is_in_word = u64(@is_in_word)

  // A word at the very end still has to meet a mask in which it ends.
  while count < 2 * (batch_size + 2) and start <= text.size {
    invariant 2 <= count < 2 * (batch_size + 2) + 64 and count - start <= @edge_count - @scanned
    invariant start <= text.size + 64 and is_in_word <= 1
    invariant rises_within(@edges[2..count], 0, min(start, text.size + 1))

    letters = mask_at(text, start, is_letter)
    prove (letters ^ ((letters <<% 1) | is_in_word)).bit_width() <= letters.bit_width() + 1
    count += list_bits(letters ^ ((letters <<% 1) | is_in_word), u32(start), edit @edges[count..])
    is_in_word = letters >> 63
    start += 64
  }

  (@edge_count, @scanned, @is_in_word) = (count, start, is_in_word == 1)
  found = min(count / 2 - 1, batch_size + 1)
  for i in 1..=found {
    at = @start(i)
    if 2 <= at <= text.size - 8 {
      @heads[i] = text.load_le64(at)
      @separators[i] = u64(text.load_be16(at - 2))
    } else {
      @heads[i] = text[at..].load_le64_padded()
      @separators[i] = text[..at].last_items(2).reversed().load_le64_padded()
    }
  }

  for first in 1..=batch_size + 1 by lanes { @hash_words(first) }
  if found <= batch_size { @hashes[found + 1] = 0 }
  min(found, batch_size)
}

// Lanes past the last word have stale edges, so their sizes may wrap. Nothing uses those.
inline fn Batch.hash_words(edit self, first: Int) {
  var sizes = [u64(0); lanes], gaps = [u64(0); lanes]
  for k in 0..lanes {
    sizes[k] = u64(@edges[2 * (first + k) + 1] -% @edges[2 * (first + k)])
  }

  for k in 0..lanes {
    gaps[k] = u64(@edges[2 * (first + k)] -% @edges[2 * (first + k) - 1])
  }

  for k in 0..lanes {
    @hashes[first + k] = mix(sizes[k], (@heads[first + k] | case_bits) & in_word(sizes[k]))
  }

  for k in 0..lanes {
    @separators[first + k] &= if gaps[k] == 1 { 0xff } else { 0xffff }
  }
}

// A mask for the bytes of a head that are in its word, which has at least one.
inline fn in_word(size: u64) -> u64 { u64.max_value() >> Int(64 - 8 * size.clamp(1, 8)) }

simd fn Batch.find_shapes(edit self, text: [u8], count: Int) {
  proved require @is_in(text.size) and 0 < count <= batch_size and 2 * count + 2 <= @edge_count
  claim never panics
  claim terminates

  for i in 1..=batch_size {
    @shapes[i] = if is_capital(u8.wrap(@heads[i])) { :title } else { :lower }
  }

  // Any other capital follows a letter, and those are rare.
  var at = @start(1), i = 1
  end = @end(count)
  while at < end {
    invariant 1 <= i <= count and at >= 0
    decreases end - at

    letters = mask_at(text[..end], at, is_letter)
    inner = mask_at(text[..end], at + 1, byte => byte -% 'A' < 26) & letters
    if inner == 0 {
      at += 64
    } else {
      prove inner.trailing_zeros() < letters.bit_width()
      while @end(i) <= at + inner.trailing_zeros() {
        invariant 1 <= i <= count

        i += 1
      }

      @shapes[i] = shape_of(text[@start(i)..@end(i)])
      at = @end(i)
    }
  }
}

inline fn Batch.by_punctuation(self, i: Int) -> u64 {
  mix(u64(Int(@shapes[i - 1])) + 1, @separators[i])
}

inline fn Batch.by_word(self, i: Int) -> u64 { mix(@by_punctuation(i), @hashes[i]) }

inline fn Batch.by_phrase(self, i: Int) -> u64 {
  mix(mix(@by_word(i), @hashes[i - 1]), @hashes[i + 1])
}

simd fn Batch.find_phrases(edit self) {
  for first in 1..=batch_size by lanes {
    var phrases = [u64(0); lanes]
    for k in 0..lanes { phrases[k] = @by_phrase(first + k) }
    @phrases[first..first + lanes].copy_from(phrases)
  }
}

// Makes word `count` the one before the next batch.
fn Batch.advance(edit self, count: Int) {
  proved require 0 < count <= batch_size and 2 * count + 2 <= @edge_count <= @edges.size
  claim never panics
  claim @edge_count == old @edge_count - 2 * count
  claim every size in 0..=max_block_size {
    if (old self).is_in(size) { @is_in(size) }
  }

  @edge_count -= 2 * count
  @edges.copy_items(2 * count, 0, @edge_count)
  @hashes[0] = @hashes[count]
  @shapes[0] = @shapes[count]
  @shapes[1..].fill(:lower)
}

type Model {
  table: List<Odds>,
  mixed_letters: [Estimate; 6],  // By whether the last letter was a capital, and the position.
}

fn Model.new(text_size: Size) -> Model {
  size = 1 << (u64(text_size).bit_width() - 2).clamp(8, 17)
  Model { table: List.filled(size, Odds {}), mixed_letters: [Estimate.new(); 6] }
}

inline fn place_in(table: [Odds], context: u64) -> Int {
  claim if table.size > 0 { 0 <= result < table.size }

  Int(context >> 40) & (table.size - 1)
}

inline fn tag_of(context: u64) -> u32 { u32.wrap(context >> 16) }

// If a context isn't in the table, this adds it with the odds of a more general one.
inline fn introduce(edit table: [Odds], context: u64, general: Odds) -> Odds {
  edit odds = table[place_in(table, context)]
  if odds.tag != tag_of(context) {
    odds = Odds {
      tag: tag_of(context),
      has_capital: general.has_capital.as_first_guess(),
      is_not_title: general.is_not_title.as_first_guess(),
      is_mixed: general.is_mixed.as_first_guess(),
    }
  }

  odds
}

// Codes the shape of word i, whose phrase isn't in the table.
inline fn code_new_phrase(
  edit coder: any Coder,
  edit table: [Odds],
  batch: Batch,
  i: Int,
) -> Shape {
  proved require table.size > 0 and 1 <= i <= batch_size
  claim never panics
  claim terminates

  (by_word, by_punctuation) = (batch.by_word(i), batch.by_punctuation(i))
  general = introduce(edit table, by_word, introduce(edit table, by_punctuation, Odds {}))
  _ = introduce(edit table, batch.phrases[i], general)
  edit odds = table[place_in(table, batch.phrases[i])]
  var shape = Shape.lower
  if odds.has_capital.code(edit coder, batch.shapes[i] != :lower) {
    shape = odds.code_capitals(edit coder, batch.shapes[i])
  }

  // The general contexts only stand in for new phrases, so they learn only from those.
  table[place_in(table, by_word)].learn(shape)
  table[place_in(table, by_punctuation)].learn(shape)
  shape
}

// Codes the words' shapes, and gives them their capitals if they haven't got them.
inline fn Model.code(
  edit self,
  edit coder: any Coder,
  edit text: [u8],
  edit batch: Batch,
  count: Int,
) {
  require count <= batch_size, @table.size > 0

  proved require every i in 1..count + 1 { batch.start(i) < batch.end(i) <= text.size }
  claim @table.size == old @table.size

  edit table = @table[..]
  for i in 1..=lookahead { table.prefetch(place_in(table, batch.phrases[i])) }
  for i in 1..count + 1 {
    invariant coder.is_valid()

    table.prefetch(place_in(table, batch.phrases[i + lookahead]))
    by_phrase = batch.phrases[i]
    place = place_in(table, by_phrase)
    given = batch.shapes[i]
    var shape = Shape.lower
    if table[place].tag == tag_of(by_phrase) {
      if not table[place].has_capital.code(edit coder, given != :lower) { continue }
      shape = table[place].code_capitals(edit coder, given)
    } else {
      shape = code_new_phrase(edit coder, edit table, batch, i)
    }

    if shape == :mixed {
      code_letters(edit coder, edit @mixed_letters, edit text[batch.start(i)..batch.end(i)])
    }

    if shape != given {
      batch.shapes[i] = shape
      batch.phrases[i + 1] = batch.by_phrase(i + 1)
      if shape == :title { text[batch.start(i)] &= ~case_bit }
      if shape == :upper {
        for edit letter in text[batch.start(i)..batch.end(i)] { letter &= ~case_bit }
      }
    }
  }
}

inline fn code_letters(edit coder: any Coder, edit estimates: [Estimate; 6], edit letters: [u8]) {
  claim never panics
  claim terminates

  var was_capital = false
  for i, edit letter in letters {
    was_capital = estimates[2 * min(i, 2) + Int(was_capital)].code(edit coder, is_capital(letter))
    if was_capital { letter &= ~case_bit }
  }
}

simd fn code_words(edit coder: any Coder, edit text: [u8], is_extracting: Bool) {
  require text.size <= max_block_size

  var model = Model.new(text.size), batch = Batch {}
  loop {
    decreases batch.edge_count + text.size + 64 - batch.scanned

    count = batch.find_words(text)
    if count == 0 { return }
    if is_extracting { batch.find_shapes(text, count) }
    batch.find_phrases()
    model.code(edit coder, edit text, edit batch, count)
    if is_extracting {
      for edit byte in text[batch.start(1)..batch.end(count)] { byte = byte.lower_ascii() }
    }

    batch.advance(count)
  }
}
