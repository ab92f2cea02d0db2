// Builds a suffix array by induced sorting (SA-IS, by Nong, Zhang and Chan). That takes linear time
// on any input, so repetition can't slow it down.
//
// Once the LMS suffixes (see lms.stet) are in order, two scans induce the order of the rest. One
// goes up through the suffixes that follow an L-type one, and places those L-type ones. The other
// goes down through those that follow an S-type one. Each scan has a queue of just its own
// suffixes, so it never has to test an entry. Suffix 0 is taken to follow its own type.
import ./lms { Cuts, Symbol }
import ./positions { each_bit }

// How many entries ahead a scan prefetches the text, which it reads in no useful order.
const lookahead = 32

// Returns the start of each of the text's suffixes, from the smallest to the largest.
pub fn build<T: Symbol>(text: [T], alphabet_size: Int) -> List<i32> {
  var suffixes = List.filled(text.size, i32(0))
  if not text.is_empty() { sort(text, alphabet_size, edit suffixes) }
  suffixes
}

// Each symbol is below alphabet_size.
fn sort<T: Symbol>(text: [T], alphabet_size: Int, edit suffixes: [i32]) {
  require text.size > 0, suffixes.size == text.size

  var queues = Queues.seeded(text, alphabet_size)
  queues.induce(text, (row, start, _) => { suffixes[row] = i32(start) })
}

// A place in each queue. Between them, they give a row of the suffix array.
type Places = [i32; 2]

// Where each symbol's suffixes start in each queue. Noise recurses on a text with nearly as many
// symbols as suffixes, and a list of those is too large to keep beside a scan's own copy of it.
type Starts = listed(List<Places>) | packed(PackedStarts)

const most_listed = 1 << 19

fn Starts.of(take starts: List<Places>) -> Starts {
  if starts.size <= most_listed { :listed(starts) } else { :packed(PackedStarts.of(starts)) }
}

fn Starts.list(self) -> List<Places> {
  match self {
    :listed(starts) => starts
    :packed(starts) => starts.list()
  }
}

// This numbers the starts, a queue at a time, and sets the bit at each one's place plus its number.
type PackedStarts { bits: List<u64>, count: Size }

fn PackedStarts.of(starts: [Places]) -> PackedStarts {
  bit_count = Int(starts[starts.size - 1][1]) + 2 * starts.size
  var bits = List.filled(bit_count.ceil_div(64), u64(0))
  for queue in 0..2 {
    for symbol, places in starts {
      bit = queue * starts.size + symbol + places[queue]
      bits[bit / 64] |= u64(1) << (bit % 64)
    }
  }

  PackedStarts { bits, count: starts.size }
}

fn PackedStarts.list(self) -> List<Places> {
  var starts = List.filled(@count, [i32(0); 2]), number = 0
  for index, word in @bits {
    each_bit(word, lane => {
      queue = Int(number >= @count)
      starts[number - queue * @count][queue] = i32(64 * index + lane - number)
      number += 1
    })
  }

  starts
}

// The two queues follow each other in `entries`, and meet at `middle`. In each, the suffixes
// that begin with one symbol go from its start to the next symbol's, with the L-type ones first.
pub type Queues { entries: List<i32>, middle: Int, starts: Starts }

// Returns queues that have the text's LMS suffixes in order.
pub fn Queues.seeded<T: Symbol>(text: [T], alphabet_size: Int) -> Queues {
  require 0 < text.size < 1 << 31

  cuts = Cuts.of(text)
  starts = lay_out(text, alphabet_size)
  middle = Int(starts[0][1])
  var queues = Queues { starts: Starts.of(take starts), middle, entries: List.filled(text.size, 0) }
  queues.place_unsorted(text, cuts)
  if cuts.count > 1 {
    queues.sort_substrings(text)
    sort_lms_suffixes(
      text,
      cuts,
      edit queues.entries[..cuts.count],
      edit queues.entries[cuts.count..],
    )
    queues.place_sorted(text, cuts.count)
  }

  queues
}

fn lay_out<T: Symbol>(text: [T], alphabet_size: Int) -> List<Places> {
  var starts = List.filled(alphabet_size + 1, [i32(0); 2]), is_s_type = false
  var symbol = text[text.size - 1].number()
  for earlier in reverse text[..text.size - 1] {
    is_s_type = earlier.number() < symbol + Int(is_s_type)
    starts[symbol][Int(is_s_type)] += 1
    symbol = earlier.number()
  }

  starts[symbol][Int(is_s_type)] += 1
  var total = i32(0)
  for queue in 0..2 {
    for edit places in starts { total += replace(edit places[queue], total) }
  }

  starts
}

// An LMS suffix follows an L-type one, so it goes at the end of its part of the first queue.
fn Queues.place_unsorted<T: Symbol>(edit self, text: [T], cuts: Cuts) {
  var starts = @starts.list()
  cuts.each(at => place_lms(text, at, edit starts[1..], edit @entries))
}

// Places the first `count` entries, in order.
fn Queues.place_sorted<T: Symbol>(edit self, text: [T], count: Size) {
  var starts = @starts.list()
  for i in reverse 0..count {
    if i >= lookahead { text.prefetch(@entries[i - lookahead]) }
    place_lms(text, @entries[i], edit starts[1..], edit @entries)
  }
}

inline fn place_lms<T: Symbol>(text: [T], at: Int, edit tails: [Places], edit entries: [i32]) {
  edit tail = tails[text[at].number()][0]
  tail -= 1
  entries[tail] = i32(at)
}

// Scanning from LMS suffixes in any order sorts their substrings. This does that, and moves their
// positions to the front of the entries.
fn Queues.sort_substrings<T: Symbol>(edit self, text: [T]) {
  @induce(text, (_, _, _) => {})
  var count = 0
  edit first_queue = @entries[..@middle]
  for i in 0..first_queue.size {
    entry = first_queue[i]
    first_queue[count] = ~entry
    count += Int(entry < 0)
  }
}

// Runs both scans, and visits each suffix with its row, its start and the symbol before it, in no
// useful order. That symbol means nothing for suffix 0. Each LMS entry p is left as ~p.
pub inline fn Queues.induce<T: Symbol>(edit self, text: [T], visit: fn(Int, Int, T)) {
  require @entries.size == text.size, 0 <= @middle <= text.size

  middle = @middle
  edit entries = @entries[..]
  var cursors = @starts.list()
  step_back(text, text.size, (at, before, symbol) => {
    place_l_type(at, before, symbol, middle, edit cursors, edit entries, visit)
  })

  for i in 0..middle {
    if i + lookahead < entries.size { text.prefetch(Int(entries[i + lookahead]) - 2) }
    step_back(text, entries[i], (at, before, symbol) => {
      place_l_type(at, before, symbol, middle, edit cursors, edit entries, visit)
    })
  }

  cursors = []  // The next scan's can use this memory.
  cursors = @starts.list()
  edit tails = cursors[1..]
  for i in reverse middle..entries.size {
    if i >= lookahead { text.prefetch(Int(entries[i - lookahead]) - 2) }
    step_back(text, entries[i], (at, before, symbol) => {
      place_s_type(at, before, symbol, middle, edit tails, edit entries, visit)
    })
  }
}

// Passes on the start of the suffix before this one, if any, with the symbols before it and at it.
inline fn step_back<T: Symbol>(text: [T], start: Int, place: fn(Int, T, T)) {
  if 2 <= start <= text.size { return place(start - 1, text[start - 2], text[start - 1]) }

  if start > 0 { place(start - 1, text[start - 1], text[start - 1]) }
}

inline fn place_l_type<T: Symbol>(
  at: Int,
  before: T,
  symbol: T,
  middle: Int,
  edit cursors: [Places],
  edit entries: [i32],
  visit: fn(Int, Int, T),
) {
  edit heads = cursors[symbol.number()]
  visit(Int(heads[0]) + heads[1] - middle, at, before)
  edit head = heads[Int(before.is_below(symbol))]
  entries[head] = i32(at)
  head += 1
}

inline fn place_s_type<T: Symbol>(
  at: Int,
  before: T,
  symbol: T,
  middle: Int,
  edit cursors: [Places],
  edit entries: [i32],
  visit: fn(Int, Int, T),
) {
  queue = Int(not symbol.is_below(before))
  edit tails = cursors[symbol.number()]
  visit(Int(tails[0]) + tails[1] - middle - 1, at, before)
  tails[queue] -= 1
  entries[tails[queue]] = i32(at ^ (queue - 1))
}

// `sorted` has the LMS positions, in the order of their substrings. This breaks the ties, by
// sorting a text of at most half the size that has a symbol for each substring.
fn sort_lms_suffixes<T: Symbol>(text: [T], cuts: Cuts, edit sorted: [i32], edit scratch: [i32]) {
  name_count = name_in_order(text, cuts, sorted, edit scratch)
  if name_count == sorted.size { return }

  var next = 0
  cuts.each(at => {
    scratch[next] = scratch[at / 2]
    next += 1
  })

  sort(scratch[..sorted.size], name_count, edit sorted)

  // Turn the shorter text's positions back into this one's.
  next = 0
  cuts.each(at => {
    scratch[next] = i32(at)
    next += 1
  })

  for edit entry in sorted { entry = scratch[entry] }
}

// Numbers the distinct LMS substrings in order, and returns how many there are. The one at position
// p has its number put in names[p / 2], which is its own slot since no two of them are adjacent.
fn name_in_order<T: Symbol>(text: [T], cuts: Cuts, sorted: [i32], edit names: [i32]) -> Int {
  // Each slot first holds its substring's size. The last substring equals no other, as it ends with
  // the empty suffix, so it gets a size of 0.
  var start = 0
  cuts.each(at => {
    if start > 0 { names[start / 2] = i32(at - start + 1) }
    start = at
  })

  names[start / 2] = 0
  var count = 0, previous = text[..0]
  for i, at in sorted {
    if i + lookahead < sorted.size {
      text.prefetch(sorted[i + lookahead])
      names.prefetch(sorted[i + lookahead] / 2)
    }

    substring = text[at..at + names[at / 2]]
    if substring.is_empty() or substring != previous { count += 1 }
    names[at / 2] = i32(count - 1)
    previous = substring
  }

  count
}
