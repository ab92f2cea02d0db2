// Builds a suffix array by induced sorting (SA-IS, by Nong, Zhang and Chan). That takes linear time
// on any input, so repetition can't slow it down.
//
// Once the LMS suffixes (see lms.stet) are in order, two scans induce the order of the rest.
//
// There's no table of types. While a scan runs, an entry p says that this scan has to place suffix
// p - 1, and an entry ~p that it doesn't. Suffix 0 has none before it, so 0 also marks a free slot.
import ./lms { Cuts, Symbol }

// How many entries ahead a scan prefetches the text, which it reads in no useful order.
const lookahead = 32

// The first round of scans only sorts the LMS substrings, each of which runs from one LMS position
// to the next. The second sorts all the suffixes.
type Goal = lms_substrings | suffixes

// Returns the start of each of the text's suffixes, from the smallest to the largest.
pub fn build<T: Symbol>(text: [T], alphabet_size: Int) -> List<i32> {
  require text.size < 1 << 31

  var suffixes = List.filled(text.size, i32(0))
  if not text.is_empty() { sort(text, alphabet_size, edit suffixes) }
  suffixes
}

// Each symbol is below alphabet_size, and `suffixes` starts as zeros.
fn sort<T: Symbol>(text: [T], alphabet_size: Int, edit suffixes: [i32]) {
  require text.size > 0, suffixes.size == text.size

  bounds = bucket_bounds(text, alphabet_size)
  cuts = Cuts.of(text)
  lms_count = cuts.count
  place_unsorted_lms(text, bounds, cuts, edit suffixes)
  if lms_count > 1 {
    induce_l_type(text, bounds, :lms_substrings, edit suffixes)
    induce_s_type(text, bounds, :lms_substrings, edit suffixes)
    gather_lms(edit suffixes)
    sort_lms_suffixes(text, cuts, edit suffixes[..lms_count], edit suffixes[lms_count..])
    place_sorted_lms(text, bounds, lms_count, edit suffixes)
  }

  induce_l_type(text, bounds, :suffixes, edit suffixes)
  induce_s_type(text, bounds, :suffixes, edit suffixes)
}

// The suffixes that begin with symbol c belong in the bucket result[c]..result[c + 1].
fn bucket_bounds<T: Symbol>(text: [T], alphabet_size: Int) -> List<i32> {
  var bounds = List.filled(alphabet_size + 1, i32(0))
  for symbol in text { bounds[symbol.number() + 1] += 1 }
  for i in 0..alphabet_size { bounds[i + 1] += bounds[i] }
  bounds
}

// Puts each LMS suffix at the end of its bucket.
fn place_unsorted_lms<T: Symbol>(text: [T], bounds: [i32], cuts: Cuts, edit suffixes: [i32]) {
  var tails = bounds[1..].list()
  cuts.each(at => {
    edit tail = tails[text[at].number()]
    tail -= 1
    suffixes[tail] = i32(at)
  })
}

// Scans up the array, and fills each bucket from its start with its L-type suffixes.
inline fn induce_l_type<T: Symbol>(text: [T], bounds: [i32], goal: Goal, edit suffixes: [i32]) {
  var heads = bounds.list()
  place_l_type(text, text.size - 1, edit heads, edit suffixes)
  for i in 0..suffixes.size {
    if i + lookahead < suffixes.size { text.prefetch(Int(suffixes[i + lookahead]) - 1) }
    entry = suffixes[i]

    // The next scan has to continue from just those entries that this one skips.
    suffixes[i] = if goal is :lms_substrings and entry >= 0 { 0 } else { ~entry }
    if entry > 0 {
      place_l_type(text, Int(entry) - 1, edit heads, edit suffixes)
    }
  }
}

inline fn place_l_type<T: Symbol>(text: [T], at: Int, edit heads: [i32], edit suffixes: [i32]) {
  follows_s_type = text[max(at - 1, 0)].number() < text[at].number()
  edit head = heads[text[at].number()]
  suffixes[head] = i32(at) ^ -i32(follows_s_type)
  head += 1
}

// Scans down the array, and fills each bucket from its end with its S-type suffixes. If the goal is
// the LMS substrings, their entries are the only negative ones afterward.
inline fn induce_s_type<T: Symbol>(text: [T], bounds: [i32], goal: Goal, edit suffixes: [i32]) {
  var tails = bounds[1..].list()
  for i in reverse 0..suffixes.size {
    if i >= lookahead { text.prefetch(Int(suffixes[i - lookahead]) - 1) }
    entry = suffixes[i]
    if entry > 0 {
      at = Int(entry) - 1
      follows_l_type = text[max(at - 1, 0)].number() > text[at].number()
      edit tail = tails[text[at].number()]
      tail -= 1
      suffixes[tail] = i32(at) ^ -i32(follows_l_type)
    } else if goal is :suffixes and entry < 0 {
      suffixes[i] = ~entry
    }
  }
}

// Moves the LMS positions to the front, in the order of their substrings, and clears the rest.
fn gather_lms(edit suffixes: [i32]) {
  var count = 0
  for i in 0..suffixes.size {
    entry = suffixes[i]
    suffixes[count] = ~entry
    count += Int(entry < 0)
  }

  suffixes[count..].fill(0)
}

// `sorted` has the LMS positions, in the order of their substrings. This breaks the ties, by
// sorting a text of at most half the size that has a symbol for each substring.
fn sort_lms_suffixes<T: Symbol>(text: [T], cuts: Cuts, edit sorted: [i32], edit scratch: [i32]) {
  name_count = name_substrings(text, cuts, sorted, edit scratch)
  if name_count == sorted.size { return }

  var next = 0
  cuts.each(at => {
    scratch[next] = scratch[at / 2]
    next += 1
  })

  sorted.fill(0)
  sort(scratch[..sorted.size], name_count, edit sorted)

  // Turn the shorter text's positions back into this one's.
  next = 0
  cuts.each(at => {
    scratch[next] = i32(at)
    next += 1
  })

  for edit entry in sorted { entry = scratch[entry] }
}

// Numbers the distinct LMS substrings in order, and returns how many there are. The one at position
// p has its number put in names[p / 2], which is its own slot since no two of them are adjacent.
fn name_substrings<T: Symbol>(text: [T], cuts: Cuts, sorted: [i32], edit names: [i32]) -> Int {
  // Each slot first holds its substring's size. The last substring equals no other, as it ends with
  // the empty suffix, so it keeps a size of 0.
  var start = 0
  cuts.each(at => {
    if start > 0 { names[start / 2] = i32(at - start + 1) }
    start = at
  })

  var count = 0, previous = text[..0]
  for i, at in sorted {
    if i + lookahead < sorted.size {
      text.prefetch(sorted[i + lookahead])
      names.prefetch(sorted[i + lookahead] / 2)
    }

    substring = text[at..at + names[at / 2]]
    if substring.is_empty() or substring != previous { count += 1 }
    names[at / 2] = i32(count - 1)
    previous = substring
  }

  count
}

// Moves the first `count` entries to the ends of their buckets, in order, and clears the rest.
fn place_sorted_lms<T: Symbol>(text: [T], bounds: [i32], count: Size, edit suffixes: [i32]) {
  var tails = bounds[1..].list()
  suffixes[count..].fill(0)
  for i in reverse 0..count {
    if i >= lookahead { text.prefetch(suffixes[i - lookahead]) }
    at = replace(edit suffixes[i], 0)
    edit tail = tails[text[at].number()]
    tail -= 1
    suffixes[tail] = at
  }
}
