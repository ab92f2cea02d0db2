// Block-sorts a text by induced sorting, a run of suffixes at a time.
//
// As in suffix_array.stet, the LMS suffixes are sorted by recursing on the names of their
// substrings, and two scans induce the order of the rest. But neighbors in the suffix array that
// follow the same substring stay neighbors while the scans work back through it. So one entry
// stands for all of them, and points into the only copy of that substring. The scans then take time
// by the runs, and not by the text's size, and they read a small dictionary in place of the text.
//
// The recursion ends at a text whose substrings are too varied, which gets a plain suffix array.
import ./lms { Cuts, Symbol }
import ./naming { Names, name_substrings }
import ./suffix_array { Queues }

// Some neighboring suffixes. The low 8 bits count them, and the rest say what they have in common:
// the symbol before them, or during the scans, their place in the dictionary.
pub type SuffixRun = i32

const max_count = 255

// The largest place that a SuffixRun has room for.
const max_place = (1 << 23) - 1

// In the dictionary, this stands for whichever symbol comes before a substring.
const boundary: i32 = -1

inline fn new_run(value: Int, count: Int) -> SuffixRun { i32((value << 8) | count) }
pub inline fn value_of(run: SuffixRun) -> Int { Int(run) >> 8 }
pub inline fn count_of(run: SuffixRun) -> Int { Int(run) & max_count }

// Returns the symbol before each suffix, from the smallest suffix to the largest. `marks` are
// distinct positions, the first of which is 0. In place of the symbol before the suffix at
// marks[i], there's alphabet_size + i, which tells the caller that suffix's row.
pub fn sort<T: Symbol>(take text: List<T>, alphabet_size: Int, marks: [Int]) -> List<SuffixRun> {
  require text.size > 0, marks.first() == 0

  some((dictionary, names)) =
    take shorten(text, alphabet_size, marks) else return sort_singly(text, alphabet_size, marks)

  text = []  // The rest of the sort can use its memory.
  var seeds = sort(names, dictionary.name_count, dictionary.marked_names)
  seeds.shrink_to_fit()
  induce(dictionary, seeds)
}

// Returns a dictionary and the text of names, or none if that wouldn't pay.
fn shorten<T: Symbol>(text: [T], alphabet_size: Int, marks: [Int]) -> (Dictionary, List<i32>)? {
  cuts = Cuts.of(text)
  names = try name_substrings(text, cuts)
  dictionary = Dictionary.of(text, alphabet_size, marks, cuts, names) catch TooLarge(_) {
    return none
  }

  (dictionary, take names.text)
}

fn sort_singly<T: Symbol>(text: [T], alphabet_size: Int, marks: [Int]) -> List<SuffixRun> {
  var may_be_marked = [false; 4096]
  for mark in marks { may_be_marked[mark % 4096] = true }

  var queues = Queues.seeded(text, alphabet_size), entries = List.filled(text.size, SuffixRun(0))
  queues.induce(text, (row, start, before) => {
    entries[row] = new_run(before.number(), 1)
    if may_be_marked[start & 4095] {
      if marks.find(start) is some(mark) { entries[row] = new_run(alphabet_size + mark, 1) }
    }
  })

  // The joined runs overwrite those that have been read.
  var filled = Filling {}
  for row in 0..entries.size { filled.push(edit entries, entries[row], 1) }
  entries.truncate(filled.last_at + 1)
  entries
}

// The end of a list of runs that's being filled, in either direction.
data Filling { last_at: i32 = -1, last: SuffixRun = -1 }

// Adds a run, or joins it to the last. Which of those it is can't be predicted, so it's no branch.
inline fn Filling.push(edit self, edit runs: [SuffixRun], run: SuffixRun, direction: Int) {
  // This is the last run's count if their values are equal, and otherwise too large for a count.
  difference = u32.wrap(@last) -% u32.wrap(run & ~max_count)
  joins = -i32(difference <= u32(max_count - count_of(run)))
  @last = run + (i32.wrap(difference) & joins)
  @last_at += i32(direction) & ~joins
  runs[@last_at] = @last
}

// Has a copy of each distinct LMS substring, and of the text before the first. A substring that has
// a mark in it gets one more copy, which only that occurrence uses.
type Dictionary {
  alphabet_size: Int,
  name_count: Int,
  room: Int,  // With more symbols than this, a plain suffix array would take less memory.

  // Each copy comes after a `boundary`.
  symbols: List<i32> = [],

  ends: List<i32> = [],  // The place of each copy's last symbol.
  last_copy: Int = 0,    // The copy that ends the text.

  // The shorter text's marks. The suffix at marked_names[i] follows the i-th of the extra copies.
  marked_names: List<Int> = [],

  marked_places: List<Int> = [],  // For each mark, the place of the symbol before it.
}

// This is usually enough for the extra copies.
const spare_size = 4096

fn Dictionary.of<T: Symbol>(
  text: [T],
  alphabet_size: Int,
  marks: [Int],
  cuts: Cuts,
  names: Names,
) -> Dictionary {
  room = min(text.size / 2 + 4096, max_place)
  var dictionary = Dictionary {
    alphabet_size,
    name_count: names.spans.size,
    room,
    last_copy: names.text[cuts.count - 1],
  }

  dictionary.symbols.reserve_exact(names.spans.sum(span => Int(span.size) + 1) + spare_size)
  for span in names.spans { dictionary.add(span.of(text)) }
  for mark in marks {
    // The symbol before the mark is in the substring that leads up to this LMS suffix.
    next = cuts.count_before(mark)
    end = if next < cuts.count { cuts.first_from(mark) } else { text.size - 1 }
    if next < cuts.count and not dictionary.marked_names.has(next) {
      size = if next == 0 { end + 1 } else { Int(names.spans[names.text[next - 1]].size) }
      dictionary.add(text[end + 1 - size..=end])
      dictionary.marked_names.push(next)
    }

    number =
      dictionary.marked_names.find(next).map(i => names.spans.size + i) else dictionary.last_copy
    dictionary.marked_places.push(dictionary.ends[number] - (end - mark) - 1)
  }

  dictionary
}

type TooLarge {}

fn Dictionary.add<T: Symbol>(edit self, substring: [T]) {
  if @symbols.size + substring.size >= @room { fail TooLarge {} }
  @symbols.push(boundary)
  for symbol in substring { @symbols.push(i32(symbol.number())) }
  @ends.push(i32(@symbols.size - 1))
}

// The suffixes that begin with one symbol. Their L-type runs fill it from the start, and their
// S-type runs from the end. Runs that are joined leave a gap in between.
data Bucket {
  start: i32 = 0,
  end: i32 = 0,
  seed_count: i32 = 0,
  turns_end: i32 = 0,  // Where the turns that its L-type runs led to end.
}

// `seeds` has the copy before each LMS suffix, in their order.
fn induce(take dictionary: Dictionary, take seeds: List<SuffixRun>) -> List<SuffixRun> {
  var buckets = lay_out(dictionary, edit seeds)
  var runs = List.filled(buckets[dictionary.alphabet_size].end, SuffixRun(0))
  heads = induce_l_type(dictionary, seeds, edit buckets, edit runs)
  tails = induce_s_type(dictionary.symbols, buckets, edit runs)
  for mark, place in dictionary.marked_places {
    dictionary.symbols[place] = i32(dictionary.alphabet_size + mark)
  }

  count = read_out(dictionary.symbols, seeds, buckets, heads, tails, edit runs)
  runs.truncate(count)
  runs
}

// Makes room for the most runs that the seeds can lead to, and for the seeds themselves, which
// `read_out` needs. It also points each seed at the end of its copy.
// One more bucket follows, for the turns: the first S-type run that each seed leads to.
fn lay_out(dictionary: Dictionary, edit seeds: [SuffixRun]) -> List<Bucket> {
  var uses = List.filled(dictionary.ends.size, i32(0))
  for edit seed in seeds {
    uses[value_of(seed)] += 1
    seed = new_run(dictionary.ends[value_of(seed)], count_of(seed))
  }

  var buckets = List.filled(dictionary.alphabet_size + 1, Bucket {}), start = 1
  for number, end in dictionary.ends {
    if number == dictionary.last_copy {
      for symbol in dictionary.symbols[start..=end] { buckets[symbol].end += 1 }
    } else {
      for symbol in dictionary.symbols[start..end] { buckets[symbol].end += uses[number] }
      buckets[dictionary.symbols[end]].seed_count += uses[number]
    }

    start = end + 2
  }

  buckets[dictionary.alphabet_size].end = i32(seeds.size + 1)
  var total = i32(0)
  for edit bucket in buckets {
    bucket.start = total
    total += bucket.end + bucket.seed_count
    bucket.end = total
  }

  buckets
}

// The run for the suffixes that are one symbol longer.
inline fn step_back(run: SuffixRun) -> SuffixRun { run - new_run(1, 0) }

// Scans up, and returns where each bucket's L-type runs end.
fn induce_l_type(
  dictionary: Dictionary,
  seeds: [SuffixRun],
  edit buckets: [Bucket],
  edit runs: [SuffixRun],
) -> List<Filling> {
  symbols = dictionary.symbols[..]
  turns = dictionary.alphabet_size
  var heads = buckets.map(bucket => Filling { last_at: bucket.start - 1 }), unread = seeds
  last_place = dictionary.ends[dictionary.last_copy]
  heads[symbols[last_place]].push(edit runs, new_run(last_place, 1), 1)
  for symbol in 0..turns {
    var at = Int(buckets[symbol].start)
    while at <= heads[symbol].last_at {
      run = step_back(runs[at])
      before = Int(symbols[value_of(run)])
      is_turn = -Int(before < symbol)
      heads[(before & ~is_turn) | (turns & is_turn)].push(edit runs, run, 1)
      at += 1
    }

    buckets[symbol].turns_end = heads[turns].last_at + 1
    for seed in unread[..buckets[symbol].seed_count] {
      run = step_back(seed)
      heads[symbols[value_of(run)]].push(edit runs, run, 1)
    }

    unread = unread[buckets[symbol].seed_count..]
  }

  heads
}

// Scans down, and returns where each bucket's S-type runs begin.
fn induce_s_type(symbols: [i32], buckets: [Bucket], edit runs: [SuffixRun]) -> List<Filling> {
  turns = buckets.size - 1
  var tails = buckets.map(bucket => Filling { last_at: bucket.end })
  for symbol in reverse 0..turns {
    var at = Int(buckets[symbol].end) - 1
    while at >= tails[symbol].last_at {
      push_s_type(symbols, step_back(runs[at]), edit tails[..turns], edit runs)
      at -= 1
    }

    turns_start = if symbol == 0 { buckets[turns].start } else { buckets[symbol - 1].turns_end }
    for turn in reverse turns_start..buckets[symbol].turns_end {
      push_s_type(symbols, runs[turn], edit tails[..turns], edit runs)
    }
  }

  tails
}

// A run that has passed the start of its copy has no bucket, and goes no further.
inline fn push_s_type(
  symbols: [i32],
  run: SuffixRun,
  edit tails: [Filling],
  edit runs: [SuffixRun],
) {
  if edit tails.get(symbols[value_of(run)]) is some(tail) { tail.push(edit runs, run, -1) }
}

// Lists the symbol before each run, over the runs that it has read, and returns the list's size.
// The symbols before the LMS suffixes come from the seeds.
fn read_out(
  symbols: [i32],
  seeds: [SuffixRun],
  buckets: [Bucket],
  heads: [Filling],
  tails: [Filling],
  edit runs: [SuffixRun],
) -> Int {
  var filled = Filling {}, next_seed = 0, used = 0
  for symbol, bucket in buckets[..buckets.size - 1] {
    for at in Int(bucket.start)..=heads[symbol].last_at {
      run = copy runs[at]
      filled.push(edit runs, new_run(symbol_before(symbols, run), count_of(run)), 1)
    }

    for at in Int(tails[symbol].last_at)..bucket.end {
      run = copy runs[at]
      if symbol_before(symbols, run) != boundary {
        filled.push(edit runs, new_run(symbol_before(symbols, run), count_of(run)), 1)
        continue
      }

      var wanted = count_of(run)
      while wanted > 0 {
        seed = seeds[next_seed]
        count = min(wanted, count_of(seed) - used)
        filled.push(edit runs, new_run(symbol_before(symbols, seed), count), 1)
        wanted -= count
        is_used_up = Int(used + count == count_of(seed))
        next_seed += is_used_up
        used = (used + count) & (is_used_up - 1)
      }
    }
  }

  filled.last_at + 1
}

inline fn symbol_before(symbols: [i32], run: SuffixRun) -> Int { symbols[value_of(run) - 1] }
