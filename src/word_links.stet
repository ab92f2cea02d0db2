// Links the rows of a block-sorted text a word at a time, so that inverting it takes far fewer
// steps, through a table that fits in the cache.
//
// Any byte can be the separator. A word begins with one, and runs up to the next. The suffixes that
// begin with a separator are in neighboring rows, and so are those that begin with any one ending
// of a word and then a separator. So this follows the links of a whole range of rows at once, and
// splits the range wherever its words differ. That takes time by the runs and the distinct words.
import ./links { Links }
import ./ranges { Ranges }

// A word is copied this many bytes at a time, so the spellings end with that many spare ones.
pub const copy_size = 32

pub data Spelling { start: u32, size: u32 }

// Here, rows are counted from the separator's first.
pub type WordLinks {
  pub readonly next: List<u32>,  // For each row, the row that follows its first word.
  pub readonly bytes: List<u8>,
  words: Ranges,
  spellings: List<Spelling>,
}

pub inline fn WordLinks.word_at(self, row: u32) -> Spelling { @spellings[@words.number_at(row)] }

// `trail` begins with a row for each of some walks. This fills it with the rows that they lead to.
pub fn WordLinks.follow(self, edit trail: [u32], walk_count: Size) {
  for i in walk_count..trail.size { trail[i] = @next[trail[i - walk_count]] }
}

// The first eight bytes of an ending, lowest first, and where the rest are. Each time that those
// are all new, they're saved as the rest of the longer endings.
data Letters { first: u64 = 0, rest: u32 = 0 }

inline fn Letters.after(self, byte: u8) -> Letters {
  Letters { first: (@first <<% 8) | u64(byte), rest: @rest }
}

// The rows whose suffixes begin with one ending of a word, and then a separator.
data Ending {
  letters: Letters,
  row: u32,
  size: u32,
  origins_at: u32,  // Where to find the row of that separator, for each of these rows.
}

data Word { last_row: u32, spelling: Spelling }

// Origins are moved this many at a time.
const lanes = 16

type Search {
  separator: u8,
  first_row: u32,  // The separator's.

  // This has two halves. An ending has the same place in each, and its parts take the other one.
  origins: List<u32>,

  depth: Int = 0,  // The size of the endings that are being found.
  found: List<Ending>,
  // The endings of one size take 32 bytes each, so the search stops at this many.
  most_found: Size,
  saved: List<Letters> = [],

  next: List<u32>,
  bytes: List<u8> = [],
  words: List<Word> = [],
}

// Returns none if that would take more than `most_endings`, or too many of one size.
pub simd fn WordLinks.of(links: Links, separator: u8, most_endings: Size) -> WordLinks? {
  first_row = links.buckets[separator]
  size = links.buckets[Int(separator) + 1] - first_row
  var search = Search {
    separator,
    first_row,
    origins: List.filled_by(2 * Int(size) + lanes, row => u32(row)),
    found: [Ending { letters: Letters {}, row: first_row, size, origins_at: 0 }],
    most_found: most_endings / 4 + 256,
    next: List.filled(size, 0),
  }

  var endings = List<Ending>(), parts = Parts {}, ending_count = 0
  while not search.found.is_empty() {
    ending_count += search.found.size
    if ending_count > most_endings or search.found.size > search.most_found { return none }
    endings.clear()
    swap(edit endings, edit search.found)
    search.extend(edit endings, links, edit parts)
  }

  words = Ranges.of(size, search.words, word => word.last_row)
  var spellings = List.filled(search.words.size, Spelling { start: 0, size: 0 })
  for word in search.words { spellings[words.number_at(word.last_row)] = word.spelling }
  search.bytes.grow_by(copy_size, 0)
  WordLinks { next: take search.next, bytes: take search.bytes, words, spellings }
}

// Extends each ending by each byte that comes before it.
simd fn Search.extend(edit self, edit endings: [Ending], links: Links, edit parts: Parts) {
  if @depth > 0 and @depth % 8 == 0 {
    for edit ending in endings {
      @saved.push(ending.letters)
      ending.letters.rest = u32(@saved.size - 1)
    }
  }

  @depth += 1
  for i, ending in endings {
    if @found.size > @most_found { return }
    if endings.get(i + 16) is some(later) { links.prefetch_run_number(later.row) }
    if endings.get(i + 8) is some(later) {
      links.prefetch_run(later.row)
      @origins.prefetch(later.origins_at)
    }

    run = links.run_at(ending.row)
    if Int(links.runs[run].end()) < ending.row + ending.size or ending.has(links.first_row) {
      @split_around(ending, links, edit parts)
    } else {
      letters = ending.letters.after(links.runs[run].byte())
      @add(Ending { ..ending, letters, row: links.follow(run, ending.row) })
    }
  }
}

inline fn Ending.has(self, row: Int) -> Bool { u32(row) -% @row < @size }

// An ending that has reached a separator is a word, once its origins are in place.
inline fn Search.add(edit self, ending: Ending) {
  if u8.wrap(ending.letters.first) == @separator { @add_word(ending) } else { @found.push(ending) }
}

inline fn Search.add_word(edit self, word: Ending) {
  row = word.row - @first_row
  @next[row..row + word.size].copy_from(@origins[word.origins_at..][..word.size])

  start = @bytes.size
  var letters = word.letters
  @bytes.put_le64(letters.first)
  @bytes.truncate(start + (@depth - 1) % 8 + 1)
  while @bytes.size < start + @depth {
    letters = @saved[letters.rest]
    @bytes.put_le64(letters.first)
  }

  spelling = Spelling { start: u32(start), size: u32(@depth) }
  @words.push(Word { last_row: row + word.size - 1, spelling })
}

// The whole text's row doesn't lead to the same place as its neighbors, so it's split off first.
inline fn Search.split_around(edit self, ending: Ending, links: Links, edit parts: Parts) {
  if not ending.has(links.first_row) { return @split(ending, links, edit parts) }

  bounds = [ending.row, u32(links.first_row), u32(links.first_row + 1), ending.row + ending.size]
  for i in 0..3 {
    if bounds[i] == bounds[i + 1] { continue }
    origins_at = ending.origins_at + bounds[i] - ending.row
    part = Ending { ..ending, row: bounds[i], size: bounds[i + 1] - bounds[i], origins_at }
    @split(part, links, edit parts)
  }
}

// Scratch space for `split`.
type Parts {
  sizes: [u32; 256] = [0; 256],  // By byte. These are all 0 between calls.
  next: [u32; 256] = [0; 256],
  ends: [u32; 256] = [0; 256],
  first_runs: [u32; 257] = [0; 257],
}

// Adds an ending for each byte that comes before this one, and deals its origins out among them.
simd fn Search.split(edit self, ending: Ending, links: Links, edit parts: Parts) {
  end = ending.row + ending.size
  first_run = links.run_at(ending.row)
  runs = links.runs[first_run..=links.run_at(end - 1)]
  var part_count = 0, row = ending.row
  for i, run in runs {
    run_end = min(u32(run.end()), end)
    parts.first_runs[part_count] = u32(i)
    part_count += Int(parts.sizes[run.byte()] == 0)
    parts.sizes[run.byte()] += run_end - replace(edit row, run_end)
  }

  half = u32(@next.size)
  var origins_at = if ending.origins_at < half {
    ending.origins_at + half
  } else {
    ending.origins_at - half
  }

  for i in parts.first_runs[..part_count] {
    byte = runs[i].byte()
    parts.next[byte] = origins_at
    origins_at += parts.sizes[byte]
    parts.ends[byte] = origins_at
  }

  edit origins = @origins[..]
  var from = Int(ending.origins_at)
  row = ending.row
  for run in runs {
    run_end = min(u32(run.end()), end)
    size = run_end - replace(edit row, run_end)
    to = parts.next[run.byte()]
    parts.next[run.byte()] = to + size
    move(edit origins, from, to, size, parts.ends[run.byte()])
    from += size
  }

  for i in parts.first_runs[..part_count] {
    byte = runs[i].byte()
    size = replace(edit parts.sizes[byte], 0)
    @add(Ending {
      letters: ending.letters.after(byte),
      row: links.follow(first_run + i, if i == 0 { ending.row } else { u32(runs[i - 1].end()) }),
      size,
      origins_at: parts.ends[byte] - size,
    })
  }
}

// This may write past the items that it moves, but not past `limit`.
inline fn move(edit origins: [u32], from: Int, to: Int, size: Int, limit: Int) {
  var done = 0
  while to + done + lanes <= limit {
    var items = [u32(0); lanes]
    items.copy_from(origins[from + done..][..lanes])
    origins[to + done..][..lanes].copy_from(items)
    done += lanes
    if done >= size { return }
  }

  for i in done..size { origins[to + i] = origins[from + i] }
}
