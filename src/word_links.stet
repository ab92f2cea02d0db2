// Links the rows of a block-sorted text a word at a time, so that inverting it takes far fewer
// steps, through a table that fits in the cache.
//
// Any byte can be the separator. A word begins with one, and runs up to the next. The suffixes that
// begin with a separator are in neighboring rows, and so are those that begin with any one ending
// of a word and then a separator. So this follows the links of a whole range of rows at once, and
// splits the range wherever its words differ. That takes time by the runs and the distinct words.
part proofs/word_links

import ./buckets { rank }
import ./links { Links }
import ./ranges { Ranges }
import ./runs { ByteRun, are_in_order, is_in_run, max_rows, size_of, start_of }

// A word is copied this many bytes at a time, so the spellings end with that many spare ones.
pub const copy_size = 32

pub data Spelling { start: u32, size: u32 }

// Here, rows are counted from the separator's first.
pub type WordLinks {
  pub readonly next: List<u32>,  // For each row, the row that follows its first word.
  pub readonly bytes: List<u8>,
  words: Ranges,
  spellings: List<Spelling>,
}
  claim @next.size > 0 and every row in @next { row < @next.size }
  claim @words.has_room(@next.size) and @words.number_of(@next.size - 1) < @spellings.size
  claim every spelling in @spellings { spelling.is_in(@bytes.size) }

pub fn Spelling.is_in(self, byte_count: Int) -> Bool {
  (0 < @size) & (@size <= max_rows) & (Int(@start) + @size + copy_size <= byte_count)
}

pub inline fn WordLinks.word_at(self, row: u32) -> Spelling {
  proved require row < @next.size
  claim never panics
  claim result.is_in(@bytes.size)

  @spellings[@words.number_at(row)]
}

// `trail` begins with a row for each of some walks. This fills it with the rows that they lead to.
pub fn WordLinks.follow(self, edit trail: [u32], walk_count: Size) {
  proved require every row in trail { row < @next.size }
  claim never panics
  claim every row in trail { row < @next.size }

  for i in walk_count..trail.size { trail[i] = @next[trail[i - walk_count]] }
}

// The first eight bytes of an ending, lowest first, and where the rest are. Each time that those
// are all new, they're saved as the rest of the longer endings.
data Letters { first: u64 = 0, rest: u32 = 0 }

inline fn Letters.after(self, byte: u8) -> Letters {
  claim u8.wrap(result.first) == byte and result.rest == @rest

  Letters { first: (@first <<% 8) | u64(byte), rest: @rest }
}

// The rows whose suffixes begin with one ending of a word, and then a separator.
data Ending {
  letters: Letters,
  row: u32,
  size: u32,
  origins_at: u32,  // Where to find the row of that separator, for each of these rows.
}

data Word { last_row: u32, spelling: Spelling }

// Origins are moved this many at a time.
const lanes = 16

type WordSearch {
  separator: u8,
  first_row: u32,  // The separator's.

  // This has two halves. An ending has the same place in each, and its parts take the other one.
  origins: List<u32>,

  depth: Int = 0,  // The size of the endings that are being found.
  found: List<Ending>,
  // The endings of one size take 32 bytes each, so the search stops at this many.
  most_found: Size,
  saved: List<Letters> = [],

  next: List<u32>,
  bytes: List<u8> = [],
  words: List<Word> = [],
}

// Returns none if that would take more than `most_endings`, or too many of one size.
pub simd fn WordLinks.of(links: Links, separator: u8, most_endings: Size) -> WordLinks? {
  proved require links.buckets[separator] <= links.buckets[separator + 1] <= size_of(links.runs)
  proved require most_endings <= max_rows
  claim never panics
  claim terminates
  claim if result is some(found) {
    links.buckets[separator] + found.next.size == links.buckets[separator + 1]
  }

  first_row = links.buckets[separator]
  size = links.buckets[Int(separator) + 1] - first_row
  if size == 0 { return none }

  var search = WordSearch {
    separator,
    first_row,
    origins: List.filled_by(2 * Int(size) + lanes, row => u32(row)),
    found: [Ending { letters: Letters {}, row: first_row, size, origins_at: 0 }],
    most_found: most_endings / 4 + 256,
    next: List.filled(size, 0),
  }

  var endings = List<Ending>(), parts = Parts {}, ending_count = 0
  while not search.found.is_empty() {
    invariant search.depth <= ending_count <= most_endings and search.saved.size <= ending_count
    decreases most_endings - ending_count

    ending_count += search.found.size
    if ending_count > most_endings or search.found.size > search.most_found { return none }
    endings.clear()
    swap(edit endings, edit search.found)
    search.extend(edit endings, links, edit parts)
  }

  search.bytes.grow_by(copy_size, 0)
  link_words(take search.next, take search.bytes, search.words)
}

// The search gives every row one word and a row to go to. Testing that takes far less time than
// the search does, and far fewer lines than a proof would.
simd fn link_words(take next: List<u32>, take bytes: List<u8>, found: [Word]) -> WordLinks? {
  proved require 0 < next.size <= max_rows and every word in found { word.last_row < next.size }
  claim never panics
  claim if result is some(links) { links.next.size == next.size }

  row_count = u32(next.size)
  words = Ranges.of(row_count, found, word => word.last_row)
  var spellings = List.filled(words.number_at(row_count - 1) + 1, Spelling { start: 0, size: 0 })
  for word in found { spellings[words.number_at(word.last_row)] = word.spelling }

  is_whole = bytes.size <= u32.max_value() and spellings.all(spelling => spelling.is_in(bytes.size))
  if not is_whole or next.count(row => row >= row_count) > 0 { return none }
  WordLinks { next, bytes, words, spellings }
}

// Extends each ending by each byte that comes before it.
simd fn WordSearch.extend(edit self, edit endings: [Ending], links: Links, edit parts: Parts) {
  proved require @is_valid(links) and @found.is_empty() and parts.is_clear()
  proved require 0 < endings.size and every ending in endings { @can_hold(ending, links) }
  proved require @depth < max_rows and @saved.size + endings.size <= max_rows
  claim never panics
  claim terminates
  claim @is_valid(links) and parts.is_clear() and @next.size == old @next.size
  claim @depth == old @depth + 1 and @saved.size <= old @saved.size + endings.size

  if @depth > 0 and @depth % 8 == 0 {
    for i, edit ending in endings {
      invariant @is_valid(links) and @saved.size == old @saved.size + i
      invariant every other in endings { @can_hold(other, links) }

      @saved.push(ending.letters)
      ending.letters.rest = u32(@saved.size - 1)
    }
  }

  @depth += 1
  for i, ending in endings {
    if @found.size > @most_found { return }
    if endings.get(i + 16) is some(later) { links.prefetch_run_number(later.row) }
    if endings.get(i + 8) is some(later) {
      links.prefetch_run(later.row)
      @origins.prefetch(later.origins_at)
    }

    run = links.run_at(ending.row)
    if Int(links.runs[run].end()) < ending.row + ending.size or ending.has(links.first_row) {
      @split_around(ending, links, edit parts)
    } else {
      letters = ending.letters.after(links.runs[run].byte())
      spec byte = Int(links.runs[run].byte())
      proof buckets.rank_in_run(links.runs, run, ending.row, byte)
      proof buckets.rank_in_run(links.runs, run, ending.row + ending.size, byte)
      prove links.are_alike(ending.row, ending.row + ending.size)
      @add(Ending { ..ending, letters, row: links.follow(run, ending.row) }, links)
    }
  }
}

inline fn Ending.byte(self) -> u8 { u8.wrap(@letters.first) }

inline fn Ending.has(self, row: Int) -> Bool {
  claim if @row + @size <= max_rows { result == (@row <= row < @row + @size) }

  u32(row) -% @row < @size
}

// An ending that has reached a separator is a word, once its origins are in place.
inline fn WordSearch.add(edit self, ending: Ending, links: Links) {
  proved require @is_valid(links) and @depth > 0 and @can_hold(ending, links)
  proved require links.buckets[ending.byte()] <= ending.row
  proved require ending.row + ending.size <= links.buckets[ending.byte() + 1]
  claim never panics
  claim terminates
  claim @is_valid(links) and @next.size == old @next.size

  if ending.byte() == @separator { @add_word(ending) } else { @found.push(ending) }
}

inline fn WordSearch.add_word(edit self, word: Ending) {
  proved require @first_row <= word.row
    and 0 < word.size
    and word.row + word.size <= @first_row + @next.size
  proved require @next.size <= max_rows
  proved require word.origins_at + word.size <= @origins.size and 0 < @depth <= max_rows
  proved require (@depth <= 8 or word.letters.rest < @saved.size)
    and every letters in @saved { letters.rest < @saved.size }
  claim never panics
  claim terminates
  claim @next.size == old @next.size
  claim @words.size == old @words.size + 1 and @words[..@words.size - 1] == old @words
  claim @words[@words.size - 1].last_row < @next.size

  row = word.row - @first_row
  @next[row..row + word.size].copy_from(@origins[word.origins_at..][..word.size])

  start = @bytes.size
  var letters = word.letters
  @bytes.put_le64(letters.first)
  @bytes.truncate(start + (@depth - 1) % 8 + 1)
  while @bytes.size < start + @depth {
    decreases start + @depth + 8 - @bytes.size

    letters = @saved[letters.rest]
    @bytes.put_le64(letters.first)
  }

  // If the start wraps, `link_words` finds that there are too many bytes.
  spelling = Spelling { start: u32.wrap(start), size: u32(@depth) }
  @words.push(Word { last_row: row + word.size - 1, spelling })
}

// The whole text's row doesn't lead to the same place as its neighbors, so it's split off first.
inline fn WordSearch.split_around(edit self, ending: Ending, links: Links, edit parts: Parts) {
  proved require @is_valid(links) and @depth > 0 and @can_hold(ending, links) and parts.is_clear()
  claim never panics
  claim terminates
  claim @is_valid(links) and parts.is_clear() and @next.size == old @next.size

  if not ending.has(links.first_row) { return @split(ending, links, edit parts) }

  bounds = [ending.row, u32(links.first_row), u32(links.first_row + 1), ending.row + ending.size]
  for i in 0..3 {
    if bounds[i] == bounds[i + 1] { continue }
    origins_at = ending.origins_at + bounds[i] - ending.row
    part = Ending { ..ending, row: bounds[i], size: bounds[i + 1] - bounds[i], origins_at }
    @split(part, links, edit parts)
  }
}

// Scratch space for `split`.
type Parts {
  sizes: [u32; 256] = [0; 256],  // By byte. These are all 0 between calls.
  next: [u32; 256] = [0; 256],
  ends: [u32; 256] = [0; 256],
  first_runs: [u32; 257] = [0; 257],
}

// Finds each part's size and first run, and returns how many parts there are.
inline fn Parts.measure(edit self, runs: [ByteRun], ending: Ending, first: Int, last: Int) -> Int {
  proved require @is_clear() and ending.is_in(runs, first, last) and runs.size <= max_rows
  claim never panics
  claim @cover(result, runs, ending, ending.row + ending.size)

  var count = 0, row = ending.row
  for number in first..last + 1 {
    invariant row == ending.row_in(runs, number) and count == @sizes.count(size => size > 0)
    invariant @cover(count, runs, ending, row)

    proof rank_after_run(ending, runs, first, last, number)
    run = runs[number]
    run_end = min(u32(run.end()), ending.row + ending.size)
    spec old_count = count
    prove @sizes[run.byte()] <= @sizes.sum()
    @first_runs[count] = u32(number)
    count += Int(@sizes[run.byte()] == 0)
    @sizes[run.byte()] += run_end - replace(edit row, run_end)
    prove @byte_of(runs, old_count) == run.byte()
  }

  count
}

// Puts the parts' origins one after another.
inline fn Parts.lay_out(edit self, count: Int, runs: [ByteRun], ending: Ending, start: u32) {
  proved require @cover(count, runs, ending, ending.row + ending.size)
    and start + ending.size <= 2 * max_rows
  claim never panics
  claim @lie_within(start, start + ending.size)
  claim every byte in 0..256 {
    @sizes[byte] == 0 or @next[byte] + @sizes[byte] == @ends[byte]
  }

  var at = start
  spec var unplaced = @sizes[..]
  for part in 0..count {
    invariant unplaced.size == 256 and start <= at and at + unplaced.sum() == start + ending.size
    invariant every later in part..count {
      unplaced[@byte_of(runs, later)] == @sizes[@byte_of(runs, later)]
    }

    invariant every done in 0..part {
      byte = @byte_of(runs, done)
      start <= @next[byte] and @next[byte] + @sizes[byte] == @ends[byte] <= at
    }

    byte = runs[@first_runs[part]].byte()
    @next[byte] = at
    at += @sizes[byte]
    @ends[byte] = at
    spec unplaced = unplaced.with_item_at(byte, 0)
  }
}

// Moves the ending's origins to its parts.
inline fn Parts.deal(
  edit self,
  edit origins: [u32],
  runs: [ByteRun],
  ending: Ending,
  first: Int,
  last: Int,
) {
  proved require ending.is_in(runs, first, last) and @lie_within(0, origins.size)
  proved require ending.origins_at + ending.size + lanes <= origins.size
  proved require every byte in 0..256 {
    @sizes[byte] == rank(runs, ending.row + ending.size, byte) - rank(runs, ending.row, byte)
      and (@sizes[byte] == 0 or @next[byte] + @sizes[byte] == @ends[byte])
  }

  claim never panics
  claim terminates

  end = ending.row + ending.size
  var from = Int(ending.origins_at), row = ending.row
  for number in first..last + 1 {
    invariant row == ending.row_in(runs, number) and from - ending.origins_at == row - ending.row
    invariant every byte in 0..256 {
      @sizes[byte] == 0
        or @next[byte] + rank(runs, end, byte) - rank(runs, row, byte) == @ends[byte]
    }

    proof rank_after_run(ending, runs, first, last, number)
    run = runs[number]
    run_end = min(u32(run.end()), end)
    proof buckets.rank_rises(runs, ending.row, row, run.byte())
    proof buckets.rank_rises(runs, run_end, end, run.byte())
    size = run_end - replace(edit row, run_end)
    to = @next[run.byte()]
    @next[run.byte()] = to + size
    move(edit origins, from, to, size, @ends[run.byte()])
    from += size
  }
}

// Adds an ending for each byte that comes before this one, and deals its origins out among them.
simd fn WordSearch.split(edit self, ending: Ending, links: Links, edit parts: Parts) {
  proved require @is_valid(links) and @depth > 0 and @can_hold(ending, links) and parts.is_clear()
  proved require links.are_alike(ending.row, ending.row + ending.size)
  claim never panics
  claim terminates
  claim @is_valid(links) and parts.is_clear() and @next.size == old @next.size

  (first, last) = (links.run_at(ending.row), links.run_at(ending.row + ending.size - 1))
  proof runs.are_few(links.runs)
  count = parts.measure(links.runs, ending, first, last)
  half = u32(@next.size)
  start = if ending.origins_at < half { ending.origins_at + half } else { ending.origins_at - half }
  spec measured = parts
  parts.lay_out(count, links.runs, ending, start)
  parts.deal(edit @origins, links.runs, ending, first, last)

  for part in 0..count {
    invariant @is_valid(links) and @next.size == half
    invariant every later in part..count {
      parts.sizes[measured.byte_of(links.runs, later)]
        == measured.sizes[measured.byte_of(links.runs, later)]
    }

    invariant every byte in 0..256 {
      parts.sizes[byte] == 0
        or any later in part..count { measured.byte_of(links.runs, later) == byte }
    }

    number = Int(parts.first_runs[part])
    byte = links.runs[number].byte()
    prove byte == measured.byte_of(links.runs, part) and ending.starts_part(links.runs, number)
    size = replace(edit parts.sizes[byte], 0)
    row = if number == 0 { ending.row } else { max(u32(links.runs[number - 1].end()), ending.row) }
    prove row == ending.row_in(links.runs, number)
      and links.are_alike(row, ending.row + ending.size)
    prove 0 < size == rank(links.runs, ending.row + ending.size, byte) - rank(links.runs, row, byte)
    letters = ending.letters.after(byte)
    @add(
      Ending { letters, row: links.follow(number, row), size, origins_at: parts.ends[byte] - size },
      links,
    )
  }
}

// This may write past the items that it moves, but not past `limit`.
inline fn move(edit origins: [u32], from: Int, to: Int, size: Int, limit: Int) {
  proved require 0 <= from and 0 < size and from + size + lanes <= origins.size
  proved require 0 <= to and to + size <= limit <= origins.size
  claim never panics
  claim terminates

  var done = 0
  while to + done + lanes <= limit {
    invariant 0 <= done < size

    var items = [u32(0); lanes]
    items.copy_from(origins[from + done..][..lanes])
    origins[to + done..][..lanes].copy_from(items)
    done += lanes
    if done >= size { return }
  }

  for i in done..size { origins[to + i] = origins[from + i] }
}
