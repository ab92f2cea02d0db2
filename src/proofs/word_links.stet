// What the search keeps true, so that no runs can take it out of range.
part of word_links

// The ending's rows are in the text, and its origins are in one half.
spec fn Ending.fits(self, links: Links, half: Int, saved_count: Int) -> Bool {
  0 < @size
    and @row + @size <= size_of(links.runs)
    and @origins_at + @size <= (if @origins_at < half { half } else { 2 * half })
    and @letters.rest < max(saved_count, 1)
}

spec fn WordSearch.can_hold(self, ending: Ending, links: Links) -> Bool {
  ending.fits(links, @next.size, @saved.size)
}

spec fn WordSearch.is_valid(self, links: Links) -> Bool {
  @first_row == links.buckets[@separator]
    and @first_row + @next.size == links.buckets[@separator + 1]
    and 0 < @next.size <= max_rows
    and @origins.size == 2 * @next.size + lanes
    and 0 <= @depth <= max_rows
    and (@depth <= 8 or @saved.size > 0)
    and (every letters in @saved { letters.rest < @saved.size })
    and (every ending in @found { ending.fits(links, @next.size, @saved.size) })
    and (every word in @words { word.last_row < @next.size })
}

spec fn Parts.is_clear(self) -> Bool {
  every size in @sizes { size == 0 }
}

// The ending's rows are in the runs first..=last.
spec fn Ending.is_in(self, runs: [ByteRun], first: Int, last: Int) -> Bool {
  are_in_order(runs)
    and first <= last
    and is_in_run(runs, first, @row)
    and is_in_run(runs, last, @row + @size - 1)
    and @size > 0
}

// Where the ending's rows in run `number` start, or where they all end.
spec fn Ending.row_in(self, runs: [ByteRun], number: Int) -> Int {
  min(max(start_of(runs, number), @row), @row + @size)
}

// The parts are those of the ending's rows up to `end`. Each has one byte, and starts in one run.
spec fn Parts.cover(self, count: Int, runs: [ByteRun], ending: Ending, end: Int) -> Bool {
  0 <= count <= 256
    and @sizes.sum() == end - ending.row
    and (every byte in 0..256 {
      @sizes[byte] == rank(runs, end, byte) - rank(runs, ending.row, byte)
    })
    and (every part in 0..count {
      ending.starts_part(runs, @first_runs[part]) and @sizes[@byte_of(runs, part)] > 0
    })
    and (every byte in 0..256 {
      @sizes[byte] == 0 or any part in 0..count { @byte_of(runs, part) == byte }
    })
    and every part in 0..count {
      every other in 0..part { @byte_of(runs, other) != @byte_of(runs, part) }
    }
}

spec fn Parts.byte_of(self, runs: [ByteRun], part: Int) -> u8 {
  if 0 <= part <= 256 and @first_runs[part] < runs.size {
    runs[@first_runs[part]].byte()
  } else {
    0
  }
}

// This is the first of the ending's runs that has its byte.
spec fn Ending.starts_part(self, runs: [ByteRun], number: Int) -> Bool {
  row = @row_in(runs, number)
  is_in_run(runs, number, row)
    and row < @row + @size
    and rank(runs, row, runs[number].byte()) == rank(runs, @row, runs[number].byte())
}

// Passing a run adds its rows to the rank of its own byte.
proof fn rank_after_run(ending: Ending, runs: [ByteRun], first: Int, last: Int, number: Int) {
  require ending.is_in(runs, first, last), first <= number <= last

  spec row = ending.row_in(runs, number)
  spec end = ending.row_in(runs, number + 1)
  claim is_in_run(runs, number, row)
    and row < end == min(runs[number].end(), ending.row + ending.size)
  claim every byte in 0..256 {
    rank(runs, end, byte)
      == rank(runs, row, byte) + if byte == runs[number].byte() { end - row } else { 0 }
  } by {
    buckets.rank_in_run(runs, number, row, byte)
    buckets.rank_in_run(runs, number, end, byte)
  }
}

// Each part that has any rows has room for them between `start` and `end`.
spec fn Parts.lie_within(self, start: Int, end: Int) -> Bool {
  every byte in 0..256 {
    @sizes[byte] == 0 or start + @sizes[byte] <= @ends[byte] <= end
  }
}
