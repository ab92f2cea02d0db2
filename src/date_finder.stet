// Finds the first and last date lines of a text that arrives in parts.
import ./dates
import ./held_line { HeldLine }

// The dates of those lines, as they were written, without their weekdays.
pub data WrittenSpan { first: Text, last: Text }

pub type DateFinder {
  pub readonly span: WrittenSpan? = none,
  line: HeldLine? = HeldLine.new(),  // The unfinished line, or none if it can't be a date line.
}

pub fn DateFinder.new() -> DateFinder { DateFinder {} }

pub fn DateFinder.add(edit self, part: [u8]) {
  // Whole lines are read where they are, so only one that spans parts has to be held.
  var at = 0
  is_at_line_start = @line?.is_empty() else false
  if not is_at_line_start {
    first_end = part.find_or_end('\n')
    @line = @line.take()?.plus(part[..first_end])
    if first_end == part.size { return }
    if @line is some(held) { @add_line(held.squeezed()) }
    at = first_end + 1
  }

  while dates.next_date_line(part, at) is some(found) {
    @add_line(part[found.start..found.end])
    at = found.end + 1
  }

  @line = HeldLine.new().plus(part.cut_last('\n').1 else part)
}

fn DateFinder.add_line(edit self, line: [u8]) {
  date = dates.written_date(line) else return
  @span = WrittenSpan { first: @span?.first else date, last: date }
}
