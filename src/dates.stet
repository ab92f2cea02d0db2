// Reads dates and date lines.
import time

const weekdays = ["Monday", "Tuesday", "Wednesday", "Thursday", "Friday", "Saturday", "Sunday"]

// No date line is shorter than this, without its LF.
const shortest_line = "Friday 1 May 1901".size

// It needn't be in the calendar. January is month 0.
pub data Date { day: Int, month: Int, year: Int }

// Reads a date such as "7 May 1926".
pub fn Date.parse(text: [u8]) -> Date? {
  // A text may be all date lines, and searching such short ones for their spaces would be slow.
  (first_space, last_space) = (if text.get(1) == ' ' { 1 } else { 2 }, text.size - 5)
  month = try text.slice(first_space + 1, last_space)
  if text[first_space] != ' ' or text[last_space] != ' ' { return none }

  Date {
    day: try text[..first_space].parse_digits(10),
    month: try time.month_names.find_where(name => name.bytes == month),
    year: try text[last_space + 1..].parse_digits(10),
  }
}

// Returns the date of a date line, which is given without its LF.
pub fn date_of(line: [u8]) -> Date? { Date.parse(try after_weekday(line)) }

// Returns that date as it's written, without its weekday.
pub fn written_date(line: [u8]) -> Str? {
  text = try after_weekday(line)
  if Date.parse(text) is none { none } else { text.utf8() }
}

fn after_weekday(line: [u8]) -> [u8]? {
  if line.size < shortest_line { return none }

  words = (line.strip_suffix("\r") else line).trim_chars(" ")
  weekday = try weekdays.first_where(name => words.starts_with(name))
  words[weekday.size..].strip_prefix(" ")
}

// The line's LF is at `end`.
pub data DateLine { start: Size, end: Size, date: Date }

spec fn is_line(text: [u8], start: Int, end: Int) -> Bool {
  0 <= start <= end < text.size
    and (start == 0 or text[start - 1] == '\n')
    and text[end] == '\n'
    and every at in start..end { text[at] != '\n' }
}

// Returns the first whole date line at or after `from`, which is where a line starts.
pub fn next_date_line(text: [u8], from: Size) -> DateLine? {
  require from <= text.size, from == 0 or text[from - 1] == '\n'

  claim if result is some(line) {
    from <= line.start
      and is_line(text, line.start, line.end)
      and date_of(text[line.start..line.end]) == line.date
  }

  // No date line is passed over.
  claim every start in from..(result?.start else text.size), end in start..text.size {
    if is_line(text, start, end) { date_of(text[start..end]) is none }
  }

  var at = from
  while at + shortest_line < text.size {
    invariant from <= at <= text.size and (at == 0 or text[at - 1] == '\n')
    invariant every start in from..at, end in start..text.size {
      if is_line(text, start, end) { date_of(text[start..end]) is none }
    }

    // Any line that ends before `reach` is too short, so a run of those takes just one step.
    reach = at + shortest_line
    end = reach + try text[reach..].find('\n')
    start = if text[at..reach].find_last('\n') is some(size) { at + size + 1 } else { at }
    if date_of(text[start..end]) is some(date) { return DateLine { start, end, date } }
    at = end + 1
  }

  none
}
