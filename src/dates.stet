// Finds the first and last date lines of a text that arrives in parts.
import time

const weekdays = ["Monday", "Tuesday", "Wednesday", "Thursday", "Friday", "Saturday", "Sunday"]

// No date line is longer than this, once its spaces have been squeezed.
const longest_line = "Wednesday 30 September 1901  \r".size

// Each is as it was written, without its weekday.
pub data Dates { first: Text, last: Text }

pub type DateFinder {
  pub readonly dates: Dates? = none,
  line: List<u8> = [],  // The start of the unfinished line, with its spaces squeezed.
}

pub fn DateFinder.new() -> DateFinder { DateFinder {} }

pub fn DateFinder.add(edit self, part: [u8]) {
  var start = 0
  while part[start..].find('\n') is some(size) {
    @extend_line(part[start..start + size])
    @end_line()
    start += size + 1
  }

  @extend_line(part[start..])
}

// Any number of spaces may surround a date. So this drops those that begin the line, and keeps only
// two of any other run, which still shows that words aren't singly spaced.
fn DateFinder.extend_line(edit self, bytes: [u8]) {
  for byte in bytes {
    if @line.size > longest_line { return }
    if byte != ' ' or not (@line.is_empty() or @line.ends_with("  ")) { @line.push(byte) }
  }
}

fn DateFinder.end_line(edit self) {
  if date_in(@line) is some(date) {
    @dates = Dates { first: @dates?.first else date, last: date }
  }

  @line.clear()
}

fn date_in(line: [u8]) -> Str? {
  (weekday, some(date)) =
    (line.strip_suffix("\r") else line).trim_chars(" ").cut(' ') else return none
  if not weekdays.any(name => name.bytes == weekday) { return none }

  (day, some(rest)) = date.cut(' ') else return none
  (month, some(year)) = rest.cut(' ') else return none
  is_date = 1 <= day.size <= 2
    and day.all(byte => byte.is_digit())
    and time.month_names.any(name => name.bytes == month)
    and year.size == 4
    and year.all(byte => byte.is_digit())
  if is_date { date.utf8() } else { none }
}
