import random
import time
import ./plain_dates
import ./plain_day

// However the text is cut into parts, the answer has to be the same.
fn span_of(text: Str) -> WrittenSpan? {
  var whole = DateFinder.new()
  whole.add(text)
  for size in [1, 2, 7, 31] {
    var finder = DateFinder.new()
    for part in text.bytes.chunks(size) { finder.add(part) }
    expect finder.span == whole.span
  }

  whole.span
}

fn only(date: Str) -> WrittenSpan { WrittenSpan { first: date, last: date } }

test "the first and last date lines are found, whatever the calendar says" {
  text = "Order!\nSunday 99 May 2000\nMonday 2 June 1950\n\nSaturday 00 February 0000\nOrder!\n"
  expect span_of(text) == WrittenSpan { first: "99 May 2000", last: "00 February 0000" }
  expect span_of(each("", "\n", "Order!\n")) is none
}

test "any weekday goes with any month" {
  weekday = each("Monday", "Tuesday", "Wednesday", "Thursday", "Friday", "Saturday", "Sunday")
  for month in time.month_names {
    expect span_of("{weekday} 1 {month} 1901\n") == only("1 {month} 1901")
  }
}

test "any number of spaces may surround a date, before LF or CRLF" {
  (before, after) = (" ".repeat(each(0, 1, 100)), " ".repeat(each(0, 1, 2, 3, 100)))
  line = "{before}Wednesday 30 September 1901{after}{each("\n", "\r\n")}"
  expect span_of(line) == only("30 September 1901")
}

test "lines that are nearly date lines" {
  for line in [
    "Monday 1 May 1901",
    "Monday 1 May 1901\r",
    "Monday 1 May 1901\r\r\n",
    "Monday 1 May 1901\r \n",
    "\tMonday 1 May 1901\n",
    "Monday 1 May 1901\t\n",
    "\rMonday 1 May 1901\n",
    "1 May 1901\n",
    "Monday  1 May 1901\n",
    "Monday 1   May 1901\n",
    "Monday 1 May  1901\n",
    "Monday  May 1901\n",
    "monday 1 May 1901\n",
    "Monday 1 MAY 1901\n",
    "Mon 1 May 1901\n",
    "Mondays 1 May 1901\n",
    "Monday,1 May 1901\n",
    "Monday 12-May 1901\n",
    "Monday 1 May,1901\n",
    "Monday 1\nMay 1901\n",
    "Monday 123 May 1901\n",
    "Monday +1 May 1901\n",
    "Monday 1 May 901\n",
    "Monday 1 May 19011\n",
    "Monday 1 May 19o1\n",
    "Monday 1 May 1901.\n",
    "On Monday 1 May 1901\n",
    "Wednesday 30 September 1901         x\n",
    "Wednesday 30 September 1901    \r\r\n",
    "Wednesday 30 September 1901    \rx\n",
  ] {
    expect span_of(line) is none
    expect dates.next_date_line(line, 0) is none
  }
}

test "a long line takes no more memory than a short one" {
  var finder = DateFinder.new()
  finder.add("x")
  finder.add(each(" ", "x", "x ").repeat(1000))
  expect finder.line is none or finder.line?.squeezed() == "x  ".bytes.list()
}

test "the dates of a ragged text are what the plain version gives" (seed: u32) {
  var rng = random.new(seed)
  text = plain_day.ragged_text(edit rng)
  lines = text.split('\n').list()
  found = lines[..lines.size - 1].filter_map(line => plain_dates.date_of(line.utf8_lossy()))
  for part_size in 1..=text.size {
    var finder = DateFinder.new()
    for part in text.chunks(part_size) { finder.add(part) }
    expect finder.span?.first == found.first() and finder.span?.last == found.last()
  }
}
