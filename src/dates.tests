// However the text is cut into parts, the answer has to be the same.
fn span_of(text: Str) -> WrittenSpan? {
  var whole = DateFinder.new()
  whole.add(text)
  for size in [1, 2, 7, 31] {
    var finder = DateFinder.new()
    for part in text.bytes.chunks(size) { finder.add(part) }
    expect finder.span == whole.span
  }

  whole.span
}

fn only(date: Str) -> WrittenSpan { WrittenSpan { first: date, last: date } }

test "the first and last date lines are found, whatever the calendar says" {
  text = "Order!\nSunday 99 May 2000\nMonday 2 June 1950\n\nSaturday 00 February 0000\nOrder!\n"
  expect span_of(text) == WrittenSpan { first: "99 May 2000", last: "00 February 0000" }
  expect span_of(each("", "\n", "Order!\n")) is none
}

test "any weekday goes with any month" {
  weekday = each("Monday", "Tuesday", "Wednesday", "Thursday", "Friday", "Saturday", "Sunday")
  for month in time.month_names {
    expect span_of("{weekday} 1 {month} 1901\n") == only("1 {month} 1901")
  }
}

test "any number of spaces may surround a date, before LF or CRLF" {
  (before, after) = (" ".repeat(each(0, 1, 100)), " ".repeat(each(0, 1, 2, 3, 100)))
  line = "{before}Wednesday 30 September 1901{after}{each("\n", "\r\n")}"
  expect span_of(line) == only("30 September 1901")
}

test "lines that are nearly date lines" {
  for line in [
    "Monday 1 May 1901",
    "Monday 1 May 1901\r",
    "Monday 1 May 1901\r\r\n",
    "Monday 1 May 1901\r \n",
    "\tMonday 1 May 1901\n",
    "Monday 1 May 1901\t\n",
    "\rMonday 1 May 1901\n",
    "1 May 1901\n",
    "Monday  1 May 1901\n",
    "Monday 1   May 1901\n",
    "Monday 1 May  1901\n",
    "Monday  May 1901\n",
    "monday 1 May 1901\n",
    "Monday 1 MAY 1901\n",
    "Mon 1 May 1901\n",
    "Mondays 1 May 1901\n",
    "Monday,1 May 1901\n",
    "Monday 12-May 1901\n",
    "Monday 1 May,1901\n",
    "Monday 1\nMay 1901\n",
    "Monday 123 May 1901\n",
    "Monday +1 May 1901\n",
    "Monday 1 May 901\n",
    "Monday 1 May 19011\n",
    "Monday 1 May 19o1\n",
    "Monday 1 May 1901.\n",
    "On Monday 1 May 1901\n",
    "Wednesday 30 September 1901         x\n",
    "Wednesday 30 September 1901    \r\r\n",
    "Wednesday 30 September 1901    \rx\n",
  ] {
    expect span_of(line) is none
    expect next_date_line(line, 0) is none
  }
}

test "a long line takes no more memory than a short one" {
  var finder = DateFinder.new()
  finder.add("x")
  finder.add(each(" ", "x", "x ").repeat(1000))
  expect finder.line.size <= 31
}

test "a date is its three numbers, with or without a leading zero" {
  expect Date.parse(each("7 May 1926", "07 May 1926")) == Date { day: 7, month: 4, year: 1926 }
  expect Date.parse("99 February 0000") == Date { day: 99, month: 1, year: 0 }
  expect date_of("  Sunday 07 May 1926 \r") == Date.parse("7 May 1926")
}

test "texts that are nearly dates" {
  for date in [
    "", "7", "7 May", "May 1926", " May 1926", "007 May 1926", "+7 May 1926", "-7 May 1926",
    "7th May 1926", "7 may 1926", "7 MAY 1926", "7 Sep 1926", "7 May 926", "7 May 01926",
    "7 May +926", "7 May 1_26", "7  May 1926", "7 May  1926", " 7 May 1926", "7 May 1926 ",
    "7 May 1926\n", "7 May 1926\r", "7\tMay 1926", "٧ May 1926", "Friday 7 May 1926",
  ] {
    expect Date.parse(date) is none
  }
}

test "the shortest date line is found after any number of short lines, or a line of any size" {
  count = each(0..40)
  before = each("\n".repeat(count), "x\n".repeat(count), "x".repeat(count) + "\n")
  text = before + "Friday 1 May 1901\n"
  date = Date { day: 1, month: 4, year: 1901 }
  expect next_date_line(text, 0) == DateLine { start: before.size, end: text.size - 1, date }
  expect next_date_line(text, text.size) is none
}
