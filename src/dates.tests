test "a date is its three numbers, with or without a leading zero" {
  expect Date.parse(each("7 May 1926", "07 May 1926")) == Date { day: 7, month: 4, year: 1926 }
  expect Date.parse("99 February 0000") == Date { day: 99, month: 1, year: 0 }
  expect date_of("  Sunday 07 May 1926 \r") == Date.parse("7 May 1926")
}

test "texts that are nearly dates" {
  for date in [
    "", "7", "7 May", "May 1926", " May 1926", "007 May 1926", "+7 May 1926", "-7 May 1926",
    "7th May 1926", "7 may 1926", "7 MAY 1926", "7 Sep 1926", "7 May 926", "7 May 01926",
    "7 May +926", "7 May 1_26", "7  May 1926", "7 May  1926", " 7 May 1926", "7 May 1926 ",
    "7 May 1926\n", "7 May 1926\r", "7\tMay 1926", "٧ May 1926", "Friday 7 May 1926",
  ] {
    expect Date.parse(date) is none
  }
}

test "the shortest date line is found after any number of short lines, or a line of any size" {
  count = each(0..40)
  before = each("\n".repeat(count), "x\n".repeat(count), "x".repeat(count) + "\n")
  text = before + "Friday 1 May 1901\n"
  date = Date { day: 1, month: 4, year: 1901 }
  expect next_date_line(text, 0) == DateLine { start: before.size, end: text.size - 1, date }
  expect next_date_line(text, text.size) is none
}
