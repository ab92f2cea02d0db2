import random
import ./plain_day

fn Clipping.list(take self) -> List<u8> { concat([@held.take_bytes(1 << 20), @text]) }

fn cut_out(text: [u8], date: Str, part_size: Size) -> List<u8>? {
  var excerpt = Excerpt.new(Date.parse(date) else panic("{date} is no date")), kept = List<u8>()
  for part in text.chunks(part_size) { kept.append(excerpt.add(part).list()) }
  last = excerpt.finish() else {
    expect kept.is_empty()
    return none
  }

  kept + last.list()
}

// The real code has to agree with the plain version, at every size of part.
fn day_in(text: [u8], date: Str) -> List<u8>? {
  plain = plain_day.day_in(text, date)
  for part_size in 1..=text.size + 1 { expect cut_out(text, date, part_size) == plain }
  plain
}

fn expect_day(before: Str, day: Str, after: Str) {
  expect day_in(before + day + after, each("7 May 1926", "07 May 1926")) == day.bytes.list()
}

test "a day runs from its date line's leading spaces to just before the next day's" {
  expect_day(
    "Monday 3 May 1926\nPrayers.\nHEADING\n",
    "   Friday 7 May 1926  \r\nOrder!\nHEADING\n",
    "   Monday 10 May 1926  \r\nPrayers.\n",
  )
}

test "two sittings in a row come out together, but not one that comes after another date" {
  expect_day(
    "",
    "Friday 07 May 1926\nOrder!\nSunday 7 May 1926\nOrder!\n",
    "Friday {each("17 May 1926", "7 June 1926", "7 May 1925")}\nFriday 7 May 1926\nErrata.\n",
  )
}

test "the last day runs to the end of the text, whose unfinished line is no date line" {
  ending = each("", "   ", "Monday 10 May 1926", " Monday 10 May 1926 \r", "Order! ".repeat(10))
  expect_day("", "Friday 7 May 1926\n" + ending, "")
}

test "the end of a long line is no date line" {
  long = "Order! ".repeat(6)
  expect_day("{long}Friday 7 May 1926\n", "Friday 7 May 1926\n{long}Monday 10 May 1926\n", "")
}

test "a day that no date line has isn't found" {
  text = each("", "Friday 7 May 1926", "7 May 1926\n", "Monday 17 May 1926\n")
  expect day_in(text, "7 May 1926") is none
}

test "any day of a ragged text is what the plain version gives" (seed: u32) {
  var rng = random.new(seed)
  text = plain_day.ragged_text(edit rng)
  for date in plain_day.dates { _ = day_in(text, date) }
}
