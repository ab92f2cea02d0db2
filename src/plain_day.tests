// What `unpack --day` should write, worked out slowly from the rules, with the whole text in hand.
import random
import ./plain_dates

pub fn day_in(text: [u8], date: Str) -> List<u8>? {
  lines = text.split_inclusive('\n')
  wanted = with_two_digits(date)
  rest = lines[try lines.find_where(line => date_of(line) == wanted)..]
  count = rest.find_where(line => date_of(line) is some(found) and found != wanted) else rest.size
  concat(rest[..count])
}

fn date_of(line: [u8]) -> Text? {
  with_two_digits(try plain_dates.date_of((try line.strip_suffix("\n")).utf8_lossy()))
}

fn with_two_digits(date: Str) -> Text {
  if date[1] == ' ' { "0{date}" } else { date }
}

pub const dates = ["7 May 1926", "07 May 1926", "17 May 1926", "7 May 1927", "7 September 1926"]

// Most of its lines are date lines, or have a few bytes more or less than one.
pub fn ragged_text(edit rng: random.Rng) -> List<u8> {
  weekdays = ["Friday", "Wednesday"]
  strays = [" ", "  ", "\r", "\n", "\n\n\n", "\t", "0", "É", "Order, order! ".repeat(3)[..]]
  var text = List<u8>()
  for _ in 0..rng.below(12) {
    var line = concat([
      spaces(edit rng),
      "{weekdays[rng.below(weekdays.size)]} {dates[rng.below(dates.size)]}",
      spaces(edit rng),
      if rng.chance(0.3) { "\r\n" } else { "\n" },
    ])

    while not line.is_empty() and rng.chance(0.4) {
      at = rng.below(line.size)
      stray = strays[rng.below(strays.size)]
      line = concat([line[..at], stray, line[at + rng.below(2)..]])
    }

    text.extend(line)
  }

  if rng.chance(0.5) { text.truncate(max(text.size - rng.below(20), 0)) }
  text
}

fn spaces(edit rng: random.Rng) -> Text { " ".repeat([0, 0, 1, 2, 3, 40][rng.below(6)]) }
