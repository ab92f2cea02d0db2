// Reads a date line from the rules, for the plain versions of `salvage` and `unpack --day`. It uses
// none of the real code.

const weekdays = "Monday Tuesday Wednesday Thursday Friday Saturday Sunday"

const months =
  "January February March April May June July August September October November December"

// Returns the date as it's written, in a line that's given without its LF.
pub fn date_of(line: Str) -> Text? {
  [weekday, day, month, year] =
    line.trim_suffix("\r").trim_chars(" ").split(' ').list() else return none
  _ = (try day.to_u64(), try year.to_u64())
  if day.size > 2 or year.size != 4 { return none }
  if weekdays.words().has(weekday) and months.words().has(month) {
    "{day} {month} {year}"
  } else {
    none
  }
}
