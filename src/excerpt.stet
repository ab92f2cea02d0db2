// Cuts one day out of a text that arrives in parts. The day begins with the first date line that
// has its date, and ends just before the next one that has another.
import ./dates { Day }
import ./held_line { HeldLine }

// Where the text has got to, with respect to the day.
type Stage = before | within | after

table stage_from_date_line(stage: Stage, is_the_day: Bool) -> Stage {
  :before | false => :before
  :before | true  => :within
  :within | true  => :within
  :within | false => :after
  :after  | _     => :after
}

// The day's next bytes: those that were held over from earlier parts, and then some of this part.
pub data Clipping { held: HeldLine = HeldLine.new(), text: [u8] = [] }

pub type Excerpt {
  day: Day,
  stage: Stage = :before,
  line: HeldLine? = HeldLine.new(),  // The unfinished line, or none if it can't be a date line.
}

pub fn Excerpt.new(day: Day) -> Excerpt { Excerpt { day } }

pub fn Excerpt.add(edit self, part: [u8]) -> Clipping {
  if @stage == :after { return Clipping {} }

  // The part's first line began in earlier parts, and may go on into later ones.
  held = @line else HeldLine.new()
  first_end = part.find_or_end('\n')
  @line = @line?.plus(part[..first_end])
  if first_end == part.size {
    return if @stage == :within and @line is none {
      Clipping { held, text: part }
    } else {
      Clipping {}
    }
  }

  if @line?.day() is some(day) { @stage = stage_from_date_line(@stage, day == @day) }
  match @stage {
    :before => Clipping { text: @add_lines(part[first_end + 1..], 0) }
    :within => Clipping { held, text: @add_lines(part, first_end + 1) }
    :after => Clipping {}
  }
}

// Reads the lines from `first_start` on, and returns the day's share of `text`.
// it.
fn Excerpt.add_lines(edit self, text: [u8], first_start: Size) -> [u8] {
  var from = 0, at = first_start
  while dates.next_date_line(text, at) is some(line) {
    if @stage == :before { from = line.start }
    @stage = stage_from_date_line(@stage, line.day == @day)
    if @stage == :after { return text[from..line.start] }
    at = line.end + 1
  }

  last_start = if text.find_last('\n') is some(end) { end + 1 } else { 0 }
  @line = HeldLine.new().plus(text[last_start..])
  if @stage == :before { [] } else if @line is none { text[from..] } else { text[from..last_start] }
}

// Returns the day's last bytes at the end of the text, or none if no date line had its date.
pub fn Excerpt.finish(self) -> Clipping? {
  match @stage {
    :before => none
    // A line with no LF is no date line.
    :within => Clipping { held: @line else HeldLine.new() }
    :after => Clipping {}
  }
}
