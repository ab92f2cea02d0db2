// Cuts one day out of a text that arrives in parts. The day begins with the first date line that
// has its date, and ends just before the next one that has another.
import ./dates { Date }
import ./held_line { HeldLine }

// Where the text has got to, with respect to the day.
type Stage = before | within | after

table stage_from_date_line(stage: Stage, is_the_day: Bool) -> Stage {
  :before | false => :before
  :before | true  => :within
  :within | true  => :within
  :within | false => :after
  :after  | _     => :after
}

// The day's next bytes: those that were held over from earlier parts, and then some of this part.
pub data Clipping { held: HeldLine = HeldLine.new(), text: [u8] = [] }

spec fn Clipping.bytes(self) -> [u8] { @held.bytes() + @text }

pub type Excerpt {
  date: Date,
  stage: Stage = :before,
  line: HeldLine? = HeldLine.new(),  // The unfinished line, or none if it can't be a date line.
}

spec fn Excerpt.held_bytes(self) -> [u8] {
  if @line is some(line) { line.bytes() } else { [] }
}

pub fn Excerpt.new(date: Date) -> Excerpt { Excerpt { date } }

pub fn Excerpt.add(edit self, part: [u8]) -> Clipping {
  // Nothing comes out before the day has begun, or once it has ended.
  claim if @stage == :before or old @stage == :after { result.bytes().is_empty() }
  claim Int(@stage) >= Int(old @stage)

  // In between, no byte is lost, added or moved, wherever the part begins and ends.
  spec unread = old @held_bytes() + part
  claim match (old @stage, @stage) {
    (:before, :within) => unread.ends_with(result.bytes() + @held_bytes())
    (:within, :within) => unread == result.bytes() + @held_bytes()
    (:within, :after) => unread.starts_with(result.bytes())
    (:before, :after) => any from in 0..=unread.size { unread[from..].starts_with(result.bytes()) }
    else => true
  }

  if @stage == :after { return Clipping {} }

  // The part's first line began in earlier parts, and may go on into later ones.
  held = @line else HeldLine.new()
  first_end = part.find_or_end('\n')
  @line = @line?.plus(part[..first_end])
  if first_end == part.size {
    return if @stage == :within and @line is none {
      Clipping { held, text: part }
    } else {
      Clipping {}
    }
  }

  if @line?.date() is some(date) { @stage = stage_from_date_line(@stage, date == @date) }
  if @stage == :after { return Clipping {} }

  has_first_line = @stage == :within
  (from, to) = @add_lines(part, first_end + 1)
  prove unread[unread.size - part.size + from..] == part[from..]
  prove if has_first_line { unread[0..] == held.bytes() + part }
  Clipping { held: if has_first_line { held } else { HeldLine.new() }, text: part[from..to] }
}

// Reads the lines from `first_start` on, and returns the range of `part` that's in the day.
fn Excerpt.add_lines(edit self, part: [u8], first_start: Size) -> (Size, Size) {
  require @stage != :after, 1 <= first_start <= part.size, part[first_start - 1] == '\n'

  claim result.0 <= result.1 <= part.size
  claim if old @stage == :within { result.0 == 0 and @stage != :before }
  claim if @stage == :before { result.0 == result.1 }
  claim if @stage == :within { @held_bytes() == part[result.1..] }

  var from = 0, at = first_start
  while dates.next_date_line(part, at) is some(line) {
    if @stage == :before { from = line.start }
    @stage = stage_from_date_line(@stage, line.date == @date)
    if @stage == :after { return (from, line.start) }
    at = line.end + 1
  }

  last_start = if part[at..].find_last('\n') is some(size) { at + size + 1 } else { at }
  @line = HeldLine.new().plus(part[last_start..])
  if @stage == :before {
    (0, 0)
  } else {
    (from, if @line is none { part.size } else { last_start })
  }
}

// Returns the day's last bytes at the end of the text, or none if no date line had its date.
pub fn Excerpt.finish(self) -> Clipping? {
  claim (result is none) == (@stage == :before)
  claim if result is some(last) {
    last.bytes() == if @stage == :within { @held_bytes() } else { [] }
  }

  match @stage {
    :before => none
    // A line with no LF is no date line.
    :within => Clipping { held: @line else HeldLine.new() }
    :after => Clipping {}
  }
}
