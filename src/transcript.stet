// Makes up the Official Report of the Parliament of Marrowland, from 1901 to 2000.
import random { Rng }
import time { Date }
import ./phrasebook { Cues, phrase, skewed_below }

const first_day = Date { year: 1901, month: 1, day: 1 }
const days_in_century = 36_525
const seat_count = 120
const years_between_elections = 4

// Every quarter of a century brings new subjects, and a new printer with a new column width.
const era_years = 25
const era_widths = [62, 68, 72, 78]

const weekdays = ["Monday", "Tuesday", "Wednesday", "Thursday", "Friday"]

// The chance that the compositor ends a line early.
const ragged_chance = 0.005

data Member { name: Text, seat: Text }

pub type Transcript {
  rng: Rng,
  size: Size,
  fixed_width: Int?,
  members: List<Member>,
  next_election: Int = first_day.year + years_between_elections,
  cues: Cues = Cues {},
  width: Int = 0,
  page: Text = "",    // The sitting so far.
  written: Size = 0,  // The size of the sittings before it.
}

// The sittings are spread over the century so that they add up to about `size` bytes.
pub fn Transcript.new(size: Size, seed: Int, fixed_width: Int?) -> Transcript {
  var rng = random.new(seed)
  members = List.filled_by(seat_count, _ => {
    Member { name: member_name(edit rng), seat: phrase("seat", Cues {}, edit rng) }
  })

  Transcript { rng, size, fixed_width, members }
}

// The last sitting adjourns after the speech that reaches the size.
pub fn Transcript.next_sitting(edit self) -> Text? {
  if @is_full() { return none }

  date = @sitting_date()
  era = (date.year - first_day.year) / era_years
  @width = @fixed_width else era_widths[era]
  @cues.year = date.year
  while @next_election <= date.year { @hold_election() }

  @heading("PARLIAMENT OF MARROWLAND")
  @heading(
    "{weekdays[date.weekday() - 1]} {date.day} {time.month_names[date.month - 1]} {date.year}"
  )
  for _ in 0..@rng.between(1, 3) {
    if not @is_full() { @debate(era) }
  }

  @paragraph("Adjourned at {@rng.between(2, 29)} minutes past {@rng.between(4, 11)} o'clock.")
  @written += @page.size
  replace(edit @page, "")
}

fn Transcript.is_full(self) -> Bool { @written + @page.size >= @size }

fn Transcript.sitting_date(self) -> Date {
  days = Int(i128(days_in_century) * i128(@written) / i128(@size))
  date = Date.from_day_number(first_day.day_number() + days)

  // The House doesn't sit at the weekend.
  Date.from_day_number(date.day_number() - max(date.weekday() - weekdays.size, 0))
}

fn member_name(edit rng: Rng) -> Text {
  surname = phrase("surname", Cues {}, edit rng).upper_ascii()
  if rng.chance(0.3) { return "{phrase("lady", Cues {}, edit rng)} {surname}" }
  "{phrase("title", Cues {}, edit rng)} {phrase("given_name", Cues {}, edit rng)} {surname}"
}

fn Transcript.hold_election(edit self) {
  for edit member in @members {
    if @rng.chance(0.3) { member.name = member_name(edit @rng) }
  }

  @next_election += years_between_elections
}

fn Transcript.debate(edit self, era: Int) {
  @cues.subject = @say("subject_{era}")
  title = @cues.subject.split(' ').map(word => capitalized(word)).join(" ")
  @cues.bill = "{title} {@say("bill_kind")} Bill"
  @heading(@cues.bill.upper_ascii())

  // A few members do most of the talking.
  cast = List.filled_by(@rng.between(4, 9), _ => skewed_below(edit @rng, seat_count))
  @cues.seat = @members[@rng.below(seat_count)].seat
  @speech(cast[0], "motion")
  var last = cast[0]
  for _ in 0..@rng.between(4, 16) {
    if @is_full() { return }
    member = cast[skewed_below(edit @rng, cast.size)]
    if member == last { continue }
    if @rng.chance(0.4) {
      @paragraph("{@give_floor(member)}: {capitalized(@say("intervention"))}")
      if @rng.chance(0.3) { @paragraph("The SPEAKER: {capitalized(@say("ruling"))}") }
      @speech(last, "opening")
    } else {
      @speech(member, "opening")
      last = member
    }
  }

  ayes = @rng.between(30, 80)
  noes = @rng.between(20, seat_count - ayes)
  @paragraph("Question put. The House divided. Ayes {ayes}, Noes {noes}.")
  @paragraph("Question accordingly {if ayes > noes { "agreed to" } else { "negatived" }}.")
}

// Returns the label that the member's words are printed under.
fn Transcript.give_floor(edit self, member: Int) -> Text {
  @cues.rival = replace(edit @cues.seat, @members[member].seat)
  "{@members[member].name} ({@members[member].seat})"
}

fn Transcript.speech(edit self, member: Int, opening: Str) {
  var words = "{@give_floor(member)}: {@say(opening)}"
  for left in reverse 0..1 + skewed_below(edit @rng, 4) {
    for _ in 0..@rng.between(2, 6) {
      words.add(" {capitalized(@say("sentence"))}")
      if @rng.chance(0.04) { words.add(" {@say("interruption")}") }
    }

    if left == 0 and @rng.chance(0.4) { words.add(" {capitalized(@say("closing"))}") }
    @paragraph(replace(edit words, ""))
  }
}

fn Transcript.say(edit self, rule: Str) -> Text { phrase(rule, @cues, edit @rng) }

fn capitalized(words: Str) -> Text { "{words[..1].upper_ascii()}{words[1..]}" }

fn Transcript.heading(edit self, title: Str) {
  if title.size > @width { return @paragraph(title) }
  @page.add("{" ".repeat((@width - title.size) / 2)}{title}\n\n")
}

// Fills each line with as many words as fit, apart from the compositor's slips.
fn Transcript.paragraph(edit self, words: Str) {
  var column = 0, limit = @width
  for word in words.words() {
    if column > 0 and column + 1 + word.size > limit {
      @page.push('\n')
      column = 0
      limit = if @rng.chance(ragged_chance) { @rng.between(@width / 2, @width) } else { @width }
    } else if column > 0 {
      @page.push(' ')
      column += 1
    }

    @page.add(word)
    column += word.size
  }

  @page.add("\n\n")
}
