// Inputs that the tests of several modules share.
import ./transcript { Transcript }

pub fn made_up(size: Size, seed: Int, fixed_width: Int? = none) -> Text {
  var transcript = Transcript.new(size, seed, fixed_width), text = ""
  while transcript.next_sitting() is some(sitting) { text.add(sitting) }
  text
}
