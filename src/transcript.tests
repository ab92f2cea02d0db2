import ./samples { made_up }

test "a seed always gives the same transcript, and another seed doesn't" {
  expect made_up(3000, 1) == made_up(3000, 1)
  expect made_up(3000, 1) != made_up(3000, 2)
}

type Width = Int where 1 <= it <= 100

test "it reaches its size, fits its width and adjourns" (seed: Int, size: u8, width: Width) {
  wanted = 1 + 20 * Int(size)
  text = made_up(wanted, seed, width)
  expect wanted <= text.size < wanted + 8000
  expect text.lines().all(line => line.size <= width or not line.has(' '))
  expect text.ends_with("o'clock.\n\n")
}

test "the sittings run from 1901 to 2000" {
  var transcript = Transcript.new(1 << 40, 1, none)
  expect transcript.next_sitting() is some(first) and first.contains("Tuesday 1 January 1901")
  transcript.written = (1 << 40) - 1
  expect transcript.next_sitting() is some(last) and last.contains("Friday 29 December 2000")
  expect transcript.next_sitting() is none
}
