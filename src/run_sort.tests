import ./suffix_array
import ./samples { made_up, repetitive }

fn plain_sort(text: [u8], marks: [Int]) -> List<Int> {
  suffix_array.build(text, 256).map(start => {
    if marks.find(start) is some(mark) { 256 + mark } else { Int(text[start - 1]) }
  })
}

fn check_sort(text: [u8], places: [u16]) {
  var marks: List<Int> = [0]
  for place in places { marks.push_unique(Int(place) % text.size) }
  runs = sort(text, 256, marks)
  expect runs.flat_map(run => List.filled(count_of(run), value_of(run))) == plain_sort(text, marks)
}

test "any bytes sort as they do by a suffix array" (first: u8, rest: List<u8>, places: List<u16>) {
  check_sort(concat([[first], rest]), places)
}

test "so do repetitive ones" (seed: u32, places: List<u16>) { check_sort(repetitive(seed), places) }

test "so does a transcript" { check_sort(made_up(60_000, 1), [1, 2, 30_000, 59_999]) }

test "a mark can be anywhere, even before the first LMS suffix or after the last" {
  text = each("", "zzy", "aab") + "abracadabra".repeat(30) + each("", "zzy", "aa")
  check_sort(text, List.filled_by(text.size, at => u16(at)))
}

test "a run can have more suffixes than one entry counts" {
  check_sort("hear, ".repeat(2000) + "here, ".repeat(600), [])
}

test "a Fibonacci word, which recurses deeply" {
  var shorter = "a", longer = "ab"
  while longer.size < 20_000 { (shorter, longer) = (longer, longer + shorter) }
  check_sort(longer, [5000, 5001])
}

test "a text whose dictionary would be most of it gets a plain suffix array" {
  text = "a".repeat(12_000) + "banana".repeat(100)
  expect name_substrings(text.bytes, Cuts.of(text.bytes)) is not none
  expect shorten(text.bytes, 256, [0]) is none
  check_sort(text, [6000, 12_300])
}
