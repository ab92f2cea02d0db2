// Makes up phrases from the grammar in phrases.txt.
//
// There, a line [name] begins a rule, and each line below it is one way to say it. Earlier ways are
// chosen more often. <name> stands for another rule, and <$name> for one of the Cues.
import random { Rng }

// What a phrase can refer to.
pub data Cues {
  subject: Text = "",
  bill: Text = "",
  seat: Text = "",   // The constituency of the member who is speaking.
  rival: Text = "",  // That of the member who spoke before.
  year: Int = 0,
}

type Cue = subject | bill | seat | rival | year | number
type Piece = words(Text) | rule(Int) | cue(Cue)

// Each rule has a list of ways, and each way is a list of pieces.
type Grammar { numbers: Map<Text, Int>, rules: List<List<List<Piece>>> }

const source: [u8] = embed "phrases.txt"

// This is worked out during the build, so a mistake in the file stops the build.
const grammar = parse(source.utf8() else panic("phrases.txt isn't UTF-8"))

const rule_letters = ascii_set("abcdefghijklmnopqrstuvwxyz0123456789_")

fn heading(line: Str) -> Str? {
  name = try (try line.strip_prefix("[")).strip_suffix("]")
  if name.skip(0, rule_letters) == name.size { name } else { none }
}

fn parse(text: Str) -> Grammar {
  lines = text.lines().filter(line => not line.is_blank() and not line.starts_with("#"))
  var numbers = Map<Text, Int>(), rules = List<List<List<Piece>>>()
  for number, name in lines.filter_map(line => heading(line)) { numbers[name] = number }
  for line in lines {
    if heading(line) is not none {
      rules.push([])
    } else {
      rules[rules.size - 1].push(parse_way(line, numbers))
    }
  }

  Grammar { numbers, rules }
}

fn parse_way(line: Str, numbers: Map<Text, Int>) -> List<Piece> {
  var pieces = List<Piece>()
  for part in line.split('>') {
    (words, reference) = part.cut('<')
    if not words.is_empty() { pieces.push(:words(words)) }
    name = reference else continue
    pieces.push(
      if name.strip_prefix("$") is some(cue) {
        :cue(Cue.from_name(cue) else panic("phrases.txt names an unknown cue"))
      } else {
        :rule(numbers.get(name) else panic("phrases.txt names an unknown rule"))
      }
    )
  }

  pieces
}

// Chooses a number below `count`, and favors the low ones.
pub fn skewed_below(edit rng: Rng, count: Int) -> Int { min(rng.below(count), rng.below(count)) }

pub fn phrase(rule: Str, cues: Cues, edit rng: Rng) -> Text {
  var output = ""
  expand(grammar.numbers.get(rule) else panic("there's no such rule"), cues, edit rng, edit output)
  output
}

fn expand(rule: Int, cues: Cues, edit rng: Rng, edit output: Text) {
  ways = grammar.rules[rule]
  for piece in ways[skewed_below(edit rng, ways.size)] {
    match piece {
      :words(words) => output.add(words)
      :rule(inner) => expand(inner, cues, edit rng, edit output)
      :cue(:subject) => output.add(cues.subject)
      :cue(:bill) => output.add(cues.bill)
      :cue(:seat) => output.add(cues.seat)
      :cue(:rival) => output.add(cues.rival)
      :cue(:year) => output.add_int(cues.year - rng.between(1, 30))
      :cue(:number) => output.add_int(2 + skewed_below(edit rng, 98))
    }
  }
}
