test "a small grammar, worked by hand" {
  parsed = parse("# A comment.\n[cry]\n<word>, <$seat>!\n[Laughter.]\n\n[word]\nhear\n")
  cry: List<Piece> = [:rule(1), :words(", "), :cue(:seat), :words("!")]
  expect parsed.rules == [[cry, [:words("[Laughter.]")]], [[:words("hear")]]]
}

test "every rule gives finished words" (seed: u32) {
  var rng = random.new(seed)
  cues = Cues { subject: "eels", bill: "Eels Bill", seat: "Fenby", rival: "Mudwick", year: 1950 }
  for rule, _ in grammar.numbers {
    said = phrase(rule, cues, edit rng)
    expect not said.is_empty() and said == said.trim() and not said.contains("  ")
    expect not said.has('<') and not said.has('>') and not said.has('$')
  }
}
