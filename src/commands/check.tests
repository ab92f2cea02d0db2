// Refusing a damaged archive, as `check` and `unpack` do.
import server/scenarios { CommandResult, read_file, run_command, write_file }
import ../main { contents_of, failure, speech, with_tool }

test "each kind of damage is named, and leaves the output alone" with scenarios {
  with_tool(() => {
    expect run_command("pack other -o packed") == CommandResult {}
    good = contents_of("packed")
    cases: List<(List<u8>, Text)> = [
      (speech.bytes.list(), "this isn't a hansard archive (at byte 0)"),
      (good[..36].list(), "the archive is truncated (at byte 13)"),
      (good[..41].list(), "the archive is truncated (at byte 41)"),
      (concat([good[..13], good[41..]]), "a header is damaged or out of place (at byte 13)"),
      (concat([good[..35], "x", good[36..]]), "a block is damaged (at byte 13)"),
      (concat([good, "x"]), "there's more data after the end of the archive (at byte 61)"),
    ]

    for (bytes, message) in cases {
      write_file("bad", bytes)
      expect run_command("check bad") == failure(1, message)
      expect run_command("unpack bad -o in") == failure(1, message)
      expect read_file("in") == speech
    }
  })
}

test "an archive with any byte changed, or cut anywhere, is refused" with scenarios {
  set_time_limit(120s)
  with_tool(() => {
    expect run_command("pack in -o packed -b 490") == CommandResult {}
    good = contents_of("packed")
    for at in 0..good.size {
      expect run_command("check", input: good[..at]).exit_code == 1
      changed = concat([good[..at], [good[at] ^ (u8(1) << (at % 8))], good[at + 1..]])
      expect run_command("check", input: changed).exit_code == 1
    }
  })
}
