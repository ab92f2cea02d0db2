// Each command saves `-o` whole, or not at all.
import server/scenarios {
  CommandResult, check_all_or_nothing, check_concurrent, run_command, write_file,
}
import ../main { with_tool }
import ../samples { four_sittings }

test "whatever fails, packing leaves the old file or the whole archive" with scenarios {
  with_tool(() => check_all_or_nothing("pack in -o other -b 300"))
}

test "whatever fails, unpacking leaves the old file or the whole new one" with scenarios {
  with_tool(() => {
    expect run_command("pack in -o packed -b 300") == CommandResult {}
    check_all_or_nothing("unpack packed -o other")
  })
}

test "whatever fails, getting a day leaves the old file or the whole day" with scenarios {
  with_tool(() => {
    write_file("a.hans", four_sittings())
    check_all_or_nothing("unpack a.hans --day '15 May 1902' -o other")
  })
}

test "whatever fails, salvaging leaves the old file or the whole new one" with scenarios {
  with_tool(() => {
    write_file("a.hans", four_sittings())
    check_all_or_nothing("salvage a.hans -o other")
  })
}

test "two runs that write one file act as if one ran after the other" with scenarios {
  with_tool(() => check_concurrent("pack in -o packed", "pack other -o packed"))
}
