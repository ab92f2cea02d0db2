#!/usr/bin/env python3
# Gets a day from large archives, and checks its bytes, time and memory. It runs in an empty folder.
import filecmp
import random
import subprocess

from measuring import run
from program import MB

SEVENTH = b"Friday 7 May 1926\n"


def write(name, parts):
    # A part at a time, because a child's peak memory starts from this script's.
    with open(name, "wb") as file:
        file.writelines(parts)


def shell(line):
    subprocess.run(line, shell=True, check=True)


def repeated(piece, megabytes):
    return [piece * (MB // len(piece))] * megabytes


def check_day(name, text, date):
    """The day in the file `text` has to be `expected`, and cost not much more than all of it."""
    run("pack", text, "--no-check", "-b", "1M", "-o", "packed")
    unpack = ["-j", "2", "unpack", "packed", "-o", "back"]
    whole_seconds, _ = run(*unpack)
    seconds, megabytes = min(run(*unpack, "--day", date) for _ in range(2))
    assert filecmp.cmp("back", "expected", shallow=False), name
    filecmp.clear_cache()
    assert seconds < 2 * whole_seconds + 0.1, (name, seconds, whole_seconds)
    assert megabytes < 60, (name, megabytes)


# The first and last days of a century, and the first again from a pipe.
run("generate", "-s", "100M", "-o", "century")
shell("sed -n '/^ *Friday 22 December 2000$/,$p' century > expected")
check_day("the last day", "century", "22 December 2000")
shell("sed -En '3p; 4,${/^ *[A-Za-z]+day [0-9]+ [A-Za-z]+ [0-9]+$/q; p}' century > expected")
check_day("the first day", "century", "01 January 1901")
shell('cat packed | "$PROGRAM" unpack --day "1 January 1901" | cmp - expected')

# Each of these is one day of 100 MB, with lines that are costly to read or to hold.
spaces = repeated(b" ", 50)
days = {
    "blank lines": [SEVENTH, *repeated(b"\n", 100)],
    "date lines": repeated(SEVENTH + b"Wednesday 07 May 1926\r\n", 100),
    "nearly date lines": [SEVENTH, *repeated(b"Sunday 30 December 190x\n", 100)],
    "one long line": [SEVENTH, *repeated(b"Order! ", 100)],
    "a long date line": [*spaces, b"Friday 7 May 1926", *spaces, b"\r\n"],
    "a long line with no LF": [SEVENTH, *spaces, b"Monday 10 May 1926", *spaces],
}
for name, parts in days.items():
    write("expected", parts)
    check_day(name, "expected", "7 May 1926")

# None of the spaces around another day's date come out, whether it's before the day or after it.
other = [*spaces[:25], b"Monday 10 May 1926", *spaces[:25], b"\n"]
write("text", [*other, SEVENTH, *other])
write("expected", [SEVENTH])
check_day("other days", "text", "7 May 1926")

# Stored blocks are the quickest to unpack.
rng = random.Random(1)
write("expected", (rng.randbytes(MB) if index else SEVENTH for index in range(21)))
check_day("noise", "expected", "7 May 1926")
