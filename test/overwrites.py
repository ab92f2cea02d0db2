#!/usr/bin/env python3
# Sends each output, report and message to the file that's being read, which may never change. It
# runs in an empty folder.
import itertools
import os
import pty
import socket
import subprocess
from pathlib import Path

from program import PROGRAM

ARCHIVE = subprocess.check_output([PROGRAM, "pack"], input=b"Friday 7 May 1926\nOrder!\n")
CONTENTS = [ARCHIVE, ARCHIVE[:-1], b"Order!\n"]

COMMANDS = [
    "pack", "pack -o out", "pack -b 0", "pack -b big", "pack -o missing/out", "pack -o in",
    "unpack", "unpack -o out", "unpack -o /dev/full", "unpack --day '7 May 1926'",
    "unpack --day '1 May 1800'", "unpack --day never", "check", "check --all", "check >> in",
    "report", "report -b 17M", "report > /dev/full", "salvage", "salvage -o out",
]

ROUTES = ["{} in", "{} link", "{} < in", "{} - <> link", "{} /dev/stdin < in", "{} /dev/fd/3 3< in"]
REDIRECTIONS = [">> in", "1<> twin"]
OUT_OPTIONS = ["-o in", "-o link", "-o - >> in", "-o /dev/stdout >> in"]
ERRORS = ["2>> in", "2<> twin"]


def run(line, contents):
    """Returns the exit code and the outputs. No run may change the file that it reads."""
    Path("in").write_bytes(contents)
    Path("out").write_text("old")
    process = subprocess.run(f'"$PROGRAM" {line}', shell=True, capture_output=True)
    assert Path("in").read_bytes() == contents, (line, contents)
    return process.returncode, process.stdout, Path("out").read_bytes()


Path("in").touch()
os.link("in", "twin")
os.symlink("in", "link")

# An output is refused, however it and the input are named.
SAVERS = ["pack", "unpack", "unpack --day '7 May 1926'", "salvage"]
for command, route in itertools.product([*SAVERS, "check", "check --all", "report"], ROUTES):
    for output in REDIRECTIONS + (OUT_OPTIONS if command in SAVERS else []):
        line = f"{route.format(command)} {output}"
        assert run(f"{line} 2> log", ARCHIVE) == (2, b"", b"old"), line
        assert Path("log").read_text() == "hansard: the output would overwrite the input\n", line
        assert run(f"{line} 2>&1", ARCHIVE)[0] == 2, line

# So is the report of `salvage`, and then no text is saved.
for errors in ERRORS:
    assert run(f"salvage in -o new {errors}", ARCHIVE)[0] == 2 and not Path("new").exists(), errors

# A device, such as a terminal, can be both.
assert run("pack < /dev/null > /dev/null", b"")[0] == 0

# A message is left out. But for that, each run is as it would be with standard error elsewhere.
assert run("unpack in --day '1 May 1800' 2>> in", ARCHIVE)[0] == 4
for contents, command, route in itertools.product(CONTENTS, COMMANDS, ROUTES):
    line = route.format(command)
    expected = (2, b"", b"old") if command.startswith("salvage") else run(line, contents)
    for errors in ERRORS:
        assert run(f"{line} {errors}", contents) == expected, (line, errors, contents)

# A file gets messages if it isn't the one that's read, even if it's standard input.
for line in ["check in", "check missing", "check in/below", "generate -s lots"]:
    Path("log").write_text("")
    assert run(f"{line} < log 2>> log", b"Order!\n")[0] != 0, line
    assert Path("log").read_text().startswith("hansard: "), line

# So does a terminal or a socket that is.
for ours, theirs in [pty.openpty(), [end.detach() for end in socket.socketpair()]]:
    process = subprocess.run([PROGRAM, "pack", "-b", "0"], stdin=theirs, stderr=theirs)
    os.close(theirs)
    assert process.returncode == 2 and os.read(ours, 100).startswith(b"hansard: --block-size")
