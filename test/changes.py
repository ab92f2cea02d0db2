#!/usr/bin/env python3
# Changes a file while it's being read, however it's reached. It runs in an empty folder.
import itertools
import os
import random
import subprocess
import time
from pathlib import Path

from program import MB, PROGRAM

TITLE = b"Title\n"
TEXT = TITLE + random.Random(1).randbytes(MB // 2)

# Each of these shell lines gives the command the file `in` itself, and it should read these bytes.
ROUTES = {
    "{} in": TEXT,
    "{} link": TEXT,
    "{} < in": TEXT,
    "{} - < in": TEXT,
    "{} /dev/stdin < in": TEXT,
    "{} <> in": TEXT,
    "{} - <> link": TEXT,
    "{{ read -r title; {}; }} < in": TEXT[len(TITLE):],
    "{{ read -r title; {} -; }} <> in": TEXT[len(TITLE):],
    "{{ read -r title; rm in; {}; }} < in": TEXT[len(TITLE):],
}


def rewrite(file, count):
    os.pwrite(file, bytes([count % 256]), len(TEXT) // 2)


def touch(file, count):
    os.utime(file, (count, count))


def shorten(file, count):
    os.truncate(file, len(TEXT) - count)
    touch(file, 0)


def lengthen(file, count):
    os.truncate(file, len(TEXT) + count)
    touch(file, 0)


def run(route, command, change=None):
    """Makes the change again and again until the run ends, so that some come while it's reading."""
    Path("in").write_bytes(TEXT)
    Path("kept/old").write_text("old")
    line = route.format(f'"$PROGRAM" -j 1 {command}')
    with open("in", "r+b") as file, open("printed", "wb") as printed:
        touch(file.fileno(), 0)
        with subprocess.Popen(line, shell=True, stdout=printed, stderr=subprocess.PIPE) as process:
            for count in itertools.count(1):
                if change is None or process.poll() is not None:
                    break
                change(file.fileno(), count)
                time.sleep(0.002)
            message = process.stderr.read()
    return process.returncode, message


def rewrite_between_blocks(route):
    """Rewrites a file of many blocks just once, while a full pipe holds packing up."""
    Path("in").write_bytes(TEXT * 8)
    line = route.format('"$PROGRAM" -j 1 pack -b 64K')
    with open("in", "r+b") as file:
        touch(file.fileno(), 0)
        with subprocess.Popen(line, shell=True, stdout=subprocess.PIPE) as process:
            start = process.stdout.read(200_000)
            os.pwrite(file.fileno(), bytes(8 * len(TEXT)), 0)
            Path("printed").write_bytes(start + process.stdout.read())
    return process.returncode


def printed_is_refused():
    return subprocess.run([PROGRAM, "check", "printed"], capture_output=True).returncode == 1


os.mkdir("kept")
os.symlink("in", "link")
for route, contents in ROUTES.items():
    for command in ["pack -o kept/old", "pack", "report"]:
        for change in [rewrite, touch, shorten, lengthen]:
            case = (route, command, change.__name__)
            code, message = run(route, command, change)
            assert code == 2 and message.startswith(b"hansard: "), (case, code, message)
            assert os.listdir("kept") == ["old"] and Path("kept/old").read_text() == "old", case
            assert printed_is_refused(), case
            assert command == "pack" or os.path.getsize("printed") == 0, case

    assert rewrite_between_blocks(route) == 2 and printed_is_refused(), route
    assert run(route, "report") == (0, b""), route
    assert run(route, "pack -o kept/old") == (0, b""), route
    assert subprocess.check_output([PROGRAM, "unpack", "kept/old"]) == contents, route

# A pipe has no version to keep to, even a named one, whose time changes with each write.
os.mkfifo("pipe")
for route in ["cat in | {}", "cat in > pipe & {} pipe", "cat in > pipe & {} < pipe"]:
    assert run(route, "pack -o kept/old", touch) == (0, b""), route
    assert subprocess.check_output([PROGRAM, "unpack", "kept/old"]) == TEXT, route
