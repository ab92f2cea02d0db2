#!/usr/bin/env python3
# Stops each command, whatever it's working on or waiting for. It runs in an empty folder.
import os
import random
import shlex
import subprocess
import time
import zlib
from pathlib import Path

from program import MB, PROGRAM
from stopping import SIGNALS, check_stopped, set_up

DAY = "--day '7 May 1926'"


def check_stops(arguments, stdin=None, stdout=subprocess.DEVNULL, stderr=subprocess.PIPE):
    """Each signal has to end a run soon, quietly, and with the files as they were."""
    for sent in SIGNALS:
        with subprocess.Popen(
            [PROGRAM, *shlex.split(arguments)], stdin=stdin, stdout=stdout, stderr=stderr
        ) as process:
            try:
                time.sleep(0.3)
                assert process.poll() is None, (arguments, "ended by itself")
                process.send_signal(sent)
                process.wait(5)
                check_stopped(process, [sent])
            finally:
                process.kill()


def archive_of(blocks):
    """Each block is packed just once, however often it's repeated."""
    packed = {
        block: subprocess.check_output([PROGRAM, "pack", "-b", "16M"], input=block)
        for block in set(blocks)
    }
    archive = bytearray(packed[blocks[0]][:13])
    check = int.from_bytes(archive[9:], "little")
    parts = [(packed[block][13:29], packed[block][33:-20]) for block in blocks]
    for fields, payload in [*parts, (bytes(16), b"")]:
        check = zlib.crc32(fields, check)
        archive += fields + check.to_bytes(4, "little") + payload
    return archive


set_up()
Path("digits").write_text(random.Random(1).randbytes(16 * MB).hex())
Path("orders").write_text("Friday 7 May 1926\n" + "Order!\n" * 1_000_000)
subprocess.run([PROGRAM, "pack", "orders", "-o", "orders.hans"], check=True)
with open("hollow", "wb") as file:
    file.truncate(4000 * MB)

# Nobody has opened the first of these, and the second has a reader that never reads.
os.mkfifo("unopened")
os.mkfifo("stalled")
stalled = os.open("stalled", os.O_RDWR)

# Waiting to write. Each of these writes more than the megabyte that a pipe can grow to hold.
for command in [
    "generate -s 5M", "pack digits -b 64K", "unpack orders.hans", f"unpack orders.hans {DAY}",
    "salvage orders.hans",
]:
    check_stops(f"{command} -o unopened")
    check_stops(f"{command} -o stalled")
    check_stops(command, stdout=stalled)

# So does the report of an archive with this many breaks.
Path("breaks").write_bytes(subprocess.check_output([PROGRAM, "pack"], input=b"Order!\n") * 50_000)
for command in ["salvage breaks", "salvage breaks -o kept/old", "-j 1 salvage breaks -o kept/new"]:
    check_stops(command, stderr=stalled)
check_stops("check --all breaks", stdout=stalled)

# A reader that does read gets all of that report.
report = subprocess.run([PROGRAM, "check", "--all", "breaks"], capture_output=True).stdout
saving = subprocess.run([PROGRAM, "salvage", "breaks", "-o", "saved"], capture_output=True)
assert (saving.returncode, saving.stderr) == (3, report) and report.count(b"\n") == 99_999

# Waiting to read.
silent, _writer = os.pipe()
for command in [
    "pack", "pack -o kept/old", "unpack", "unpack -o kept/new", "check", "report",
    "salvage", "salvage -o kept/old", "check --all", f"unpack {DAY}", f"unpack {DAY} -o kept/old",
]:
    check_stops(f"{command} unopened")
    check_stops(command, stdin=silent)

# Working. A run that has a file to remove first finishes its blocks, so those are smaller.
check_stops("report digits -b 16M")
for output in ["", "-o /dev/null"]:
    check_stops(f"pack digits -b 16M {output}")
    check_stops(f"generate -s 20G {output}")
check_stops("pack /dev/urandom -b 256K -o kept/new")
for output in ["kept/old", "kept/new"]:
    check_stops(f"generate -s 20G -o {output}")
with subprocess.Popen(["yes"], stdout=subprocess.PIPE) as endless:
    check_stops("pack -o kept/old", stdin=endless.stdout)
for command in ["salvage", "salvage -o kept/old", "-j 1 salvage -o kept/new", "check --all"]:
    check_stops(f"{command} /dev/zero")
    check_stops(f"{command} hollow")

# Looking for a day writes nothing. Once the noise has made the reads large, it seldom reads either.
Path("vast").write_bytes(archive_of([random.Random(1).randbytes(MB)] + [bytes(16 * MB)] * 5000))
for command in ["unpack -o kept/old", "-j 1 unpack -o kept/new"]:
    check_stops(f"{command} vast {DAY}")

# With no signal, a named pipe's reader can come late, and it gets everything.
for command in [["generate"], ["pack", "orders"], ["unpack", "orders.hans"]]:
    with subprocess.Popen([PROGRAM, *command, "-o", "unopened"]) as process:
        time.sleep(0.3)
        assert process.poll() is None, command
        received = Path("unopened").read_bytes()
    assert process.returncode == 0, command
    assert received == subprocess.check_output([PROGRAM, *command]), command
