#!/usr/bin/env python3
# Presses Ctrl-C again and again at each command that saves a file. It runs in an empty folder.
import os
import random
import shlex
import signal
import subprocess
import time
from pathlib import Path

from program import MB, PROGRAM
from stopping import SIGNALS, check_stopped, set_up


def start(arguments, **options):
    """Returns a run that has made its temporary file."""
    command = [PROGRAM, *shlex.split(arguments), "-o", "kept/old"]
    process = subprocess.Popen(command, stderr=subprocess.PIPE, **options)
    while len(os.listdir("kept")) == 1:
        assert process.poll() is None, (arguments, "ended by itself")
        time.sleep(0.001)
    return process


set_up()

# Each block of these takes long enough for many presses.
Path("digits").write_text("Friday 7 May 1926\n" + random.Random(1).randbytes(16 * MB).hex())
subprocess.run([PROGRAM, "pack", "digits", "-b", "12M", "--no-check", "-o", "packed"], check=True)

rng = random.Random(1)
for arguments in [
    "pack digits -b 4M", "-j 1 pack digits -b 4M", "unpack packed", "salvage packed",
    "-j 1 unpack packed --day '7 May 1926'", "generate -s 20G",
]:
    for first in SIGNALS:
        with start(arguments) as process:
            time.sleep(0.1)
            process.send_signal(first)
            for _ in range(400):
                time.sleep(rng.uniform(0, 0.1))
                if process.poll() is not None:
                    break
                process.send_signal(signal.SIGINT)
            process.kill()
            check_stopped(process, [first, signal.SIGINT])

# Just two presses, while blocks of the largest size are being finished.
with start("pack digits -b 16M") as process:
    for _ in range(2):
        time.sleep(0.4)
        process.send_signal(signal.SIGINT)
    check_stopped(process, [signal.SIGINT])

# Ctrl-C also stops whatever was writing the input, and what came before that isn't saved.
for arguments in ["pack", "-j 1 pack", "unpack", "salvage"] * 20:
    with start(arguments, stdin=subprocess.PIPE) as process:
        process.stdin.write(b"HNSD")
        process.stdin.flush()
        process.send_signal(signal.SIGINT)
        process.stdin.close()
        check_stopped(process, [signal.SIGINT])

# A background job, which starts with Ctrl-C ignored, goes on ignoring it.
signal.signal(signal.SIGINT, signal.SIG_IGN)
with start("pack", stdin=subprocess.PIPE) as process:
    process.send_signal(signal.SIGINT)
    time.sleep(0.3)
    assert process.communicate(b"Order!\n")[1] == b"" and process.returncode == 0
assert subprocess.check_output([PROGRAM, "unpack", "kept/old"]) == b"Order!\n"
