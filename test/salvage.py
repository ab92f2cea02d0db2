#!/usr/bin/env python3
# Salvages large files from a pipe, and checks the time and memory. It runs in an empty folder.
import filecmp
import os
import random
import subprocess
from pathlib import Path

from measuring import run
from program import MB, PROGRAM


def salvage(parts, threads=2):
    """Pipes the parts in, and returns the exit code and the report."""
    arguments = [PROGRAM, "-j", str(threads), "salvage", "-o", "salvaged"]
    with open("report", "wb") as report:
        process = subprocess.Popen(arguments, stdin=subprocess.PIPE, stderr=report)
    with process.stdin as pipe:
        pipe.writelines(parts)
    _, status, usage = os.wait4(process.pid, 0)
    assert usage.ru_utime + usage.ru_stime < 30, usage
    assert usage.ru_maxrss / 1024 < 50 + 20 * threads, usage
    return os.waitstatus_to_exitcode(status), Path("report").read_text().splitlines()


# One bit is flipped in the third of a century's 26 blocks.
run("generate", "-s", "100M", "-o", "century")
run("pack", "century", "-o", "packed")
subprocess.run("{ head -c 8388608 century; tail -c 92275708 century; } > rest", shell=True, check=True)
archive = bytearray(Path("packed").read_bytes())
archive[400_000] ^= 1
for threads in [1, 2, 4]:
    assert salvage([archive], threads) == (3, [
        "intact: 8388608 bytes, 1 January 1901 to 18 December 1908",
        "damaged: 152706 bytes at byte 304728",
        "intact: 92275708 bytes, 9 January 1913 to 22 December 2000",
    ])
    assert filecmp.cmp("rest", "salvaged", shallow=False)
    filecmp.clear_cache()

# A block is still found after 100 MB of junk. In a table of numbers, a quarter or half of all the
# offsets look like the header of a long block.
rng = random.Random(1)
order = subprocess.check_output([PROGRAM, "pack"], input=b"Order!\n")
with open("century", "rb") as century:
    junk = {
        "noise": lambda: rng.randbytes(MB),
        "zeros": lambda: bytes(MB),
        "plain text": lambda: century.read(MB),
        "32-bit ones": lambda: b"\1\0\0\0" * (MB // 4),
        "16-bit ones": lambda: b"\1\0" * (MB // 2),
        "the longest sizes": lambda: b"\1\xff\xff\0" * (MB // 4),
    }
    for name, make_megabyte in junk.items():
        found = salvage(make_megabyte() if index < 100 else order for index in range(101))
        assert found == (3, [f"damaged: {100 * MB + 13} bytes at byte 0", "intact: 7 bytes"]), name

# A date line of 100 MB.
with open("spaces", "wb") as file:
    file.writelines([b" " * MB] * 50 + [b"Friday 4 May 1951"] + [b" " * MB] * 50 + [b"\r\n"])
run("pack", "spaces", "-b", "1M", "-o", "packed")
found = salvage([Path("packed").read_bytes()])
assert found == (0, [f"intact: {100 * MB + 19} bytes, 4 May 1951 to 4 May 1951"])

# The largest payload, with neither the starting header nor the end marker.
with open("noise", "wb") as file:
    file.writelines(rng.randbytes(MB) for _ in range(16))
run("pack", "noise", "-b", "16M", "-o", "packed")
line = f'tail -c +14 packed | head -c {16 * MB + 21} | "$PROGRAM" salvage 2> report | cmp - noise'
subprocess.run(line, shell=True, check=True)

# A million breaks. This comes last, because a child's peak memory starts from this script's.
code, report = salvage([order[13:-20] * 1000] * 1000)
assert code == 3 and len(report) == 2_000_001
assert report[-2:] == ["intact: 7 bytes", "damaged: 0 bytes at byte 28000000"]
