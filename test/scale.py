#!/usr/bin/env python3
# Runs the built program at full size, and checks its time and memory. It runs in an empty folder.
import filecmp
import hashlib
import os
import random

from measuring import round_trip, run
from program import MB


def write_repeated(name, piece, size):
    # A piece at a time, because a child's peak memory starts from this script's.
    chunk = piece * max(1, 65536 // len(piece))
    with open(name, "wb") as file:
        while file.tell() < size:
            file.write(chunk[: size - file.tell()])


def write_fibonacci_word(name, size):
    shorter, longer = b"a", b"ab"
    while len(longer) < 4096:
        shorter, longer = longer, longer + shorter
    earlier, order = [shorter], [longer]
    while sum(map(len, order)) < size:
        earlier, order = order, order + earlier
    with open(name, "wb") as file:
        file.writelines(order)


# The memory allowed here is well under the size of the file.
run("generate", "-s", "100M", "-o", "century")
usual = round_trip("century", threads=2, block_megabytes=1)
assert usual < 0.5, usual

round_trip("century", threads=4, block_megabytes=4)
assert os.path.getsize("packed") < 4 * MB

# This is the archive that the plain program made of it, before any tuning.
with open("packed", "rb") as file:
    digest = hashlib.sha256(file.read()).hexdigest()
assert digest == "014c11db5bd7a64d97d51ad6ef106da0a9ca7f3bd1332e183b5bc3d104a40f91", digest

run("-j", "3", "pack", "century", "-o", "again")
assert filecmp.cmp("packed", "again", shallow=False)

# Each of these fills a block of the largest size. A quadratic step would take hours on one.
repetitions = {
    "zeros": b"\0",
    "one letter": b"A",
    "short words": b"a B ",
    "breaks": b"\n",
    "colons": b":",
    "turns": b"\nA:",
    "a phrase": b"Hear, hear! ",
    "a long period": random.Random(1).randbytes(100_003),
}
for name, piece in repetitions.items():
    write_repeated(name, piece, 16 * MB)
write_fibonacci_word("fibonacci", 16 * MB)
for name in [*repetitions, "fibonacci"]:
    cost = round_trip(name, threads=1, block_megabytes=16)
    assert cost < 8 * usual, (name, cost, usual)
    assert os.path.getsize("packed") < MB // 2, name

with open("noise", "wb") as file:
    for seed in range(8):
        file.write(random.Random(seed).randbytes(MB))
round_trip("noise", threads=2, block_megabytes=4, stored_blocks=2)
assert os.path.getsize("packed") <= 8 * MB + 33 + 2 * 21

# Noise gets no models, so `report` has no more to do than `pack`.
packing, _ = run("pack", "noise", "-o", "packed")
reporting, _ = run("report", "noise")
assert reporting < 2 * packing, (reporting, packing)
