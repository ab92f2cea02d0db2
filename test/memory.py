#!/usr/bin/env python3
# Tries the files that take the most memory, which `round_trip` checks. Each has many more blocks
# than there are threads, so that finished blocks wait for their turn. It runs in an empty folder.
import os
import random

from measuring import round_trip
from program import MB


def check(name, megabytes, make_megabyte, stored_blocks=0):
    """Returns the size of the archive."""
    # A piece at a time, because a child's peak memory starts from this script's.
    rng = random.Random(1)
    with open(name, "wb") as file:
        for _ in range(megabytes):
            file.write(make_megabyte(rng))

    round_trip(name, threads=4, block_megabytes=4, stored_blocks=stored_blocks)
    os.remove(name)
    return os.path.getsize("packed")


def noise(rng):
    return rng.randbytes(MB)


def new_speakers(rng):
    """Has a new name every six bytes. As words, those have very many endings of one size."""
    lines = bytearray(rng.randbytes(MB // 6 * 6).translate(bytes(128 | i for i in range(256))))
    for at, byte in [(0, b"\n"), (1, b"A"), (5, b":")]:
        lines[at::6] = byte * (MB // 6)
    return lines


def varied_text(rng):
    """Has about as many distinct words as can be inverted a word at a time."""
    return b" ".join(rng.choices(VOCABULARY, k=MB // 8))


def make_word(rng):
    return bytes(rng.choices(b"abcdefghijklmnopqrstuvwxyz", k=rng.randint(2, 12)))


VOCABULARY = [make_word(random.Random(seed)) for seed in range(100_000)]

assert check("new speakers", 40, new_speakers) < 20 * MB
assert check("varied text", 40, varied_text) < 16 * MB
assert check("noise", 100, noise, stored_blocks=25) == 100 * MB + 33 + 25 * 21
