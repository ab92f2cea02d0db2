#!/usr/bin/env python3
# Tries the files that take the most memory, which `round_trip` checks. Each has many more blocks
# than there are threads, so that finished blocks wait for their turn. It runs in an empty folder.
import os
import random

from measuring import MB, round_trip


def check(name, megabytes, make_megabyte):
    """Returns the size of the archive."""
    # A piece at a time, because a child's peak memory starts from this script's.
    rng = random.Random(1)
    with open(name, "wb") as file:
        for _ in range(megabytes):
            file.write(make_megabyte(rng))

    round_trip(name, threads=4, block_megabytes=4)
    os.remove(name)
    return os.path.getsize("packed")


def noise(rng):
    return rng.randbytes(MB)


assert check("noise", 100, noise) == 100 * MB + 33 + 25 * 21
