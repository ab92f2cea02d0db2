# Helpers for the scripts that measure the built program.
import filecmp
import os
import subprocess

from program import MB, PROGRAM


def run(*arguments):
    """Returns the CPU seconds and peak megabytes of a run, which has to succeed."""
    process = subprocess.Popen([PROGRAM, *arguments])
    _, status, usage = os.wait4(process.pid, 0)
    assert status == 0, (arguments, status)
    return usage.ru_utime + usage.ru_stime, usage.ru_maxrss / 1024


def count_stored_blocks(archive):
    count = 0
    with open(archive, "rb") as file:
        file.seek(13)
        while payload_size := int.from_bytes(file.read(20)[4:8], "little"):
            count += file.read(1) == b"\0"
            file.seek(payload_size - 1, os.SEEK_CUR)
    return count


def round_trip(name, threads, block_megabytes, stored_blocks=0):
    """Returns the CPU seconds that packing took for each megabyte."""
    options = ["-j", str(threads)]
    seconds, packing = run(*options, "pack", name, "-b", f"{block_megabytes}M", "-o", "packed")
    _, unpacking = run(*options, "unpack", "packed", "-o", "back")
    assert filecmp.cmp(name, "back", shallow=False), name
    filecmp.clear_cache()

    # A block that fails its check is stored, so a slip in the sort or the models would show here.
    assert count_stored_blocks("packed") == stored_blocks, name

    allowed = 32 + 14 * threads * block_megabytes
    assert max(packing, unpacking) < allowed, (name, packing, unpacking, allowed)
    return seconds / (os.path.getsize(name) / MB)
