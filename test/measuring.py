# Helpers for the scripts that measure the built program.
import filecmp
import os
import subprocess

PROGRAM = os.environ["PROGRAM"]
MB = 1 << 20


def run(*arguments):
    """Returns the CPU seconds and peak megabytes of a run, which has to succeed."""
    process = subprocess.Popen([PROGRAM, *arguments])
    _, status, usage = os.wait4(process.pid, 0)
    assert status == 0, (arguments, status)
    return usage.ru_utime + usage.ru_stime, usage.ru_maxrss / 1024


def round_trip(name, threads, block_megabytes):
    """Returns the CPU seconds that packing took for each megabyte."""
    options = ["-j", str(threads)]
    seconds, packing = run(*options, "pack", name, "-b", f"{block_megabytes}M", "-o", "packed")
    _, unpacking = run(*options, "unpack", "packed", "-o", "back")
    assert filecmp.cmp(name, "back", shallow=False), name
    filecmp.clear_cache()

    allowed = 32 + 14 * threads * block_megabytes
    assert max(packing, unpacking) < allowed, (name, packing, unpacking, allowed)
    return seconds / (os.path.getsize(name) / MB)
