#!/usr/bin/env python3
# Checks the mode of what the built program writes, however its input is reached. It runs in an
# empty folder.
import errno
import itertools
import os
import struct
import subprocess

from program import PROGRAM

PRIVATE_MODES = [0o600, 0o640, 0o400, 0o660, 0o700, 0o602, 0o771]
OPEN_MODES = [0o644, 0o604, 0o444, 0o755]
UMASKS = [0o022, 0o000, 0o027, 0o077, 0o222]

# Each of these shell lines gives the command the file `in` itself, and not a pipe.
ROUTES = [
    "{} in",
    "{} link",
    "{} < in",
    "{} - < link",
    "{} /dev/stdin < in",
    "{} <> in",
    "{{ head -c 1 > /dev/null; {}; }} < in_after_a_byte",
]


def mode_after(line, command, out="out", umask=0o022):
    """Returns the mode of the output, and removes it."""
    script = line.format(f'"$PROGRAM" {command} -o {out}')
    subprocess.run(script, shell=True, check=True, umask=umask)
    mode = os.stat(out).st_mode & 0o7777
    os.remove(os.path.realpath(out))
    return mode


def write(name, contents, mode):
    if os.path.exists(name):
        os.remove(name)
    with open(name, "wb") as file:
        file.write(contents)
    os.chmod(name, mode)


def share_new_files(folder):
    """Gives a folder a default access list, so that the umask doesn't apply there, if it can."""
    owner, group, others = 1, 4, 32
    entries = b"".join(struct.pack("<HHi", who, 6, -1) for who in [owner, group, others])
    try:
        os.setxattr(folder, "system.posix_acl_default", struct.pack("<I", 2) + entries)
    except OSError as error:
        if error.errno != errno.EOPNOTSUPP:
            raise


text = b"Friday 7 May 1926\nThe House sat in private.\n"
archive = subprocess.check_output([PROGRAM, "pack"], input=text)
os.symlink("in", "link")
os.symlink("not_there_yet", "dangling")
os.mkdir("shared")
share_new_files("shared")

commands = [
    ("pack", text),
    ("unpack", archive),
    ("unpack --day '7 May 1926'", archive),
    ("salvage", archive),
]
for (command, contents), mode in itertools.product(commands, PRIVATE_MODES + OPEN_MODES):
    write("in", contents, mode)
    write("in_after_a_byte", b"x" + contents, mode)
    wanted = 0o600 if mode in PRIVATE_MODES else 0o666

    for route, umask in itertools.product(ROUTES, UMASKS):
        if "<>" not in route or os.access("in", os.W_OK):
            found = mode_after(route, command, umask=umask)
            assert found == wanted & ~umask, (command, oct(mode), route, oct(umask), oct(found))

    assert mode_after("{} in", command, "dangling") == wanted & ~0o022, (command, oct(mode))
    if mode in PRIVATE_MODES:
        assert mode_after("{} in", command, "shared/out") == 0o600, (command, oct(mode))

    # A pipe has mode 600 itself, but it isn't a private file.
    assert mode_after("cat in | {}", command) == 0o644, (command, oct(mode))
    assert mode_after("cat in | {} /dev/stdin", command) == 0o644, (command, oct(mode))

    # A file that's replaced keeps its own mode.
    for old_mode in [0o600, 0o640, 0o666]:
        write("out", b"old", old_mode)
        assert mode_after("{} in", command) == old_mode, (command, oct(mode), oct(old_mode))

# Standard input counts only if it's what is read.
write("closed", text, 0o600)
write("open", text, 0o644)
assert mode_after("{} open < closed", "pack") == 0o644
assert mode_after("{} < closed", "generate -s 1K") == 0o644
