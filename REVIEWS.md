# Reviews

## 7 January 2027, at 0248f49

### Bugs, worst first

**1. `salvage` loses an untouched block that lies between two stretches of binary junk.**

    hansard generate -s 300K | hansard pack -b 32K -o a.hans
    python3 - <<'END'
    import random, struct
    rng = random.Random(79)
    a = bytearray(open("a.hans", "rb").read())
    for at in (10254, 20732):  # The third and fifth blocks each get 4K of a table of numbers.
        a[at:at + 4096] = b"".join(
            struct.pack("<i", rng.choice([0, 0, 0, -1, rng.randrange(1 << 16)])) for _ in range(1024))
    open("bad.hans", "wb").write(a)
    END
    hansard salvage bad.hans -o out

- Right: the fourth block, from byte 15477 up to 20732, is unchanged. So its 32,768 bytes should be
  written, and reported as `intact: 32768 bytes, 19 December 1941 to 19 December 1941` between two
  breaks. That's rule 9 in NOTES.md, and it's what happens if the junk is zeros.
- Seen: that block isn't written, and the one break is `damaged: 15749 bytes at byte 10254`.
  `check --all` says the same. Four of the seeds from 0 to 99 lose text: 79, 80, 86 and 91.
- Real files do it too, as they might on a disk whose files got mixed up. The whole of a.hans, padded
  to a multiple of 4K, was put into Debian's libaom.so.3.6.0 at byte 2,818,048. `salvage` wrote
  nothing and exited with 1, though all ten blocks were intact. With the archive inside or between
  copies of each of 256 programs and libraries, four of them cost every block.

**2. One changed byte can make `salvage` write an inner archive's text as intact, where README.md
says that it won't.**

    hansard generate -s 100M -o century.txt
    hansard pack century.txt -b 64K -o inner.hans
    hansard pack inner.hans -b 268560 -o outer.hans
    printf X | dd of=outer.hans bs=1 seek=1000 conv=notrunc
    hansard salvage outer.hans -o out

- Right: only a payload has changed, and the next header is in place and continues its check. So by
  README.md and the ticket for `salvage`, that block is passed over. The report should be
  `damaged: 268581 bytes at byte 13` and `intact: 11967265 bytes`, and `out` should be the rest of
  inner.hans.
- Seen: `out` has 14,195,489 bytes, which is more than was packed. It begins with debates in plain
  text, reported as `intact: 2228224 bytes, 25 January 1901 to 9 March 1903`. NOTES.md says that
  blocks kept like this "can't be an inner archive's".
- It's rare, since it needs an inner block that ends just after an outer one. But it happens at the
  default block size too. Pack 1,451,947 random bytes, then the century's default archive, then 4M of
  random bytes, and flip a bit of byte 1000. That gives 75 MB of the inner text as intact.

**3. An error message can be written into the archive that's being read, and spoil it (minor).**

    hansard unpack a.hans >> a.hans 2>&1

- Right: exit with 2 and leave a.hans alone, as `salvage` does. Rule 6 says that a failed run leaves
  my files as they were, and README.md that no command writes to the file that it's reading.
- Seen: it exits with 2, but adds `hansard: the output would overwrite the input` to a.hans, which
  `check` then refuses. `unpack a.hans --day "1 May 1800" 2>> a.hans` adds its message too.

### Gaps for the owner to decide

- **An archive of an archive that's cut short gives the wrong file.** README.md warns of this. The
  century's archive was packed again with `-b 1M`, and cut at 900,000 bytes. `salvage` wrote 21 MB of
  the inner debates as `intact`, and exited with 3. Nothing in the report shows that it isn't what
  was packed. Losing one byte does the same.
- **`pack` misses a change that keeps the file's size and time.** README.md says so. A file that was
  overwritten while it was packed, with its time put back, gave exit 0 and an archive with part of
  each version.
- **`--day` refuses a good day for damage anywhere.** NOTES.md says so. One changed byte in the
  century's last years makes 7 May 1926 exit with 1, and `salvage` takes no `--day`.
- **A private file packed over an existing file of mode 644 can be read by anyone.** The ticket asked
  for that, and there's no warning.
- `pack x > x` exits with 2, but x is empty by then, as NOTES.md says.
- `salvage bad.hans -o out 2> out` saves the text and exits with 3, but the report is lost.
- Ctrl-\ (SIGQUIT) prints a trace, and leaves the hidden temporary file as `kill -9` does.

### Tried, with nothing wrong

- 28,000 round trips of random, ragged and repetitive inputs with `--no-check`, and 36 kinds of 16 MB
  input at `-b 4M` and `-b 16M`. They included Fibonacci and Thue-Morse words, one long word, only
  colons, UTF-16 and over a million speakers. None took over 5 s to pack.
- `--day` against a model written from its ticket, on 5,000 texts with near misses of date lines, in
  blocks of 1 to 5,000 bytes. Also 18 odd dates, and its time against `unpack` with small blocks.
- `salvage --mark` against such a model, on 20,000 archives with bytes changed, lost, inserted,
  zeroed or repeated. Also 100 MB each of four more tables of numbers, which took up to 7 s.
- Sockets, named and nonblocking pipes, closed streams, partly read input, files in /proc, links, a
  file replaced while it's packed, a limit on file size, `nohup`, and the owner of a replaced file.
- The edges of `generate`'s options, and the table from `report` against the one in README.md.

## 7 January 2027, second review, at 77e15bc

This looked where the review above didn't. The code hasn't changed, so its three bugs are still open.

### Bugs, worst first

**1. `pack` accepts a file that changes while it's read, if that's standard input and has been partly
read.**

    hansard generate -s 100M -o a.txt
    hansard generate -s 100M --seed 2 -o b.txt
    (sleep 0.5; dd if=b.txt of=a.txt bs=1M conv=notrunc) &
    { read -r title; hansard pack -o a.hans; } < a.txt

- Right: exit with 2 and save nothing, as plain `pack < a.txt` does when the file changes. NOTES.md
  says that `pack` and `report` exit with 2 "if a file's size or modification time changes while they
  read it". README.md's one exception is a change that keeps both.
- Seen: it exits with 0, with no message. The archive unpacks without complaint, to 50 MB of the old
  text and then the new one, which is a file that never existed.
- With `truncate -s 60M a.txt` in place of `dd`, it exits with 0 and saves the first 60M. So does
  `pack <> a.txt`, whose input is open for writing too, and `report <> a.txt` also exits with 0.
  Both redirections are uncommon.

**2. A second Ctrl-C leaves a large hidden file behind (minor).**

    head -c 100M /dev/urandom > noise
    hansard pack noise -o noise.hans    # After 3 s, press Ctrl-C twice, half a second apart.
    ls -A

- Right: nothing is left. README.md says that on Ctrl-C the run "removes its temporary file", and
  names only `kill -9` as leaving one. Rule 6 says that a stopped run leaves my files as they were.
- Seen: it ends quietly, and leaves 33 to 50 MB in `.noise.hans.<16 hex digits>.saving~`. The next
  save to the same name removes that, and an old file at `-o` is unharmed.
- A second press is likely, since the first seemed to do nothing for 2 s here, and for 10 s with
  `-b 16M`. A second SIGTERM does no harm.

### Gaps for the owner to decide

- **`salvage` gives up at a part of the file that can't be read,** as on a failing disk. With reads
  made to fail from byte 872,448 of the century's archive, it exited with 2 and didn't save `-o`,
  though it had read five good blocks. The ticket allows that, but README.md doesn't warn of it, and
  the message is just "the system reported an error".
- **`generate` with a narrow `--width` wraps its own date lines, so `--day` misses them.** With
  `-w 20`, 33 of the 49 sittings have no date line. `--day "1 January 1901"` says that there was no
  sitting, and `--day "3 June 1902"` also gives the sittings of 1903 and 1905, with exit 0.
- **The permissions of a file that `-o` replaces are those that it had when the run began.** One that
  went from 644 to 600 during a `pack` was 644 again afterwards.
- `-o` replaces only one name of a file with hard links. The others keep the old bytes.
- If the disk fails to sync the folder at the very end, the run exits with 2, but `-o` has already
  been replaced by the whole new file.

### Tried, with nothing wrong

- Rule 8, against builds of 87601e1, 6f5feb6 and 473e6aa, on 3,000 mixtures of debates, real files
  and repetition, of up to a few MB. Every old archive opened. All were the same bytes as today's,
  except that the first two builds differ on texts of over 65,536 speakers, from before that rule.
  An archive from a94854d is refused, but the first version wasn't finished by then.
- Sizes past 4 GB: 5 GB of debates through `pack`, `unpack`, `check --all` and `--day`, each in under
  110 MB. Also an archive after 4.7 GB of junk, and a date line after 4.7 GB of spaces.
- The century in blocks of 100 bytes to 64K, memory with a stalled reader or mixed block sizes, and
  the time to search 100 MB of UTF-16, UTF-32, pixels and counters, which was under 4 s.
- 1,600 runs stopped just as their input ended, by Ctrl-C on a pipeline or by SIGTERM. None replaced
  `-o` with part of the input. Also Ctrl-D at a terminal, and four runs saving one file at once.
- A full disk, failed writes, syncs and renames, a connection reset on standard input, and too few
  file descriptors. Each failed with a message, and left the old file alone.
- Names of 255 bytes, or with newlines or bytes that aren't UTF-8, links that dangle or loop, access
  lists, odd umasks, and a private input that has been deleted.
- With two kinds of damage, `unpack` names the first and writes the same bytes on any number of
  threads. `report`'s last row is the size of the archive, and `generate`'s dates are in order, with
  the right weekdays.
