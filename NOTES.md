# Notes

## Open questions
None.

## Rules that must always hold
1. Unpacking gives me back every byte that I packed, whatever the file was.
2. A truncated or damaged archive never passes for a sound one, unpacks to wrong bytes or crashes
   the program. The commands that read an archive agree on whether it's sound.
3. The number of threads never changes a byte of my archive, or of the text and the report that I
   get from it.
4. Memory depends on the block size and the number of threads, and not on the size of my file.
5. A hundred megabytes take seconds, even if they only repeat themselves, or are noise, zeros or
   plain text where an archive should be.
6. A run that fails or is stopped leaves my files as they were.
7. A new file made from my private file is never readable by anyone else, even while it's being
   written. A file that `-o` replaces isn't new: it keeps its own permissions, and its temporary
   file has them too.
8. An archive made by any earlier build always opens.
9. The format doesn't change for speed alone, and every archive is, byte for byte, what it was
   before.
10. When I salvage an archive, damage to one block never costs me another, and junk never costs me
    an intact block.
11. Apart from marks, `salvage` writes only whole blocks that passed their checks, and it reports
    every break. If only payloads have changed, in place, it writes nothing that I didn't pack.
12. What I get from `unpack --day` is, byte for byte, that day's part of what I packed, wherever the
    blocks begin and end.
13. Getting a day is never much slower than unpacking everything.
14. `pack` and `report` never succeed on a file whose size or modification time changed while they
    read it, even if it was only added to, or is standard input.

## Other rules
Reading and writing
- `-j` can't raise the number of threads above the number of CPUs.
- An output counts as the file that's being read even by a link or a redirection. Refusing it can't
  save the file from `pack x > x`, since the shell empties it first.
- A pipe is never refused for changing, so a log that's still growing can be piped in with `cat`.
- If the input can't be read at all, as with a folder, nothing is written.
- If `-o` is a named pipe, the run waits for a reader until it gets a signal.
- `-o /dev/stderr` and `-o /dev/fd/3` work for a pipe, but exit with 2 if they lead to a file.
- A signal that's ignored when a run starts, as in a background job, stays ignored.

Generating and packing
- `generate` adjourns after the speech that reaches `--size`, so it writes a little more than that.
  The same options always give the same text. `--width` goes up to 1,000, which is the widest
  column that the model of wraps predicts.
- A block in which over 1% of the bytes are control bytes, other than whitespace, gets no models,
  in `report` too.
- Only the first 65,536 speakers in a block have their names moved out. Later ones stay in the text.

Refusing an archive
- A refusal gives the offset in the archive at which the bad header or block begins.
- Anything after an archive's end marker is refused, so archives can't be joined with `cat`.
- Standard output, a pipe or a device may get good blocks, or some or all of the day that was asked
  for, before `unpack` meets the damage and exits with 1.
- `unpack --day` exits with 1 for a damaged archive, and not 4, even if no date line has the date.

Salvaging
- `salvage` exits with 3 for a forged archive whose blocks are intact, but larger than its header
  allows. Its report then has no break.
- If the bytes lost from the end of a block or the starting header are the same as those that begin
  the next header, both are kept, though they overlap. A break of 0 bytes comes between them.
- A starting header is of an unknown version only if it matches its check. Otherwise `salvage` and
  `check --all` skip it as damage.
- `salvage` exits with 2, and leaves `-o` alone, if its report can't be written. If standard error
  is the archive itself, it does so at once.
- While `salvage` saves a file, a pipe or a terminal gets its report 64K at a time, and the rest at
  the end. So a run that fails or is stopped, and saves nothing, may not print all that it found.
