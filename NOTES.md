# Notes

## Open questions
- SPEC.md gives no format for a transcript. The program makes up its own, in the style of Hansard,
  and the models are built for that style. Any other file still packs and unpacks exactly.

## Rules that must always hold
1. Unpacking gives me back every byte that I packed, whatever the file was.
2. A truncated or damaged archive is refused. It never unpacks to wrong bytes or crashes the program.
3. My archive is the same, byte for byte, however many threads made it.
4. Memory depends on the block size and the number of threads, and not on the size of my file.
5. A hundred megabytes take seconds, even if they only repeat themselves.
6. A run that fails leaves my files as they were.
