#!/bin/sh
# Tries the built program, $PROGRAM, on real pipes, links and devices. It runs in an empty folder.
set -eu

expect_exit() {
  expected_code=$1
  shift
  code=0
  "$@" > out 2> err || code=$?
  if [ "$code" != "$expected_code" ]; then
    echo "$*: expected exit code $expected_code, but got $code: $(cat err)"
    exit 1
  fi
}

seq 1 200000 > numbers
"$PROGRAM" pack numbers -b 64K -o packed

# The archive depends neither on the threads nor on how the input arrives.
for threads in 1 2 3 8; do
  STET_CORES=$threads "$PROGRAM" pack numbers -b 64K | cmp - packed
  dd if=packed bs=777 status=none | STET_CORES=$threads "$PROGRAM" unpack | cmp - numbers
done
dd if=numbers bs=777 status=none | "$PROGRAM" -j 2 pack -b 64K | cmp - packed

# A file that isn't text at all, and one that's empty.
"$PROGRAM" pack "$PROGRAM" -o program.hans
"$PROGRAM" unpack program.hans | cmp - "$PROGRAM"
"$PROGRAM" pack < /dev/null | "$PROGRAM" unpack | cmp - /dev/null

# The check never has to step in, which would hide a slip from the round trips above.
"$PROGRAM" pack numbers -b 64K --no-check | cmp - packed
"$PROGRAM" pack "$PROGRAM" --no-check | cmp - program.hans

# Outputs that aren't regular files.
"$PROGRAM" unpack packed -o /dev/null
"$PROGRAM" unpack packed -o /dev/stdout | cmp - numbers
"$PROGRAM" unpack packed -o /dev/stdout > redirected
cmp redirected numbers
echo old > target
ln -s target link
"$PROGRAM" unpack packed -o link
test -L link
cmp target numbers
expect_exit 2 "$PROGRAM" unpack packed -o /dev/full

# If the report of `salvage` can't be written, the text isn't saved.
expect_exit 2 sh -c '"$PROGRAM" salvage packed -o unreported 2> /dev/full'
test ! -e unreported

# An input that can't be read at all gives no output, whether it fails to open or only to be read.
mkdir folder
ln -s folder folder_link
for command in pack 'pack -o /dev/fd/3' unpack 'unpack -o /dev/fd/3' check report \
  salvage 'salvage -o /dev/fd/3' 'check --all' 'unpack --day "7 May 1926"'
do
  for input in missing folder folder_link '< folder' '0> write_only' '<&-'; do
    expect_exit 0 sh -c "{ \"\$PROGRAM\" $command $input 3>&1; echo \$? > code; } | cat"
    cmp out /dev/null
    test "$(cat code)" = 2
  done
done

# A refused archive leaves nothing behind, and prints only the blocks before the damage.
head -c $(($(wc -c < packed) / 2)) packed > short
mkdir empty
expect_exit 1 "$PROGRAM" unpack short -o empty/file
rmdir empty
expect_exit 1 "$PROGRAM" unpack short
head -c "$(wc -c < out)" numbers | cmp - out

# What's salvaged depends neither on the threads nor on how the input arrives.
cat short packed > spliced
{ cat out; printf '\n[text may be missing here]\n'; cat numbers; } > expected
expect_exit 1 "$PROGRAM" check --all spliced
mv out expected_report
for threads in 1 2 3 8; do
  dd if=spliced bs=777 status=none | expect_exit 3 env STET_CORES=$threads "$PROGRAM" salvage --mark
  cmp out expected
  cmp err expected_report
done
expect_exit 2 "$PROGRAM" salvage spliced -o /dev/full

# A reader that leaves early ends the program quietly.
{ code=0; "$PROGRAM" unpack packed 2> err || code=$?; echo "$code" > code; } | head -c 1 > out
test "$(cat code)" = 141
test ! -s err
{ code=0; "$PROGRAM" salvage packed 2> err || code=$?; echo "$code" > code; } | head -c 1 > out
test "$(cat code)" = 141
test ! -s err
