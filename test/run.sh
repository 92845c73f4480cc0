#!/bin/bash
# Tries the built program, $PROGRAM, on real files, links and pipes. It runs in an empty folder.
set -eu

mkdir old
for copy in 1 2; do
  echo 'Cat eats. Owl eats. Mouse eats. Key clicks. Pen clicks.' > old/$copy
  echo 'Cat eats. Owl eats. Mouse clicks. Key clicks. Pen clicks.' >> new
done

compare() { "$PROGRAM" --min-count 2 --neighbors 2 --passage 10 "$@" > out; }

compare old new
grep -qx '1. mouse' out

compare <(cat old/*) <(cat new)
grep -qx '1. mouse' out

# A file that has been deleted can still be read while it's open.
cat old/* > gone
compare /dev/fd/3 new 3< gone
mv out expected
{ rm gone; compare /dev/fd/3 new; } 3< gone
cmp expected out

# A link mustn't bring one period's text into the other.
ln -s ../new old/link
code=0
compare old new 2> err || code=$?
test $code = 2
grep -q old/link err

# One source can't be both periods, whatever it's called.
expect_overlap() {
  code=0
  compare "$@" 2> err || code=$?
  test $code = 2
  grep -q overlap err
}

cat new | expect_overlap /dev/stdin /dev/stdin
expect_overlap /dev/fd/3 /dev/fd/4 3< <(cat new) 4<&3
ln new twin
expect_overlap new twin

# Both periods are large enough to be read in several volumes, and each keeps just its own files.
mkdir many few
for file in 1 2 3 4 5 6; do
  yes "$(cat old/1)" | head -10000 > many/$file
  if [ $file -le 4 ]; then yes "$(head -1 new)" | head -16000 > few/$file; fi
done

STET_CORES=4 compare many few
grep -qx 'Old period: 600,000 words, 300,000 sentences, 6 files' out
grep -qx 'New period: 640,000 words, 320,000 sentences, 4 files' out

# Warnings follow the report, even in one stream.
rm old/link
warn() { "$PROGRAM" old new --min-count 2 --neighbors 2 --passage 10 "$@"; }

for format in --top=20 --json; do
  warn $format > expected 2> err
  test "$(grep -c '^company: warning: ' err)" = 2
  warn $format 2>&1 | cmp - <(cat expected err)
done

# One that can't be written changes neither the report nor the exit code.
exec 5> >(true)
wait $!
warn --json > out 2>&5
cmp expected out
warn --json > out 2> /dev/full
cmp expected out
warn --json > out 2>&-
cmp expected out

# A report that can't be written gets none.
exec 6> /dev/full
for descriptor in 5 6; do
  if warn >&$descriptor 2> err || grep -q warning err; then exit 1; fi
done

# One pipe can't be two lists.
code=0
echo owl | compare old new --variants /dev/stdin --ignore /dev/stdin 2> err || code=$?
test $code = 2
test ! -s out
grep -q '"/dev/stdin".*a pipe can only be read once' err
