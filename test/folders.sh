#!/bin/bash
# Checks that the built program, $PROGRAM, gives each period just the files of its own folder.
set -eu

old_line='Cat eats. Owl eats. Mouse eats. Key clicks. Pen clicks.'
new_line='Cat eats. Owl eats. Mouse clicks. Key clicks. Pen clicks.'

compare() { "$PROGRAM" --min-count 2 --neighbors 2 --passage 10 "$@" > out; }

# Both periods are large enough to be read in several volumes.
mkdir many few
for file in 1 2 3 4 5 6; do
  yes "$old_line" | head -10000 > many/$file
  if [ $file -le 4 ]; then yes "$new_line" | head -16000 > few/$file; fi
done

STET_CORES=4 compare many few
grep -qx 'Old period: 600,000 words, 300,000 sentences, 6 files' out
grep -qx 'New period: 640,000 words, 320,000 sentences, 4 files' out
grep -qx '1. mouse' out

# A link mustn't bring one period's text into the other.
mkdir old
echo "$old_line" > old/1
echo "$new_line" > new
ln -s ../new old/link
code=0
compare old new 2> err || code=$?
test $code = 2
grep -q old/link err
