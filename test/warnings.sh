#!/bin/bash
# Tries the warnings of the built program, $PROGRAM, on real streams.
set -eu

for copy in 1 2; do
  echo 'Cat eats. Owl eats. Mouse eats. Key clicks. Pen clicks.' >> old
  echo 'Cat eats. Owl eats. Mouse clicks. Key clicks. Pen clicks.' >> new
done

warn() { "$PROGRAM" old new --min-count 2 --neighbors 2 --passage 10 "$@"; }

# Warnings follow the report, even in one stream.
for format in --top=20 --json; do
  warn $format > expected 2> err
  test "$(grep -c '^company: warning: ' err)" = 2
  warn $format 2>&1 | cmp - <(cat expected err)
done

# One that can't be written changes neither the report nor the exit code.
exec 5> >(true)
wait $!
warn --json > out 2>&5
cmp expected out
warn --json > out 2> /dev/full
cmp expected out
warn --json > out 2>&-
cmp expected out

# A report that can't be written gets none.
exec 6> /dev/full
for descriptor in 5 6; do
  if warn >&$descriptor 2> err || grep -q warning err; then exit 1; fi
done
