#!/bin/sh
# Measures this machine with the built program, $PROGRAM. It runs in an empty folder.
set -eu

"$PROGRAM" measure board.json --record 8 --size 1M > measured
"$PROGRAM" show board.json > shown
diff measured shown
grep -q 'Where speed falls off' shown

# A real clock gives every pass some time.
if grep -q '[ *]0\.00' shown; then
  cat shown
  exit 1
fi
