#!/bin/sh
# Measures this machine with the built program, $PROGRAM. It runs in an empty folder.
set -eu

"$PROGRAM" measure board.json --record 8 --size 1M > measured
"$PROGRAM" show board.json > shown
diff measured shown
grep -q 'Where speed falls off' shown

# A real clock gives every pass some time.
if grep -q '[ *]0\.00' shown; then
  cat shown
  exit 1
fi

# It may save over its own profile, or drop the new one.
"$PROGRAM" measure board.json --record 1 --size 2 > measured
"$PROGRAM" show board.json | diff measured -
"$PROGRAM" measure /dev/null --record 1 --size 2 > measured

# This file's size is 0, but it isn't empty.
if [ -f /proc/version ]; then
  "$PROGRAM" measure /proc/version --record 8 2>&1 | grep -q "isn't a profile"
fi
