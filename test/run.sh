#!/bin/sh
# Tests the built program, $PROGRAM, with its C module on real files. It runs in an empty folder.
set -eu
demo=$(dirname "$0")/../demo

"$PROGRAM" "$demo/house.json" "$demo/trips.json" > out
diff "$demo/paths.jsonl" out

"$PROGRAM" "$demo/house.json" - < "$demo/trips.json" > out
diff "$demo/paths.jsonl" out

if [ -w /dev/full ]; then
  code=0
  "$PROGRAM" "$demo/house.json" "$demo/trips.json" > /dev/full 2> err || code=$?
  test "$code" = 3
  grep -q 'the output is incomplete' err
fi
