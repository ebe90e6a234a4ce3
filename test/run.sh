#!/bin/sh
# Tests the built program, $PROGRAM, with its C module on real files. It runs in an empty folder.
set -eu
demo=$(dirname "$0")/../demo

"$PROGRAM" "$demo/house.json" "$demo/trips.json" > out
diff "$demo/paths.jsonl" out

"$PROGRAM" "$demo/house.json" - < "$demo/trips.json" > out
diff "$demo/paths.jsonl" out

if [ -w /dev/full ]; then
  code=0
  "$PROGRAM" "$demo/house.json" "$demo/trips.json" > /dev/full 2> err || code=$?
  test "$code" = 3
  grep -q 'the output is incomplete' err
fi

# The reader goes away, and there's far more output than a pipe holds.
trip='{"name": "to bed", "from": [1, 1, 0], "to": [13, 5, 3]}'
{ echo "["; seq 10000 | sed "s/.*/$trip,/"; echo "$trip]"; } > many
{ code=0; "$PROGRAM" "$demo/house.json" many 2> err || code=$?; echo "$code" > code; } | true
test "$(cat code)" = 3
grep -q 'the output is incomplete' err
