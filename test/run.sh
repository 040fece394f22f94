#!/bin/sh
# Runs the built program, $PROGRAM, on a real disk. It starts in an empty folder.
set -eu
export USER=ed TZ=UTC

# Twenty editors log a figure at once, and none is lost.
for n in $(seq 20); do "$PROGRAM" add "district_$n" "$n" --source council > /dev/null & done
wait
test "$("$PROGRAM" list | wc -l)" -eq 20

# A story can be kept in another folder.
mkdir shared
"$PROGRAM" add roads 12 --source council --story shared/flood.json > /dev/null
"$PROGRAM" --story shared/flood.json list | grep -q '^roads  v1  12 '
