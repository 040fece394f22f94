#!/bin/sh
# Runs the built program, $PROGRAM, on a live blog with 10,000 posts and 20,000 passages.
set -eu
export USER=ed TZ=UTC

# Each post has a tag of its own, and one in a stretch with a time of its own.
seq 10000 | awk '{
  printf "[[post %d]]\nStill [[12|roads]], ", $1
  printf "as at [[as of 2020-01-02 %02d:%02d:%02d]][[12|roads]].\n", $1 / 3600, $1 / 60 % 60, $1 % 60
}' > blog

"$PROGRAM" add roads 12 --source council --as-of '2020-01-01 00:00' > /dev/null
"$PROGRAM" publish blog blog --live | grep -q '20,000 tagged passages'
test "$("$PROGRAM" update roads 15 --source council | wc -l)" -eq 1

# A new post goes on top, from another time zone, and every old one is reworded.
(echo '[[post new]] Now [[15|roads]].'; sed 's/Still/Only/' blog) |
  TZ=EET-2 "$PROGRAM" publish blog - | grep -q '20,001 tagged passages'
"$PROGRAM" report --overtaken > out
grep -qx 'Overtaken by events, no action needed: 20000' out
grep -q '^-   blog, post 10000, line 20001: Only \[12\], as at 12\.$' out

# This is the time of the stretch in post 7,200.
"$PROGRAM" update roads 13 --source council --as-of '2020-01-02 02:00' > out
grep -qx 'New corrections needed: 2801' out
test "$("$PROGRAM" history roads | grep -c 'used by blog, post')" -eq 20001
test "$("$PROGRAM" show blog | grep -c 'listed since')" -eq 2801
test "$("$PROGRAM" plain blog | wc -l)" -eq 10000

# With the seconds left off, a report at 01:59:59 counts for every stretch from 01:59 on.
sed 's/\(:[0-9][0-9]\):[0-9][0-9]\]\]/\1]]/' blog > minutes
"$PROGRAM" add roads 12 --source council --as-of '2020-01-01 00:00' --story minutes.json > /dev/null
"$PROGRAM" publish blog minutes --live --story minutes.json > /dev/null
"$PROGRAM" update roads 13 --source council --as-of '2020-01-02 01:59:59' --story minutes.json > out
grep -qx 'New corrections needed: 2861' out

# The first blog again, all on one line.
tr '\n' ' ' < blog | "$PROGRAM" draft one_line - > out
grep -qx 'New stale drafts: 12801' out
