#!/bin/sh
# Runs each command of the built program, $PROGRAM, on a story with 20,000 published passages.
set -eu
export USER=ed TZ=UTC

"$PROGRAM" add homes 1,000 --source census --as-of '2020-01-01 00:00' > /dev/null
"$PROGRAM" add flooded 100 --source council --as-of '2020-01-01 00:00' > /dev/null
for day in $(seq -w 2 11); do
  for hour in $(seq -w 0 23); do
    "$PROGRAM" update flooded "2$hour" --source council --as-of "2020-01-$day $hour:00" > /dev/null
  done
done

# Each copy has 5,000 passages of each kind. The first is one long line, and the second has 5,000.
yes 'Some [[100|flooded]] homes, or [[more than 5%|flooded / homes]].' | head -n 5000 | tr '\n' ' ' > early
yes 'Now [[223|flooded]] homes, or [[over 20%|flooded / homes]].' | head -n 5000 > late
"$PROGRAM" publish early early --as-of '2020-01-01 12:00' | grep -q '10,000 tagged passages'
"$PROGRAM" publish late late --live > /dev/null
"$PROGRAM" publish late late > /dev/null

"$PROGRAM" update flooded 300 --source council > out
grep -qx 'New live updates needed: 5000' out
"$PROGRAM" correct flooded 90 --version 1 --source council > out
grep -qx 'New corrections needed: 5000' out

"$PROGRAM" resolve $(grep -o '^C[0-9]*' out) --keep --note 'correction added' > /dev/null
"$PROGRAM" report --overtaken > out
grep -qx 'Corrections needed: 0' out
grep -qx 'Live updates needed: 5000' out
test "$(grep -c '^U[0-9]' out)" -eq 5000
grep -q '^U19999 late, line 5000 (live): ' out
test "$("$PROGRAM" history flooded | grep -c 'used by')" -eq 20000
test "$("$PROGRAM" show early | grep -c 'resolved by')" -eq 5000
test "$("$PROGRAM" plain early | grep -c '\[')" -eq 0

# Every sentence is reworded, and its tags are still the same passages.
sed 's/Now/Today/' late | "$PROGRAM" publish late - > /dev/null
"$PROGRAM" report > out
grep -q '^U19999 late, line 5000 (live): Today ' out

# With no full stops, the copy is one sentence of 10,000 tags. Its keeps outlast new wrapping, but
# not a new word, and it isn't saved again with each tag.
tr -d . < late > endless
"$PROGRAM" add homes 1,000 --source census --story endless.json > /dev/null
"$PROGRAM" add flooded 223 --source council --story endless.json > /dev/null
"$PROGRAM" publish page endless --live --story endless.json > /dev/null
"$PROGRAM" update flooded 300 --source council --story endless.json > out
"$PROGRAM" resolve $(grep -o '^U[0-9]*' out) --keep --note quote --story endless.json > /dev/null
tr '\n' ' ' < endless | "$PROGRAM" publish page - --story endless.json > out
test "$(wc -l < out)" -eq 1
(cat endless; echo today) | "$PROGRAM" publish page - --story endless.json > out
grep -qx 'New live updates needed: 5000' out

# "Over 20%" became a new use after the update, so there are 15,000 passages. Allow 1 KB for each.
test "$(wc -c < endless.json)" -lt 15000000
