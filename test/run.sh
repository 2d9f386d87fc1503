#!/bin/sh
# Plays a whole year through the built program, $PROGRAM, and audits the books that it prints.
set -eu

# This player leaves durians out every third day, and sells them from a basket on the others.
{
  echo 'pile 1 mango 20; pile 2 egg 22; basket 3 chili 12; basket 5 squid 5'
  for day in $(seq 24); do
    if [ $((day % 3)) = 1 ]; then echo 'pile 4 durian 9'; else echo 'basket 4 durian 7'; fi
    printf '%s\n' restock open 'fold 1' 'fold 2' wait map 'trace 1'
  done
  echo quit
} > moves

"$PROGRAM" --seed 7 < moves > year
grep -q '^The year is over' year
grep -q 'fans of durians from' year

awk '
  /^The books/ { in_books = 1 }
  in_books && NF == 7 && $2 ~ /^[0-9,]+$/ {
    gsub(",", "")
    if ($2 != $3 + $4 + $5 + $6 + $7) { print "unbalanced: " $0; exit 1 }
    rows++
  }
  END { if (rows != 8) { print "expected 8 rows of goods, but found " rows; exit 1 } }
' year

# A very long line is refused like any other mistake.
{ head -c 1000000 /dev/zero | tr '\0' x; echo; echo quit; } | "$PROGRAM" > long
grep -q 'Mind the gap' long

# Input that can't be read ends the year too, so the seed is given again.
status=0
"$PROGRAM" --seed 7 < . > unread 2> complaint || status=$?
[ "$status" = 1 ]
[ "$(tail -n 1 unread)" = 'To play this year again, start with --seed 7' ]
