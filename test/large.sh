#!/bin/sh
# Recovers a bulletin of 15 MB, which is over a day of air time at 1200 baud, from two relays that
# cut it differently, and lose and garble pieces. It runs in an empty folder.
set -eu

seq 1 2000000 > original
"$PROGRAM" cut big original --relay NORTH --piece-size 256 > sent
"$PROGRAM" cut big original --relay SOUTH --piece-size 199 >> sent
awk 'NR % 97 == 0 { $4 = "00" substr($4, 3) } NR % 5 != 0' sent | sort -k 4 | "$PROGRAM" receive
"$PROGRAM" list | grep -q ' partial, '

for round in 1 2 3 4; do
  ranges=$("$PROGRAM" request big --ranges 1000 | cut -d ' ' -f 2)
  if [ -z "$ranges" ]; then break; fi

  test "$(echo "$ranges" | tr ',' '\n' | wc -l)" -le 1000
  "$PROGRAM" cut big original --only "$ranges" | "$PROGRAM" receive
done

"$PROGRAM" read big | cmp - original

# The log was cleaned without being asked.
test ! -s store/pieces.log
