#!/bin/sh
# Repairs a bulletin of 15 MB by its sums, when one piece in 50 has a wrong byte that nobody
# disputes. It runs in an empty folder.
set -eu

seq 1 2000000 > original
"$PROGRAM" cut big original > sent
awk 'NR % 50 == 0 { $4 = "00" substr($4, 3) } { print }' sent | "$PROGRAM" receive
test "$("$PROGRAM" request --sums | cut -d ' ' -f 2-)" = sums

"$PROGRAM" cut big original --sums | "$PROGRAM" receive | grep -qx 'logged 58,160 sums'
"$PROGRAM" clean
ranges=$("$PROGRAM" request --sums --ranges 2000 | cut -d ' ' -f 2-)
"$PROGRAM" cut big original --only "$ranges" > answer

# Just the wrong pieces are sent again.
awk 'NR % 50 == 0' sent | cmp - answer
"$PROGRAM" receive answer
"$PROGRAM" read big | cmp - original
