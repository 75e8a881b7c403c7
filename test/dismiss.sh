#!/bin/sh
# Dismisses the bulletins that garbled headers leave beside one of 15 MB, and then the real one,
# which comes back with all its pieces. It runs in an empty folder.
set -eu

seq 1 2000000 > original
"$PROGRAM" cut big original > sent
real=$(head -n 1 sent | cut -d ' ' -f 2)
awk 'NR % 200 == 0 { sub(/-.*/, sprintf("-%08d", NR % 11), $2) } { print }' sent | "$PROGRAM" receive
"$PROGRAM" request "$real" --ranges 1000 > wanted
test "$("$PROGRAM" list | wc -l)" = 12

# They're all dismissed at once, while the log is cleaned under them.
jobs=
for garbled in $("$PROGRAM" list | cut -d ' ' -f 1 | grep -vx "$real"); do
  "$PROGRAM" dismiss "$garbled" > "report-$garbled" &
  jobs="$jobs $!"
done
"$PROGRAM" clean
for job in $jobs; do wait "$job"; done

test "$(cat report-* | grep -c '^dismissed big@')" = 11
"$PROGRAM" request --ranges 1000 | cmp - wanted

test "$("$PROGRAM" dismiss big)" = "dismissed $real"
"$PROGRAM" clean
"$PROGRAM" list | cmp - /dev/null

"$PROGRAM" cut big original --only "$(cut -d ' ' -f 2 wanted)" | "$PROGRAM" receive
"$PROGRAM" read big | cmp - original
