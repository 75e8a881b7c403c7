#!/bin/sh
# Tries the built program, $PROGRAM, on real files. It runs in an empty folder.
set -eu

echo 'N0CALL wx.txt@11-0d4a1185 4 6f20776f726c64' | "$PROGRAM" receive
echo 'W1AW wx.txt@11-0d4a1185 0 68656c6c6f' | "$PROGRAM" receive
test "$("$PROGRAM" read wx.txt)" = 'hello world'

# Eight receivers share a bulletin's pieces, while the log is cleaned under them.
seq 1 5000 > numbers
"$PROGRAM" cut numbers numbers --piece-size 100 > pieces
jobs=
for share in 0 1 2 3 4 5 6 7; do
  awk -v share=$share 'NR % 8 == share' pieces | "$PROGRAM" receive > "report$share" &
  jobs="$jobs $!"
  "$PROGRAM" clean > /dev/null &
  jobs="$jobs $!"
done
for job in $jobs; do wait "$job"; done

test "$(cat report? | grep -c '^sealed numbers@')" = 1
"$PROGRAM" read numbers | cmp - numbers

# A byte is inserted in a log of 99 pieces. What's cut off is enough to mend the log by hand.
"$PROGRAM" cut numbers numbers --piece-size 240 | head -n 99 | "$PROGRAM" --store torn receive
"$PROGRAM" --store torn show numbers > shown
cp torn/pieces.log whole
{ head -c 400 whole; printf '#'; tail -c +401 whole; } > torn/pieces.log
"$PROGRAM" --store torn receive < /dev/null 2> warnings
grep -q 'torn/unreadable-1' warnings

cat torn/pieces.log torn/unreadable-1 > joined
{ head -c 400 joined; tail -c +402 joined; } > torn/pieces.log
cmp torn/pieces.log whole
"$PROGRAM" --store torn show numbers | cmp - shown
