#!/bin/sh
# Replaces the store, and then its log, while a command works on a log of 20 MB. It runs in an empty
# folder.
set -eu

seq 2000000 > big
"$PROGRAM" cut big big | sed 1d | "$PROGRAM" --store long receive
piece='W1AW wx.txt@11-0d4a1185 0 68656c6c6f'

expect_the_piece() {
  wait $! || test $? = 3
  "$PROGRAM" show wx.txt | grep -qx 'wx.txt@11-0d4a1185 partial, 6 missing, 0 disputed'
}

cp -R long store
"$PROGRAM" clean &
sleep 0.02
mv store store.old
echo "$piece" | "$PROGRAM" receive
expect_the_piece
"$PROGRAM" --store store.old request | grep -q '^big@.* 0-255$'

mv store.old/pieces.log store/pieces.log
echo "$piece" | "$PROGRAM" --store long receive
echo 'W1AW b.txt@5-3a771143 0 776f' | "$PROGRAM" receive &
sleep 0.02
mv long/pieces.log store/pieces.log
expect_the_piece
