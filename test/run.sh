#!/bin/sh
# Tries the built program, $PROGRAM, on real files. It runs in an empty folder.
set -eu

echo 'N0CALL wx.txt@11-0d4a1185 4 6f20776f726c64' | "$PROGRAM" receive
echo 'W1AW wx.txt@11-0d4a1185 0 68656c6c6f' | "$PROGRAM" receive
test "$("$PROGRAM" read wx.txt)" = 'hello world'
