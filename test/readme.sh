#!/bin/sh
# Runs README.md's examples in order, and checks that each prints just what's shown. It runs in an
# empty folder.
set -eu

mkdir bin examples
cp "$PROGRAM" bin/bulletins
PATH="$PWD/bin:$PATH"

# An example is an indented block that begins with a command.
awk '/^    \$ / { inside = 1 } !/^    / { inside = 0 } inside { print substr($0, 5) }' \
  "$(dirname "$0")/../README.md" > shown
test -s shown

sed -n 's/^\$ //p' shown | while IFS= read -r command; do
  printf '$ %s\n' "$command"

  # One example shows a refusal, so only what's printed is compared.
  printed=$(cd examples && sh -c "$command" 2>&1 < /dev/null) || true
  if [ -n "$printed" ]; then printf '%s\n' "$printed"; fi
done > ran

diff shown ran
