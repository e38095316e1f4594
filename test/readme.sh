#!/bin/sh
# Runs README.md's example, and compares what it prints with what the README shows.
set -eu

mkdir -p tmp
work=$(mktemp -d tmp/readme.XXXXXX)
trap 'rm -rf "$work"' EXIT

# Prints the lines that follow the given fence, counting from 1.
block() { awk -v wanted="$1" '/^```/ { fences++; next } fences == wanted' README.md; }

block 1 | sed 's|^import control/lqg$|import lqg|' > "$work/main.stet"
block 3 > "$work/expected"
stet run "$work/main.stet" > "$work/printed"
diff "$work/expected" "$work/printed"
