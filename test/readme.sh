#!/bin/sh
# Runs README.md's examples, and compares what each prints with what the README shows.
set -eu

mkdir -p tmp
work=$(mktemp -d tmp/readme.XXXXXX)
trap 'rm -rf "$work"' EXIT

# Prints the lines that follow the given fence, counting from 1.
block() { awk -v wanted="$1" '/^```/ { fences++; next } fences == wanted' README.md; }

# Each example's code is followed by what it prints.
for code in 1 5; do
  block "$code" | sed 's|^import control/lqg$|import lqg|' > "$work/main.stet"
  block $((code + 2)) > "$work/expected"
  stet run "$work/main.stet" > "$work/printed"
  diff "$work/expected" "$work/printed"
done
