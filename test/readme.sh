#!/bin/sh
# Adds the package to a new project, runs README.md's examples, and compares what each prints with
# what the README shows.
set -eu
. test/user.sh

(start_project; add_package "$package")

mkdir -p tmp
examples=$(mktemp -d tmp/readme.XXXXXX)
trap 'rm -rf "$work" "$examples"' EXIT

# Prints the lines that follow the given fence, counting from 1.
block() { awk -v wanted="$1" '/^```/ { fences++; next } fences == wanted' README.md; }

# Each example's code is followed by what it prints.
for code in 1 5; do
  block "$code" | sed 's|^import control/lqg$|import lqg|' > "$examples/main.stet"
  block $((code + 2)) > "$examples/expected"
  stet run "$examples/main.stet" > "$examples/printed"
  diff "$examples/expected" "$examples/printed"
done
