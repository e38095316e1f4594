# What a user of the package does, by README.md. Scripts load this from the package's folder.

package=$PWD
readme=$package/README.md
work=$(mktemp -d)
trap 'rm -rf "$work"' EXIT

fail() { echo "$1" >&2; exit 1; }

# Moves into a new, empty project. It gets a cache of its own, since this machine's may hold proofs
# that a user's wouldn't find.
start_project() {
  cd "$(mktemp -d "$work/user.XXXXXX")"
  export STET_CACHE="$PWD/cache"
  stet new app tool empty > /dev/null
  cd app
}

# Runs the README's command on the package in the given folder, which has to go without a complaint.
add_package() {
  command=$(sed -n 's|.*`\(stet add \)PATH/TO/THIS/FOLDER\([^`]*\)`.*|\1"$1"\2|p' "$readme")
  [ -n "$command" ] || fail "README.md doesn't say how to add the package"

  status=0
  eval "$command" > "$work/added" 2>&1 || status=$?
  cat "$work/added"
  [ "$status" -eq 0 ] || fail "adding the package exited with $status"
  [ "$(tail -n 1 "$work/added")" = 'add: passed.' ] || fail "adding the package didn't pass"
  if grep -q -e 'error:' -e 'NOT PROVED' "$work/added"; then
    fail 'adding the package printed an error'
  fi
}

# Prints part of the README's example with the given number, counting from 1. Part 1 is its code,
# and part 3 is the block after that, which shows what it prints.
example_part() {
  awk -v wanted="$1" -v part="$2" '
    /^```stet/ { examples++; fences = 0 }
    /^```/ { fences++; next }
    examples == wanted && fences == part
  ' "$readme"
}

# Makes that example the project's program, unedited, and compares what it prints with the README.
run_example() {
  example_part "$1" 1 > src/main.stet
  expect_output_of "$1"
}

# The same, with the README's slew limit added to the example's problem.
run_slewed_example() {
  field=$(sed -n 's|.*add `\(slew_limits: [^`]*\)`.*|\1|p' "$readme")
  example_part "$1" 1 | sed "s|^ *command_limits: .*|& $field,|" > src/main.stet
  grep -q slew_limits src/main.stet || fail "example $1 wasn't given a slew limit"
  expect_output_of "$1"
}

expect_output_of() {
  example_part "$1" 3 > "$work/expected"
  stet run > "$work/printed"
  diff "$work/expected" "$work/printed"
}
