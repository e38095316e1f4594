# What a user of the package does. Scripts load this from the package's folder.

package=$PWD
work=$(mktemp -d)
trap 'rm -rf "$work"' EXIT

fail() { echo "$1" >&2; exit 1; }

# Moves into a new, empty project. It gets a cache of its own, since this machine's may hold proofs
# that a user's wouldn't find.
start_project() {
  cd "$(mktemp -d "$work/user.XXXXXX")"
  export STET_CACHE="$PWD/cache"
  stet new app tool empty > /dev/null
  cd app
}

# Adds the package that's in the given folder, which has to go without a complaint.
add_package() {
  status=0
  stet add "$1" control/lqg > "$work/added" 2>&1 || status=$?
  cat "$work/added"
  [ "$status" -eq 0 ] || fail "adding the package exited with $status"
  [ "$(tail -n 1 "$work/added")" = 'add: passed.' ] || fail "adding the package didn't pass"
  if grep -q -e 'error:' -e 'NOT PROVED' "$work/added"; then
    fail 'adding the package printed an error'
  fi
}
