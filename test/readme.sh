#!/bin/sh
# Adds the package to a new project as README.md says, and runs each of its examples there.
#
# Adding the package proves it afresh, which takes over a minute. This isn't in slow/ because no
# other check in the gate fails when a user can't add the package.
set -eu
. test/user.sh

start_project
add_package "$package"

examples=$(grep -c '^```stet' "$readme") || fail 'README.md has no examples'
for example in $(seq "$examples"); do
  run_example "$example"
  run_slewed_example "$example"
done
