#!/bin/sh
# Releases a project that uses the package, and upgrades one from an old version. Run it from the
# package's folder, with git's history there. It takes several minutes.
set -eu
. test/user.sh

start_project
add_package "$package"
run_example 1
stet release
stet prove deps

# This is the last version from before disturbances.
mkdir "$work/old"
git -C "$package" archive 057dd57 | tar -x -C "$work/old"

start_project
add_package "$work/old"
run_example 1
git add -A
git -c user.name=User -c user.email=user@example.com commit -q -m 'Use the old version'
add_package "$package"
run_example 1

echo 'shipping: passed.'
