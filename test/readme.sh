#!/bin/sh
# The example in README.md runs, and prints just what that page shows.
. "$(dirname "$0")/support.sh"

blocks_of() { sed -n '/^```'"$1"'$/,/^```$/{/^```/!p}' "$test_folder/../README.md"; }

mkdir path exam
ln -s "$PROGRAM" path/gatekeeper
PATH=$PWD/path:$PATH
blocks_of sh > example.sh
(cd exam && sh -e ../example.sh) > output 2>&1
test -s output
blocks_of text | diff - output
