#!/bin/sh
# Runs README.md's example as it's written, and looks for the report that it shows.
set -eu
project=$(dirname "$0")/..

mkdir out
ln -s "$PROGRAM" out/setmap
ln -s "$project/example" example
grep '^    out/setmap ' "$project/README.md" > commands
sh -e commands > printed
grep -q '^#define SETMAP_RELEASE "2.0"$' setmap.h

sed -n '/^    Release 2.0 /,/no longer reads/ { s/^    //; p; }' "$project/README.md" > shown
test -s shown
sed -n '/^Release 2.0 /,$p' printed | head -n "$(wc -l < shown)" | diff shown -
