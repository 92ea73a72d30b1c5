#!/bin/sh
# Tries the built program, $PROGRAM, on real files in an empty folder.
set -eu

mkdir lists layouts
printf 'release 1.0\nmemory 8\nu8 start_hour = 5\n' > lists/one
printf 'release 2.0\nmemory 8\nu8 start_hour = 5\nu16 minutes = 300\n' > lists/two
"$PROGRAM" add layouts/history.json lists/one --first > /dev/null
"$PROGRAM" add layouts/history.json lists/two > added
grep -qx '  write 0x0001  2c 01  minutes' added
"$PROGRAM" show layouts/history.json | diff added -
test "$(ls -A layouts)" = history.json
