#!/bin/sh
# Tries the built program, $PROGRAM, in an empty folder.
set -eu

printf 'release 1.0\nmemory 8\nu8 start_hour = 5\n' > settings.txt
"$PROGRAM" settings.txt | grep -q '^1.0 has 1 settings'
