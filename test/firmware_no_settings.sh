#!/bin/sh
# A release with no settings has a header that compiles.
. "$(dirname "$0")/firmware/helpers.sh"

printf 'release 1.0\nmemory 1\n' > list
"$PROGRAM" add history list --first --format c > setmap.h
echo '#include "setmap.h"' > empty.c
cc -std=c99 -pedantic -Wall -Wextra -Werror -c empty.c
