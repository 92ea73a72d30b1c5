# Compiles firmware.c with the working folder's setmap.h, for the newest release in its `history`.
#
#   sh build.sh PROGRAM [OPTIONS FOR CC]
set -eu
here=$(dirname "$0")

# Prints the block of code in README.md whose first line starts so.
from_readme() { sed -n "/^    $1/,/^\$/p" "$here/../../README.md" | grep .; }
from_readme '#if SETMAP_RELEASE_NUMBER' > start.inc
from_readme 'static void store_default' > store_default.inc

# The header has a comment with each setting's type and name.
awk '$1 == "//" && $2 ~ /^(bool|[ui][0-9]+)$/ { print "SETTING(" $2 ", " $3 ", " toupper($3) ")" }' \
  setmap.h > settings.inc

# The history decides whether a reader is passed, so a header that disagrees doesn't compile.
if grep -q '"from"' history; then set -- "$@" -DHAS_CLAUSE; fi
cc -std=c99 -pedantic -Wall -Wextra -Werror -I. -o "$@" "$here/firmware.c"
