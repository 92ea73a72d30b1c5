#!/bin/sh
# Upgrades and rolls back a controller while an array grows, and then tries a dry run's header.
. "$(dirname "$0")/firmware/helpers.sh"

release 1.0 'u16 minutes[2] = 10' 'u16 pump = 300'
release 2.0 'u16 minutes[2] = 10' 'i8 frost = -2'
release 3.0 'u16 minutes[9] = 1 2 3 4 5 6 7 8 999'
release 4.0 'u16 minutes[9] = 1 2 3 4 5 6 7 8 999' 'retire 1.0' 'u16 flow = 900'
"$PROGRAM" show history --format c | diff setmap.h -

{
  erase; start 1.0 minutes 42; start 3.0; start 2.0; start 1.0
  start 3.0 minutes 43; start 4.0; start 2.0
} > seen
expect \
  '1.0 minutes=42,10 pump=300' \
  '3.0 minutes=42,10,3,4,5,6,7,8,999' \
  '2.0 minutes=42,10 frost=-2' \
  '1.0 minutes=42,10 pump=300' \
  '3.0 minutes=43,10,3,4,5,6,7,8,999' \
  '4.0 minutes=43,10,3,4,5,6,7,8,999 flow=900' \
  '2.0 minutes=43,10 frost=-2'

# Release 1.0 is retired, so 4.0 starts afresh.
{ erase; start 3.0; start 1.0; start 4.0; } > seen
expect \
  '3.0 minutes=1,2,3,4,5,6,7,8,999' \
  '1.0 minutes=1,2 pump=300' \
  '4.0 minutes=1,2,3,4,5,6,7,8,999 flow=900'

# A dry run's header only compiles in a bench build, which then works as the real one does.
write_list 5.0 'u16 minutes[2] = 7' 'i8 frost = -3'
"$PROGRAM" add history list --dry-run --format c > setmap.h
if build bench -Wno-error 2> errors; then
  echo "an unrecorded release was built"
  exit 1
fi
grep -q 'release 5.0 is not recorded in the history' errors
build bench -DSETMAP_ALLOW_UNRECORDED
"$PROGRAM" add history list --format c > setmap.h
build 5.0
for firmware in bench 5.0; do
  { erase; start 4.0 minutes 42; start "$firmware"; } > seen
  expect '4.0 minutes=42,2,3,4,5,6,7,8,999 flow=900' '5.0 minutes=42,2 frost=-3'
done
