#!/bin/sh
# Release 2.0 carries frost into chill and minutes into seconds, which 3.0 renames to time.
. "$(dirname "$0")/firmware/helpers.sh"

release 1.0 'u16 minutes = 10' 'i8 frost = -2'
cp setmap.h first.h
release 2.0 'u16 minutes = 10' 'i16 chill = 5 from frost times 10' 'u32 seconds = 1 from minutes times 60'
release 3.0 'u16 minutes = 10' 'i16 chill = 5' 'u32 time[2] = 7 from seconds'
release 4.0 'u16 minutes = 10' 'retire 1.0 2.0 3.0'  # It carries nothing, but still takes a reader.
"$PROGRAM" show history --release 1.0 --format c | diff first.h -

# A rollback to 2.0 finds what was carried for it.
{
  erase; start 1.0 minutes 42; start 3.0 minutes 43; start 2.0; start 3.0
  start 1.0 minutes 44; start 3.0
} > seen
expect \
  '1.0 minutes=42 frost=-2' \
  '3.0 minutes=43 chill=-20 time=2520,7' \
  '2.0 minutes=43 chill=-20 seconds=2520' \
  '3.0 minutes=43 chill=-20 time=2520,7' \
  '1.0 minutes=44 frost=-2' \
  '3.0 minutes=44 chill=-20 time=2640,7'

{ erase; start 3.0; start 4.0; } > seen
expect '3.0 minutes=10 chill=5 time=7,7' '4.0 minutes=10'

# The upgrade from 1.0 to 3.0 writes 14 bytes and the release's number. Wherever the power fails, it
# can be run again, and carries what the grower has set in the meantime.
for bytes in $(seq 0 14); do
  {
    erase; start 1.0 minutes 42; lose_power "$bytes" 3.0
    start 1.0; start 1.0 minutes 200; lose_power "$bytes" 3.0; start 3.0
  } > seen
  expect '1.0 minutes=42 frost=-2' '1.0 minutes=42 frost=-2' '1.0 minutes=200 frost=-2' \
    '3.0 minutes=200 chill=-20 time=12000,7'
done
