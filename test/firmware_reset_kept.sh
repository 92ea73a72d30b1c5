#!/bin/sh
# A reset that loses power leaves a setting that every release has either untouched or at its default.
. "$(dirname "$0")/firmware/helpers.sh"

release 1.0 'u16 minutes = 300'
release 2.0 'u16 minutes = 300'
release 3.0 'u16 minutes = 300' 'retire 1.0'

for bytes in $(seq 0 4); do
  { erase; start 1.0 minutes 1000; lose_power "$bytes" 3.0; start 2.0; } > seen
  expect '1.0 minutes=1000' "2.0 minutes=$((bytes == 0 ? 1000 : 300))"
done
