#!/bin/sh
# A controller that last ran a retired release is reset. If the power fails, an older release that's
# still supported carries from it untouched, or resets it itself.
. "$(dirname "$0")/firmware/helpers.sh"

release 1.0 'u16 minutes = 10'
release 2.0 'u32 seconds = 600 from minutes times 60'
release 3.0 'retire 1.0' 'u32 seconds = 600' 'u16 flow = 900'

for bytes in $(seq 0 8); do
  seconds=$((bytes == 0 ? 1200 : 600))
  { erase; start 1.0 minutes 20; lose_power "$bytes" 3.0; start 2.0; start 3.0; } > seen
  expect '1.0 minutes=20' "2.0 seconds=$seconds" "3.0 seconds=$seconds flow=900"
done
