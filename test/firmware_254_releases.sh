#!/bin/sh
# One byte numbers 254 releases. The next would take an erased byte for its own number, and so skip a
# blank controller's defaults.
. "$(dirname "$0")/firmware/helpers.sh"

for number in $(seq 253); do record "$number.0"; done

release 254.0 'u16 minutes = 10'
{ erase; start 254.0; } > seen
expect '254.0 minutes=10'

record 255.0 'u16 minutes = 10'
if build 255.0 2> errors; then
  echo "release 255 was built, and on a blank controller it prints: $(erase; start 255.0)"
  exit 1
fi
grep -q 'last_release is too narrow' errors
