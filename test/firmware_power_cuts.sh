#!/bin/sh
# Brings a dropped setting back along with one of each other type, and cuts the power at each byte.
. "$(dirname "$0")/firmware/helpers.sh"

others='bool rain = true
i16 tilt = -300
u32 liters = 4000000000
i32 drift = -2000000000'
defaults='rain=1 tilt=-300 liters=4000000000 drift=-2000000000'

release 1.0 'u16 minutes = 10' 'u16 pump = 1000'
release 2.0 'u16 minutes = 10'
release 3.0 'u16 pump = 300' 'u16 minutes = 10' "$others"
release 4.0 'u16 pump revision 2 = 7' 'u16 minutes = 10' "$others"

{
  erase; start 1.0 minutes 42; start 3.0; start 2.0; start 3.0; start 1.0; start 4.0; start 3.0
} > seen
expect \
  '1.0 minutes=42 pump=1000' \
  "3.0 pump=1000 minutes=42 $defaults" \
  '2.0 minutes=42' \
  "3.0 pump=300 minutes=42 $defaults" \
  '1.0 minutes=42 pump=300' \
  "4.0 pump=7 minutes=42 $defaults" \
  "3.0 pump=300 minutes=42 $defaults"

# This is the exception to rule 5 in NOTES.md: 812 is half of 300 and half of 1000.
{ erase; start 1.0; start 2.0; lose_power 1 3.0; start 1.0; } > seen
expect '1.0 minutes=10 pump=1000' '2.0 minutes=10' '1.0 minutes=10 pump=812'

# Wherever the power fails, the old firmware still starts, and the new one can try again. The upgrade
# writes 13 bytes and the release's number, and a blank controller takes 4 more.
for bytes in $(seq 0 13); do
  {
    erase; start 2.0 minutes 42; lose_power "$bytes" 3.0
    start 2.0; lose_power "$bytes" 3.0; start 3.0; start 1.0
  } > seen
  expect '2.0 minutes=42' '2.0 minutes=42' "3.0 pump=300 minutes=42 $defaults" '1.0 minutes=42 pump=300'
done

for bytes in $(seq 0 17); do
  { erase; lose_power "$bytes" 3.0; start 3.0; start 1.0; } > seen
  expect "3.0 pump=300 minutes=10 $defaults" '1.0 minutes=10 pump=300'
done
