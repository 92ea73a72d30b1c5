#!/bin/sh
# A release that was recorded with `u8 last_release = 1` is reset safely by README.md's store_default.
. "$(dirname "$0")/firmware/helpers.sh"

cat > history <<'END'
{"releases":[{"name":"1.0","memory_size":26,"retires":[],"settings":[
  {"name":"last_release","type":"u8","revision":1,"pieces":[{"offset":0,"defaults":[1]}]},
  {"name":"minutes","type":"u16","revision":1,"pieces":[{"offset":1,"defaults":[10]}]}]}]}
END
"$PROGRAM" show history --format c > setmap.h
build 1.0 -DHAS_OTHER_DEFAULT
release 2.0 'u16 minutes = 10'

for bytes in $(seq 0 3); do
  for next in 1.0 2.0; do
    { erase; lose_power "$bytes" 1.0; start "$next"; } > seen
    expect "$next minutes=10"
  done
done
