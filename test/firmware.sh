#!/bin/sh
# Builds a firmware from each release's C header, and upgrades and rolls back one controller.
set -eu

if ! command -v cc > /dev/null; then
  echo "there's no C compiler" > "$SKIP_FILE"
  exit 0
fi

from_readme() { sed -n "/^    $1/,/^\$/p" "$(dirname "$0")/../README.md"; }
from_readme '#if SETMAP_RELEASE_NUMBER' > start.inc
from_readme 'static void store_default' > store_default.inc

# Starts with README.md's own code, sets the first valve if it's given a time, and prints its settings.
# If POWER is set, the power fails after that many bytes have been written.
cat > firmware.c <<'END'
#include <stdio.h>
#include <stdlib.h>
#include "setmap.h"

static uint8_t eeprom[SETMAP_MEMORY_SIZE];

static void save(void) {
  FILE *file = fopen("eeprom", "wb");
  if (!file || fwrite(eeprom, sizeof eeprom, 1, file) != 1 || fclose(file)) abort();
}

static void store(uint16_t offset, const uint8_t *bytes, size_t size) {
  static int written;
  if (offset + size > sizeof eeprom) abort();
  for (size_t i = 0; i < size; i++) {
    if (getenv("POWER") && written++ == atoi(getenv("POWER"))) {
      save();
      puts("power lost");
      exit(0);
    }
    eeprom[offset + i] = bytes[i];
  }
}

#ifdef HAS_CLAUSE
static void load(uint16_t offset, uint8_t *bytes, size_t size) {
  if (offset + size > sizeof eeprom) abort();
  for (size_t i = 0; i < size; i++) bytes[i] = eeprom[offset + i];
}
#define setmap_upgrade(last, store) setmap_upgrade(last, store, load)
#endif

#ifdef HAS_OTHER_DEFAULT
#include "store_default.inc"
#define setmap_initialize(store) setmap_initialize(store_default)
#endif

static void start(void) {
#include "start.inc"
}

static unsigned load16(int32_t offset) { return eeprom[offset] | eeprom[offset + 1] << 8; }
#define LOAD32(offset) (load16(offset) | (uint32_t)load16((offset) + 2) << 16)

int main(int argc, char **argv) {
  FILE *file = fopen("eeprom", "rb");
  if (!file || fread(eeprom, sizeof eeprom, 1, file) != 1 || fclose(file)) return 1;
  start();
  printf("%s", SETMAP_RELEASE);
#ifdef SETMAP_COUNT_VALVE_MINUTES
  if (argc > 1) {
    eeprom[setmap_offset_valve_minutes(0)] = (uint8_t)atoi(argv[1]);
    eeprom[setmap_offset_valve_minutes(0) + 1] = (uint8_t)(atoi(argv[1]) >> 8);
  }
  for (uint32_t i = 0; i < SETMAP_COUNT_VALVE_MINUTES; i++) {
    printf(" %u", load16(setmap_offset_valve_minutes(i)));
  }
  if (setmap_offset_valve_minutes(SETMAP_COUNT_VALVE_MINUTES) != -1) return 1;
#else
  (void)argc, (void)argv;
#endif
#ifdef SETMAP_COUNT_PUMP
  printf(" pump=%u", load16(setmap_offset_pump(0)));
#endif
#ifdef SETMAP_COUNT_FROST
  printf(" frost=%d", (int8_t)eeprom[setmap_offset_frost(0)]);
#endif
#ifdef SETMAP_COUNT_FLOW
  printf(" flow=%u", load16(setmap_offset_flow(0)));
#endif
#ifdef SETMAP_COUNT_VALVE_TIME
  for (uint32_t i = 0; i < SETMAP_COUNT_VALVE_TIME; i++) {
    printf(" time=%lu", (unsigned long)LOAD32(setmap_offset_valve_time(i)));
  }
#endif
#ifdef SETMAP_COUNT_CHILL
  printf(" chill=%d", (int16_t)load16(setmap_offset_chill(0)));
#endif
#ifdef SETMAP_COUNT_RAIN
  printf(" rain=%d", eeprom[setmap_offset_rain(0)]);
  printf(" tilt=%d", (int16_t)load16(setmap_offset_tilt(0)));
  printf(" liters=%lu", (unsigned long)LOAD32(setmap_offset_liters(0)));
  printf(" drift=%ld", (long)(int32_t)LOAD32(setmap_offset_drift(0)));
#endif
  printf("\n");
  save();
  return 0;
}
END

first=--first
defines=
release() {
  name=$1
  shift
  printf '%s\n' "release $name" 'memory 26' 'u8 last_release = 0' "$@" > list
  "$PROGRAM" add history list $first --format c > setmap.h
  first=
  cc -std=c99 -pedantic -Wall -Wextra -Werror $defines -o "$name" firmware.c
}

release a 'u16 valve_minutes[2] = 10' 'u16 pump = 300'
release b 'u16 valve_minutes[2] = 10' 'i8 frost = -2'
release c 'u16 valve_minutes[9] = 1 2 3 4 5 6 7 8 999'
release d 'u16 valve_minutes[9] = 1 2 3 4 5 6 7 8 999' 'retire a' 'u16 flow = 900'
"$PROGRAM" show history --format c | diff setmap.h -

erase() { head -c 26 /dev/zero | tr '\0' '\377' > eeprom; }
{
  erase; ./a 42; ./c; ./b; ./a; ./c 43; ./d; ./b
  erase; ./c; ./a
  ./d  # Release a is retired, so this starts afresh.
} > seen

diff - seen <<'END'
a 42 10 pump=300
c 42 10 3 4 5 6 7 8 999
b 42 10 frost=-2
a 42 10 pump=300
c 43 10 3 4 5 6 7 8 999
d 43 10 3 4 5 6 7 8 999 flow=900
b 43 10 frost=-2
c 1 2 3 4 5 6 7 8 999
a 1 2 pump=300
d 1 2 3 4 5 6 7 8 999 flow=900
END

# A dry run's header only compiles in a bench build, which then works as the real one does.
printf '%s\n' 'release bench' 'memory 26' 'u8 last_release = 0' 'u16 valve_minutes[2] = 7' 'i8 frost = -3' > list
"$PROGRAM" add history list --dry-run --format c > setmap.h
if cc -o bench firmware.c 2> errors; then
  echo "an unrecorded release was built"
  exit 1
fi
grep -q 'release bench is not recorded in the history' errors
cc -std=c99 -pedantic -Wall -Wextra -Werror -DSETMAP_ALLOW_UNRECORDED -o bench firmware.c
"$PROGRAM" add history list --format c > setmap.h
cc -std=c99 -pedantic -Wall -Wextra -Werror -o real firmware.c
for firmware in bench real; do
  { erase; ./d 42; "./$firmware"; } > seen
  printf '%s\n' 'd 42 2 3 4 5 6 7 8 999 flow=900' 'bench 42 2 frost=-3' | diff - seen
done

# A second history has the other types. Its pump comes back in g, and gets a new revision in h.
rm history
first=--first
others() {
  release "$@" 'u16 valve_minutes = 10' 'bool rain = true' 'i16 tilt = -300' \
    'u32 liters = 4000000000' 'i32 drift = -2000000000'
}

release e 'u16 valve_minutes = 10' 'u16 pump = 1000'
release f 'u16 valve_minutes = 10'
others g 'u16 pump = 300'
others h 'u16 pump revision 2 = 7'
rest='rain=1 tilt=-300 liters=4000000000 drift=-2000000000'

{
  erase; ./e 42; ./g; ./f; ./g; ./e; ./h; ./g
  erase; ./e; ./f; POWER=1 ./g; ./e  # Rule 5's exception: 812 is half of 300 and half of 1000.
} > seen

diff - seen <<END
e 42 pump=1000
g 42 pump=1000 $rest
f 42
g 42 pump=300 $rest
e 42 pump=300
h 42 pump=7 $rest
g 42 pump=300 $rest
e 10 pump=1000
f 10
power lost
e 10 pump=812
END

# Wherever the power fails, the old firmware still starts, and the new one can try again. The upgrade
# writes 13 bytes and the release's number, and a blank controller takes 4 more.
for power in $(seq 0 13); do
  { erase; ./f 42; POWER=$power ./g; ./f; POWER=$power ./g; ./g; ./e; } > seen
  printf '%s\n' 'f 42' 'power lost' 'f 42' 'power lost' "g 42 pump=300 $rest" 'e 42 pump=300' | diff - seen
done

for power in $(seq 0 17); do
  { erase; POWER=$power ./g; ./g; ./e; } > seen
  printf '%s\n' 'power lost' "g 10 pump=300 $rest" 'e 10 pump=300' | diff - seen
done

# In a third, j carries frost into chill and minutes into seconds, which k renames to valve_time.
rm history
first=--first
release i 'u16 valve_minutes = 10' 'i8 frost = -2'
cp setmap.h before.h
defines=-DHAS_CLAUSE
release j 'u16 valve_minutes = 10' 'i16 chill = 5 from frost times 10' \
  'u32 seconds = 1 from valve_minutes times 60'
release k 'u16 valve_minutes = 10' 'i16 chill = 5' 'u32 valve_time[2] = 7 from seconds'
release l 'u16 valve_minutes = 10' 'retire i j k'  # It carries nothing, but still takes a reader.
defines=
"$PROGRAM" show history --release i --format c | diff before.h -

{
  erase; ./i 42; ./k 43; ./j; ./k  # A rollback to j finds what was carried for it.
  ./i 44; ./k
  erase; ./k; ./l
} > seen

diff - seen <<'END'
i 42 frost=-2
k 43 time=2520 time=7 chill=-20
j 43 chill=-20
k 43 time=2520 time=7 chill=-20
i 44 frost=-2
k 44 time=2640 time=7 chill=-20
k 10 time=7 time=7 chill=5
l 10
END

# The upgrade from i to k writes 14 bytes and the release's number. Wherever the power fails, it can
# be run again, and carries what the grower has set in the meantime.
for power in $(seq 0 14); do
  { erase; ./i 42; POWER=$power ./k; ./i; ./i 200; POWER=$power ./k; ./k; } > seen
  printf '%s\n' 'i 42 frost=-2' 'power lost' 'i 42 frost=-2' 'i 200 frost=-2' 'power lost' \
    'k 200 time=12000 time=7 chill=-20' | diff - seen
done

# A controller that last ran a retired release is reset. If the power fails, an older release that's
# still supported finds it untouched, or resets it itself.
rm history
first=--first
release m 'u16 valve_minutes = 10'
defines=-DHAS_CLAUSE
release n 'u32 valve_time = 600 from valve_minutes times 60'
release o 'retire m' 'u32 valve_time = 600' 'u16 flow = 900'
defines=
for power in $(seq 0 8); do
  time=$((power == 0 ? 1200 : 600))
  { erase; ./m 20; POWER=$power ./o; ./n; ./o; } > seen
  printf '%s\n' 'm 20' 'power lost' "n time=$time" "o flow=900 time=$time" | diff - seen
done

# That goes for a value that all three have, too.
rm history
first=--first
release p 'u16 valve_minutes = 300'
release q 'u16 valve_minutes = 300'
release r 'u16 valve_minutes = 300' 'retire p'
for power in $(seq 0 4); do
  { erase; ./p 1000; POWER=$power ./r; ./q; } > seen
  printf '%s\n' 'p 1000' 'power lost' "q $((power == 0 ? 1000 : 300))" | diff - seen
done

# A release that was recorded with `u8 last_release = 1` can be reset safely too.
cat > history <<'END'
{"releases":[{"name":"s","memory_size":26,"retires":[],"settings":[
  {"name":"last_release","type":"u8","revision":1,"pieces":[{"offset":0,"defaults":[1]}]},
  {"name":"valve_minutes","type":"u16","revision":1,"pieces":[{"offset":1,"defaults":[10]}]}]}]}
END
"$PROGRAM" show history --format c > setmap.h
cc -std=c99 -pedantic -Wall -Wextra -Werror -DHAS_OTHER_DEFAULT -o s firmware.c
release t 'u16 valve_minutes = 10'
for power in $(seq 0 3); do
  for next in s t; do
    { erase; POWER=$power ./s; "./$next"; } > seen
    printf '%s\n' 'power lost' "$next 10" | diff - seen
  done
done

# One byte numbers 254 releases. The next would take an erased byte for its own number, and so skip
# a blank controller's defaults.
rm history
first=--first
for number in $(seq 253); do
  printf 'release r%s\nmemory 26\nu8 last_release = 0\n' "$number" > list
  "$PROGRAM" add history list $first > /dev/null
  first=
done

release r254 'u16 valve_minutes = 10'
erase
test "$(./r254)" = 'r254 10'
if release r255 'u16 valve_minutes = 10' 2> errors; then
  erase
  echo "release 255 was built, and on a blank controller it prints: $(./r255)"
  exit 1
fi
grep -q 'last_release is too narrow' errors

# A release with no settings has a header too.
printf 'release 1\nmemory 1\n' > list
"$PROGRAM" add empty list --first --format c > setmap.h
echo '#include "setmap.h"' > empty.c
cc -std=c99 -pedantic -Wall -Wextra -Werror -c empty.c
