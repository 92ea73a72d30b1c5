#!/bin/sh
# Builds a firmware from each release's C header, and upgrades and rolls back one controller.
set -eu

if ! command -v cc > /dev/null; then
  echo "there's no C compiler" > "$SKIP_FILE"
  exit 0
fi

# Starts as README.md suggests, sets the first valve if it's given a time, and prints its settings.
cat > firmware.c <<'END'
#include <stdio.h>
#include <stdlib.h>
#include <string.h>
#include "setmap.h"

static uint8_t eeprom[SETMAP_MEMORY_SIZE];

static void store(uint16_t offset, const uint8_t *bytes, size_t size) {
  if (offset + size > sizeof eeprom) abort();
  memcpy(eeprom + offset, bytes, size);
}

static void start(void) {
  uint8_t last = eeprom[setmap_offset_last_release(0)], now = SETMAP_RELEASE_NUMBER;
  bool is_rollback = last > now && last != 0xff;
  if (!is_rollback && !setmap_upgrade(last, store)) setmap_initialize(store);
  if (last != now) store(setmap_offset_last_release(0), &now, 1);
}

static unsigned load16(int32_t offset) { return eeprom[offset] | eeprom[offset + 1] << 8; }

int main(int argc, char **argv) {
  FILE *file = fopen("eeprom", "r+b");
  if (!file || fread(eeprom, sizeof eeprom, 1, file) != 1) return 1;
  start();
  if (argc > 1) eeprom[setmap_offset_valve_minutes(0)] = (uint8_t)atoi(argv[1]);

  printf("%s", SETMAP_RELEASE);
  for (uint32_t i = 0; i < SETMAP_COUNT_VALVE_MINUTES; i++) {
    printf(" %u", load16(setmap_offset_valve_minutes(i)));
  }
  if (setmap_offset_valve_minutes(SETMAP_COUNT_VALVE_MINUTES) != -1) return 1;
#ifdef SETMAP_COUNT_PUMP
  printf(" pump=%u", load16(setmap_offset_pump(0)));
#endif
#ifdef SETMAP_COUNT_FROST
  printf(" frost=%d", (int8_t)eeprom[setmap_offset_frost(0)]);
#endif
#ifdef SETMAP_COUNT_FLOW
  printf(" flow=%u", load16(setmap_offset_flow(0)));
#endif
  printf("\n");
  rewind(file);
  return fwrite(eeprom, sizeof eeprom, 1, file) != 1 || fclose(file);
}
END

first=--first
release() {
  name=$1
  shift
  printf '%s\n' "release $name" 'memory 26' 'u8 last_release = 0' "$@" > list
  "$PROGRAM" add history list $first --format c > setmap.h
  first=
  cc -std=c99 -pedantic -Wall -Wextra -Werror -o "$name" firmware.c
}

release a 'u16 valve_minutes[2] = 10' 'u16 pump = 300'
release b 'u16 valve_minutes[2] = 10' 'i8 frost = -2'
release c 'u16 valve_minutes[9] = 1 2 3 4 5 6 7 8 999'
release d 'u16 valve_minutes[9] = 1 2 3 4 5 6 7 8 999' 'retire a' 'u16 flow = 900'
"$PROGRAM" show history --format c | diff setmap.h -

erase() { head -c 26 /dev/zero | tr '\0' '\377' > eeprom; }
{
  erase; ./a 42; ./c; ./b; ./a; ./c 43; ./d; ./b
  erase; ./c; ./a
  ./d  # Release a is retired, so this starts afresh.
} > seen

diff - seen <<'END'
a 42 10 pump=300
c 42 10 3 4 5 6 7 8 999
b 42 10 frost=-2
a 42 10 pump=300
c 43 10 3 4 5 6 7 8 999
d 43 10 3 4 5 6 7 8 999 flow=900
b 43 10 frost=-2
c 1 2 3 4 5 6 7 8 999
a 1 2 pump=300
d 1 2 3 4 5 6 7 8 999 flow=900
END

# A release with no settings has a header too.
printf 'release 1\nmemory 1\n' > list
"$PROGRAM" add empty list --first --format c > setmap.h
echo '#include "setmap.h"' > empty.c
cc -std=c99 -pedantic -Wall -Wextra -Werror -c empty.c
