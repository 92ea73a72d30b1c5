// The firmware that the scripts build from any release's header. It starts with README.md's own code.
//
//   ./firmware [SETTING VALUE]
//
// The file `before` has the memories of one or more controllers. It starts on each, sets the first
// element of SETTING as a grower would, prints its settings, and adds the memory to the file `after`.
// If CUTS names a file, that gets what a power cut would have left ahead of each byte that's written.
#include <stdio.h>
#include <stdlib.h>
#include <string.h>
#include "setmap.h"

static uint8_t eeprom[1024];
static FILE *cuts;

static void save(FILE *file) {
  if (fwrite(eeprom, sizeof eeprom, 1, file) != 1) abort();
}

static void store(uint16_t offset, const uint8_t *bytes, size_t size) {
  if (offset + size > SETMAP_MEMORY_SIZE) abort();
  for (size_t i = 0; i < size; i++) {
    if (cuts) save(cuts);
    eeprom[offset + i] = bytes[i];
  }
}

#ifdef HAS_CLAUSE
static void load(uint16_t offset, uint8_t *bytes, size_t size) {
  if (offset + size > SETMAP_MEMORY_SIZE) abort();
  for (size_t i = 0; i < size; i++) bytes[i] = eeprom[offset + i];
}
#define setmap_upgrade(last, store) setmap_upgrade(last, store, load)
#endif

#ifdef HAS_OTHER_DEFAULT
#include "store_default.inc"
#define setmap_initialize(store) setmap_initialize(store_default)
#endif

static void start(void) {
#include "start.inc"
}

typedef struct {
  const char *type, *name;
  int32_t (*offset_of)(uint32_t index);
  int width;
  uint32_t count;
} Setting;

#define SETTING(type, name, NAME) \
  {#type, #name, setmap_offset_##name, SETMAP_WIDTH_##NAME, SETMAP_COUNT_##NAME},

static const Setting settings[] = {
#include "settings.inc"
};

static long long get(const Setting *setting, uint32_t index) {
  const uint8_t *bytes = &eeprom[setting->offset_of(index)];
  long long value = setting->type[0] == 'i' && bytes[setting->width - 1] >= 0x80 ? -1 : 0;
  for (int at = setting->width - 1; at >= 0; at--) value = value * 256 + bytes[at];
  return value;
}

static void set(const Setting *setting, unsigned long value) {
  uint8_t *bytes = &eeprom[setting->offset_of(0)];
  for (int at = 0; at < setting->width; at++) bytes[at] = (uint8_t)(value >> (8 * at));
}

static void print(const Setting *setting) {
  printf(" %s=%lld", setting->name, get(setting, 0));
  for (uint32_t index = 1; index < setting->count; index++) printf(",%lld", get(setting, index));
  if (setting->offset_of(setting->count) != -1) abort();
}

int main(int argc, char **argv) {
  FILE *before = fopen("before", "rb"), *after = fopen("after", "wb");
  if (getenv("CUTS")) cuts = fopen(getenv("CUTS"), "wb");
  if (!before || !after) return 1;
  while (fread(eeprom, sizeof eeprom, 1, before)) {
    start();
    printf("%s", SETMAP_RELEASE);
    for (size_t i = 0; i < sizeof settings / sizeof *settings; i++) {
      if (argc > 2 && !strcmp(argv[1], settings[i].name)) set(&settings[i], strtoul(argv[2], NULL, 10));
      if (strcmp(settings[i].name, "last_release")) print(&settings[i]);
    }
    printf("\n");
    save(after);
  }
  return 0;
}
