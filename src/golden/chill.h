// Written by setmap for release 1.1. Don't edit it.
#ifndef SETMAP_H
#define SETMAP_H

#include <stdbool.h>
#include <stddef.h>
#include <stdint.h>

#define SETMAP_RELEASE "1.1"
#define SETMAP_RELEASE_NUMBER 2
#define SETMAP_MEMORY_SIZE 16

// Values are little-endian and may be unaligned. An offset is -1 if there's no such element.

// u8 last_release
#define SETMAP_WIDTH_LAST_RELEASE 1
#define SETMAP_COUNT_LAST_RELEASE 1
static inline int32_t setmap_offset_last_release(uint32_t index) {
  if (index < 1) return (int32_t)(0x0000 + 1 * (index - 0));
  return -1;
}

// u8 minutes
#define SETMAP_WIDTH_MINUTES 1
#define SETMAP_COUNT_MINUTES 2
static inline int32_t setmap_offset_minutes(uint32_t index) {
  if (index < 2) return (int32_t)(0x0001 + 1 * (index - 0));
  return -1;
}

// i16 chill
#define SETMAP_WIDTH_CHILL 2
#define SETMAP_COUNT_CHILL 1
static inline int32_t setmap_offset_chill(uint32_t index) {
  if (index < 1) return (int32_t)(0x0005 + 2 * (index - 0));
  return -1;
}

typedef void setmap_writer(uint16_t offset, const uint8_t *bytes, size_t size);
typedef void setmap_reader(uint16_t offset, uint8_t *bytes, size_t size);

// Used by setmap_upgrade. Every product fits its type, so its low bytes are exact.
static inline void setmap_carry(setmap_writer *store, setmap_reader *load, uint16_t count,
                                uint16_t to, size_t to_width, uint16_t from, size_t from_width,
                                bool is_signed, uint32_t factor) {
  for (uint16_t index = 0; index < count; index++) {
    uint8_t bytes[4] = {0};
    load((uint16_t)(from + index * from_width), bytes, from_width);
    uint32_t value = is_signed && bytes[from_width - 1] >= 0x80 ? UINT32_MAX : 0;
    for (size_t at = from_width; at > 0; at--) value = (value << 8) | bytes[at - 1];
    value *= factor;
    for (size_t at = 0; at < to_width; at++) bytes[at] = (uint8_t)(value >> (8 * at));
    store((uint16_t)(to + index * to_width), bytes, to_width);
  }
}

// Prepares a controller that last ran the release with this number. Returns false, and writes
// nothing, if that isn't this release or an older one that it supports.
static inline bool setmap_upgrade(uint32_t from, setmap_writer *store, setmap_reader *load) {
  (void)store;
  (void)load;
  switch (from) {
  case 1:  // 1.0
    // chill = frost times 10
    setmap_carry(store, load, 1, 0x0005, 2, 0x0004, 1, true, 10u);
    return true;
  case 2:  // 1.1
    return true;
  default:
    return false;
  }
}

// Prepares a blank controller.
static inline void setmap_initialize(setmap_writer *store) {
  (void)store;
  {  // last_release
    static const uint8_t bytes[] = {0x00};
    store(0x0000, bytes, sizeof bytes);
  }
  {  // minutes[0-1]
    static const uint8_t bytes[] = {0x0a, 0x0f};
    store(0x0001, bytes, sizeof bytes);
  }
  {  // minutes[2] (for a rollback to 1.0)
    static const uint8_t bytes[] = {0x14};
    store(0x0003, bytes, sizeof bytes);
  }
  {  // frost (for a rollback to 1.0)
    static const uint8_t bytes[] = {0xfe};
    store(0x0004, bytes, sizeof bytes);
  }
  {  // chill
    static const uint8_t bytes[] = {0xec, 0xff};
    store(0x0005, bytes, sizeof bytes);
  }
}

#endif
