// Writes a release's map and steps as a C99 header for its firmware.
import ./fleet { Fleet }
import ./history { Placed, Release }
import ./report { hex_offset, step_label }
import ./upgrade { Step, steps_from }

const bytes_per_line = 12

// `releases` is the history up to the fleet's target. Firmware knows them by their numbers, from 1.
pub fn text(releases: [Release], fleet: Fleet, is_recorded: Bool) -> Text {
  release = releases[releases.size - 1]
  guard = if is_recorded { "" } else { unrecorded_guard(release.name) }
  """
    // Written by setmap for release {release.name}. Don't edit it.
    {guard}#ifndef SETMAP_H
    #define SETMAP_H

    #include <stdbool.h>
    #include <stddef.h>
    #include <stdint.h>

    #define SETMAP_RELEASE "{release.name}"
    #define SETMAP_RELEASE_NUMBER {releases.size}
    #define SETMAP_MEMORY_SIZE {release.memory_size}

    // Values are little-endian and may be unaligned. An offset is -1 if there's no such element.
    {release.settings.map(placed => accessor(placed)).join("")}
    typedef void setmap_writer(uint16_t offset, const uint8_t *bytes, size_t size);

    // Prepares a controller that last ran the release with this number. Returns false, and writes
    // nothing, if that isn't this release or an older one that it supports.
    static inline bool setmap_upgrade(uint32_t from, setmap_writer *store) \{
      (void)store;
      switch (from) \{
    {upgrade_cases(releases, fleet)}  default:
        return false;
      }
    }

    // Prepares a blank controller.
    static inline void setmap_initialize(setmap_writer *store) \{
      (void)store;
    {statements(fleet, steps_from(fleet, none), "  ")}}

    #endif

    """
}

// The next release would take an unrecorded one's number and bytes, so it's only for a bench build.
fn unrecorded_guard(release: Str) -> Text {
  """
    #ifndef SETMAP_ALLOW_UNRECORDED
    #error "release {release} is not recorded in the history"
    #endif

    """
}

fn accessor(placed: Placed) -> Text {
  meaning = placed.meaning.value
  var branches = "", count = 0
  for piece in placed.pieces {
    offset = "{hex_offset(piece.offset)} + {meaning.kind.width} * (index - {count})"
    count += piece.defaults.size
    branches.add("  if (index < {count}) return (int32_t)({offset});\n")
  }

  """

    // {meaning.kind.name} {meaning.label("")}
    #define SETMAP_WIDTH_{meaning.name.upper_ascii()} {meaning.kind.width}
    #define SETMAP_COUNT_{meaning.name.upper_ascii()} {count}
    static inline int32_t setmap_offset_{meaning.name}(uint32_t index) \{
    {branches}  return -1;
    }

    """
}

fn upgrade_cases(releases: [Release], fleet: Fleet) -> Text {
  var cases = ""
  for source, layout in fleet.layouts {
    position = history.find(releases, layout.release) else panic("the fleet is from this history")
    cases.add("  case {position + 1}:  // {layout.release}\n")
    cases.add(statements(fleet, steps_from(fleet, source), "    "))
    cases.add("    return true;\n")
  }

  cases
}

fn statements(fleet: Fleet, steps: [Step], indent: Str) -> Text {
  var code = ""
  for step in steps {
    lines =
      step.bytes.chunks(bytes_per_line).map(line => line.map(byte => "0x{byte.hex(2)}").join(", "))
    code.add("{indent}\{  // {step_label(fleet, step, "for a rollback to")}\n")
    code.add("{indent}  static const uint8_t bytes[] = \{{lines.join(",\n{indent}    ")}};\n")
    code.add("{indent}  store({hex_offset(step.offset)}, bytes, sizeof bytes);\n")
    code.add("{indent}}\n")
  }

  code
}
