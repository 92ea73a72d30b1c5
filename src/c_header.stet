// Writes a release's map and steps as a C99 header for its firmware.
import ./carry { Run, runs_from }
import ./fleet { Fleet }
import ./history { Placed, Release }
import ./memory { hex_offset }
import ./report { run_label, step_label }
import ./upgrade { Step, steps_from }

const bytes_per_line = 12

// Values are multiplied as uint32_t, since an int may have only 16 bits.
const carrying_code = `
  typedef void setmap_reader(uint16_t offset, uint8_t *bytes, size_t size);

  // Used by setmap_upgrade. Every product fits its type, so its low bytes are exact.
  static inline void setmap_carry(setmap_writer *store, setmap_reader *load, uint16_t count,
                                  uint16_t to, size_t to_width, uint16_t from, size_t from_width,
                                  bool is_signed, uint32_t factor) {
    for (uint16_t index = 0; index < count; index++) {
      uint8_t bytes[4] = {0};
      load((uint16_t)(from + index * from_width), bytes, from_width);
      uint32_t value = is_signed && bytes[from_width - 1] >= 0x80 ? UINT32_MAX : 0;
      for (size_t at = from_width; at > 0; at--) value = (value << 8) | bytes[at - 1];
      value *= factor;
      for (size_t at = 0; at < to_width; at++) bytes[at] = (uint8_t)(value >> (8 * at));
      store((uint16_t)(to + index * to_width), bytes, to_width);
    }
  }
  `

// `releases` is the history up to the fleet's target. Firmware knows them by their numbers, from 1.
pub fn text(releases: [Release], fleet: Fleet, is_recorded: Bool) -> Text {
  release = releases[releases.size - 1]
  guard = if is_recorded { "" } else { unrecorded_guard(release.name) }

  // Once there has been a clause, the firmware's call stays the same, even with nothing to carry.
  (carrying, load, use_load): (Text, Str, Str) = if fleet.links.is_empty() {
    ("", "", "")
  } else {
    ("{carrying_code}\n", ", setmap_reader *load", "\n  (void)load;")
  }

  """
    // Written by setmap for release {release.name}. Don't edit it.
    {guard}#ifndef SETMAP_H
    #define SETMAP_H

    #include <stdbool.h>
    #include <stddef.h>
    #include <stdint.h>

    #define SETMAP_RELEASE "{release.name}"
    #define SETMAP_RELEASE_NUMBER {releases.size}
    #define SETMAP_MEMORY_SIZE {release.memory_size}

    // Values are little-endian and may be unaligned. An offset is -1 if there's no such element.
    {release.settings.map(placed => accessor(placed)).join("")}
    typedef void setmap_writer(uint16_t offset, const uint8_t *bytes, size_t size);
    {carrying}
    // Prepares a controller that last ran the release with this number. Returns false, and writes
    // nothing, if that isn't this release or an older one that it supports.
    static inline bool setmap_upgrade(uint32_t from, setmap_writer *store{load}) \{
      (void)store;{use_load}
      switch (from) \{
    {upgrade_cases(releases, fleet)}  default:
        return false;
      }
    }

    // Prepares a blank controller.
    static inline void setmap_initialize(setmap_writer *store) \{
      (void)store;
    {statements(fleet, steps_from(fleet, none), "  ")}}

    #endif

    """
}

// The next release would take an unrecorded one's number and bytes, so it's only for a bench build.
fn unrecorded_guard(release: Str) -> Text {
  """
    #ifndef SETMAP_ALLOW_UNRECORDED
    #error "release {release} is not recorded in the history"
    #endif

    """
}

fn accessor(placed: Placed) -> Text {
  meaning = placed.meaning.value
  var branches = "", count = 0
  for piece in placed.pieces {
    offset = "{hex_offset(piece.offset)} + {meaning.kind.width} * (index - {count})"
    count += piece.defaults.size
    branches.add("  if (index < {count}) return (int32_t)({offset});\n")
  }

  """

    // {meaning.kind.name} {meaning.label("")}
    #define SETMAP_WIDTH_{meaning.name.upper_ascii()} {meaning.kind.width}
    #define SETMAP_COUNT_{meaning.name.upper_ascii()} {count}
    static inline int32_t setmap_offset_{meaning.name}(uint32_t index) \{
    {branches}  return -1;
    }

    """
}

fn upgrade_cases(releases: [Release], fleet: Fleet) -> Text {
  var cases = ""
  for from, layout in fleet.layouts {
    position = history.find(releases, layout.release) else panic("the fleet is from this history")
    cases.add("  case {position + 1}:  // {layout.release}\n")
    cases.add(statements(fleet, steps_from(fleet, from), "    "))
    for run in runs_from(fleet, from) { cases.add(carry_statement(fleet, run)) }
    cases.add("    return true;\n")
  }

  cases
}

fn carry_statement(fleet: Fleet, run: Run) -> Text {
  first = run.first
  kind = first.source.meaning.kind
  written_at = "{hex_offset(first.offset)}, {first.cell.width()}"
  read_at = "{hex_offset(first.source_offset)}, {kind.width}, {kind.lowest < 0}"
  "    // {run_label(fleet, run)}\n"
    + "    setmap_carry(store, load, {run.count}, {written_at}, {read_at}, {first.source.factor}u);\n"
}

fn statements(fleet: Fleet, steps: [Step], indent: Str) -> Text {
  var code = ""
  for step in steps {
    lines =
      step.bytes.chunks(bytes_per_line).map(line => line.map(byte => "0x{byte.hex(2)}").join(", "))
    code.add("{indent}\{  // {step_label(fleet, step, "for a rollback to")}\n")
    code.add("{indent}  static const uint8_t bytes[] = \{{lines.join(",\n{indent}    ")}};\n")
    code.add("{indent}  store({hex_offset(step.offset)}, bytes, sizeof bytes);\n")
    code.add("{indent}}\n")
  }

  code
}
