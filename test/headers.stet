// Compiles and runs the C header of each release in some random histories. It has to give just the
// offsets, writes and carries that are proved right, and the report has to list the same ones.
import error
import exec
import io
import random
import system
import /src/carry
import /src/fleet { Fleet }
import /src/history { History, Release }
import /src/memory { Cell }
import /src/settings { Kind }
import /src/upgrade
import ./helpers { has_compiler, random_list }

const history_count = 8  // with no clauses, and as many again with them
const releases_per_history = 7

// The probe's memory has these bytes over and over, so its values include every type's extremes.
const pattern: List<u8> = [0, 0, 0, 0, 0x80, 0xff, 0xff, 0xff, 0xff, 0x7f, 0xc3]

fn value_at(offset: Int, kind: Kind) -> Int {
  var bits = 0
  for address in reverse offset..offset + kind.width {
    bits = 256 * bits + pattern[address % pattern.size]
  }

  if kind.lowest < 0 and bits > kind.highest { bits - 256.pow(kind.width) } else { bits }
}

// A C program that prints all that the header has to say.
fn probe(recorded: History) -> Text {
  has_clause = recorded.releases.any(release => release.settings.any(it => it.source is not none))
  defines = "#define PATTERN {pattern.map(byte => "{byte}").join(", ")}\n"
    + "#define CALLBACKS {if has_clause { "store, load" } else { "store" }}\n"
  settings = recorded.newest().settings.map(placed => {
    name = placed.meaning.value.name
    "  SHOW({name}, {name.upper_ascii()})\n"
  })

  opening = `
    #include <stdio.h>
    #include "setmap.h"

    #define SHOW(name, NAME) \
      printf(#name " has width %d:", SETMAP_WIDTH_##NAME); \
      for (uint32_t i = 0; i <= SETMAP_COUNT_##NAME; i++) printf(" %ld", (long)setmap_offset_##name(i)); \
      printf(" %ld\n", (long)setmap_offset_##name(UINT32_MAX));

    static void store(uint16_t offset, const uint8_t *bytes, size_t size) {
      for (size_t i = 0; i < size; i++) printf(" %zu=%d", offset + i, bytes[i]);
    }

    void load(uint16_t offset, uint8_t *bytes, size_t size) {
      static const uint8_t pattern[] = {PATTERN};
      for (size_t i = 0; i < size; i++) bytes[i] = pattern[(offset + i) % sizeof pattern];
    }

    int main(void) {
      printf("%s %d %d\n", SETMAP_RELEASE, SETMAP_RELEASE_NUMBER, SETMAP_MEMORY_SIZE);
      for (unsigned from = 0; from <= SETMAP_RELEASE_NUMBER + 1; from++) {
        printf("from %u:", from);
        puts(setmap_upgrade(from, CALLBACKS) ? "" : " unsupported");
      }
      printf("blank:");
      setmap_initialize(store);
      puts("");
    `
  "{defines}{opening}\n{settings.join("")}}\n"
}

fn expected_of_probe(recorded: History, fleet: Fleet) -> Text {
  release = recorded.newest()
  var lines = "{release.name} {recorded.releases.size} {release.memory_size}\n"
  for number in 0..=recorded.releases.size + 1 {
    from = fleet.layouts.find_where(layout => layout.release == "v{number}.0-rc+1")
    done = from.map(at => writes(fleet, at) + carried_bytes(fleet, at)) else " unsupported"
    lines.add("from {number}:{done}\n")
  }

  lines.add("blank:{writes(fleet, none)}\n")
  for setting in release.request().settings {
    meaning = setting.meaning
    lines.add("{meaning.name} has width {meaning.kind.width}:")
    for index in 0..setting.defaults.size {
      lines.add(" {fleet.target().slots[Cell { meaning, index }].offset}")
    }

    lines.add(" -1 -1\n")
  }

  lines
}

fn writes(fleet: Fleet, from: Size?) -> Text {
  var text = ""
  for step in upgrade.steps_from(fleet, from) {
    for place, byte in step.bytes { text.add(" {step.offset + place}={byte}") }
  }

  text
}

fn carried_bytes(fleet: Fleet, from: Size) -> Text {
  var text = ""
  for run in carry.runs_from(fleet, from) {
    first = run.first
    (kind, width) = (first.source.meaning.kind, first.cell.width())
    for index in 0..run.count {
      value = value_at(first.source_offset + index * kind.width, kind) * first.source.factor
      for place in 0..width {
        text.add(" {first.offset + index * width + place}={u8.wrap(value >> (8 * place))}")
      }
    }
  }

  text
}

// Reads the report's rows of writes and carries, as someone who didn't use the header would.
fn writes_in_report(report: Str) -> Text {
  var text = ""
  for line in report.lines() {
    if line.starts_with("Upgrade from ") or line == "Blank controller" { text.add("\n{line}:") }
    if line.words().list() is ["carry", to, "from", source_offset, ..] {
      (_, factor) = line.cut_text(" times ")
      text.add(" {to}<{source_offset}*{(factor else "1").cut(' ').0}")
    }

    row = line.strip_prefix("  write 0x") else continue
    columns = row.split_text("  ").list()
    offset = columns[0].parse_digits(16) else panic("an offset is hexadecimal")
    for place, word in columns[1].words().list() {
      text.add(" {offset + place}={word.parse_digits(16) else panic("a byte is hexadecimal")}")
    }
  }

  text
}

fn expected_of_report(fleet: Fleet) -> Text {
  var text = ""
  for from, layout in fleet.older() {
    text.add("\nUpgrade from {layout.release}:{writes(fleet, from)}")
    for first in carry.runs_from(fleet, from).map(run => run.first) {
      text.add(" 0x{first.offset.hex(4)}<0x{first.source_offset.hex(4)}*{first.source.factor}")
    }
  }

  text + "\nBlank controller:{writes(fleet, none)}"
}

fn compare(found: Str, expected: Str) {
  if found == expected { return }
  io.print_error("found:\n{found}\nexpected:\n{expected}\nhistory:\n{io.read_text("history")}")
  fail error.other("the output differs from the steps")
}

fn main() {
  if Env.get("SKIP_FILE") is some(skip_file) and not has_compiler() {
    io.save("{skip_file}", "there's no C compiler")
    return
  }

  program = Env.get("PROGRAM") else fail error.other("PROGRAM isn't set")
  var carried_kinds = Set<Kind>()
  for seed in 0..2 * history_count {
    var rng = random.new(u32(seed)), earlier = List<Release>()
    io.remove("history")
    for number in 1..=releases_per_history {
      // The filler pushes some of the settings past offset 255.
      list = random_list(edit rng, number, earlier, has_clauses: seed >= history_count)
      io.save("list", "u32 filler[60] = {number}\n{list}")
      report = if number == 1 {
        exec.output("{program} add history list --first", timeout: 1m)
      } else {
        exec.output("{program} add history list", timeout: 1m)
      }

      recorded = history.decode(io.read("history"))
      fleet = recorded.fleet_at(number - 1)
      compare(writes_in_report(report), expected_of_report(fleet))

      io.save("setmap.h", exec.output("{program} show history --format c", timeout: 1m))
      io.save("probe.c", probe(recorded))
      _ = exec.output("cc -std=c99 -pedantic -Wall -Wextra -Werror -o probe probe.c", timeout: 1m)
      compare(exec.output("./probe", timeout: 1m), expected_of_probe(recorded, fleet))
      for from in 0..fleet.layouts.size {
        for run in carry.runs_from(fleet, from) { carried_kinds.add(run.first.source.meaning.kind) }
      }

      earlier = recorded.releases
    }
  }

  if not carried_kinds.has_all(Set.of(Kind.all)) { fail error.other("some type was never carried") }
}
