// Cuts the power at each byte of each reset in some random histories, and then starts each release
// that's still supported. Every firmware is its compiled header and README.md's start code.
import error
import exec
import io
import random
import /src/c_header
import /src/history { History, Release }
import /src/list_file
import /src/planner
import ./helpers { has_compiler, random_list }

const history_count = 3  // with no clauses, and as many again with them
const releases_per_history = 6
const eeprom_size = 1024

const readme: Str = embed "../README.md"

type Eeprom = List<u8>

// Starts on each memory in the file `before`, and puts what that leaves in `after`. It also puts in
// `cuts` what a power cut would have left ahead of each byte that it wrote.
const firmware = `
  #include <stdio.h>
  #include "setmap.h"

  static uint8_t eeprom[EEPROM_SIZE];
  static FILE *cuts;

  static void store(uint16_t offset, const uint8_t *bytes, size_t size) {
    for (size_t i = 0; i < size; i++) {
      if (cuts) fwrite(eeprom, sizeof eeprom, 1, cuts);
      eeprom[offset + i] = bytes[i];
    }
  }

  #ifdef HAS_CLAUSE
  static void load(uint16_t offset, uint8_t *bytes, size_t size) {
    for (size_t i = 0; i < size; i++) bytes[i] = eeprom[offset + i];
  }
  #define setmap_upgrade(last, store) setmap_upgrade(last, store, load)
  #endif

  int main(int argc, char **argv) {
    FILE *before = fopen("before", "rb"), *after = fopen(argv[1], "wb");
    if (argc > 2) cuts = fopen(argv[2], "wb");
    while (fread(eeprom, sizeof eeprom, 1, before)) {
  #include "start.inc"
      fwrite(eeprom, sizeof eeprom, 1, after);
    }
  }
  `

fn start_code() -> Text {
  lines = readme.lines()
  first = lines.find_where(line => line.starts_with("    #if SETMAP_RELEASE_NUMBER"))
    else panic("README.md has the start code")
  count = lines[first..].find_where(line => line.is_empty()) else panic("a blank line ends it")
  lines[first..first + count].join("\n") + "\n"
}

fn firmware_path(position: Int) -> Path {
  path: Path = "./r{position}"
  path.any_links()
}

// Builds the firmware of the newest release.
fn build(recorded: History) {
  position = recorded.releases.size - 1
  fleet = recorded.fleet_at(position)
  reader = if fleet.links.is_empty() { "" } else { "#define HAS_CLAUSE\n" }
  io.save("setmap.h", c_header.text(recorded.releases, fleet, is_recorded: true), durable: false)
  io.save("firmware.c", "#define EEPROM_SIZE {eeprom_size}\n{reader}{firmware}\n", durable: false)
  _ = exec.output(
    "cc -std=c99 -pedantic -Wall -Wextra -Werror -o {exec.any_argument(firmware_path(position))} firmware.c",
    timeout: 1m,
  )
}

fn read_memories(path: Path) -> List<Eeprom> {
  io.read(path).chunks(eeprom_size).map(memory => copy memory)
}

// What each memory holds once the release at this position has started on it.
fn started(position: Int, memories: [Eeprom]) -> List<Eeprom> {
  io.save("before", memories.flat_map(memory => memory), durable: false)
  _ = exec.output("{firmware_path(position)} after", timeout: 1m)
  read_memories("after")
}

// What it may hold if the power fails first.
fn cut_short(position: Int, memory: Eeprom) -> List<Eeprom> {
  io.save("before", memory, durable: false)
  _ = exec.output("{firmware_path(position)} after cuts", timeout: 1m)
  read_memories("cuts")
}

// The bytes of all of a release's settings but `last_release`.
fn growers_addresses(release: Release) -> List<Int> {
  var addresses = List<Int>()
  for cell, slot in release.layout().slots {
    if cell.meaning.name == "last_release" { continue }
    for address in slot.offset..slot.offset + cell.width() { addresses.push(address) }
  }

  addresses
}

fn is_retired_by(release: Release, releases: [Release]) -> Bool {
  releases.any(other => other.retires.has(release.name))
}

// Wherever the release at `position` is cut short in resetting a memory, each supported release has
// to start as if that reset had never begun, or as on a blank controller.
fn check_reset(releases: [Release], position: Int, memory: Eeprom) {
  cuts = cut_short(position, memory)
  if cuts.is_empty() { fail error.other("the reset wrote nothing") }
  uncut: List<Eeprom> = [memory, blank()]
  for next, release in releases {
    if is_retired_by(release, releases[..position + 1]) { continue }
    addresses = growers_addresses(release)
    meant = started(next, uncut).map(good => addresses.map(address => good[address]))
    for written, found in started(next, cuts) {
      if not meant.has(addresses.map(address => found[address])) {
        fail error.other(
          "release {next + 1} misreads a reset by {position + 1} that wrote {written} bytes"
        )
      }
    }
  }
}

fn blank() -> Eeprom { List.filled(eeprom_size, u8(0xff)) }

fn main() {
  if Env.get("SKIP_FILE") is some(skip_file) and not has_compiler() {
    io.save("{skip_file}", "there's no C compiler")
    return
  }

  io.save("start.inc", start_code())
  var from_retired = 0
  for seed in 0..2 * history_count {
    var rng = random.new(u32(seed)), releases = List<Release>()
    for number in 1..=releases_per_history {
      list = random_list(edit rng, number, releases, has_clauses: seed >= history_count)
      recorded = planner.record(releases, list_file.parse("u8 last_release = 0\n{list}"))
      build(recorded)
      releases = recorded.releases
    }

    for last, release in releases {
      check_reset(releases, last, blank())

      var used = copy started(last, [blank()])[0]
      for address in growers_addresses(release) { used[address] = u8(rng.below(256)) }
      for position in last + 1..releases.size {
        if is_retired_by(release, releases[..position + 1]) {
          check_reset(releases, position, used)
          from_retired += 1
        }
      }
    }
  }

  if from_retired < 20 {
    fail error.other("too few controllers last ran a retired release")
  }
}
