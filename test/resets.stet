// Cuts the power at each byte of each reset in some random histories, and then starts each release
// that's still supported. Every firmware is its compiled header and README.md's start code.
import error
import exec
import io
import random
import /src/c_header
import /src/history { History, Release }
import /src/list_file
import /src/planner
import ./helpers { has_compiler, random_list }

const history_count = 3  // with no clauses, and as many again with them
const releases_per_history = 6
const eeprom_size = 1024  // as in firmware.c

const readme: Str = embed "../README.md"
const firmware_files = embed "firmware/"

type Eeprom = List<u8>

// This script doesn't know where the project is, so it lays out a copy of what build.sh needs.
fn copy_sources() {
  io.make_folders("test/firmware", durable: false)
  io.save("README.md", readme, durable: false)
  for (name, bytes) in firmware_files { io.save("test/firmware/{name}", bytes, durable: false) }
}

fn firmware_path(position: Int) -> Path {
  path: Path = "./r{position}"
  path.any_links()
}

// Builds the firmware of the newest release.
fn build(recorded: History) {
  position = recorded.releases.size - 1
  fleet = recorded.fleet_at(position)
  io.save("history", recorded.encode(), durable: false)
  io.save("setmap.h", c_header.text(recorded.releases, fleet, is_recorded: true), durable: false)
  _ = exec.output(
    "sh test/firmware/build.sh {exec.any_argument(firmware_path(position))}",
    timeout: 1m,
  )
}

fn read_memories(path: Path) -> List<Eeprom> {
  io.read(path).chunks(eeprom_size).map(memory => copy memory)
}

// What each memory holds once the release at this position has started on it.
fn started(position: Int, memories: [Eeprom]) -> List<Eeprom> {
  io.save("before", memories.flat_map(memory => memory), durable: false)
  _ = exec.output("{firmware_path(position)}", timeout: 1m)
  read_memories("after")
}

// What it may hold if the power fails first.
fn cut_short(position: Int, memory: Eeprom) -> List<Eeprom> {
  io.save("before", memory, durable: false)
  _ = exec.output("env CUTS=cuts {exec.any_argument(firmware_path(position))}", timeout: 1m)
  read_memories("cuts")
}

// The bytes of all of a release's settings but `last_release`.
fn growers_addresses(release: Release) -> List<Int> {
  var addresses = List<Int>()
  for cell, slot in release.layout().slots {
    if cell.meaning.name == "last_release" { continue }
    for address in slot.offset..slot.offset + cell.width() { addresses.push(address) }
  }

  addresses
}

fn is_retired_by(release: Release, releases: [Release]) -> Bool {
  releases.any(other => other.retires.has(release.name))
}

// Wherever the release at `position` is cut short in resetting a memory, each supported release has
// to start as if that reset had never begun, or as on a blank controller.
fn check_reset(releases: [Release], position: Int, memory: Eeprom) {
  cuts = cut_short(position, memory)
  if cuts.is_empty() { fail error.other("the reset wrote nothing") }
  uncut: List<Eeprom> = [memory, blank()]
  for next, release in releases {
    if is_retired_by(release, releases[..position + 1]) { continue }
    addresses = growers_addresses(release)
    meant = started(next, uncut).map(good => addresses.map(address => good[address]))
    for written, found in started(next, cuts) {
      if not meant.has(addresses.map(address => found[address])) {
        fail error.other(
          "release {next + 1} misreads a reset by {position + 1} that wrote {written} bytes"
        )
      }
    }
  }
}

fn blank() -> Eeprom { List.filled(eeprom_size, u8(0xff)) }

fn main() {
  if Env.get("SKIP_FILE") is some(skip_file) and not has_compiler() {
    io.save("{skip_file}", "there's no C compiler")
    return
  }

  copy_sources()
  var from_retired = 0
  for seed in 0..2 * history_count {
    var rng = random.new(u32(seed)), releases = List<Release>()
    for number in 1..=releases_per_history {
      list = random_list(edit rng, number, releases, has_clauses: seed >= history_count)
      recorded = planner.record(releases, list_file.parse("u8 last_release = 0\n{list}"))
      build(recorded)
      releases = recorded.releases
    }

    for last, release in releases {
      check_reset(releases, last, blank())

      var used = copy started(last, [blank()])[0]
      for address in growers_addresses(release) { used[address] = u8(rng.below(256)) }
      for position in last + 1..releases.size {
        if is_retired_by(release, releases[..position + 1]) {
          check_reset(releases, position, used)
          from_retired += 1
        }
      }
    }
  }

  if from_retired < 20 {
    fail error.other("too few controllers last ran a retired release")
  }
}
