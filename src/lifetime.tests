// Follows a controller through random releases, upgrades and rollbacks. The checks come from
// SPEC.md's words: they read the recorded pieces and the controller's bytes for themselves.
import random
import ./fleet { Clash }
import ./history { History, Release }
import ./list_file
import ./planner { Refusal }
import ./samples { Value, values_of }
import ./upgrade

// Each release uses some of the controller's bytes, and may use more or fewer than the last.
const eeprom_size = 48

// A setting's type follows from its position and its revision, so a new revision changes the type.
const types: List<Text> = ["u8", "i16", "u32", "bool", "i8", "u16", "i32"]

fn Value.load(self, eeprom: [u8]) -> Int {
  var number = 0
  for byte in reverse eeprom[@offset..@end()] { number = number * 256 + byte }
  range = 256.pow(@width)
  if @type_name.starts_with("i") and number >= range / 2 { number - range } else { number }
}

type Life {
  rng: random.Rng,
  releases: List<Release> = [],
  retired: Set<Text> = Set(),
  eeprom: List<u8> = List.filled(eeprom_size, u8(0xff)),
  running: Int? = none,

  // Every default that each value has had, and what the grower last set it to.
  defaults: Set<(Text, Int)> = Set(),
  last_set: Map<Text, Int> = Map(),
}

fn Life.random_default(edit self, type_name: Str) -> Text {
  bits = type_name[1..].to_int() else return "{@rng.below(2) == 0}"
  lowest = if type_name.starts_with("i") { -(2.pow(bits - 1)) } else { 0 }
  "{lowest + @rng.below(2.pow(bits))}"
}

fn Life.random_setting(edit self, position: Int) -> Text {
  revision = if @rng.below(6) == 0 { 2 } else { 1 }
  type_name = types[(position + revision) % types.size]
  defaults = List.filled_by(1 + @rng.below(3), _ => @random_default(type_name))
  "{type_name} s{position}[{defaults.size}] revision {revision} = {defaults.join(" ")}"
}

fn Life.make_release(edit self) {
  var lines = List<Text>(), retired = copy @retired
  for position in 0..6 {
    if @rng.below(3) > 0 { lines.push(@random_setting(position)) }
  }

  for position, release in @releases {
    if position != @running and @rng.below(4) == 0 {
      lines.push("retire {release.name}")
      retired.add(release.name)
    }
  }

  @rng.shuffle(edit lines)
  memory_size = eeprom_size - 4 * @rng.below(4)
  list = "release r{@releases.size}\nmemory {memory_size}\n{lines.join("\n")}"
  request = list_file.parse(list)
  recorded = planner.record(@releases, request) catch e {
    expect e is Refusal(:no_room(_)) | Clash(Clash { conflict: :out_of_range, .. })
    return
  }

  added = values_of(recorded.newest())
  expect added.all(value => value.end() <= memory_size)
  for position, release in recorded.releases {
    is_supported = not retired.has(release.name)
    for had in values_of(release) {
      for value in added {
        if had.name == value.name {
          if is_supported or position == @releases.size - 1 { expect had.offset == value.offset }
        } else if is_supported {
          expect had.end() <= value.offset or value.end() <= had.offset
        }
      }
    }
  }

  for value in added { @defaults.add((value.name, value.default)) }
  expect history.decode(recorded.encode()) == recorded
  @releases = recorded.releases
  @retired = retired
}

// Installs any supported release. It only knows the history up to itself.
fn Life.install(edit self, target: Int) {
  if @retired.has(@releases[target].name) { return }

  var before = Map<Text, Int>()
  if @running is some(source) {
    for value in values_of(@releases[source]) { before[value.name] = value.load(@eeprom) }
  }

  is_rollback = @running is some(source) and source > target
  if not is_rollback { @run_steps(target, before) }
  for value in values_of(@releases[target]) {
    found = value.load(@eeprom)
    if before.get(value.name) is some(kept) {
      expect found == kept
    } else if is_rollback {
      expect @last_set.get(value.name) == found or @defaults.has((value.name, found))
    } else {
      expect found == value.default
    }
  }

  @running = target
}

// The power could fail after any byte, and the old firmware would then start again.
fn Life.run_steps(edit self, target: Int, before: Map<Text, Int>) {
  fleet = History { releases: @releases[..target + 1] }.fleet_at(target)
  source = @running.map(
    running => fleet.layouts.find_where(layout => layout.release == "r{running}")
      else panic("it's supported")
  )
  in_use = @running.map(running => values_of(@releases[running])) else []
  for step in upgrade.steps_from(fleet, source) {
    expect step.offset + step.bytes.size <= @releases[target].memory_size
    for place, byte in step.bytes {
      @eeprom[step.offset + place] = byte
      expect in_use.all(value => value.load(@eeprom) == before[value.name])
    }
  }
}

fn Life.change_settings(edit self) {
  for value in values_of(@releases[@running else return]) {
    limit = if value.type_name == "bool" { 2 } else { 256 }
    for address in value.offset..value.end() { @eeprom[address] = u8(@rng.below(limit)) }
    @last_set[value.name] = value.load(@eeprom)
  }
}

test "no release misreads a value, whatever ran before it" (seed: u32) {
  set_time_limit(120s)
  var life = Life { rng: random.new(seed) }
  for _ in 0..8 {
    life.make_release()
    for _ in 0..min(life.releases.size, 2) {
      life.install(life.rng.below(life.releases.size))
      life.change_settings()
    }
  }

  expect not life.releases.is_empty()
}
