// Follows a controller through random releases, upgrades and rollbacks. The checks come from
// SPEC.md's words: they read the recorded pieces and the controller's bytes for themselves.
import random
import ./fleet { Clash }
import ./history { History, Release }
import ./list_file
import ./planner { Refusal }
import ./samples { Value, value_name, values_of }
import ./upgrade

// Each release uses some of the controller's bytes, and may use more or fewer than the last.
const eeprom_size = 48

// A setting's type follows from its position and its revision, so a new revision changes the type.
const types: List<Text> = ["u8", "i16", "u32", "bool", "i8", "u16", "i32"]

fn Value.load(self, eeprom: [u8]) -> Int {
  var number = 0
  for byte in reverse eeprom[@offset..@end()] { number = number * 256 + byte }
  range = 256.pow(@width)
  if @type_name.starts_with("i") and number >= range / 2 { number - range } else { number }
}

type Life {
  rng: random.Rng,
  releases: List<Release> = [],
  retired: Set<Text> = Set(),
  eeprom: List<u8> = List.filled(eeprom_size, u8(0xff)),
  running: Int? = none,

  // Every default that each value has had, and what the grower last set it to.
  defaults: Set<(Text, Int)> = Set(),
  last_set: Map<Text, Int> = Map(),

  // The values that a lost upgrade may have half reset, which are rule 5's only exception.
  maybe_torn: Set<Text> = Set(),
  seen: Set<Event> = Set(),
}

// What the random lives have to run into, or they'd pass without showing much.
type Event = no_room | too_small | shrunk | grown | recycled | rollback | power_lost | torn

fn Life.random_default(edit self, type_name: Str) -> Text {
  bits = type_name[1..].to_int() else return "{@rng.below(2) == 0}"
  lowest = if type_name.starts_with("i") { -(2.pow(bits - 1)) } else { 0 }
  "{lowest + @rng.below(2.pow(bits))}"
}

fn Life.random_setting(edit self, position: Int) -> Text {
  revision = if @rng.below(6) == 0 { 2 } else { 1 }
  type_name = types[(position + revision) % types.size]
  defaults = List.filled_by(1 + @rng.below(3), _ => @random_default(type_name))
  "{type_name} s{position}[{defaults.size}] revision {revision} = {defaults.join(" ")}"
}

fn Life.make_release(edit self) {
  var lines = List<Text>()
  for position in 0..6 {
    if @rng.below(3) > 0 { lines.push(@random_setting(position)) }
  }

  for position, release in @releases {
    if position != @running and @rng.below(4) == 0 { lines.push("retire {release.name}") }
  }

  @rng.shuffle(edit lines)
  lines.push("memory {eeprom_size - 4 * @rng.below(4)}")
  @add_release(lines.join("\n"))
}

fn Life.add_release(edit self, lines: Str) {
  listing = list_file.parse("release r{@releases.size}\n{lines}")
  request = listing.request
  recorded = planner.record(@releases, listing) catch e {
    expect e is Refusal(:no_room(_)) | Clash(Clash { conflict: :out_of_range, .. })
    @seen.add(if e is Clash(_) { :too_small } else { :no_room })
    return
  }

  if @releases.last() is some(previous) and previous.memory_size != request.memory_size {
    @seen.add(if request.memory_size < previous.memory_size { :shrunk } else { :grown })
  }

  @retired.extend(request.retires)
  added = values_of(recorded.newest())
  expect added.all(value => value.end() <= request.memory_size)
  for position, release in recorded.releases {
    is_supported = not @retired.has(release.name)
    for had in values_of(release) {
      for value in added {
        if had.name == value.name {
          if is_supported or position == @releases.size - 1 { expect had.offset == value.offset }
        } else if had.offset < value.end() and value.offset < had.end() {
          expect not is_supported
          @seen.add(:recycled)
        }
      }
    }
  }

  for value in added { @defaults.add((value.name, value.default)) }
  expect history.decode(recorded.encode()) == recorded
  @releases = recorded.releases
}

// Installs any supported release. If the power fails after `power` bytes of an upgrade, the
// controller still counts as having run the old release last.
fn Life.install(edit self, target: Int, power: Int? = none) {
  if @retired.has(@releases[target].name) { return }

  var before = Map<Text, Int>()
  for value in @values_in_use() { before[value.name] = value.load(@eeprom) }

  is_rollback = @running is some(source) and source > target
  if not is_rollback and not @run_steps(target, before, power) { return }
  for value in values_of(@releases[target]) {
    found = value.load(@eeprom)
    if before.get(value.name) is some(kept) {
      expect found == kept
    } else if not is_rollback {
      expect found == value.default
    } else if @last_set.get(value.name) == found or @defaults.has((value.name, found)) {
      @seen.add(:rollback)
    } else {
      expect @maybe_torn.has(value.name)
      @seen.add(:torn)
    }
  }

  @running = target
}

fn Life.values_in_use(self) -> List<Value> { values_of(@releases[@running else return []]) }

// Returns false if the power failed. The old firmware could start again after any byte.
fn Life.run_steps(edit self, target: Int, before: Map<Text, Int>, power: Int?) -> Bool {
  // The firmware only knows the history up to itself.
  fleet = History { releases: @releases[..target + 1] }.fleet_at(target)
  source = @running.map(
    running => fleet.layouts.find_where(layout => layout.release == "r{running}")
      else panic("it's supported")
  )
  in_use = @values_in_use()
  returning = @wide_values_that_return(target)
  if source is some(position) {
    warned = upgrade.at_risk(fleet, position).map(cell => value_name(cell.meaning, cell.index))
    expect Set.of(warned) == Set.of(returning)
  }

  var bytes_written = 0
  for step in upgrade.steps_from(fleet, source) {
    expect step.offset + step.bytes.size <= @releases[target].memory_size
    for place, byte in step.bytes {
      if power == bytes_written {
        @maybe_torn.extend(returning)
        @seen.add(:power_lost)
        return false
      }

      @eeprom[step.offset + place] = byte
      bytes_written += 1
      expect in_use.all(value => value.load(@eeprom) == before[value.name])
    }
  }

  @maybe_torn.retain(name => not returning.has(name))
  true
}

// Names the values of several bytes that the running release lacks, but that one before it and one
// after it both have, among the releases that the target supports.
fn Life.wide_values_that_return(self, target: Int) -> List<Text> {
  source = @running else return []
  known = @releases[..target + 1]
  var earlier = Set<Text>(), returning = List<Text>()
  for position, release in known {
    if known.any(other => other.retires.has(release.name)) { continue }
    for value in values_of(release).filter(value => value.width > 1) {
      if position < source { earlier.add(value.name) }
      if position == source { _ = earlier.swap_remove(value.name) }
      if position > source and earlier.has(value.name) { returning.push(value.name) }
    }
  }

  returning
}

fn Life.change_settings(edit self) {
  for value in @values_in_use() {
    limit = if value.type_name == "bool" { 2 } else { 256 }
    for address in value.offset..value.end() { @eeprom[address] = u8(@rng.below(limit)) }
    @last_set[value.name] = value.load(@eeprom)
    _ = @maybe_torn.swap_remove(value.name)
  }
}

fn random_life(seed: u32) -> Life {
  var life = Life { rng: random.new(seed) }
  for _ in 0..8 {
    life.make_release()
    for _ in 0..min(life.releases.size, 3) {
      power = if life.rng.below(3) == 0 { some(life.rng.below(12)) } else { none }
      life.install(life.rng.below(life.releases.size), power)
      life.change_settings()
    }
  }

  life
}

test "no release misreads a value, whatever ran before it" (seed: u32) {
  set_time_limit(120s)
  expect not random_life(seed).releases.is_empty()
}

test "the random lives meet every kind of event" {
  set_time_limit(120s)
  var seen = Set<Event>()
  for seed in 0..100 { seen.add_all(random_life(u32(seed)).seen) }
  expect Event.all.filter(event => not seen.has(event)) == []
}

// Release 0 has `minutes`, set to 1000 (e8 03). The controller has moved on to release 1, which
// lacks it.
fn after_dropping_minutes() -> Life {
  var life = Life { rng: random.new(0) }
  life.add_release("memory 8\nu16 minutes = 10")
  life.add_release("memory 8")
  life.install(0)
  life.eeprom[..2].copy_from([0xe8, 0x03])
  life.last_set[life.values_in_use()[0].name] = 1000
  life.install(1)
  life
}

fn Life.minutes_after_rollback(edit self) -> Int {
  @install(0)
  @values_in_use()[0].load(@eeprom)
}

test "a setting that came back is torn only by a cut between its own bytes" {
  (power, minutes) = each((0, 1000), (1, 0x032c), (2, 0x012c), (3, 0x012c))
  var life = after_dropping_minutes()
  life.add_release("memory 8\nu16 minutes = 0x012c\nu16 flow = 1")
  life.install(2, power)
  expect life.running == 1
  expect life.minutes_after_rollback() == minutes
}

test "it's whole again once an upgrade that resets it has finished, but not after any other" {
  (target, minutes) = each((2, 0x012c), (3, 0x012c), (4, 0x032c))
  var life = after_dropping_minutes()
  life.add_release("memory 8\nu16 minutes = 0x012c")
  life.install(2, power: 1)
  life.add_release("memory 8")
  if target == 4 { life.add_release("memory 8\nretire r2") }
  life.install(target)
  expect life.minutes_after_rollback() == minutes
}

test "once a rollback has read it torn, later releases keep it that way" {
  var life = after_dropping_minutes()
  life.add_release("memory 8\nu16 minutes = 0x012c")
  life.install(2, power: 1)
  life.install(0)
  life.install(2)
  expect life.values_in_use()[0].load(life.eeprom) == 0x032c
}

test "it's reset, and can be torn, even if only a release that's skipped brought it back" {
  (power, minutes) = each((1, 0x032c), (2, 0x012c))
  var life = after_dropping_minutes()
  life.add_release("memory 8\nu16 minutes = 0x012c")
  life.add_release("memory 8")
  life.install(3, power)
  expect life.minutes_after_rollback() == minutes
}

test "it can't be torn if it came back with a new revision" {
  var life = after_dropping_minutes()
  life.add_release("memory 8\nu16 minutes revision 2 = 0x012c")
  life.install(2, power: each(0..=2))
  expect life.minutes_after_rollback() == 1000
}
