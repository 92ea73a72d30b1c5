// Follows a controller through random releases, upgrades and rollbacks. The checks come from
// SPEC.md's words: they read the recorded pieces and the controller's bytes for themselves.
import random
import /test/random_clauses { clause_text, random_source }
import ./carry
import ./clauses { BadClause }
import ./fleet { Clash, Fleet }
import ./history { History, Release }
import ./list_file
import ./planner
import ./refusals { Refusal }
import ./samples { Value, addresses_in, random_ranges, value_name, values_of, width_of }
import ./settings { Kind, Meaning, Source }
import ./upgrade

// Each release uses some of the controller's bytes, and may use more or fewer than the last.
const eeprom_size = 48

// A setting's type follows from its position and its revision, so a new revision changes the type.
const types: List<Text> = ["u8", "i16", "u32", "bool", "i8", "u16", "i32"]

fn Value.load(self, eeprom: [u8]) -> Int { load(eeprom, @offset, @meaning.kind) }

fn reserved_by(release: Release) -> List<Int> { addresses_in(release.ranges()) }

fn Value.is_reserved_by(self, release: Release) -> Bool {
  reserved_by(release).any(address => @offset <= address < @end())
}

fn load(eeprom: [u8], offset: Int, kind: Kind) -> Int {
  var number = 0
  for byte in reverse eeprom[offset..offset + width_of(kind)] { number = number * 256 + byte }
  range = 256.pow(width_of(kind))
  if kind.name.starts_with("i") and number >= range / 2 { number - range } else { number }
}

type Life {
  rng: random.Rng,
  has_clauses: Bool = false,
  has_ranges: Bool = false,
  releases: List<Release> = [],
  retired: Set<Text> = Set(),
  eeprom: List<u8> = List.filled(eeprom_size, u8(0xff)),
  running: Int? = none,

  // Every default that each value has had, and what the grower last set it to.
  defaults: Set<(Text, Int)> = Set(),
  last_set: Map<Text, Int> = Map(),

  // Each setting's source and factor, as its first list had them, and what was last carried into
  // each value.
  sources: Map<Meaning, (Meaning, Int)> = Map(),
  last_carried: Map<Text, Int> = Map(),

  // The values that a lost upgrade may have half reset, which are rule 5's only exception.
  maybe_torn: Set<Text> = Set(),
  seen: Set<Event> = Set(),
}

// What the random lives have to run into, or they'd pass without showing much.
type Event =
  | no_room
  | too_small
  | shrunk
  | grown
  | recycled
  | rollback
  | power_lost
  | torn
  | carried
  | carried_far
  | carried_for_rollback
  | carry_cut
  | carries_nothing
  | range_in_use
  | range_recycled
  | value_reserved

fn Life.random_default(edit self, type_name: Str) -> Text {
  bits = type_name[1..].to_int() else return "{@rng.below(2) == 0}"
  lowest = if type_name.starts_with("i") { -(2.pow(bits - 1)) } else { 0 }
  "{lowest + @rng.below(2.pow(bits))}"
}

fn Life.random_setting(edit self, position: Int) -> Text {
  var revision = if @rng.below(6) == 0 { 2 } else { 1 }
  if @has_clauses and @rng.below(3) == 0 { revision += @rng.below(6) }
  type_name = types[(position + revision) % types.size]
  defaults = List.filled_by(1 + @rng.below(3), _ => @random_default(type_name))
  kind = Kind.from_name(type_name) else panic("it's a type")
  clause = if @has_clauses {
    clause_text(@choose_source(Meaning { name: "s{position}", kind, revision }))
  } else {
    ""
  }

  "{type_name} s{position}[{defaults.size}] revision {revision} = {defaults.join(" ")} {clause}"
}

// Gives a new setting a source wherever one fits, even if nothing could be carried from it.
fn Life.choose_source(edit self, meaning: Meaning) -> Source? {
  if @releases.any(release => values_of(release).any(had => had.meaning == meaning)) { return none }
  _ = @sources.swap_remove(meaning)  // An earlier list may have had it, and been refused.
  candidates = values_of(try @releases.last()).map(had => had.meaning)
  source = try random_source(edit @rng, meaning, candidates, factor_limit: 3)
  @sources[meaning] = (source.meaning, source.factor)
  source
}

// What an upgrade from the running release should carry into a value, if anything.
fn Life.carried_into(edit self, value: Value, before: Map<Text, Int>) -> Int? {
  var meaning = value.meaning, product = 1, distance = 0
  while not before.has(value_name(meaning, 0)) {
    (source, factor) = try @sources.get(meaning)
    meaning = source
    product *= factor
    distance += 1
  }

  if distance == 0 { return none }
  old_value = try before.get(value_name(meaning, value.index))
  @seen.add(if distance == 1 { :carried } else { :carried_far })
  old_value * product
}

// Whether a release that's still supported after these retirements has any source of a setting.
fn Life.supports_a_source_of(self, meaning: Meaning, retires: [Text]) -> Bool {
  (source, _) = @sources.get(meaning) else return false
  @supports_a_source_of(source, retires)
    or @releases.any(
      release => not @retired.has(release.name)
        and not retires.has(release.name)
        and values_of(release).any(had => had.meaning == source)
    )
}

fn Life.make_release(edit self) {
  var lines = List<Text>()
  for position in 0..6 {
    if @rng.below(3) > 0 { lines.push(@random_setting(position)) }
  }

  for position, release in @releases {
    if position != @running and @rng.below(4) == 0 { lines.push("retire {release.name}") }
  }

  @rng.shuffle(edit lines)
  memory_size = eeprom_size - 4 * @rng.below(4)
  lines.push("memory {memory_size}")
  if @has_ranges {
    for range in random_ranges(edit @rng, memory_size, @releases) {
      lines.push("reserve {range.offset} {range.size}")
    }
  }

  @add_release(lines.join("\n"))
}

fn Life.add_release(edit self, lines: Str) {
  listing = list_file.parse("release r{@releases.size}\n{lines}")
  request = listing.request
  recorded = planner.record(@releases, listing) catch e {
    if e is Refusal(:range_in_use(found)) {
      expect addresses_in(request.reserved).has(found.address)
      @seen.add(:range_in_use)
      return
    }

    if e is Refusal(:bad_clause(BadClause { setting, fault: :carries_nothing(_) })) {
      expect not @supports_a_source_of(setting, request.retires)
      @seen.add(:carries_nothing)
      return
    }

    expect e is Refusal(:no_room(_)) | Clash(Clash { conflict: :out_of_range, .. })
    @seen.add(if e is Clash(_) { :too_small } else { :no_room })
    return
  }

  if @releases.last() is some(previous) and previous.memory_size != request.memory_size {
    @seen.add(if request.memory_size < previous.memory_size { :shrunk } else { :grown })
  }

  @retired.extend(request.retires)
  added = values_of(recorded.newest())
  expect added.all(value => value.end() <= request.memory_size)
  for position, release in recorded.releases {
    is_supported = not @retired.has(release.name)
    for had in values_of(release) {
      for value in added {
        if had.name == value.name {
          if is_supported or position == @releases.size - 1 { expect had.offset == value.offset }
        } else if had.offset < value.end() and value.offset < had.end() {
          expect not is_supported
          @seen.add(:recycled)
        }
      }
    }

    if added.any(value => value.is_reserved_by(release)) {
      expect not is_supported
      @seen.add(:range_recycled)
    }

    if values_of(release).any(had => had.is_reserved_by(recorded.newest())) {
      expect not is_supported
      @seen.add(:value_reserved)
    }
  }

  for value in added { @defaults.add((value.name, value.default)) }
  expect_clauses_to_carry(recorded)
  expect history.decode(recorded.encode()) == recorded
  @releases = recorded.releases
}

// Whoever writes a clause wants a grower's value kept, so some upgrade has to carry it.
fn expect_clauses_to_carry(recorded: History) {
  with_clauses = recorded.newest().settings.filter(placed => placed.source is not none)
  if with_clauses.is_empty() { return }

  fleet = recorded.fleet_at(recorded.releases.size - 1)
  var carried = Set<Meaning>()
  for from in 0..fleet.older().size {
    for run in carry.runs_from(fleet, from) { carried.add(run.first.cell.meaning) }
  }

  for placed in with_clauses { expect carried.has(placed.meaning.value) }
}

// Installs any supported release. If the power fails after `power` bytes of an upgrade, the
// controller still counts as having run the old release last.
fn Life.install(edit self, target: Int, power: Int? = none) {
  if @retired.has(@releases[target].name) { return }

  var before = Map<Text, Int>()
  for value in @values_in_use() { before[value.name] = value.load(@eeprom) }

  is_rollback = @running is some(from) and from > target
  if not is_rollback and not @run_steps(target, before, power) { return }
  for value in values_of(@releases[target]) {
    found = value.load(@eeprom)
    if before.get(value.name) is some(kept) {
      expect found == kept
    } else if not is_rollback {
      expect found == (@carried_into(value, before) else value.default)
    } else if @last_set.get(value.name) == found or @defaults.has((value.name, found)) {
      @seen.add(:rollback)
    } else if @last_carried.get(value.name) == found {
      @seen.add(:carried_for_rollback)
    } else {
      expect @maybe_torn.has(value.name)
      @seen.add(:torn)
    }
  }

  @running = target
}

fn Life.values_in_use(self) -> List<Value> { values_of(@releases[@running else return []]) }

// Returns false if the power failed. The old firmware could start again after any byte.
fn Life.run_steps(edit self, target: Int, before: Map<Text, Int>, power: Int?) -> Bool {
  // The firmware only knows the history up to itself.
  fleet = History { releases: @releases[..target + 1] }.fleet_at(target)
  from = @running.map(
    running => fleet.layouts.find_where(layout => layout.release == "r{running}")
      else panic("it's supported")
  )
  in_use = @values_in_use()
  returning = @wide_values_that_return(target)
  if from is some(position) {
    warned = upgrade.at_risk(fleet, position).map(cell => value_name(cell.meaning, cell.index))
    expect Set.of(warned) == Set.of(returning)
  }

  defaults = upgrade.steps_from(fleet, from).map(step => (Int(step.offset), step.bytes))
  later = @releases[(@running else target) + 1..target + 1]
    .filter(release => fleet.layouts.any(layout => layout.release == release.name))
    .flat_map(release => values_of(release))
  reserved = reserved_by(@releases[target]) + reserved_by(@releases[@running else target])
  var bytes_written = 0
  for at, (offset, bytes) in defaults + @carries(fleet, from) {
    expect offset + bytes.size <= @releases[target].memory_size
    for place, byte in bytes {
      if power == bytes_written {
        @maybe_torn.extend(returning)
        @seen.add(if at < defaults.size { :power_lost } else { :carry_cut })
        return false
      }

      expect not reserved.has(offset + place)
      @eeprom[offset + place] = byte
      bytes_written += 1
      expect in_use.all(value => value.load(@eeprom) == before[value.name])
    }

    for value in later.filter(value => value.offset == offset) {
      if @carried_into(value, before) is some(carried) { @last_carried[value.name] = carried }
    }
  }

  // Those that only a skipped release has are carried too.
  for value in later {
    if @carried_into(value, before) is some(carried) { expect value.load(@eeprom) == carried }
  }

  @maybe_torn.retain(name => not returning.has(name))
  true
}

// The offset and the bytes of each element that the runs carry, as a firmware would work them out.
fn Life.carries(self, fleet: Fleet, from: Size?) -> List<(Int, List<u8>)> {
  var writes = List<(Int, List<u8>)>()
  for run in carry.runs_from(fleet, from else return []) {
    first = run.first
    (kind, width) = (first.source.meaning.kind, first.cell.width())
    for place in 0..run.count {
      number = load(@eeprom, first.source_offset + place * kind.width, kind) * first.source.factor
      writes.push((first.offset + place * width, copy u32.wrap(number).le_bytes()[..width]))
    }
  }

  writes
}

// Names the values of several bytes that the running release lacks, but that one before it and one
// after it both have, among the releases that the target supports.
fn Life.wide_values_that_return(self, target: Int) -> List<Text> {
  from = @running else return []
  known = @releases[..target + 1]
  var earlier = Set<Text>(), returning = List<Text>()
  for position, release in known {
    if known.any(other => other.retires.has(release.name)) { continue }
    for value in values_of(release).filter(value => value.width > 1) {
      if position < from { earlier.add(value.name) }
      if position == from { _ = earlier.swap_remove(value.name) }
      if position > from and earlier.has(value.name) { returning.push(value.name) }
    }
  }

  returning
}

fn Life.change_settings(edit self) {
  for value in @values_in_use() {
    limit = if value.type_name == "bool" { 2 } else { 256 }
    for address in value.offset..value.end() { @eeprom[address] = u8(@rng.below(limit)) }
    @last_set[value.name] = value.load(@eeprom)
    _ = @maybe_torn.swap_remove(value.name)
  }
}

// Other code may write anything in the bytes that the running release reserves.
fn Life.run_other_code(edit self) {
  for address in reserved_by(@releases[@running else return]) {
    @eeprom[address] = u8(@rng.below(256))
  }
}

fn random_life(seed: u32, has_clauses: Bool, has_ranges: Bool = false) -> Life {
  var life = Life { rng: random.new(seed), has_clauses, has_ranges }
  for _ in 0..8 {
    life.make_release()
    for _ in 0..min(life.releases.size, 3) {
      power = if life.rng.below(3) == 0 { some(life.rng.below(12)) } else { none }
      life.install(life.rng.below(life.releases.size), power)
      life.change_settings()
      life.run_other_code()
    }
  }

  life
}

test "no release misreads a value, whatever ran before it" (seed: u32) {
  set_time_limit(120s)
  expect not random_life(seed, has_clauses: false).releases.is_empty()
}

test "a carried value is the old one times its factors, whatever ran before it" (seed: u32) {
  set_time_limit(120s)
  _ = random_life(seed, has_clauses: true)
}

test "other code and the settings never write each other's bytes, whatever ran before" (seed: u32) {
  set_time_limit(120s)
  _ = random_life(seed, has_clauses: seed % 2 == 0, has_ranges: true)
}

test "the random lives meet every kind of event" {
  set_time_limit(120s)
  var seen = Set<Event>()
  for seed in 0..180 {
    seen.add_all(random_life(u32(seed), has_clauses: seed >= 100, has_ranges: seed >= 150).seen)
  }

  expect Event.all.filter(event => not seen.has(event)) == []
}

// Release 0 has `minutes`, set to 1000 (e8 03). The controller has moved on to release 1, which
// lacks it.
fn after_dropping_minutes() -> Life {
  var life = Life { rng: random.new(0) }
  life.add_release("memory 8\nu16 minutes = 10")
  life.add_release("memory 8")
  life.install(0)
  life.eeprom[..2].copy_from([0xe8, 0x03])
  life.last_set[life.values_in_use()[0].name] = 1000
  life.install(1)
  life
}

fn Life.minutes_after_rollback(edit self) -> Int {
  @install(0)
  @values_in_use()[0].load(@eeprom)
}

test "a setting that came back is torn only by a cut between its own bytes" {
  (power, minutes) = each((0, 1000), (1, 0x032c), (2, 0x012c), (3, 0x012c))
  var life = after_dropping_minutes()
  life.add_release("memory 8\nu16 minutes = 0x012c\nu16 flow = 1")
  life.install(2, power)
  expect life.running == 1
  expect life.minutes_after_rollback() == minutes
}

test "a torn setting is whole again after an upgrade that resets it, but not after any other" {
  (target, minutes) = each((2, 0x012c), (3, 0x012c), (4, 0x032c))
  var life = after_dropping_minutes()
  life.add_release("memory 8\nu16 minutes = 0x012c")
  life.install(2, power: 1)
  life.add_release("memory 8")
  if target == 4 { life.add_release("memory 8\nretire r2") }
  life.install(target)
  expect life.minutes_after_rollback() == minutes
}

test "once a rollback has read a torn setting, later releases keep it that way" {
  var life = after_dropping_minutes()
  life.add_release("memory 8\nu16 minutes = 0x012c")
  life.install(2, power: 1)
  life.install(0)
  life.install(2)
  expect life.values_in_use()[0].load(life.eeprom) == 0x032c
}

test "a setting is reset, and can be torn, even if only a skipped release brought it back" {
  (power, minutes) = each((1, 0x032c), (2, 0x012c))
  var life = after_dropping_minutes()
  life.add_release("memory 8\nu16 minutes = 0x012c")
  life.add_release("memory 8")
  life.install(3, power)
  expect life.minutes_after_rollback() == minutes
}

test "a setting can't be torn if it came back with a new revision" {
  var life = after_dropping_minutes()
  life.add_release("memory 8\nu16 minutes revision 2 = 0x012c")
  life.install(2, power: each(0..=2))
  expect life.minutes_after_rollback() == 1000
}

test "a setting that comes back by its clause can be torn too, and is whole once it's carried" {
  (power, seconds) = each((0, 1000), (1, 0x0358), (2, 600))
  var life = Life { rng: random.new(0) }
  life.sources[Meaning { name: "seconds", kind: :u16 }] =
    (Meaning { name: "minutes", kind: :u8 }, 60)
  life.add_release("memory 8\nu8 minutes = 10")
  life.add_release("memory 8\nu16 seconds = 0 from minutes times 60\nu8 minutes = 10")
  life.add_release("memory 8\nu8 minutes = 10")
  life.add_release("memory 8\nu16 seconds = 0")
  life.install(1)
  life.eeprom[1..3].copy_from([0xe8, 0x03])
  life.last_set[life.values_in_use()[0].name] = 1000
  life.install(2)
  life.install(3, power)
  life.install(1)
  expect life.values_in_use()[0].load(life.eeprom) == seconds
}
