// Follows a controller through random releases, upgrades and rollbacks. The checks come from
// SPEC.md's words: they read the recorded pieces and the controller's bytes for themselves.
import random
import ./history { History, Release }
import ./list_file
import ./planner { Refusal }
import ./upgrade

const memory_size = 40

// A setting's type follows from its position and its revision, so a new revision changes the type.
const types: List<Text> = ["u8", "i16", "u32", "i8", "u16", "i32"]

// One element as a firmware sees it. Its name has the setting's name, revision, type and index.
data Value { name: Text, offset: Int, width: Int, is_signed: Bool, default: Int }

fn values_of(release: Release) -> List<Value> {
  var values = List<Value>()
  for placed in release.settings {
    meaning = placed.meaning.value
    width = (meaning.kind.name[1..].to_int() else panic("it's one of `types`")) / 8
    var index = 0
    for piece in placed.pieces {
      for position, default in piece.defaults {
        values.push(Value {
          name: "{meaning.name} {meaning.revision} {meaning.kind.name} {index}",
          offset: piece.offset + position * width,
          width,
          is_signed: meaning.kind.name.starts_with("i"),
          default,
        })

        index += 1
      }
    }
  }

  values
}

fn Value.load(self, eeprom: [u8]) -> Int {
  var number = 0
  for byte in reverse eeprom[@offset..@offset + @width] { number = number * 256 + byte }
  range = 256.pow(@width)
  if @is_signed and number >= range / 2 { number - range } else { number }
}

type Life {
  rng: random.Rng,
  releases: List<Release> = [],
  retired: Set<Text> = Set(),
  eeprom: List<u8> = List.filled(memory_size, u8(0xff)),
  running: Int? = none,

  // For each value, every default that it has had and everything that the grower has set it to.
  meant: Set<(Text, Int)> = Set(),
}

fn Life.random_setting(edit self, position: Int) -> Text {
  revision = if @rng.below(6) == 0 { 2 } else { 1 }
  type_name = types[(position + revision) % types.size]
  range = 2.pow(type_name[1..].to_int() else panic("it's one of `types`"))
  lowest = if type_name.starts_with("i") { -range / 2 } else { 0 }
  defaults = List.filled_by(1 + @rng.below(3), _ => "{lowest + @rng.below(range)}")
  "{type_name} s{position}[{defaults.size}] revision {revision} = {defaults.join(" ")}"
}

fn Life.make_release(edit self) {
  var lines = List<Text>(), retired = copy @retired
  for position in 0..5 {
    if @rng.below(3) > 0 { lines.push(@random_setting(position)) }
  }

  for position, release in @releases {
    if position != @running and @rng.below(4) == 0 {
      lines.push("retire {release.name}")
      retired.add(release.name)
    }
  }

  @rng.shuffle(edit lines)
  list = "release r{@releases.size}\nmemory {memory_size}\n{lines.join("\n")}"
  recorded = planner.record(@releases, list_file.parse(list)) catch Refusal(:no_room(_)) { return }
  added = values_of(recorded.newest())
  for position, release in recorded.releases {
    is_supported = not retired.has(release.name)
    for had in values_of(release) {
      for value in added {
        if had.name == value.name {
          if is_supported or position == @releases.size - 1 { expect had.offset == value.offset }
        } else if is_supported {
          expect had.offset + had.width <= value.offset or value.offset + value.width <= had.offset
        }
      }
    }
  }

  for value in added { @meant.add((value.name, value.default)) }
  @releases = history.decode(recorded.encode()).releases
  @retired = retired
}

// Installs any supported release. It only knows the history up to itself.
fn Life.install(edit self, target: Int) {
  if @retired.has(@releases[target].name) { return }

  var before = Map<Text, Int>()
  if @running is some(source) {
    for value in values_of(@releases[source]) { before[value.name] = value.load(@eeprom) }
  }

  is_rollback = @running is some(source) and source > target
  if not is_rollback { @run_steps(target, before) }
  for value in values_of(@releases[target]) {
    found = value.load(@eeprom)
    if before.get(value.name) is some(kept) {
      expect found == kept
    } else if is_rollback {
      expect @meant.has((value.name, found))
    } else {
      expect found == value.default
    }
  }

  @running = target
}

// The power could fail after any step, and the old firmware would then start again.
fn Life.run_steps(edit self, target: Int, before: Map<Text, Int>) {
  fleet = History { releases: @releases[..target + 1] }.fleet_at(target)
  source = @running.map(
    running => fleet.layouts.find_where(layout => layout.release == "r{running}")
      else panic("it's supported")
  )
  for step in upgrade.steps_from(fleet, source) {
    @eeprom[step.offset..step.offset + step.bytes.size].copy_from(step.bytes)
    running = @running else continue
    for value in values_of(@releases[running]) { expect value.load(@eeprom) == before[value.name] }
  }
}

fn Life.change_settings(edit self) {
  for value in values_of(@releases[@running else return]) {
    for place in 0..value.width { @eeprom[value.offset + place] = u8(@rng.below(256)) }
    @meant.add((value.name, value.load(@eeprom)))
  }
}

test "no release misreads a value, whatever ran before it" (seed: u32) {
  set_time_limit(120s)
  var life = Life { rng: random.new(seed) }
  for _ in 0..8 {
    life.make_release()
    for _ in 0..min(life.releases.size, 2) {
      life.install(life.rng.below(life.releases.size))
      life.change_settings()
    }
  }

  expect not life.releases.is_empty()
}
