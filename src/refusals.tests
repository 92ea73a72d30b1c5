// Checks every answer of `record` through random histories in tiny memories. The model comes from
// NOTES.md: it works out which bytes are held for itself, and tries every offset for every value.
import random
import ./fleet { Clash }
import ./history { Release }
import ./planner
import ./samples { addresses_in, can_fit, random_ranges, value_name, values_of, width_of }
import ./settings { Clause, Kind, Listing, Meaning, Request, Setting }

type Answer =
  | accepted
  | revision_left_off
  | type_changed
  | no_source
  | may_not_fit
  | carries_nothing
  | other_clause
  | needs_clause
  | in_use(address: Int, value: Text)
  | too_small
  | no_room

fn first_list_with(accepted: [Listing], meaning: Meaning) -> Size? {
  accepted.find_where(list => list.request.settings.any(had => had.meaning == meaning))
}

// The setting that a clause names, in the last of these lists.
fn named_by(clause: Clause, accepted: [Listing]) -> Meaning? {
  (try accepted.last()).request.settings.first_where(
    had => (had.meaning.name, had.meaning.revision) == (clause.name, clause.revision)
  )?.meaning
}

// The model finds a setting's clause in the first list that had the setting, not in the history.
fn source_of(meaning: Meaning, accepted: [Listing]) -> Meaning? {
  first = try first_list_with(accepted, meaning)
  named_by(try accepted[first].clauses.get(meaning.name), accepted[..first])
}

fn clause_fault(
  accepted: [Listing],
  supported: [Release],
  meaning: Meaning,
  clause: Clause,
) -> Answer? {
  if first_list_with(accepted, meaning) is some(first) {
    return if accepted[first].clauses.get(meaning.name) == clause { none } else { :other_clause }
  }

  var source = named_by(clause, accepted) else return :no_source
  extremes = [source.kind.lowest, source.kind.highest]
  if not extremes.all(value => meaning.kind.holds(value * clause.factor)) { return :may_not_fit }
  while not supported.any(release => values_of(release).any(had => had.meaning == source)) {
    source = source_of(source, accepted) else return :carries_nothing
  }

  none
}

fn needs_clause(accepted: [Listing], meaning: Meaning) -> Bool {
  first_list_with(accepted, meaning) is none
    and Kind.all.any(kind => source_of(Meaning { ..meaning, kind }, accepted) is not none)
}

fn expected_answer(earlier: [Release], accepted: [Listing], listing: Listing) -> Answer {
  ever_recorded = earlier.flat_map(release => release.request().settings)
  for name in listing.without_revision {
    if ever_recorded.last_where(had => had.meaning.name == name) is some(newest)
        and newest.meaning.revision != 1 {
      return :revision_left_off
    }
  }

  request = listing.request
  retired = earlier.flat_map(release => release.retires) + request.retires
  var wanted = Map<Text, Int>()  // each value's width
  for setting in request.settings {
    for index in 0..setting.defaults.size {
      wanted[value_name(setting.meaning, index)] = width_of(setting.meaning.kind)
    }
  }

  supported = earlier.filter(release => not retired.has(release.name))
  for had in supported.flat_map(release => release.request().settings) {
    for setting in request.settings {
      if setting.meaning != had.meaning
          and setting.meaning == (Meaning { ..had.meaning, kind: setting.meaning.kind }) {
        return :type_changed
      }
    }
  }

  for setting in request.settings {
    clause = listing.clauses.get(setting.meaning.name) else {
      if needs_clause(accepted, setting.meaning) { return :needs_clause }
      continue
    }

    if clause_fault(accepted, supported, setting.meaning, clause) is some(fault) { return fault }
  }

  var held = supported.flat_map(release => values_of(release))
  if earlier.last() is some(previous) {
    held.append(values_of(previous).filter(value => wanted.has(value.name)))
  }

  for address in addresses_in(request.reserved) {
    if held.first_where(value => value.offset <= address < value.end()) is some(value) {
      return :in_use(address, value.name)
    }
  }

  var picture = List.filled(request.memory_size, u8('.'))
  for address in addresses_in(request.reserved + supported.flat_map(it => it.ranges())) {
    if address < picture.size { picture[address] = '#' }
  }

  for value in held {
    if value.end() > picture.size { return :too_small }
    picture[value.offset..value.end()].fill('#')
    _ = wanted.swap_remove(value.name)
  }

  if can_fit(picture, wanted.values().sorted().reversed()) { :accepted } else { :no_room }
}

fn random_request(edit rng: random.Rng, earlier: [Release]) -> Request {
  var settings = List<Setting>()
  for position in 0..5 {
    if rng.below(2) == 0 { continue }
    kind = Kind.all[if rng.below(12) == 0 { rng.below(Kind.all.size) } else { position + 1 }]
    meaning = Meaning { name: "s{position}", kind, revision: if rng.below(8) == 0 { 2 } else { 1 } }
    settings.push(Setting { meaning, defaults: List.filled(1 + rng.below(3) / 2, 1) })
  }

  rng.shuffle(edit settings)
  Request {
    release: "r{earlier.size}",
    memory_size: if rng.below(4) == 0 { 8 + rng.below(6) } else { 11 },
    retires: earlier.filter(_ => rng.below(3) == 0).map(release => release.name),
    settings,
  }
}

fn random_request_with_ranges(edit rng: random.Rng, earlier: [Release]) -> Request {
  request = random_request(edit rng, earlier)
  Request { ..request, reserved: random_ranges(edit rng, request.memory_size, earlier) }
}

// Has so few settings, and so often a new type or revision, that clauses lead on from one another.
fn random_widening(edit rng: random.Rng, earlier: [Release]) -> Request {
  settings = List.filled_by(2, position => Setting {
    meaning: Meaning {
      name: "s{position}",
      kind: [Kind.u8, :u16, :u32][rng.below(3)],
      revision: 2 + earlier.size / 2 + rng.below(2),
    },
    defaults: [1],
  })

  Request {
    release: "r{earlier.size}",
    memory_size: 24,
    retires: earlier.filter(_ => rng.below(2) == 0).map(release => release.name),
    settings,
  }
}

// Writes `revision 1` out on only some of its lines.
fn leave_off_revisions(edit rng: random.Rng, request: Request) -> Listing {
  left_off = request.settings.filter(setting => setting.meaning.revision == 1 and rng.below(2) == 0)
  Listing { request, without_revision: Set.of(left_off.map(setting => setting.meaning.name)) }
}

// Most of the clauses name a setting of the last list, or repeat one that it had.
fn add_clauses(edit rng: random.Rng, edit listing: Listing, last: Listing) {
  for meaning in listing.request.settings.map(setting => setting.meaning) {
    if last.clauses.get(meaning.name) is some(clause) {
      listing.clauses[meaning.name] = clause
    } else if rng.below(3) == 0 and rng.choice(last.request.settings) is some(source) {
      revision = if rng.below(4) == 0 { 2 } else { source.meaning.revision }
      listing.clauses[meaning.name] = Clause {
        name: source.meaning.name,
        revision,
        factor: [1, 1, 128, 257][rng.below(4)],
      }
    }
  }
}

// Has about half of the settings come from their namesakes in the last list.
fn carry_some(edit rng: random.Rng, edit listing: Listing, last: Listing) {
  for had in last.request.settings.map(setting => setting.meaning) {
    if rng.below(2) == 0 {
      listing.clauses[had.name] = Clause { name: had.name, revision: had.revision }
    }
  }
}

// What the lists of a random history have.
type Style = plain | with_clauses | with_ranges | with_clauses_and_ranges | widening

fn random_listing(
  edit rng: random.Rng,
  style: Style,
  earlier: [Release],
  accepted: [Listing],
) -> Listing {
  request = match style {
    :plain | :with_clauses => random_request(edit rng, earlier)
    :with_ranges | :with_clauses_and_ranges => random_request_with_ranges(edit rng, earlier)
    :widening => random_widening(edit rng, earlier)
  }

  var listing = leave_off_revisions(edit rng, request)
  last = accepted.last() else return listing
  match style {
    :plain | :with_ranges => {}
    :with_clauses | :with_clauses_and_ranges => add_clauses(edit rng, edit listing, last)
    :widening => carry_some(edit rng, edit listing, last)
  }

  listing
}

// Checks each answer that a random history gets against the model's, and returns them.
fn answers_from(seed: u32, style: Style) -> List<Answer> {
  var rng = random.new(seed), releases = List<Release>(), answers = List<Answer>()
  var accepted = List<Listing>()
  for _ in 0..16 {
    listing = random_listing(edit rng, style, releases, accepted)
    expected = expected_answer(releases, accepted, listing)
    answer = {
      releases = planner.record(releases, listing).releases
      accepted.push(listing)
      Answer.accepted
    } catch e {
      match e {
        Refusal(:revision_left_off(_)) => :revision_left_off
        Refusal(:type_changed(_)) => :type_changed
        Refusal(:bad_clause(bad)) => match bad.fault {
          :no_source(_) => :no_source
          :may_not_fit(_) => :may_not_fit
          :carries_nothing(_) => :carries_nothing
          :recorded_with(_) => :other_clause
          :needs_clause => :needs_clause
        }
        Refusal(:range_in_use(found)) =>
          :in_use(found.address, value_name(found.cell.meaning, found.cell.index))
        Clash(Clash { conflict: :out_of_range, .. }) => :too_small
        Refusal(:no_room(_)) => :no_room
        else => panic("the names are all in order")
      }
    }

    expect answer == expected
    answers.push(answer)
  }

  answers
}

test "a release is refused just when the model finds no way to lay it out" (seed: u32) {
  set_time_limit(120s)
  for style in [Style.plain, :with_clauses] { _ = answers_from(seed, style) }
}

test "a release with ranges is refused just when the model refuses it, and for the same byte" (
  seed: u32,
) {
  set_time_limit(120s)
  for style in [Style.with_ranges, :with_clauses_and_ranges] { _ = answers_from(seed, style) }
}

test "a release that widens settings is refused just when the model refuses it" (seed: u32) {
  set_time_limit(120s)
  _ = answers_from(seed, :widening)
}

test "the random histories often get each answer" {
  set_time_limit(120s)
  var answers = List<Answer>()
  for seed in 0..100 {
    answers.append(answers_from(u32(seed), if seed < 50 { :plain } else { :with_clauses }))
  }

  for answer in [
    Answer.accepted,
    :revision_left_off,
    :type_changed,
    :no_source,
    :may_not_fit,
    :other_clause,
    :too_small,
    :no_room,
  ] {
    expect answers.count(each => each == answer) >= 30
  }
}

test "the random histories with ranges often get each answer that a range bears on" {
  set_time_limit(120s)
  answers = List.filled_by(50, seed => answers_from(u32(seed), :with_ranges)).flat_map(it => it)
  expect answers.count(each => each is :in_use(_, _)) >= 30
  for answer in [Answer.accepted, :too_small, :no_room] {
    expect answers.count(each => each == answer) >= 30
  }
}

test "the random histories that widen settings often get each answer about older clauses" {
  set_time_limit(120s)
  answers = List.filled_by(200, seed => answers_from(u32(seed), :widening)).flat_map(it => it)
  for answer in [Answer.carries_nothing, :needs_clause] {
    expect answers.count(each => each == answer) >= 30
  }
}
