// Checks a list's clauses against the releases that are recorded.
import ./history { History, Release, has_meaning, supported_by, was_recorded }
import ./settings { Clause, Kind, Listing, Meaning, Request, SettingName, Source }

pub data BadClause { setting: Meaning, fault: Fault }

pub type Fault =
  | no_source(Clause)
  | may_not_fit(Source)
  | carries_nothing(Source)
  | recorded_with(Source?)
  | needs_clause

pub BadClause is Shown {
  fn text(self) -> Text {
    name = @setting.label("")
    match @fault {
      :no_source(clause) => "{name} can't come from {clause.name} revision {clause.revision}, which isn't in the newest recorded release"
      :may_not_fit(source) => "{name} can't come from {source.label()}, since not every {source.meaning.kind.name} would then fit the type {@setting.kind.name}"
      :carries_nothing(source) => "{name} can't come from {source.meaning.label("")}, since no release that this list supports has that setting or a source of it. The retirement has to wait, or the clause go"
      :recorded_with(some(source)) => "{name} is already recorded as coming from {source.label()}. Repeat that clause, or leave it off"
      :recorded_with(none) => "{name} is already recorded with no clause. To carry a value into it, give it a new revision or a new name"
      :needs_clause => "{name} is recorded with a clause, but never with the type {@setting.kind.name}. It needs its own clause, as in `from {name}`, or a new revision"
    }
  }
}

// Whether the first release to have a setting gave it this source.
pub spec fn started_with(meaning: Meaning, source: Source?, releases: [Release]) -> Bool {
  any position, release in releases {
    not was_recorded(meaning, releases[..position]) and any placed in release.settings {
      placed.meaning.value == meaning and placed.source == source
    }
  }
}

pub spec fn names(clause: Clause, meaning: Meaning) -> Bool {
  meaning.name == clause.name and meaning.revision == clause.revision
}

pub spec fn says(clause: Clause, source: Source) -> Bool {
  names(clause, source.meaning) and source.factor == clause.factor
}

// Whether a supported release has a setting, or any source further back. A source is older than its
// setting, so its own clause is in an earlier release.
pub spec fn is_reachable(meaning: Meaning, supported: [Release], releases: [Release]) -> Bool {
  last = releases.last() else return was_recorded(meaning, supported)
  earlier = releases[..releases.size - 1]
  is_reachable(meaning, supported, earlier) or any placed in last.settings {
    placed.meaning.value == meaning
      and placed.source is some(source)
      and is_reachable(source.meaning, supported, earlier)
  }
}

// Whether a clause repeats its setting's, or starts on a new setting from one that fits it and that
// some upgrade can reach.
pub spec fn is_allowed(
  clause: Clause,
  setting: Meaning,
  request: Request,
  releases: [Release],
) -> Bool {
  if was_recorded(setting, releases) {
    any source: Source {
      says(clause, source) and started_with(setting, source, releases)
    }
  } else {
    releases.last() is some(newest) and any placed in newest.settings {
      names(clause, placed.meaning.value)
        and (Source { meaning: placed.meaning.value, factor: clause.factor }).fits(setting.kind)
        and is_reachable(placed.meaning.value, supported_by(request, releases), releases)
    }
  }
}

// Whether a setting's name and revision are recorded with a clause, with any type.
pub spec fn had_a_clause(setting: Meaning, releases: [Release]) -> Bool {
  any release in releases {
    any placed in release.settings {
      had = placed.meaning.value
      had.name == setting.name and had.revision == setting.revision and placed.source is not none
    }
  }
}

// Whether its name and revision, with some type, had a clause in the first release to have them.
pub spec fn started_with_a_clause(setting: Meaning, releases: [Release]) -> Bool {
  any kind: Kind {
    any source: Source { started_with(Meaning { ..setting, kind }, source, releases) }
  }
}

// Those are the same in any history, which has a clause only in the release that starts it.
pub proof fn every_clause_starts_its_setting(setting: Meaning, known: History, count: Size) {
  require count <= known.releases.size

  spec releases = known.releases[..count]
  claim had_a_clause(setting, releases) == started_with_a_clause(setting, releases)
}

// A new type makes a new setting, which a line with no clause would leave at its default.
pub spec fn is_at_fault(setting: Meaning, listing: Listing, releases: [Release]) -> Bool {
  if listing.clauses.get(setting.name) is some(clause) {
    not is_allowed(clause, setting, listing.request, releases)
  } else {
    started_with_a_clause(setting, releases) and not was_recorded(setting, releases)
  }
}

pub spec fn has_fault(listing: Listing, releases: [Release]) -> Bool {
  any setting in listing.request.settings { is_at_fault(setting.meaning, listing, releases) }
}

pub spec fn is_first_at_fault(meaning: Meaning, listing: Listing, releases: [Release]) -> Bool {
  settings = listing.request.settings
  is_at_fault(meaning, listing, releases) and any first, setting in settings {
    setting.meaning == meaning
      and every at in 0..first { not is_at_fault(settings[at].meaning, listing, releases) }
  }
}

// Whether this is what a new release records for a setting: its line's clause if the setting is
// new, and otherwise nothing.
pub spec fn is_source_for(
  source: Source?,
  setting: Meaning,
  listing: Listing,
  releases: [Release],
) -> Bool {
  if listing.clauses.get(setting.name) is some(clause) and not was_recorded(setting, releases) {
    source is some(given)
      and says(clause, given)
      and releases.last() is some(newest)
      and has_meaning(newest, given.meaning)
  } else {
    source is none
  }
}

// Whether a new release has just the clauses that start with its list, as they were written.
pub spec fn are_as_written(added: Release, listing: Listing, earlier: [Release]) -> Bool {
  every placed in added.settings {
    is_source_for(placed.source, placed.meaning.value, listing, earlier)
  }
}

// Whether each new type that a release gives to a name and revision is carried into, if an earlier
// type was.
pub spec fn none_is_shed(added: Release, earlier: [Release]) -> Bool {
  every placed in added.settings {
    placed.source is not none
      or was_recorded(placed.meaning.value, earlier)
      or not had_a_clause(placed.meaning.value, earlier)
  }
}

// Returns the source of each setting whose clause starts with this list.
pub fn new_sources(earlier: [Release], listing: Listing) -> Map<SettingName, Source>
    fails BadClause {
  spec settings = listing.request.settings
  claim fails == has_fault(listing, earlier)
  claim if fails bad { is_first_at_fault(bad.setting, listing, earlier) }
  claim if succeeds {
    every setting in settings {
      is_source_for(result.get(setting.meaning.name), setting.meaning, listing, earlier)
    }
  }

  var sources = Map<SettingName, Source>()
  has_any = earlier.any(release => release.settings.any(placed => placed.source is not none))
  if listing.clauses.is_empty() and not has_any { return sources }

  past = past_of(earlier, listing.request)
  for at, setting in listing.request.settings {
    invariant every done in settings[..at] { not is_at_fault(done.meaning, listing, earlier) }
    invariant every done in settings[..at] {
      is_source_for(sources.get(done.meaning.name), done.meaning, listing, earlier)
    }

    invariant every later in settings[at..] { not sources.has(later.meaning.name) }

    meaning = setting.meaning
    source = past.new_source(meaning, listing, earlier) catch fault {
      fail BadClause { setting: meaning, fault }
    }

    if source is some(given) { sources[meaning.name] = given }
  }

  sources
}

// Whether each of a list's clauses is the one that its setting is recorded with.
pub fn are_all_repeats(earlier: [Release], listing: Listing) -> Bool {
  spec settings = listing.request.settings
  claim if every setting in settings { was_recorded(setting.meaning, earlier) } {
    result == not has_fault(listing, earlier)
  }

  if listing.clauses.is_empty() { return true }

  recorded = recorded_sources(earlier)
  listing.request.settings.all(
    setting => recorded.get(setting.meaning) is some(had)
      and keeps(listing.clauses.get(setting.meaning.name), had)
  )
}

// Whether a line keeps the source that its setting is recorded with, or the lack of one.
fn keeps(clause: Clause?, had: Source?) -> Bool { clause is none or had?.clause() == clause }

// All that a list's clauses are checked against.
data Past {
  sources: Map<Meaning, Source?>,     // each setting that was ever recorded
  newest: Map<SettingName, Meaning>,  // the newest release's settings
  reachable: Set<Meaning>,            // those that some upgrade would find a value for
}

spec fn Past.is_of(self, earlier: [Release], request: Request) -> Bool {
  are_sources_in(@sources, earlier) and are_newest_in(@newest, earlier) and every meaning: Meaning {
    @reachable.has(meaning) == is_reachable(meaning, supported_by(request, earlier), earlier)
  }
}

fn past_of(earlier: [Release], request: Request) -> Past {
  claim result.is_of(earlier, request)

  Past {
    sources: recorded_sources(earlier),
    newest: newest_meanings(earlier),
    reachable: reachable_from(history.still_supported(earlier, request), earlier),
  }
}

// Returns the source that a setting's line starts, if it starts one.
fn Past.new_source(self, setting: Meaning, listing: Listing, _earlier: [Release]) -> Source?
    fails Fault {
  proved require @is_of(_earlier, listing.request)
  claim fails == is_at_fault(setting, listing, _earlier)
  claim if succeeds { is_source_for(result, setting, listing, _earlier) }

  proof has_only_first_sources(@sources, _earlier)
  clause = listing.clauses.get(setting.name)
  if @sources.get(setting) is some(had) {
    if not keeps(clause, had) { fail Fault.recorded_with(had) }
    none
  } else if clause is some(given) {
    @resolve(given, setting.kind)
  } else {
    if @has_clause_with_any_type(setting) { fail Fault.needs_clause }
    none
  }
}

fn Past.resolve(self, clause: Clause, kind: Kind) -> Source fails Fault {
  meaning = @newest.get(clause.name) else fail Fault.no_source(clause)
  if meaning.revision != clause.revision { fail Fault.no_source(clause) }
  source = Source { meaning, factor: clause.factor }
  if not source.fits(kind) { fail Fault.may_not_fit(source) }
  if not @reachable.has(meaning) { fail Fault.carries_nothing(source) }
  source
}

fn Past.has_clause_with_any_type(self, setting: Meaning) -> Bool {
  claim result == any kind: Kind { @sources.get(Meaning { ..setting, kind }) is some(some(_)) }

  Kind.all.any(kind => @sources.get(Meaning { ..setting, kind }) is some(some(_)))
}

spec fn are_sources_in(recorded: Map<Meaning, Source?>, releases: [Release]) -> Bool {
  (every meaning, source in recorded { started_with(meaning, source, releases) })
    and every release in releases {
      every placed in release.settings { recorded.has(placed.meaning.value) }
    }
}

// A setting starts only once.
proof fn has_only_first_sources(recorded: Map<Meaning, Source?>, releases: [Release]) {
  require are_sources_in(recorded, releases)
  claim every meaning: Meaning {
    recorded.has(meaning) == was_recorded(meaning, releases) and every source: Source {
      started_with(meaning, source, releases) == (recorded.get(meaning) == some(some(source)))
    }
  }
}

// Has every setting that was ever recorded, retired or not, with the source that it started with.
fn recorded_sources(releases: [Release]) -> Map<Meaning, Source?> {
  claim are_sources_in(result, releases)

  var recorded = Map<Meaning, Source?>()
  for position, release in releases {
    invariant are_sources_in(recorded, releases[..position])

    spec before = recorded
    for done, placed in release.settings {
      invariant every meaning, source in before { recorded.get(meaning) == some(source) }
      invariant every other in release.settings[..done] { recorded.has(other.meaning.value) }
      invariant every meaning, source in recorded {
        before.has(meaning) or any other in release.settings {
          other.meaning.value == meaning and other.source == source
        }
      }

      if not recorded.has(placed.meaning.value) { recorded[placed.meaning.value] = placed.source }
    }
  }

  recorded
}

spec fn are_newest_in(meanings: Map<SettingName, Meaning>, releases: [Release]) -> Bool {
  newest = releases.last() else return meanings.is_empty()
  (every name, meaning in meanings { meaning.name == name and has_meaning(newest, meaning) })
    and every placed in newest.settings {
      meanings.get(placed.meaning.value.name) == placed.meaning.value
    }
}

fn newest_meanings(releases: [Release]) -> Map<SettingName, Meaning> {
  claim are_newest_in(result, releases)

  newest = releases.last() else return Map()
  Map.of(newest.settings, placed => (placed.meaning.value.name, placed.meaning.value))
}

// Has each setting that some upgrade would find a value of the grower's for.
fn reachable_from(supported: [Release], releases: [Release]) -> Set<Meaning> {
  claim every meaning: Meaning {
    result.has(meaning) == is_reachable(meaning, supported, releases)
  }

  var reachable = Set<Meaning>()
  for position, release in supported {
    invariant every meaning: Meaning {
      reachable.has(meaning) == was_recorded(meaning, supported[..position])
    }

    reachable.extend(release.settings.map(placed => placed.meaning.value))
  }

  for position, release in releases {
    invariant every meaning: Meaning {
      reachable.has(meaning) == is_reachable(meaning, supported, releases[..position])
    }

    carried = release.settings.filter(
      placed => placed.source is some(source) and reachable.has(source.meaning)
    )
    reachable.extend(carried.map(placed => placed.meaning.value))
  }

  reachable
}
