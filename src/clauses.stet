// Checks a list's clauses against the releases that are recorded.
import ./history { Release }
import ./settings { Clause, Listing, Meaning, SettingName, Source }

pub data BadClause { setting: Meaning, fault: Fault }

pub type Fault = no_source(Clause) | may_not_fit(Source) | recorded_with(Source?)

pub BadClause is Shown {
  fn text(self) -> Text {
    name = @setting.label("")
    match @fault {
      :no_source(clause) => "{name} can't come from {clause.name} revision {clause.revision}, which isn't in the newest recorded release"
      :may_not_fit(source) => "{name} can't come from {source.label()}, since not every {source.meaning.kind.name} would then fit the type {@setting.kind.name}"
      :recorded_with(some(source)) => "{name} is already recorded as coming from {source.label()}. Repeat that clause, or leave it off"
      :recorded_with(none) => "{name} is already recorded with no clause. To carry a value into it, give it a new revision or a new name"
    }
  }
}

// Returns the source of each setting whose clause starts with this list.
pub fn new_sources(earlier: [Release], listing: Listing) -> Map<SettingName, Source>
    fails BadClause {
  var sources = Map<SettingName, Source>()
  if listing.clauses.is_empty() { return sources }

  (recorded, newest) = (recorded_sources(earlier), newest_meanings(earlier))
  for setting in listing.request.settings {
    meaning = setting.meaning
    clause = listing.clauses.get(meaning.name) else continue
    if recorded.get(meaning) is some(had) {
      if had?.clause() != clause {
        fail BadClause { setting: meaning, fault: :recorded_with(had) }
      }
    } else {
      sources[meaning.name] = resolve(clause, meaning, newest)
    }
  }

  sources
}

fn resolve(clause: Clause, setting: Meaning, newest: Map<SettingName, Meaning>) -> Source {
  if newest.get(clause.name) is some(meaning) and meaning.revision == clause.revision {
    source = Source { meaning, factor: clause.factor }
    if not source.fits(setting.kind) { fail BadClause { setting, fault: :may_not_fit(source) } }
    return source
  }

  fail BadClause { setting, fault: :no_source(clause) }
}

// Has every setting that was ever recorded, retired or not, with the source that it started with.
fn recorded_sources(releases: [Release]) -> Map<Meaning, Source?> {
  var recorded = Map<Meaning, Source?>()
  for release in releases {
    for placed in release.settings {
      if not recorded.has(placed.meaning.value) { recorded[placed.meaning.value] = placed.source }
    }
  }

  recorded
}

fn newest_meanings(releases: [Release]) -> Map<SettingName, Meaning> {
  newest = releases.last() else return Map()
  Map.of(newest.settings, placed => (placed.meaning.value.name, placed.meaning.value))
}
