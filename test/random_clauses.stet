// Draws clauses for random lists, for both the scripts here and src/lifetime.tests.
import random
import /src/settings { Meaning, Source, max_factor }

// Gives a setting one of the candidates as its source, if any fits. Half of the time the factor
// is the largest that fits, and otherwise it's one up to `factor_limit`.
pub fn random_source(
  edit rng: random.Rng,
  meaning: Meaning,
  candidates: [Meaning],
  factor_limit: Int = max_factor,
) -> Source? {
  kind = meaning.kind
  narrower = candidates.filter(had => kind.holds(had.kind.lowest) and kind.holds(had.kind.highest))
  source = try rng.choice(narrower)
  largest = if source.kind.lowest < 0 {
    kind.lowest / source.kind.lowest
  } else {
    kind.highest / source.kind.highest
  }

  factor = if rng.below(2) == 0 { largest } else { 1 + rng.below(min(largest, factor_limit)) }
  Source { meaning: source, factor }
}

pub fn clause_text(source: Source?) -> Text {
  given = source else return ""
  "from {given.meaning.name} revision {given.meaning.revision} times {given.factor}"
}
