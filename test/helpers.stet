// What the scripts that compile the headers of random histories share.
import exec
import random
import /src/history { Release }
import /src/settings { Kind, Meaning }
import ./random_clauses { clause_text, random_source }

fn random_default(edit rng: random.Rng, kind: Kind) -> Text {
  if kind is :bool { return "{rng.below(2) == 0}" }
  values = [kind.lowest, kind.highest, kind.lowest + rng.below(kind.highest - kind.lowest)]
  "{values[rng.below(3)]}"
}

// There's a setting for each type. They come and go, shrink and grow, and change type with their
// revision.
pub fn random_list(
  edit rng: random.Rng,
  number: Int,
  earlier: [Release],
  has_clauses: Bool,
) -> Text {
  var list = "release v{number}.0-rc+1\nmemory {900 + number}\n"
  var supported = history.supported(earlier)
  if number > 1 and rng.below(2) == 0 {
    retired = "v{1 + rng.below(number - 1)}.0-rc+1"
    list.add("retire {retired}\n")
    supported.retain(release => release.name != retired)
  }

  candidates = if has_clauses { usable_sources(earlier, supported) } else { [] }
  for position in 0..Kind.all.size {
    if rng.below(3) == 0 { continue }
    revision = if has_clauses {
      1 + rng.below(Kind.all.size)
    } else if rng.below(5) == 0 {
      2
    } else {
      1
    }

    kind = Kind.all[(position + revision) % Kind.all.size]
    defaults = List.filled_by(1 + rng.below(5), _ => random_default(edit rng, kind))
    meaning = Meaning { name: "s_{position}", kind, revision }
    is_new = not earlier.any(release => release.settings.any(had => had.meaning.value == meaning))
    clause = if is_new { clause_text(random_source(edit rng, meaning, candidates)) } else { "" }
    list.add(
      "{kind.name} s_{position}[{defaults.size}] revision {revision} = {defaults.join(" ")} {clause}\n"
    )
  }

  list
}

// The newest release's settings that a clause could carry something from.
fn usable_sources(earlier: [Release], supported: [Release]) -> List<Meaning> {
  (earlier.last() else return []).settings
    .map(had => had.meaning.value)
    .filter(had => has_it_or_a_source(supported, had, earlier))
}

fn has_it_or_a_source(supported: [Release], meaning: Meaning, earlier: [Release]) -> Bool {
  supported.any(release => release.settings.any(had => had.meaning.value == meaning))
    or earlier.any(
      release => release.settings.any(
        had => had.meaning.value == meaning
          and had.source is some(source)
          and has_it_or_a_source(supported, source.meaning, earlier)
      )
    )
}

pub fn has_compiler() -> Bool {
  exec.run("sh -c {exec.any_argument("command -v cc")}", timeout: 1m).code() == 0
}
