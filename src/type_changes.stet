// Checks that no setting changes its type under the same name and revision. No value is converted
// in place, so that would quietly reset a setting that seems to survive.
import ./history { Release }
import ./settings { Kind, Meaning, ReleaseName, Setting }

// A list's setting, and the other type that a supported release gives it.
pub data TypeChange { meaning: Meaning, old_kind: Kind, release: ReleaseName }

pub TypeChange is Shown {
  fn text(self) -> Text {
    "{@meaning.label("")} has the type {@old_kind.name} in release {@release}, and its value can't be kept as {@meaning.kind.name}. "
      + "To start again from its default, give it a new revision or a new name"
  }
}

// Whether one of the releases has a setting's name and revision, but with another type.
pub spec fn changes_a_type(settings: [Setting], releases: [Release]) -> Bool {
  any release in releases {
    any placed in release.settings {
      had = placed.meaning.value
      any setting in settings {
        setting.meaning.name == had.name
          and setting.meaning.revision == had.revision
          and setting.meaning.kind != had.kind
      }
    }
  }
}

pub fn check(supported: [Release], settings: [Setting]) fails TypeChange {
  proved require settings.all_distinct(setting => setting.meaning.name)
  claim fails == changes_a_type(settings, supported)

  wanted = Map.of(settings, setting => (setting.meaning.name, setting.meaning))
  for release in supported {
    for placed in release.settings {
      had = placed.meaning.value
      if wanted.get(had.name) is some(meaning)
          and meaning.revision == had.revision
          and meaning.kind != had.kind {
        fail TypeChange { meaning, old_kind: had.kind, release: release.name }
      }
    }
  }
}
