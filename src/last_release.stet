// The setting in which the firmware notes which release ran last. It's read before any step has
// run, so every release has to look for it in the same place.
import ./history { Release, has_meaning, has_setting, was_recorded }
import ./memory { Cell }
import ./settings { Meaning, Setting }

pub const name = "last_release"

// Whether it's the element that the firmware reads when it starts.
pub spec fn is_read_at_start(cell: Cell) -> Bool { cell.meaning.name == name and cell.index == 0 }

pub table Misuse | message: Str {
  dropped        | "can't be dropped, since the firmware reads it to tell which release ran last"
  changed        | "can't get a new type or revision, since controllers that upgrade could be reset. Keep the ones that it's recorded with"
}

pub Misuse is Shown {
  fn text(self) -> Text { "{name} {@message}" }
}

// Retired releases count too, since no retirement makes it safe to move.
pub spec fn has_misuse(misuse: Misuse, settings: [Setting], earlier: [Release]) -> Bool {
  match misuse {
    :dropped => earlier.last() is some(newest)
      and has_setting(newest, name)
      and every setting in settings { setting.meaning.name != name }
    :changed => (any release in earlier { has_setting(release, name) })
      and any setting in settings {
        setting.meaning.name == name and not was_recorded(setting.meaning, earlier)
      }
  }
}

pub spec fn is_misused(settings: [Setting], earlier: [Release]) -> Bool {
  has_misuse(:dropped, settings, earlier) or has_misuse(:changed, settings, earlier)
}

pub proof fn is_kept(meaning: Meaning, settings: [Setting], earlier: [Release]) {
  require meaning.name == name,
    not earlier.is_empty(),
    every release in earlier { has_meaning(release, meaning) }
  claim is_misused(settings, earlier) or any setting in settings { setting.meaning == meaning }
}

pub fn check(earlier: [Release], settings: [Setting]) fails Misuse {
  proved require settings.all_distinct(setting => setting.meaning.name)
  claim fails == is_misused(settings, earlier)
  claim if fails misuse { has_misuse(misuse, settings, earlier) }

  setting = settings.first_where(each => each.meaning.name == name) else {
    if earlier.last() is some(newest) and meaning_in(newest) is not none { fail Misuse.dropped }
    return
  }

  if earlier.any(release => meaning_in(release) is not none)
      and not earlier.any(release => meaning_in(release) == setting.meaning) {
    fail Misuse.changed
  }
}

fn meaning_in(release: Release) -> Meaning? {
  release.settings.first_where(placed => placed.meaning.value.name == name)?.meaning.value
}
