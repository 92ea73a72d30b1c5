// The setting in which the firmware notes which release ran last. It's read before any step has
// run, so every release has to look for it in the same place.
import ./history { Release, has_meaning, has_setting_named, was_recorded }
import ./memory { Cell }
import ./settings { Meaning, Setting }

pub const name = "last_release"

// Whether it's the element that the firmware reads when it starts.
pub spec fn is_read_at_start(cell: Cell) -> Bool { cell.meaning.name == name and cell.index == 0 }

pub type Misuse = dropped | changed | added_late | not_zero

pub Misuse is Shown {
  fn text(self) -> Text {
    match self {
      :dropped =>
        "{name} can't be dropped, since the firmware reads it to tell which release ran last"
      :changed => "{name} can't get a new type or revision, since controllers that upgrade could be reset. Keep the ones that it's recorded with"
      :added_late => "{name} can only be introduced by a history's first release, since controllers that ran an earlier one would be reset"
      :not_zero =>
        "{name} has to have the default 0, or a reset that loses power could look finished"
    }
  }
}

// Retired releases count too, since no retirement makes it safe to move.
pub spec fn has_misuse(misuse: Misuse, settings: [Setting], earlier: [Release]) -> Bool {
  was_had = any release in earlier { has_setting_named(release, name) }
  is_listed = any setting in settings { setting.meaning.name == name }
  match misuse {
    :dropped => not is_listed and earlier.last() is some(newest) and has_setting_named(newest, name)
    :changed => was_had and any setting in settings {
      setting.meaning.name == name and not was_recorded(setting.meaning, earlier)
    }
    :added_late => is_listed and not was_had and not earlier.is_empty()
    :not_zero => any setting in settings {
      setting.meaning.name == name and any default in setting.defaults { default != 0 }
    }
  }
}

pub spec fn is_misused(settings: [Setting], earlier: [Release]) -> Bool {
  has_misuse(:dropped, settings, earlier)
    or has_misuse(:changed, settings, earlier)
    or has_misuse(:added_late, settings, earlier)
    or has_misuse(:not_zero, settings, earlier)
}

pub proof fn is_kept(meaning: Meaning, settings: [Setting], earlier: [Release]) {
  require meaning.name == name,
    not earlier.is_empty(),
    every release in earlier { has_meaning(release, meaning) }
  claim is_misused(settings, earlier) or any setting in settings { setting.meaning == meaning }
}

pub fn check(earlier: [Release], settings: [Setting]) fails Misuse {
  proved require settings.all_distinct(setting => setting.meaning.name)
  claim fails == is_misused(settings, earlier)
  claim if fails misuse { has_misuse(misuse, settings, earlier) }

  setting = settings.first_where(each => each.meaning.name == name) else {
    if earlier.last() is some(newest) and meaning_in(newest) is not none { fail Misuse.dropped }
    return
  }

  if not earlier.is_empty() {
    if earlier.all(release => meaning_in(release) is none) { fail Misuse.added_late }
    if earlier.all(release => meaning_in(release) != setting.meaning) { fail Misuse.changed }
  }

  if setting.defaults.any(default => default != 0) { fail Misuse.not_zero }
}

fn meaning_in(release: Release) -> Meaning? {
  release.settings.first_where(placed => placed.meaning.value.name == name)?.meaning.value
}
