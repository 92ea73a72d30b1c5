// Checks that no line brings back a setting's older meaning by leaving its revision off.
import ./history { Release, has_setting_named }
import ./settings { Listing, ReleaseName, Revision, SettingName }

// A setting whose line gives no revision, with the one that it has in the last release to have it.
pub data LeftOff { name: SettingName, revision: Revision, release: ReleaseName }

pub LeftOff is Shown {
  fn text(self) -> Text {
    "{@name} has revision {@revision} in release {@release}, but none in this list. "
      + "Write revision {@revision} to keep it, or revision 1 to go back"
  }
}

pub spec fn has_revision(release: Release, name: Str, revision: Int) -> Bool {
  any placed in release.settings {
    placed.meaning.value.name == name and placed.meaning.value.revision == revision
  }
}

// Whether no release after the one at this position has a setting of that name.
pub spec fn is_absent_after(position: Int, name: Str, releases: [Release]) -> Bool {
  every at, later in releases { at <= position or not has_setting_named(later, name) }
}

// Whether a setting's line gives no revision, though it had one other than 1 when last recorded.
pub spec fn is_left_off(name: SettingName, listing: Listing, releases: [Release]) -> Bool {
  listing.without_revision.has(name) and any position, release in releases {
    has_setting_named(release, name)
      and not has_revision(release, name, 1)
      and is_absent_after(position, name, releases)
  }
}

pub spec fn leaves_off_a_revision(listing: Listing, releases: [Release]) -> Bool {
  any setting in listing.request.settings { is_left_off(setting.meaning.name, listing, releases) }
}

// Whether a refusal names the first such setting, and its revision in the last release to have it.
pub spec fn is_first_left_off(left_off: LeftOff, listing: Listing, releases: [Release]) -> Bool {
  LeftOff { name, revision, release: newest } = left_off
  settings = listing.request.settings
  is_left_off(name, listing, releases)
    and (any first, setting in settings {
      setting.meaning.name == name and every at in 0..first {
        not is_left_off(settings[at].meaning.name, listing, releases)
      }
    })
    and any position, release in releases {
      release.name == newest
        and has_revision(release, name, revision)
        and is_absent_after(position, name, releases)
    }
}

// Whether each of a new release's lines with no revision kept the one that its setting had last,
// and so brought back no older meaning.
pub spec fn are_kept(added: Release, listing: Listing, earlier: [Release]) -> Bool {
  every placed in added.settings {
    now = placed.meaning.value
    every position, release in earlier {
      if listing.without_revision.has(now.name)
          and has_setting_named(release, now.name)
          and is_absent_after(position, now.name, earlier) {
        has_revision(release, now.name, now.revision)
      }
    }
  }
}

// Retired releases count too, since the firmware may still mean what they did.
pub fn check(earlier: [Release], listing: Listing) fails LeftOff {
  claim fails == leaves_off_a_revision(listing, earlier)
  claim if fails left_off { is_first_left_off(left_off, listing, earlier) }

  last_uses = last_uses_in(earlier)
  for setting in listing.request.settings {
    name = setting.meaning.name
    if listing.without_revision.has(name)
        and last_uses.get(name) is some(last)
        and last.revision != 1 {
      proof has_one_revision(earlier[last.position], name, last.revision, 1)
      fail LeftOff { name, revision: last.revision, release: earlier[last.position].name }
    }
  }
}

proof fn has_one_revision(release: Release, name: Str, a: Int, b: Int) {
  claim if has_revision(release, name, a) and has_revision(release, name, b) { a == b }
}

// The newest release that has a setting of some name, and the setting's revision there.
data LastUse { position: Size, revision: Revision }

spec fn are_last_uses_in(last_uses: Map<SettingName, LastUse>, releases: [Release]) -> Bool {
  (every name, last in last_uses {
    last.position < releases.size and has_revision(releases[last.position], name, last.revision)
  })
    and every position, release in releases {
      every placed in release.settings {
        last_uses.get(placed.meaning.value.name) is some(last) and position <= last.position
      }
    }
}

fn last_uses_in(releases: [Release]) -> Map<SettingName, LastUse> {
  claim are_last_uses_in(result, releases)

  var last_uses = Map<SettingName, LastUse>()
  for position, release in releases {
    invariant are_last_uses_in(last_uses, releases[..position])

    spec before = last_uses
    for done, placed in release.settings {
      invariant every name, last in last_uses {
        before.get(name) == last
          or last.position == position and has_revision(release, name, last.revision)
      }

      invariant every name, _ in before { last_uses.has(name) }
      invariant every other in release.settings[..done] {
        last_uses.get(other.meaning.value.name)?.position == position
      }

      meaning = placed.meaning.value
      last_uses[meaning.name] = LastUse { position, revision: meaning.revision }
    }
  }

  last_uses
}
