// Lays out a new release, given the ones before it.
import ./allocator { NoRoom }
import ./clauses { BadClause, has_fault, is_first_at_fault, is_source_for }
import ./fleet { Clash, Layout, agree, can_coexist }
import ./history { History, Release, has_meaning, has_setting_named, is_supported, still_supported }
import ./in_use { InUse }
import ./last_release { Misuse, has_misuse, is_misused }
import ./memory { Cell }
import ./placement { keeps_offsets, would_do }
import ./revisions {
  LeftOff, has_revision, is_absent_after, is_first_left_off, is_left_off, leaves_off_a_revision,
}
import ./settings { Listing, Meaning, ReleaseName, Request }
import ./type_changes { TypeChange, changes_a_type }

pub type Refusal =
  | name_taken(ReleaseName)
  | unknown_retired(ReleaseName)
  | revision_left_off(LeftOff)
  | bad_last_release(Misuse)
  | type_changed(TypeChange)
  | bad_clause(BadClause)
  | range_in_use(InUse)
  | no_room(NoRoom)

pub Refusal is Shown {
  fn text(self) -> Text {
    match self {
      :name_taken(name) =>
        "release {name} is already recorded with a different list, so give this one a new name"
      :unknown_retired(name) => "can't retire {name}, which isn't an earlier release"
      :revision_left_off(left_off) => "{left_off}"
      :bad_last_release(misuse) => "{misuse}"
      :type_changed(change) => "{change}"
      :bad_clause(bad) => "{bad}"
      :range_in_use(found) => "{found}"
      :no_room(NoRoom { bytes_needed, bytes_free }) => {
        gaps = if bytes_free >= bytes_needed { ", but in gaps that are too narrow" } else { "" }
        "no room: the new settings need {bytes_needed.with_noun("byte", "bytes")}, and the memory has {bytes_free} free{gaps}"
      }
    }
  }
}

// Whether a request's release isn't recorded, and each one that it retires is.
pub spec fn has_good_names(request: Request, releases: [Release]) -> Bool {
  (every other in releases { other.name != request.release }) and every name in request.retires {
    any other in releases { other.name == name }
  }
}

// Returns the history with the request in it. If it's there already, nothing changes, so that a run
// can be repeated.
pub fn record(earlier: [Release], listing: Listing) -> History fails Refusal | Clash {
  spec asked = listing.request

  // No recorded release changes.
  claim if succeeds {
    earlier.size <= result.releases.size <= earlier.size + 1
      and result.releases[..earlier.size] == earlier
  }

  // The history has just the settings, defaults and ranges that were asked for.
  claim if succeeds {
    any release in result.releases { release.request() == asked }
  }

  claim if succeeds and result.releases.get(earlier.size) is some(added) {
    added.layout().has_just(asked.settings) and every meaning: Meaning {
      has_meaning(added, meaning) == any setting in asked.settings { setting.meaning == meaning }
    }
  }

  // A new release agrees with every one that it supports.
  claim if succeeds and result.releases.get(earlier.size) is some(added) {
    every other in earlier {
      if is_supported(other, result.releases) { agree(other.layout(), added.layout()) }
    }
  }

  // It moves nothing from where the previous release had it, even if it retires that one.
  claim if succeeds
      and result.releases.get(earlier.size) is some(added)
      and earlier.last() is some(previous) {
    every cell, slot in previous.layout().slots {
      added.layout().slots.get(cell) is not some(now) or now.offset == slot.offset
    }
  }

  // It has no value in a byte that it reserves or that a supported release does, and it reserves
  // none where a rollback would look for one.
  claim if succeeds and result.releases.get(earlier.size) is some(added) {
    added.layout().keeps_out_of(asked.reserved) and every other in earlier {
      if is_supported(other, result.releases) {
        added.layout().keeps_out_of(other.layout().reserved)
          and other.layout().keeps_out_of(asked.reserved)
      }
    }
  }

  // It's refused for a range, for lack of room or for a clash only if no layout at all would do.
  claim if (fails Refusal.range_in_use(_) or fails Refusal.no_room(_) or fails Clash)
      and history.layouts_of(still_supported(earlier, asked)) returns held {
    every layout: Layout { not would_do(layout, asked, held, last_layout(earlier)) }
  }

  // The layout that it records is one that would do, so `would_do` doesn't ask the impossible.
  claim if succeeds
      and result.releases.get(earlier.size) is some(added)
      and history.layouts_of(still_supported(earlier, asked)) returns held {
    would_do(added.layout(), asked, held, last_layout(earlier))
  }

  // Each other refusal is true, too.
  claim if fails Refusal.name_taken(_) {
    any other in earlier {
      other.name == asked.release and (other.request() != asked or has_fault(listing, earlier))
    }
  }

  claim if fails Refusal.unknown_retired(name) {
    asked.retires.has(name) and every other in earlier { other.name != name }
  }

  claim if still_supported(earlier, asked) returns supported {
    if fails Refusal.type_changed(_) { changes_a_type(asked.settings, supported) }
  }

  claim if succeeds
      and result.releases.size > earlier.size
      and still_supported(earlier, asked) returns supported {
    not changes_a_type(asked.settings, supported)
  }

  // A line with no revision never brings back an older meaning: its setting keeps the revision that
  // it had last.
  claim if succeeds and result.releases.get(earlier.size) is some(added) {
    every placed in added.settings {
      now = placed.meaning.value
      every position, release in earlier {
        if listing.without_revision.has(now.name)
            and has_setting_named(release, now.name)
            and is_absent_after(position, now.name, earlier) {
          has_revision(release, now.name, now.revision)
        }
      }
    }
  }

  // It's refused for that just when it's so, whatever its types and its size, unless its name is
  // recorded or it retires a release that isn't.
  claim (fails Refusal.revision_left_off(_))
    == (leaves_off_a_revision(listing, earlier) and has_good_names(asked, earlier))

  claim if fails Refusal.revision_left_off(left_off) {
    is_first_left_off(left_off, listing, earlier)
  }

  // The same goes for a misuse of `last_release`, unless it leaves a revision off too.
  claim (fails Refusal.bad_last_release(_))
    == (is_misused(asked.settings, earlier)
      and not leaves_off_a_revision(listing, earlier)
      and has_good_names(asked, earlier))

  claim if fails Refusal.bad_last_release(misuse) { has_misuse(misuse, asked.settings, earlier) }

  claim if succeeds and result.releases.size > earlier.size {
    not is_misused(asked.settings, earlier)
  }

  // A list with a clause at fault is never accepted, nor refused for a range or for room.
  claim if succeeds or fails Refusal.range_in_use(_) or fails Refusal.no_room(_) or fails Clash(_) {
    not has_fault(listing, earlier)
  }

  // The refusal is for the first such setting, and comes after the one about types.
  claim if fails Refusal.bad_clause(bad) { is_first_at_fault(bad.setting, listing, earlier) }
  claim if still_supported(earlier, asked) returns supported {
    if fails Refusal.bad_clause(_) { not changes_a_type(asked.settings, supported) }
  }

  // The refusal of a range is for the lowest byte in the way, and comes before those about room or
  // the memory's size.
  claim if history.layouts_of(still_supported(earlier, asked)) returns held {
    if fails Refusal.range_in_use(found) {
      in_use.is_lowest(found, asked, held, last_layout(earlier))
    }
  }

  claim if (fails Refusal.no_room(_) or fails Clash)
      and history.layouts_of(still_supported(earlier, asked)) returns held {
    in_use.can_reserve(asked, held, last_layout(earlier))
  }

  // A new release has just the clauses that start with its list, as they were written.
  claim if succeeds and result.releases.get(earlier.size) is some(added) {
    every placed in added.settings {
      is_source_for(placed.source, placed.meaning.value, listing, earlier)
    }
  }

  // Once a name and revision have been carried into, each new type that they get is carried into
  // too.
  claim if succeeds and result.releases.get(earlier.size) is some(added) {
    every placed in added.settings {
      placed.source is not none
        or history.was_recorded(placed.meaning.value, earlier)
        or not clauses.had_a_clause(placed.meaning.value, earlier)
    }
  }

  request = listing.request
  if history.find(earlier, request.release) is some(position) {
    if earlier[position].request() != request or not clauses.are_all_repeats(earlier, listing) {
      fail Refusal.name_taken(request.release)
    }

    return History { releases: earlier }
  }

  release = propose(earlier, listing)
  extended = with_checked(earlier, release, request)

  // These spare the prover a long search.
  prove extended.releases.get(earlier.size) is some(added) and identical(added, release)
  prove every at, placed in release.settings {
    now = placed.meaning.value
    request.settings[at].meaning == now
      and not is_left_off(now.name, listing, earlier)
      and (now.revision == 1 or not listing.without_revision.has(now.name))
  }

  extended
}

// If every recorded release has `last_release`, so does the next, and in the same place.
pub proof fn last_release_stays_put(earlier: [Release], listing: Listing, cell: Cell) {
  require last_release.is_read_at_start(cell),
    every release in earlier { has_meaning(release, cell.meaning) }
  claim if record(earlier, listing) returns extended
      and extended.releases.get(earlier.size) is some(added)
      and earlier.last() is some(previous)
      and previous.layout() returns before
      and added.layout() returns after {
    has_meaning(added, cell.meaning)
      and after.slots.get(cell)?.offset == before.slots.get(cell)?.offset
  }

  if record(earlier, listing) returns extended
      and extended.releases.get(earlier.size) is some(added)
      and earlier.last() is some(previous) {
    last_release.is_kept(cell.meaning, listing.request.settings, earlier)
    history.layout_has_its_settings(previous, cell.meaning)
    history.layout_has_its_settings(added, cell.meaning)
  }
}

// No release looks for `last_release` on a controller whose older firmware never wrote it.
pub proof fn last_release_is_never_late(earlier: [Release], listing: Listing) {
  claim if record(earlier, listing) returns extended
      and extended.releases.get(earlier.size) is some(added)
      and has_setting_named(added, last_release.name) {
    earlier.is_empty() or any release in earlier { has_setting_named(release, last_release.name) }
  }
}

// Releases are numbered from 1, and a reset writes the defaults. So it never leaves a release's
// number in `last_release`, which would make it look finished.
pub proof fn a_reset_names_no_release(earlier: [Release], listing: Listing, cell: Cell) {
  require cell.meaning.name == last_release.name
  claim if record(earlier, listing) returns extended
      and extended.releases.get(earlier.size) is some(added)
      and added.layout() returns layout
      and layout.slots.get(cell) is some(slot) {
    slot.default == 0
  }
}

// Adds a release once it has passed the checks, so that nothing rests on how its bytes were chosen.
fn with_checked(earlier: [Release], release: Release, request: Request) -> History {
  claim result.releases == earlier + [release] and release.request() == request
  claim every other in earlier {
    if is_supported(other, result.releases) { agree(other.layout(), release.layout()) }
  }

  claim if earlier.last() is some(previous) { keeps_offsets(previous.layout(), release.layout()) }
  claim if history.layouts_of(still_supported(earlier, request)) returns held {
    would_do(release.layout(), request, held, last_layout(earlier))
  }

  if release.request() != request { panic("the new release has what was asked for") }
  added = release.layout()
  if last_layout(earlier) is some(previous) and moves_any(previous, added) {
    panic("the new release moves nothing")
  }

  extended = History { releases: earlier + [release] }
  _fleet = extended.fleet_at(earlier.size) catch _ { panic("the supported releases agree") }
  proof history.layout_is_as_requested(release)
  prove every other in earlier {
    if is_supported(other, extended.releases) { _fleet.has(other.layout()) }
  }

  prove if still_supported(earlier, request) returns supported {
    every other in supported {
      earlier.has(other) and is_supported(other, extended.releases)
    }
  }

  prove if history.layouts_of(still_supported(earlier, request)) returns held {
    can_coexist(held + [added], request.memory_size)
  } by {
    if history.layouts_of(still_supported(earlier, request)) returns held {
      fleet.some_can_coexist(_fleet, held + [added])
    }
  }

  extended
}

fn moves_any(before: Layout, after: Layout) -> Bool {
  before.slots.any((cell, slot) => after.slots.get(cell) is some(now) and now.offset != slot.offset)
}

fn propose(earlier: [Release], listing: Listing) -> Release {
  request = listing.request
  for name in request.retires {
    if history.find(earlier, name) is none { fail Refusal.unknown_retired(name) }
  }

  revisions.check(earlier, listing) catch left_off { fail Refusal.revision_left_off(left_off) }
  last_release.check(earlier, request.settings) catch misuse {
    fail Refusal.bad_last_release(misuse)
  }

  supported = still_supported(earlier, request)
  type_changes.check(supported, request.settings) catch change { fail Refusal.type_changed(change) }
  sources = clauses.new_sources(earlier, listing) catch bad { fail Refusal.bad_clause(bad) }
  (held, previous) = (history.layouts_of(supported), last_layout(earlier))
  in_use.check(request, held, previous) catch found {
    // This spares the prover a long search.
    proof none_would_do(found, request, held, previous)
    fail Refusal.range_in_use(found)
  }

  placed = placement.lay_out(request, sources, held, previous) catch NoRoom(no_room) {
    fail Refusal.no_room(no_room)
  }

  Release.of(request, placed)
}

proof fn none_would_do(found: InUse, request: Request, held: [Layout], previous: Layout?) {
  require in_use.is_in_the_way(found.cell, found.address, request, held, previous)
  claim every layout: Layout { not would_do(layout, request, held, previous) }
}

fn last_layout(earlier: [Release]) -> Layout? {
  claim if earlier.last() is some(previous) {
    result is some(layout) and identical(layout, previous.layout())
  } else {
    result is none
  }

  (try earlier.last()).layout()
}
