// Adds a list's release to a history, or refuses it. `propose` has the order of the refusals.
import ./allocator { NoRoom }
import ./clauses { has_fault }
import ./fleet { Clash, Layout, agree, can_coexist }
import ./history { History, Release, has_meaning, has_setting_named, is_supported, still_supported }
import ./in_use { InUse }
import ./last_release
import ./memory { Cell }
import ./placement { keeps_offsets, none_would_do, would_do }
import ./refusals { Refusal, breaks_no_rule, is_due }
import ./revisions { is_left_off }
import ./settings { Listing, Meaning, Request }
import ./type_changes

// Returns the history with the request in it. If it's there already, nothing changes, so that a run
// can be repeated.
pub fn record(earlier: [Release], listing: Listing) -> History fails Refusal | Clash {
  spec asked = listing.request

  // No recorded release changes, and one of the releases is the one that was asked for.
  claim if succeeds {
    earlier.size <= result.releases.size <= earlier.size + 1
      and result.releases[..earlier.size] == earlier
      and any release in result.releases { release.request() == asked }
  }

  // A new release has just the settings and defaults that were asked for, with their revisions and
  // clauses.
  claim if succeeds and result.releases.get(earlier.size) is some(added) {
    added.layout().has_just(asked.settings)
      and (every meaning: Meaning {
        has_meaning(added, meaning) == any setting in asked.settings { setting.meaning == meaning }
      })
      and revisions.are_kept(added, listing, earlier)
      and clauses.are_as_written(added, listing, earlier)
      and clauses.none_is_shed(added, earlier)
  }

  // It agrees with each release that it supports, and neither has a value in the other's ranges or
  // its own.
  claim if succeeds and result.releases.get(earlier.size) is some(added) {
    added.layout().keeps_out_of(asked.reserved) and every other in earlier {
      if is_supported(other, result.releases) {
        agree(other.layout(), added.layout()) and other.layout().keeps_out_of(asked.reserved)
      }
    }
  }

  // It moves nothing from where the previous release had it, even if it retires that one.
  claim if succeeds and result.releases.get(earlier.size) is some(added) {
    earlier.last() is not some(previous) or keeps_offsets(previous.layout(), added.layout())
  }

  // A recorded release is refused only for a list that differs, and always for a clause that does.
  claim if succeeds { not has_fault(listing, earlier) }
  claim if fails Refusal.name_taken(_) {
    any other in earlier {
      other.name == asked.release and (other.request() != asked or has_fault(listing, earlier))
    }
  }

  // A refusal is for the first rule that the list breaks, and only a list that breaks none is laid
  // out.
  claim if fails Refusal(refusal) { is_due(refusal, listing, earlier) }
  claim if fails Clash(_) or succeeds and result.releases.size > earlier.size {
    breaks_no_rule(listing, earlier)
  }

  // Then it's refused just when no layout at all would do, and for a range ahead of all else.
  claim if history.layouts_of(still_supported(earlier, asked)) returns held {
    previous = last_layout(earlier)
    if succeeds {
      result.releases.get(earlier.size) is not some(added)
        or would_do(added.layout(), asked, held, previous)
    } else if fails Refusal.range_in_use(found) {
      none_would_do(asked, held, previous) and in_use.is_lowest(found, asked, held, previous)
    } else if fails Refusal.no_room(_) or fails Clash(_) {
      none_would_do(asked, held, previous) and in_use.can_reserve(asked, held, previous)
    }
  }

  request = listing.request
  if history.find(earlier, request.release) is some(position) {
    if earlier[position].request() != request or not clauses.are_all_repeats(earlier, listing) {
      fail Refusal.name_taken(request.release)
    }

    return History { releases: earlier }
  }

  release = propose(earlier, listing)
  extended = with_checked(earlier, release, request)

  // These spare the prover a long search.
  prove extended.releases.get(earlier.size) is some(added) and identical(added, release)
  prove every at, placed in release.settings {
    now = placed.meaning.value
    request.settings[at].meaning == now
      and not is_left_off(now.name, listing, earlier)
      and (now.revision == 1 or not listing.without_revision.has(now.name))
      and clauses.is_source_for(placed.source, now, listing, earlier)
  }

  prove every setting: Meaning {
    clauses.had_a_clause(setting, earlier) == clauses.started_with_a_clause(setting, earlier)
  } by {
    clauses.every_clause_starts_its_setting(setting, extended, earlier.size)
  }

  extended
}

// Each step can refuse the list, so a list with several faults is refused for the first of these.
fn propose(earlier: [Release], listing: Listing) -> Release {
  request = listing.request
  supported = still_supported(earlier, request)
  for name in request.retires {
    if history.find(earlier, name) is none { fail Refusal.unknown_retired(name) }
  }

  revisions.check(earlier, listing) catch e { fail Refusal.revision_left_off(e) }
  last_release.check(earlier, request.settings) catch e { fail Refusal.bad_last_release(e) }
  type_changes.check(supported, request.settings) catch e { fail Refusal.type_changed(e) }
  sources = clauses.new_sources(earlier, listing) catch e { fail Refusal.bad_clause(e) }

  (held, previous) = (history.layouts_of(supported), last_layout(earlier))
  in_use.check(request, held, previous) catch e {
    // This spares the prover a long search.
    proof no_way_around(e, request, held, previous)
    fail Refusal.range_in_use(e)
  }

  // This fails with a Clash, ahead of any lack of room, if the memory is too small for an old
  // value.
  placed = placement.lay_out(request, sources, held, previous) catch NoRoom(e) {
    fail Refusal.no_room(e)
  }

  Release.of(request, placed)
}

proof fn no_way_around(found: InUse, request: Request, held: [Layout], previous: Layout?) {
  require in_use.is_in_the_way(found.cell, found.address, request, held, previous)
  claim none_would_do(request, held, previous)
}

// Adds a release once it has passed the checks, so that nothing rests on how its bytes were chosen.
fn with_checked(earlier: [Release], release: Release, request: Request) -> History {
  claim result.releases == earlier + [release] and release.request() == request
  claim every other in earlier {
    if is_supported(other, result.releases) { agree(other.layout(), release.layout()) }
  }

  claim if earlier.last() is some(previous) { keeps_offsets(previous.layout(), release.layout()) }
  claim if history.layouts_of(still_supported(earlier, request)) returns held {
    would_do(release.layout(), request, held, last_layout(earlier))
  }

  if release.request() != request { panic("the new release has what was asked for") }
  added = release.layout()
  if last_layout(earlier) is some(previous) and moves_any(previous, added) {
    panic("the new release moves nothing")
  }

  extended = History { releases: earlier + [release] }
  _fleet = extended.fleet_at(earlier.size) catch _ { panic("the supported releases agree") }
  proof history.layout_is_as_requested(release)
  prove every other in earlier {
    if is_supported(other, extended.releases) { _fleet.has(other.layout()) }
  }

  prove if still_supported(earlier, request) returns supported {
    every other in supported {
      earlier.has(other) and is_supported(other, extended.releases)
    }
  }

  prove if history.layouts_of(still_supported(earlier, request)) returns held {
    can_coexist(held + [added], request.memory_size)
  } by {
    if history.layouts_of(still_supported(earlier, request)) returns held {
      fleet.some_can_coexist(_fleet, held + [added])
    }
  }

  extended
}

fn moves_any(before: Layout, after: Layout) -> Bool {
  before.slots.any((cell, slot) => after.slots.get(cell) is some(now) and now.offset != slot.offset)
}

fn last_layout(earlier: [Release]) -> Layout? {
  claim if earlier.last() is some(previous) {
    result is some(layout) and identical(layout, previous.layout())
  } else {
    result is none
  }

  (try earlier.last()).layout()
}

// If every recorded release has `last_release`, so does the next, and in the same place.
pub proof fn last_release_stays_put(earlier: [Release], listing: Listing, cell: Cell) {
  require last_release.is_read_at_start(cell),
    every release in earlier { has_meaning(release, cell.meaning) }
  claim if record(earlier, listing) returns extended
      and extended.releases.get(earlier.size) is some(added)
      and earlier.last() is some(previous)
      and previous.layout() returns before
      and added.layout() returns after {
    has_meaning(added, cell.meaning)
      and after.slots.get(cell)?.offset == before.slots.get(cell)?.offset
  }

  if record(earlier, listing) returns extended
      and extended.releases.get(earlier.size) is some(added)
      and earlier.last() is some(previous) {
    last_release.is_kept(cell.meaning, listing.request.settings, earlier)
    history.layout_has_its_settings(previous, cell.meaning)
    history.layout_has_its_settings(added, cell.meaning)
  }
}

// No release looks for `last_release` on a controller whose older firmware never wrote it.
pub proof fn last_release_is_never_late(earlier: [Release], listing: Listing) {
  claim if record(earlier, listing) returns extended
      and extended.releases.get(earlier.size) is some(added)
      and has_setting_named(added, last_release.name) {
    earlier.is_empty() or any release in earlier { has_setting_named(release, last_release.name) }
  }
}

// Releases are numbered from 1, and a reset writes the defaults. So it never leaves a release's
// number in `last_release`, which would make it look finished.
pub proof fn a_reset_names_no_release(earlier: [Release], listing: Listing, cell: Cell) {
  require cell.meaning.name == last_release.name
  claim if record(earlier, listing) returns extended
      and extended.releases.get(earlier.size) is some(added)
      and added.layout() returns layout
      and layout.slots.get(cell) is some(slot) {
    slot.default == 0
  }
}
