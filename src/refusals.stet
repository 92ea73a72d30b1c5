// Why a list can be refused, and which refusal it's due if it has several faults.
import ./allocator { NoRoom }
import ./clauses { BadClause, has_fault, is_first_at_fault }
import ./history { Release, supported_by }
import ./in_use { InUse }
import ./last_release { Misuse, has_misuse, is_misused }
import ./revisions { LeftOff, is_first_left_off, leaves_off_a_revision }
import ./settings { Listing, ReleaseName, Request }
import ./type_changes { TypeChange, changes_a_type }

// These are in order of precedence. A `fleet.Clash` comes just ahead of `no_room`.
pub type Refusal =
  | name_taken(ReleaseName)
  | unknown_retired(ReleaseName)
  | revision_left_off(LeftOff)
  | bad_last_release(Misuse)
  | type_changed(TypeChange)
  | bad_clause(BadClause)
  | range_in_use(InUse)
  | no_room(NoRoom)

pub Refusal is Shown {
  fn text(self) -> Text {
    match self {
      :name_taken(name) =>
        "release {name} is already recorded with a different list, so give this one a new name"
      :unknown_retired(name) => "can't retire {name}, which isn't an earlier release"
      :revision_left_off(left_off) => "{left_off}"
      :bad_last_release(misuse) => "{misuse}"
      :type_changed(change) => "{change}"
      :bad_clause(bad) => "{bad}"
      :range_in_use(found) => "{found}"
      :no_room(NoRoom { bytes_needed, bytes_free }) => {
        gaps = if bytes_free >= bytes_needed { ", but in gaps that are too narrow" } else { "" }
        "no room: the new settings need {bytes_needed.with_noun("byte", "bytes")}, and the memory has {bytes_free} free{gaps}"
      }
    }
  }
}

spec fn has_release(releases: [Release], name: Str) -> Bool {
  any release in releases { release.name == name }
}

spec fn retires_an_unknown(request: Request, earlier: [Release]) -> Bool {
  any name in request.retires { not has_release(earlier, name) }
}

// Whether a refusal is for the first rule that a list breaks, and tells the truth about it. Only a
// list that breaks none can be refused for where its values would go.
pub spec fn is_due(refusal: Refusal, listing: Listing, earlier: [Release]) -> Bool {
  request = listing.request
  if has_release(earlier, request.release) {
    refusal is :name_taken(_)
  } else if retires_an_unknown(request, earlier) {
    refusal is :unknown_retired(name)
      and request.retires.has(name)
      and not has_release(earlier, name)
  } else if leaves_off_a_revision(listing, earlier) {
    refusal is :revision_left_off(left_off) and is_first_left_off(left_off, listing, earlier)
  } else if is_misused(request.settings, earlier) {
    refusal is :bad_last_release(misuse) and has_misuse(misuse, request.settings, earlier)
  } else if changes_a_type(request.settings, supported_by(request, earlier)) {
    refusal is :type_changed(_)
  } else if has_fault(listing, earlier) {
    refusal is :bad_clause(bad) and is_first_at_fault(bad.setting, listing, earlier)
  } else {
    refusal is :range_in_use(_) | :no_room(_)
  }
}

pub spec fn breaks_no_rule(listing: Listing, earlier: [Release]) -> Bool {
  request = listing.request
  not has_release(earlier, request.release)
    and not retires_an_unknown(request, earlier)
    and not leaves_off_a_revision(listing, earlier)
    and not is_misused(request.settings, earlier)
    and not changes_a_type(request.settings, supported_by(request, earlier))
    and not has_fault(listing, earlier)
}
