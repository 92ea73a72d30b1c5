import ./clauses { BadClause }
import ./revisions { LeftOff }
import ./samples { listing, recorded }
import ./settings { Source }
import ./type_changes { TypeChange }

// Gives the last release's pieces, each as NAME@OFFSET.
fn pieces(lists: [Str]) -> Text {
  last = recorded(lists)[lists.size - 1]
  last.settings
    .flat_map(placed => placed.pieces.map(piece => "{placed.meaning.value.name}@{piece.offset}"))
    .join(" ")
}

test "reordering, adding and changing a default move nothing" {
  expect pieces(["u8 a = 1; u8 b = 2", "u16 c = 0; u8 b = 3; u8 a = 1"]) == "c@2 b@1 a@0"
}

test "an array grows in a separate piece, unless the next bytes are the ones it gets" {
  expect pieces(["u16 a[2] = 1; u8 b = 2", "u16 a[3] = 1; u8 b = 2"]) == "a@0 a@5 b@4"
  expect pieces(["u8 a = 1", "u8 a[3] = 1"]) == "a@0"
}

test "dropped bytes are recycled only when the last release that uses them is retired" {
  (first, second) = ("u8 a[2] = 1; u8 b = 1", "u8 a = 1; u8 b = 1")
  expect pieces([first, first, second, "retire 1; {second}; u8 c = 1"]) == "a@0 b@2 c@3"
  expect pieces([first, first, second, "retire 1 2; {second}; u8 c = 1"]) == "a@0 b@2 c@1"
  expect pieces([first, "retire 1; {second}", "{second}; u8 c = 1"]) == "a@0 b@2 c@1"
}

test "retiring every release moves nothing" {
  expect pieces(["u8 a = 1; u8 b = 1", "retire 1; u8 b = 1"]) == "b@1"
}

test "a setting that comes back returns to where a supported release has it" {
  expect pieces(["u8 a = 1; u8 b = 1", "u8 c = 1", "u8 b = 1"]) == "b@1"
}

test "a change of type needs a new revision, while a supported release has the old one" {
  expect pieces(["u8 a = 1", "", "i8 a = 1"]) fails Refusal.type_changed(TypeChange {
    old_kind: :u8,
    release: "1",
    ..,
  })

  expect pieces(["u8 a = 1", "u16 a revision 2 = 1"]) == "a@1"
  expect pieces(["u8 a = 1", "retire 1; u16 a = 1"]) == "a@0"
}

const revised: List<Text> = ["u8 a = 1; u8 b = 1", "u8 a revision 2 = 1; u8 b revision 3 = 1"]

const a_left_off: LeftOff = LeftOff { name: "a", revision: 2, release: "2" }

fn pieces_after_revising(lists: [Str]) -> Text { pieces(revised.map(lines => lines[..]) + lists) }

test "a revision that's left off is refused, however long ago the setting was last used" {
  expect pieces_after_revising(["u8 a = 1"]) fails Refusal.revision_left_off(planner.a_left_off)

  expect pieces_after_revising(["retire 1 2; u8 a = 1"]) fails Refusal.revision_left_off(
    planner.a_left_off
  )

  expect pieces_after_revising(["retire 1 2", "", "i16 a[2] = 1"]) fails Refusal.revision_left_off(
    planner.a_left_off
  )
}

test "the refusal names the first setting whose revision is left off, and its newest release" {
  expect pieces_after_revising([
    "u8 b revision 2 = 1",
    "",
    "u8 c = 1; u8 b = 1; u8 a = 1",
  ]) fails Refusal.revision_left_off(LeftOff { name: "b", revision: 2, release: "3" })
}

test "a revision that's left off is refused after an unknown retirement, and before types or room" {
  expect pieces_after_revising(["retire 9; u8 a = 1"]) fails Refusal.unknown_retired("9")
  lines = each("i8 b revision 3 = 1", "u32 c[2] = 1", "memory 1")
  expect pieces_after_revising(["{lines}; u8 a = 1"]) fails Refusal.revision_left_off(
    planner.a_left_off
  )
}

test "a revision that's written out may go down, and once it's 1 it may be left off" {
  expect pieces_after_revising(["u8 a revision 1 = 1; u8 b revision 2 = 1"]) == "a@0 b@4"
  expect pieces_after_revising(["u8 a revision 1 = 1", "u8 a = 1"]) == "a@0"
}

test "a recorded release can be repeated with or without its revision 1" {
  releases =
    recorded(["u8 a = 1", "u8 a revision 2 = 1", "u8 a revision 1 = 1", "u8 a revision 3 = 1"])
  again = listing(each("1", "3"), each("u8 a = 1", "u8 a revision 1 = 1"))
  expect record(releases, again).releases == releases
  expect record(releases, listing("2", "u8 a = 1")) fails Refusal.name_taken("2")
}

test "a full memory has room again once a release is retired" {
  expect pieces(["u32 a[2] = 1", "u8 b = 1"]) fails Refusal.no_room(_)
  expect pieces(["u32 a[2] = 1", "retire 1; u8 b = 1"]) == "b@0"
}

test "the memory may change size if it still holds every byte that's needed" {
  first = "u8 a[4] = 1; u8 b = 1"
  expect pieces([first, "memory 5; u8 b = 1"]) == "b@4"
  expect pieces([first, "memory 9; u32 c = 1"]) == "c@5"
  expect pieces([first, each("memory 4", "memory 4; retire 1; u8 b = 1")]) fails Clash {
    release: "1",
    conflict: :out_of_range,
    ..,
  }
}

test "only an earlier release can be retired, and saying so again is harmless" {
  expect pieces(["", "retire {each("2", "3")}"]) fails Refusal.unknown_retired(_)
  expect pieces(["u8 a = 1", "retire 1", "retire 1 1; u8 b = 1"]) == "b@0"
}

test "a recorded release can be repeated, but not changed" {
  releases = recorded(["u8 a = 1", "u8 b = 1"])
  expect record(releases, listing("1", "u8 a = 1")).releases == releases
  expect record(
    releases,
    listing("2", each("u8 b = 2", "u8 b[2] = 1", "retire 1; u8 b = 1")),
  ) fails Refusal.name_taken("2")
}

const carried: List<Text> = ["u8 a = 1; u8 z = 1", "u16 b = 1 from a times 60; u8 z = 1"]

fn after_carrying(lists: [Str]) -> List<Release> {
  recorded(carried.map(lines => lines[..]) + lists)
}

// Gives the message that the last list is refused with.
fn refusal_after_carrying(lists: [Str]) -> Text {
  _ = after_carrying(lists) catch Refusal(refusal) { return "{refusal}" }
  "accepted"
}

test "a clause moves nothing, and its source may be dropped, kept or used twice" {
  expect pieces(["u8 a = 1", "u16 b = 1 from a"]) == "b@1"
  expect pieces(["u8 a = 1", "u8 a = 1; u8 b = 1 from a; u16 c = 1 from a"]) == "a@0 b@3 c@1"
  expect pieces(["u8 a = 1", "u16 a revision 2 = 1 from a"]) == "a@1"
}

test "the same name with another type is another setting, once the old type is retired" {
  expect pieces(["u8 a = 1", "u16 a = 1 from a"]) fails Refusal.type_changed(TypeChange {
    old_kind: :u8,
    release: "1",
    ..,
  })

  lists = ["bool z = true", "u8 a = 1 from z", "retire 2; u16 a = 1 from a times 2"]
  expect recorded(lists)[2].settings[0].source
    == settings.Source { meaning: Meaning { name: "a", kind: :u8 }, factor: 2 }
  expect pieces(["u8 a = 1", "retire 1; u16 a = 1 from a times 2"]) fails Refusal.bad_clause(
    BadClause { fault: :carries_nothing(_), .. }
  )
}

test "a clause may be repeated or left off, even after its setting was dropped and retired" {
  between = each("u16 b = 1", "retire 1 2")
  repeated = "u16 b = 1 from a {each("", "revision 1")} times 60"
  expect after_carrying([between, repeated]) == after_carrying([between, "u16 b = 1"])
}

test "a new clause's source has to be in the newest release, at that revision" {
  (clause, source) = each(
    ("a", "a revision 1"),
    ("c", "c revision 1"),
    ("d", "d revision 1"),
    ("b revision 2", "b revision 2"),
  )
  expect refusal_after_carrying(["u16 c = 1 from {clause}; u8 d = 1"])
    == "c can't come from {source}, which isn't in the newest recorded release"
}

expect pieces(["u8 a = 1; u8 b = 1 from a"]) fails Refusal.bad_clause(BadClause {
  fault: :no_source(_),
  ..,
})

test "every value of a clause's source has to fit" {
  expect refusal_after_carrying(["u32 c = 1 from b times 65537"]) == "accepted"
  expect refusal_after_carrying(["u32 b revision 2 = 1 from b times 65538"])
    == "b revision 2 can't come from b times 65538, since not every u16 would then fit the type u32"
}

test "a supported release has to have a new clause's source, or any source further back" {
  (retired, is_accepted) = each(("3", true), ("2 3", true), ("1 3", true), ("1 2 3", false))
  answer = refusal_after_carrying([
    "memory 16; u16 c = 1 from b",
    "memory 16; retire {retired}; u16 d = 1 from c",
  ])
  expect answer.starts_with(if is_accepted { "accepted" } else { "d can't come from c, since no " })
}

test "an older release with a clause's source will do, but not one with just the source's name" {
  last = "retire 3; u16 b = 1 from a revision 2"
  expect pieces(["u8 a revision 2 = 1", "", "u8 a revision 2 = 1", last]) == "b@1"
  expect pieces(["u8 a = 1", "", "u8 a revision 2 = 1", last]) fails Refusal.bad_clause(_)
}

test "a source that's missing or doesn't fit is reported before there being nothing to carry" {
  (clause, start) = each(("x", "x revision 1, which"), ("b times 2", "b times 2, since not every"))
  expect refusal_after_carrying(["retire 1 2; u16 c = 1 from {clause}"])
    .starts_with("c can't come from {start}")
}

test "a recorded setting can't get another clause, or a first one" {
  between = each("u16 b = 1; u8 z = 1", "retire 1 2; u8 a = 1")
  clause = each("a", "a times 61", "a revision 2 times 60", "z times 60")
  expect refusal_after_carrying([between, "u16 b = 1 from {clause}"])
    == "b is already recorded as coming from a times 60. Repeat that clause, or leave it off"
  expect refusal_after_carrying([between, "u8 z = 1 from {clause}"])
    == "z is already recorded with no clause. To carry a value into it, give it a new revision or a new name"
}

test "a new type needs its own clause or a new revision, however long ago the clause was retired" {
  between = each("retire 2", "retire 1 2", "retire 2; u8 b revision 2 = 1")
  expect refusal_after_carrying([between, "u32 b revision 1 = 1"])
    == "b is recorded with a clause, but never with the type u32. It needs its own clause, as in `from b`, or a new revision"
  expect refusal_after_carrying([between, "u32 b revision 3 = 1"]) == "accepted"
}

test "the clause that's suggested for a new type has the setting's revision" {
  lists = ["u8 a = 1", "u8 a revision 2 = 1 from a"]
  expect pieces(lists + ["retire 2; u16 a revision 2 = 1 from a revision 2"]) == "a@1"
  _ = recorded(lists + ["retire 2; u16 a revision 2 = 1"]) catch Refusal(refusal) {
    expect "{refusal}".contains("as in `from a revision 2`,")
    return
  }

  panic("it was accepted")
}

test "a release that was once recorded without the clause that it needs can be repeated and followed" {
  var releases = after_carrying(["retire 2; u32 b = 1 from b"])
  releases[2].settings[0].source = none
  expect record(releases, listing("3", "retire 2; u32 b = 1")).releases == releases
  expect record(releases, listing("4", "u32 b = 1")).releases.size == 4
}

test "a type that's recorded needs no clause, even if it never had one" {
  lists = ["u8 b = 1; u8 a = 1", "u8 a = 1", "retire 1; u16 b = 1 from a", "retire 3; u8 b = 1"]
  expect recorded(lists)[3].settings[0].source is none
}

test "of a missing source, one that doesn't fit and a changed clause, the list's first is named" {
  faults = ["u8 c = 1 from x", "u8 d = 1 from b", "u16 b = 1 from z"]
  first = each(0..3)
  lines = "u8 e = 1 from z; {(faults[first..] + faults[..first]).join(";")}"
  expect refusal_after_carrying([lines]).starts_with(["c ", "d ", "b "][first])
}

test "of a missing source, nothing to carry and a needed clause, the list's first is named" {
  faults = ["u8 c = 1 from x", "u8 d = 1 from z", "u32 b = 1"]
  first = each(0..3)
  lines = "retire 1 2; {(faults[first..] + faults[..first]).join(";")}"
  expect refusal_after_carrying([lines]).starts_with(["c ", "d ", "b "][first])
}

test "a bad clause is refused after revisions and types, and before room" {
  bad = "u8 c = 1 from x"
  expect pieces_after_revising(["{bad}; u8 a = 1"]) fails Refusal.revision_left_off(
    planner.a_left_off
  )

  expect after_carrying(["{bad}; i8 z = 1"]) fails Refusal.type_changed(TypeChange {
    old_kind: :u8,
    release: "1",
    ..,
  })

  expect after_carrying(["{each("u32 d[2] = 1", "memory 1")}; {bad}"]) fails Refusal.bad_clause(_)
}

test "a recorded release can be repeated with or without its clauses, but not with others" {
  releases = after_carrying(["u16 b = 1; u8 z = 1", ""])
  name = each("2", "3")
  for lines in ["u16 b = 1 from a times 60; u8 z = 1", "u16 b = 1; u8 z = 1"] {
    expect record(releases, listing(name, lines)).releases == releases
  }

  for lines in ["u16 b = 1 from a; u8 z = 1", "u16 b = 1; u8 z = 1 from a"] {
    expect record(releases, listing(name, lines)) fails Refusal.name_taken(_)
  }
}

test "new values go in the gaps around the ranges" {
  expect pieces(["reserve 1 1; reserve 5 1; u8 a = 1; u16 b = 1"]) == "a@0 b@6"
  expect pieces(["reserve 3 1; u16 a[3] = 1"]) == "a@4 a@0"
  expect pieces(["u8 a = 1", "reserve 1 2; u8 a[2] = 1"]) == "a@0 a@3"
}

test "a range that's left off is recycled only when the last release to reserve it is retired" {
  first = "reserve 0 2"
  expect pieces([first, "u8 a = 1"]) == "a@2"
  expect pieces([first, first, "", "retire 1; u8 a = 1"]) == "a@2"
  expect pieces([first, first, "", "retire 1 2; u8 a = 1"]) == "a@0"
  expect pieces([first, "retire 1; u8 a = 1"]) == "a@0"
}

test "a range may overlap an older release's" {
  expect pieces(["reserve 0 3", "reserve 2 2; u8 a = 1"]) == "a@4"
}

test "neither the list's ranges nor a supported release's count as free" {
  expect pieces(["reserve 0 2", "reserve 1 4; u32 a = 1"]) fails Refusal.no_room(NoRoom {
    bytes_needed: 4,
    bytes_free: 3,
  })
}

test "the memory may shrink past an older release's range, which is still held if it grows back" {
  expect pieces(["reserve 3 4", "memory 4; u32 a = 1"]) fails Refusal.no_room(_)
  expect pieces(["reserve 3 4", "memory 4; u8 a[3] = 1", "u8 b = 1"]) == "b@7"
}

test "a recorded release can be repeated with its ranges in any order, but not with others" {
  releases = recorded(["reserve 0 2; reserve 2 2", ""])
  expect record(releases, listing("1", "reserve 0x2 2; reserve 0 2")).releases == releases
  expect record(releases, listing("2", "reserve 0 2")) fails Refusal.name_taken("2")
  other = each("", "reserve 0 2", "reserve 0 4", "reserve 0 2; reserve 2 3")
  expect record(releases, listing("1", other)) fails Refusal.name_taken("1")
}

test "a release with no ranges records none" {
  expect recorded(["reserve 0 1", ""])[1].reserved is none
}

// Gives the byte that the last list can't reserve, and the value and the release that have it.
fn in_the_way(lists: [Str]) -> Text {
  _ = recorded(lists) catch Refusal(:range_in_use(InUse { address, cell, release })) {
    return "{address} {cell.meaning.name}[{cell.index}] {release}"
  }

  "accepted"
}

test "a range can't take any byte of a value that the list keeps, even if every release is retired" {
  (first, retire) = ("u16 a[2] = 1", each("", "retire 1"))
  expect in_the_way([first, "{retire}; {first}; reserve 3 2"]) == "3 a[1] 1"
  expect in_the_way([first, "{retire}; {first}; reserve 4 2"]) == "accepted"
}

test "a range can't take a dropped value's bytes until the last release to have it is retired" {
  first = "u8 a[2] = 1"
  expect in_the_way([first, first, "", "reserve 1 1"]) == "1 a[1] 2"
  expect in_the_way([first, first, "", "retire 2; reserve 1 1"]) == "1 a[1] 1"
  expect in_the_way([first, first, "", "retire 1 2; reserve 1 1"]) == "accepted"
  expect in_the_way([first, "retire 1; u8 a = 1; reserve 1 1"]) == "accepted"
  expect pieces([first, "retire 1; u8 a revision 2 = 1; reserve 0 2"]) == "a@2"
}

test "a range is refused for the lowest byte in use, whoever has it and whatever the lines' order" {
  first = "u8 a = 1; u8 b = 1; u8 c = 1"
  lines = each("reserve 2 1; reserve 1 1", "reserve 1 1; reserve 2 1", "reserve 1 7")
  expect in_the_way([first, "u8 c = 1; u8 b = 1; {lines}"]) == "1 b[0] 1"
  expect in_the_way([first, "u8 c = 1", "u8 c = 1; {lines}"]) == "1 b[0] 1"
  expect in_the_way([first, "u8 b = 1", "u8 b = 1; retire 2; {lines}"]) == "1 b[0] 2"
}

test "a range in use is refused after clauses, and before room or the memory's size" {
  first = "u32 a = 1"
  expect recorded([first, "reserve 1 1; u8 b = 1 from x"]) fails Refusal.bad_clause(_)
  expect in_the_way([first, "reserve 1 1; {each("u32 b[2] = 1", "memory 2")}"]) == "1 a[0] 1"
}

test "a clause's source keeps its bytes while a release that it's carried from is supported" {
  expect in_the_way(["u8 a = 1", "u16 b = 1 from a; reserve 0 1"]) == "0 a[0] 1"
}

test "a misuse of last_release comes after a revision that's left off, and before a changed type" {
  first = "u8 last_release = 0; u8 a revision 2 = 1"
  expect pieces([first, "u8 a = 1"]) fails Refusal.revision_left_off(LeftOff {
    name: "a",
    revision: 2,
    release: "1",
  })

  expect pieces([first, "i8 a revision 2 = 1"]) fails Refusal.bad_last_release(:dropped)
}

// Strings together releases that `record` would refuse today, by laying each out as a first one.
fn recorded_unchecked(lists: [Str]) -> List<Release> {
  List.filled_by(lists.size, at => Release {
    ..recorded([lists[at]])[0],
    name: "{at + 1}",
    retires: if at == 0 { [] } else { ["{at}"] },
  })
}

test "where last_release was once changed or dropped, a list may have any form that it had" {
  releases = recorded_unchecked(["u8 last_release = 0", "u16 last_release revision 2 = 0", ""])
  accepted = each("", "u8 last_release revision 1 = 0", "u16 last_release revision 2 = 0")
  expect record(releases, listing("4", accepted)).releases.size == 4
  mixed = each("u8 last_release revision 2 = 0", "u16 last_release revision 1 = 0")
  expect record(releases, listing("4", mixed)) fails Refusal.bad_last_release(:changed)
}
