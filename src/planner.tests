import ./list_file

// Records releases named 1, 2 and so on. Semicolons separate the lines of each list.
fn recorded(lists: [Str]) -> List<Release> {
  var releases = List<Release>()
  for position, lines in lists {
    releases = record(releases, listing("{position + 1}", lines)).releases
  }

  releases
}

fn listing(name: Str, lines: Str) -> Listing {
  memory_line = if lines.contains("memory") { "" } else { "memory 8" }
  list_file.parse("release {name};{memory_line};{lines}".replace(";", "\n"))
}

// Gives the last release's pieces, each as NAME@OFFSET.
fn pieces(lists: [Str]) -> Text {
  last = recorded(lists)[lists.size - 1]
  last.settings
    .flat_map(placed => placed.pieces.map(piece => "{placed.meaning.value.name}@{piece.offset}"))
    .join(" ")
}

test "reordering, adding and changing a default move nothing" {
  expect pieces(["u8 a = 1; u8 b = 2", "u16 c = 0; u8 b = 3; u8 a = 1"]) == "c@2 b@1 a@0"
}

test "an array grows in a separate piece, unless the next bytes are the ones it gets" {
  expect pieces(["u16 a[2] = 1; u8 b = 2", "u16 a[3] = 1; u8 b = 2"]) == "a@0 a@5 b@4"
  expect pieces(["u8 a = 1", "u8 a[3] = 1"]) == "a@0"
}

test "dropped bytes are recycled only when the last release that uses them is retired" {
  (first, second) = ("u8 a[2] = 1; u8 b = 1", "u8 a = 1; u8 b = 1")
  expect pieces([first, first, second, "retire 1; {second}; u8 c = 1"]) == "a@0 b@2 c@3"
  expect pieces([first, first, second, "retire 1 2; {second}; u8 c = 1"]) == "a@0 b@2 c@1"
  expect pieces([first, "retire 1; {second}", "{second}; u8 c = 1"]) == "a@0 b@2 c@1"
}

test "retiring every release moves nothing" {
  expect pieces(["u8 a = 1; u8 b = 1", "retire 1; u8 b = 1"]) == "b@1"
}

test "a setting that comes back returns to where a supported release has it" {
  expect pieces(["u8 a = 1; u8 b = 1", "u8 c = 1", "u8 b = 1"]) == "b@1"
}

test "a change of type needs a new revision, while a supported release has the old one" {
  expect pieces(["u8 a = 1", "", "i8 a = 1"]) fails Refusal.type_changed(_, :u8, "1")
  expect pieces(["u8 a = 1", "u16 a revision 2 = 1"]) == "a@1"
  expect pieces(["u8 a = 1", "retire 1; u16 a = 1"]) == "a@0"
}

const revised: List<Text> = ["u8 a = 1; u8 b = 1", "u8 a revision 2 = 1; u8 b revision 3 = 1"]

fn pieces_after_revising(lists: [Str]) -> Text { pieces(revised.map(lines => lines[..]) + lists) }

test "a revision that's left off is refused, however long ago the setting was last used" {
  expect pieces_after_revising(["u8 a = 1"]) fails Refusal.revision_left_off("a", 2, "2")
  expect pieces_after_revising(["retire 1 2; u8 a = 1"]) fails Refusal.revision_left_off(
    "a",
    2,
    "2",
  )
  expect pieces_after_revising(["retire 1 2", "", "i16 a[2] = 1"]) fails Refusal.revision_left_off(
    "a",
    2,
    "2",
  )
}

test "the refusal names the list's first such setting, and the newest release that has it" {
  expect pieces_after_revising([
    "u8 b revision 2 = 1",
    "",
    "u8 c = 1; u8 b = 1; u8 a = 1",
  ]) fails Refusal.revision_left_off("b", 2, "3")
}

test "it comes after an unknown retirement, and before any refusal about types or room" {
  expect pieces_after_revising(["retire 9; u8 a = 1"]) fails Refusal.unknown_retired("9")
  lines = each("i8 b revision 3 = 1", "u32 c[2] = 1", "memory 1")
  expect pieces_after_revising(["{lines}; u8 a = 1"]) fails Refusal.revision_left_off("a", 2, "2")
}

test "a revision that's written out may go down, and once it's 1 it may be left off" {
  expect pieces_after_revising(["u8 a revision 1 = 1; u8 b revision 2 = 1"]) == "a@0 b@4"
  expect pieces_after_revising(["u8 a revision 1 = 1", "u8 a = 1"]) == "a@0"
}

test "a recorded release can be repeated with or without its revision 1" {
  releases =
    recorded(["u8 a = 1", "u8 a revision 2 = 1", "u8 a revision 1 = 1", "u8 a revision 3 = 1"])
  again = listing(each("1", "3"), each("u8 a = 1", "u8 a revision 1 = 1"))
  expect record(releases, again).releases == releases
  expect record(releases, listing("2", "u8 a = 1")) fails Refusal.name_taken("2")
}

test "a full memory has room again once a release is retired" {
  expect pieces(["u32 a[2] = 1", "u8 b = 1"]) fails Refusal.no_room(_)
  expect pieces(["u32 a[2] = 1", "retire 1; u8 b = 1"]) == "b@0"
}

test "the memory may change size if it still holds every byte that's needed" {
  first = "u8 a[4] = 1; u8 b = 1"
  expect pieces([first, "memory 5; u8 b = 1"]) == "b@4"
  expect pieces([first, "memory 9; u32 c = 1"]) == "c@5"
  expect pieces([first, each("memory 4", "memory 4; retire 1; u8 b = 1")]) fails Clash {
    release: "1",
    conflict: :out_of_range,
    ..,
  }
}

test "only an earlier release can be retired, and saying so again is harmless" {
  expect pieces(["", "retire {each("2", "3")}"]) fails Refusal.unknown_retired(_)
  expect pieces(["u8 a = 1", "retire 1", "retire 1 1; u8 b = 1"]) == "b@0"
}

test "a recorded release can be repeated, but not changed" {
  releases = recorded(["u8 a = 1", "u8 b = 1"])
  expect record(releases, listing("1", "u8 a = 1")).releases == releases
  expect record(
    releases,
    listing("2", each("u8 b = 2", "u8 b[2] = 1", "retire 1; u8 b = 1")),
  ) fails Refusal.name_taken("2")
}
