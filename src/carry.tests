import ./samples { fleet_of }

// What the upgrade from a fleet's release at this position does, apart from offsets.
fn upgrade_from(from: Size, lists: [Str]) -> Text {
  fleet = fleet_of(lists)
  defaults =
    upgrade.steps_from(fleet, from).map(step => "{elements(step.first, step.count())} reset")
  carries = runs_from(fleet, from)
    .map(run => "{elements(run.first.cell, run.count)} = {run.first.source.label()}")
  (defaults + carries).join("; ")
}

fn elements(first: Cell, count: Int) -> Text {
  first.meaning.label("[{first.index}..{first.index + count}]")
}

test "a carry has both offsets, and the elements that its source lacks are reset" {
  lists = ["u8 z = 0; u8 a[2] = 1", "u16 b[3] = 1 from a times 60"]
  expect upgrade_from(0, lists) == "b[2..3] reset; b[0..2] = a times 60"
  expect runs_from(fleet_of(lists), 0).map(run => (run.first.offset, run.first.source_offset))
    == [(3, 1)]
}

test "skipping releases loses nothing, even if they're retired or had fewer elements" {
  lists = ["u8 a[2] = 1", "u16 b = 1 from a times 60", "retire 2; u32 c[2] = 1 from b times 1000"]
  expect upgrade_from(0, lists) == "c[0..2] = a times 60000"
}

test "only the nearest source counts, even if a further one has more elements" {
  lists = ["u8 a[2] = 1", "u8 a[2] = 1; u16 b = 1 from a times 2", "u32 c[2] = 1 from b times 3"]
  expect upgrade_from(1, lists) == "c[1..2] reset; c[0..1] = b times 3"
}

test "a release that has none of a setting's sources gives it its defaults" {
  expect upgrade_from(0, ["", "u8 a = 1", "u8 b = 1 from a"]) == "a[0..1] reset; b[0..1] reset"
}

test "nothing is carried into a setting that the release has, even into new elements" {
  lists = ["u8 a[2] = 1", "u8 a[2] = 1; u8 b = 1 from a", "u8 a[2] = 1; u8 b[2] = 1"]
  expect upgrade_from(1, lists) == "b[1..2] reset"
  expect upgrade_from(2, lists) == ""
}

test "a setting that comes back is carried, but not one that only older releases have" {
  lists = ["u8 a = 1", "u8 a = 1; u8 b = 1 from a", "u8 a = 1", "u8 a = 1; u8 b = 1"]
  expect upgrade_from(2, lists) == "b[0..1] = a"
  expect upgrade_from(2, lists[..3]) == ""
}

test "a run ends where either array has a new piece, or a skipped release's elements begin" {
  expect upgrade_from(1, ["u8 a = 1; u8 z = 1", "u8 a[3] = 1", "u8 b[3] = 1 from a"])
    == "b[0..1] = a; b[1..3] = a"
  expect upgrade_from(0, ["u8 a[3] = 1", "u8 b = 1 from a; u8 c = 1 from a", "u8 b[3] = 1"])
    == "b[0..1] = a; c[0..1] = a; b[1..3] = a"
  expect upgrade_from(0, ["u8 a[3] = 1", "u8 b[3] = 1 from a", "u8 b[2] = 1"])
    == "b[0..2] = a; b[2..3] = a"
}

test "the factors can multiply up to the largest one" {
  lists = [
    "bool a = true",
    "u16 b = 1 from a times 65535",
    "retire 2; u32 c = 1 from b times 65537",
  ]
  expect upgrade_from(0, lists) == "c[0..1] = a times 4294967295"
}
