import ./samples { cell, layout }

fn writes(fleet: Fleet, from: Size?) -> List<(Int, List<u8>)> {
  steps_from(fleet, from).map(step => (Int(step.offset), step.bytes))
}

test "defaults are little-endian, in two's complement" {
  expect encode(:bool, 1) == [1] and encode(:i8, -128) == [0x80]
  expect encode(:u16, 0x1234) == [0x34, 0x12] and encode(:i16, -2) == [0xfe, 0xff]
  expect encode(:u32, 0xfedc_ba98) == [0x98, 0xba, 0xdc, 0xfe]
  expect encode(:i32, -0x8000_0000) == [0, 0, 0, 0x80]
}

test "an upgrade writes only what's new, even if an old default has changed" {
  fleet = Fleet.of(8, [
    layout("1", [(cell("a", :u8), 0, 1), (cell("b", :u8), 1, 2)]),
    layout("2", [(cell("a", :u8), 0, 9), (cell("a", :u8, 1), 2, 3), (cell("a", :u8, 2), 3, 4)]),
  ])
  expect steps_from(fleet, 0)
    == [Step { offset: 2, bytes: [3, 4], first: cell("a", :u8, 1), newest_position: 1 }]
  expect writes(fleet, 1) == []
  expect writes(fleet, none) == [(0, [9]), (1, [2]), (2, [3, 4])]
}

test "an upgrade prepares a rollback to a release that it skips, and leaves older ones alone" {
  fleet = Fleet.of(8, [
    layout("1", [(cell("a", :u8), 0, 1)]),
    layout("2", []),
    layout("3", [(cell("b", :u8), 1, 2)]),
    layout("4", [(cell("c", :u8), 2, 3)]),
  ])
  expect writes(fleet, 1) == [(1, [2]), (2, [3])]
  expect writes(fleet, 2) == [(2, [3])]
}

test "a setting that comes back is new only to the releases that lack it" {
  fleet = Fleet.of(8, [
    layout("1", [(cell("a", :u8), 0, 1)]),
    layout("2", []),
    layout("3", [(cell("a", :u8), 0, 3)]),
  ])
  expect writes(fleet, 0) == []
  expect writes(fleet, 1) == [(0, [3])]
}

test "a step's elements are consecutive, and come from one release" {
  fleet = Fleet.of(8, [
    layout("1", [
      (cell("a", :u8), 1, 0),
      (cell("a", :u8, 1), 0, 0),
      (cell("a", :u8, 2), 2, 0),
      (cell("a", :u8, 3), 3, 8),
    ]),
    layout("2", [(cell("a", :u8), 1, 5), (cell("a", :u8, 1), 0, 6), (cell("a", :u8, 2), 2, 7)]),
  ])
  expect writes(fleet, none) == [(0, [6]), (1, [5]), (2, [7]), (3, [8])]
}
