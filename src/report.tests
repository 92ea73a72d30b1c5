import ./samples { cell, fleet_of, layout, range }
import ./settings { Meaning }

test "shows each piece, each held or free byte, and each upgrade" {
  minutes = [(cell("minutes", :u16), 0, 10), (cell("minutes", :u16, 1), 2, 300)]
  fleet = Fleet.of(12, [
    layout("1.0", minutes[..] + [(cell("pump", :u8), 4, 3)]),
    layout("1.1", minutes[..] + [(cell("frost", :i8), 5, -2)]),
    layout("2.0", minutes[..] + [(cell("minutes", :u16, 2), 8, 15)]),
  ])
  expect text(fleet) == """
    Release 2.0 supports 1.0, 1.1.
    Memory: 12 bytes, 6 used, 2 held for older releases, 4 free.

    Map
      offset  bytes  type  setting
      0x0000      4  u16   minutes[0-1]
      0x0004      1  u8    pump (held, last used by 1.0)
      0x0005      1  i8    frost (held, last used by 1.1)
      0x0006      2        (free)
      0x0008      2  u16   minutes[2]
      0x000a      2        (free)

    Upgrade from 1.0
      write 0x0005  fe     frost (for a rollback to 1.1)
      write 0x0008  0f 00  minutes[2]
      no longer reads pump

    Upgrade from 1.1
      write 0x0008  0f 00  minutes[2]
      no longer reads frost

    Blank controller
      write 0x0000  0a 00 2c 01  minutes[0-1]
      write 0x0004  03           pump (for a rollback to 1.0)
      write 0x0005  fe           frost (for a rollback to 1.1)
      write 0x0008  0f 00        minutes[2]

    """
}

test "two revisions of a setting can be told apart" {
  first = cell("pump", :u8)
  second = Cell { ..first, meaning: Meaning { ..first.meaning, revision: 2 } }
  shown = text(Fleet.of(2, [layout("1", [(first, 0, 3)]), layout("2", [(second, 1, 4)])]))
  expect shown.contains(
    "Upgrade from 1\n  write 0x0001  04  pump revision 2\n  no longer reads pump\n"
  )
}

test "an upgrade warns of the values of several bytes that come back" {
  minutes = List.filled_by(4, index => (cell("minutes", :u16, index), 2 * index, 10))
  others = [(cell("hour", :u8), 8, 5), (cell("flow", :i32), 9, 0)]
  shown = text(Fleet.of(13, [
    layout("1", minutes[..2] + others),
    layout("2", minutes[..3]),
    layout("3", minutes[..1]),
    layout("4", minutes[..] + others),
  ]))
  expect shown.lines().filter(line => line.starts_with("Upgrade") or line.contains("power")) == [
    "Upgrade from 1",
    "Upgrade from 2",
    "  if it loses power, a rollback past 2 may find flow half reset",
    "Upgrade from 3",
    "  if it loses power, a rollback past 3 may find minutes[1-2] half reset",
    "  if it loses power, a rollback past 3 may find flow half reset",
  ]
}

test "a long step takes several rows" {
  fleet =
    Fleet.of(18, [layout("1", List.filled_by(18, index => (cell("a", :u8, index), index, index)))])
  expect text(fleet).ends_with("0d 0e 0f  a[0-17]\n  write 0x0010  10 11\n")
}

test "a release may have no settings" {
  shown = text(Fleet.of(1, [layout("1", [])]))
  expect shown.starts_with("Release 1 supports no older release.\nMemory: 1 byte, 0 used")
  expect shown.ends_with("Blank controller\n  nothing to write\n")
}

test "a carry names each side as a write would, and is enough for there to be something to write" {
  shown = text(fleet_of(["u8 a[2] revision 2 = 1", "u8 b = 1 from a revision 2"]))
  expect shown.contains(
    "Upgrade from 1\n  carry 0x0002 from 0x0000  b = a[0] revision 2\n  no longer reads a[0-1] revision 2\n\n"
  )
}

test "a clause changes nothing but the upgrades' writes and carries" {
  lists = ["u8 a = 1", "u8 a = 1; u16 b[2] = 1 from a", "u8 a = 1", "u16 b[2] = 1"]
  plain = lists.map(list => list.replace(" from a", ""))
  (with_clause, without) = (text(fleet_of(lists)), text(fleet_of(plain.map(list => list[..]))))
  expect with_clause.contains("may find b[0-1] half reset")
  expect with_clause == without.replace(
    "  write 0x0001  01 00 01 00  b[0-1]\n  no longer",
    "  write 0x0003  01 00  b[1]\n  carry 0x0001 from 0x0000  b[0] = a\n  no longer",
  )
}

test "each range has a row, and what's left of an older release's is held" {
  shown = text(fleet_of([
    "reserve 0 6; reserve 8 2; reserve 60 4",
    "reserve 8 1",
    "reserve 2 1; reserve 3 2; u8 a = 1",
  ]))
  expect shown.starts_with("""
    Release 3 supports 1, 2.
    Memory: 64 bytes, 1 used, 3 reserved, 9 held for older releases, 51 free.

    Map
      offset  bytes  type  setting
      0x0000      2        (held, last reserved by 1)
      0x0002      1        (reserved)
      0x0003      2        (reserved)
      0x0005      1        (held, last reserved by 1)
      0x0006      1  u8    a
      0x0007      1        (free)
      0x0008      1        (held, last reserved by 2)
      0x0009      1        (held, last reserved by 1)
      0x000a     50        (free)
      0x003c      4        (held, last reserved by 1)

    Upgrade from 1
      write 0x0006  01  a

    """)
}

test "a release with no ranges counts none, and an older one's stop at the end of the memory" {
  shown = text(Fleet.of(4, [layout("1", [], [range(3, 2), range(6, 1)]), layout("2", [])]))
  expect shown.contains("Memory: 4 bytes, 0 used, 1 held for older releases, 3 free.\n")
  expect shown.contains("(free)\n  0x0003      1        (held, last reserved by 1)\n\nUpgrade")
}
