import ./samples { cell, layout, range }

test "releases may share a value, and each may have its own" {
  (shared, dropped, added) = (cell("a", :u16), cell("b", :u8), cell("c", :u8))
  fleet = Fleet.of(5, [
    layout("1", [(shared, 0, 7), (dropped, 2, 0)]),
    layout("2", [(shared, 0, 9), (added, 3, 0)]),
  ])
  expect fleet.memory.free_bytes() == 1
  expect fleet.spans == Map.of_pairs([
    (shared, Span { oldest: 0, newest: 1 }),
    (dropped, Span { oldest: 0, newest: 0 }),
    (added, Span { oldest: 1, newest: 1 }),
  ])
}

test "a release may not move a value, take another's byte or pass the end" {
  (second, offset, conflict) = each(
    (cell("a", :u16), 2, Conflict.moved),
    (cell("b", :u8), 1, Conflict.overlaps),
    (cell("a", :i16), 0, Conflict.overlaps),
    (cell("b", :u16), 3, Conflict.out_of_range),
  )
  first = layout("1", [(cell("a", :u16), 0, 0)])
  layouts = [first, layout("2", []), layout("3", [(second, offset, 0)])]
  expect Fleet.of(4, layouts) fails Clash { release: "3", cell: second, conflict }
}

expect Fleet.of(4, [layout("1", [(cell("a", :u16), 0, 0), (cell("b", :u8), 1, 0)])]) fails Clash {
  conflict: :overlaps,
  ..,
}

test "releases may reserve the same bytes" {
  fleet = Fleet.of(5, [layout("1", [], [range(0, 2)]), layout("2", [], [range(1, 2)])])
  expect fleet.memory.free_bytes() == 2
}

test "no value may be in a range, whether its own release or an older or a newer one reserves it" {
  var layouts = [layout("1", []), layout("2", [(cell("a", :u16), 0, 0)]), layout("3", [])]
  layouts[each(0..3)].reserved = [range(1, 2)]
  expect Fleet.of(4, layouts) fails Clash { release: "2", conflict: :reserved, .. }
}
