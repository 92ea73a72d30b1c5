import ./samples { cell }

test "a cell has one home, and a byte has one cell" {
  var memory = Memory(8)
  memory.pin(cell("a", :u16), 2)
  memory.pin(cell("a", :u16), 2)
  expect memory.pin(cell("a", :u16), 4) fails :moved
  expect memory.pin(cell("b", :u16), each(1, 2, 3)) fails :overlaps
  expect memory.pin(cell("b", :u32), 1) fails :overlaps
  expect memory.pin(cell("b", :u16), 7) fails :out_of_range
  expect memory.gaps() == [Gap { offset: 0, size: 2 }, Gap { offset: 4, size: 4 }]
  expect memory.free_bytes() == 6
}

test "cells may touch each other and both ends" {
  var memory = Memory(7)
  memory.pin(cell("a", :u16), 1)
  memory.pin(cell("b", :u32), 3)
  memory.pin(cell("c", :bool), 0)
  expect memory.gaps().is_empty()
}

test "another type, revision or index is another cell" {
  var memory = Memory(8)
  first = cell("a", :u8)
  memory.pin(first, 0)
  other = each(
    cell("a", :i8),
    Cell { ..first, index: 1 },
    Cell { ..first, meaning: Meaning { ..first.meaning, revision: 2 } },
  )
  expect memory.pin(other, 0) fails :overlaps
}
