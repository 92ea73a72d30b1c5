import ./samples { cell, range }

test "a cell has one home, and a byte has one cell" {
  var memory = Memory(8)
  memory.pin(cell("a", :u16), 2)
  memory.pin(cell("a", :u16), 2)
  expect memory.pin(cell("a", :u16), 4) fails :moved
  expect memory.pin(cell("b", :u16), each(1, 2, 3)) fails :overlaps
  expect memory.pin(cell("b", :u32), 1) fails :overlaps
  expect memory.pin(cell("b", :u16), 7) fails :out_of_range
  expect memory.gaps() == [Gap { offset: 0, size: 2 }, Gap { offset: 4, size: 4 }]
  expect memory.free_bytes() == 6
}

test "cells may touch each other and both ends" {
  var memory = Memory(7)
  memory.pin(cell("a", :u16), 1)
  memory.pin(cell("b", :u32), 3)
  memory.pin(cell("c", :bool), 0)
  expect memory.gaps().is_empty()
}

test "another type, revision or index is another cell" {
  var memory = Memory(8)
  first = cell("a", :u8)
  memory.pin(first, 0)
  other = each(
    cell("a", :i8),
    Cell { ..first, index: 1 },
    Cell { ..first, meaning: Meaning { ..first.meaning, revision: 2 } },
  )
  expect memory.pin(other, 0) fails :overlaps
}

test "reserved bytes aren't free, and a cell may touch them but not take one" {
  var memory = Memory(8, [range(3, 2)])
  expect memory.gaps() == [Gap { offset: 0, size: 3 }, Gap { offset: 5, size: 3 }]
  expect memory.pin(cell("a", :u16), each(2, 3, 4)) fails :reserved
  expect memory.pin(cell("a", :u32), 2) fails :reserved
  memory.pin(cell("a", :u16), 1)
  memory.pin(cell("b", :u16), 5)
  expect memory.free_bytes() == 2
}

test "several releases' ranges may overlap, or pass the end" {
  memory = Memory(8, [range(6, 4), range(1, 2), range(2, 2), range(8, 1), range(20, 1)])
  expect memory.gaps() == [Gap { offset: 0, size: 1 }, Gap { offset: 4, size: 2 }]
}
