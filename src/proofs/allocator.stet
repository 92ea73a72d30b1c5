// Why nothing would fit once the allocator gives up.
//
// Room is counted in values of the type that it gave up on. A wider value counts as several, and a
// narrower one as none. The allocator wastes none of that room, and no layout could use more of it
// than the gaps have.
part of allocator

spec fn room_in(gaps: [Gap], kind: Kind) -> Int { gaps.sum(gap => units(gap.size, kind)) }

spec fn room_for(batches: [List<Cell>], kind: Kind) -> Int {
  batches.sum(cells => room_for_cells(cells, kind))
}

spec fn room_for_cells(cells: [Cell], kind: Kind) -> Int {
  cells.sum(cell => units(cell.width(), kind))
}

spec fn units(bytes: Int, kind: Kind) -> Int {
  if kind.width == 4 { bytes / 4 } else if kind.width == 2 { bytes / 2 } else { bytes }
}

// Whether the gaps have lost just the room for `count` values, as any narrower type counts it.
spec fn uses_room(before: [Gap], after: [Gap], count: Int, placed: Kind) -> Bool {
  every kind: Kind {
    if kind.width <= placed.width {
      room_in(after, kind) + units(count * placed.width, kind) == room_in(before, kind)
    }
  }
}

spec fn is_batch(cells: [Cell]) -> Bool {
  not cells.is_empty()
    and cells.all_distinct(cell => cell)
    and every cell in cells { cell.meaning == cells[0].meaning }
}

// Whether these are elements of the settings, with no home yet and no repeats.
spec fn are_batches(batches: [List<Cell>], settings: [Setting], memory: Memory) -> Bool {
  batches.all_distinct(cells => cells.first()?.meaning) and every cells in batches {
    is_batch(cells) and every cell in cells {
      not memory.homes.has(cell) and any setting in settings { is_element(cell, setting) }
    }
  }
}

spec fn have_every_new_cell(batches: [List<Cell>], settings: [Setting], memory: Memory) -> Bool {
  every setting in settings {
    every cell: Cell {
      if is_element(cell, setting) {
        memory.homes.has(cell) or any cells in batches { cells.has(cell) }
      }
    }
  }
}

proof fn fitting_takes_room(
  layout: Layout,
  batches: [List<Cell>],
  settings: [Setting],
  memory: Memory,
  gaps: [Gap],
  kind: Kind,
) {
  require fits(layout, settings, memory),
    are_batches(batches, settings, memory),
    are_gaps_of(gaps, memory.is_taken)
  claim room_for(batches, kind) <= room_in(gaps, kind)

  cells = batches.flat_map(batch => batch)
  joined_batches(batches, kind)
  prove every cell in cells { layout.slots.has(cell) and not memory.homes.has(cell) }
  prove every cell in cells { is_in_any(cell, layout, gaps) } by {
    free_cell_is_in_gap(cell, layout, memory, gaps)
  }

  gaps_hold(cells, layout, gaps, kind)
}

proof fn joined_batches(batches: [List<Cell>], kind: Kind) {
  require batches.all_distinct(cells => cells.first()?.meaning),
    every cells in batches { is_batch(cells) }
  claim batches.flat_map(batch => batch).all_distinct(cell => cell)
  claim room_for_cells(batches.flat_map(batch => batch), kind) == room_for(batches, kind)

  if batches.last() is some(last) {
    rest = batches[..batches.size - 1]
    joined_batches(rest, kind)
    prove batches.flat_map(batch => batch) == rest.flat_map(batch => batch) + last
  }
}

spec fn is_within(cell: Cell, layout: Layout, from: Int, to: Int) -> Bool {
  layout.slots.get(cell) is some(slot) and from <= slot.offset and slot.offset + cell.width() <= to
}

spec fn is_in_any(cell: Cell, layout: Layout, gaps: [Gap]) -> Bool {
  any gap in gaps { is_within(cell, layout, gap.offset, gap.offset + gap.size) }
}

proof fn free_cell_is_in_gap(cell: Cell, layout: Layout, memory: Memory, gaps: [Gap]) {
  require layout.slots.has(cell),
    not memory.homes.has(cell),
    memory.allows(cell, layout.slots[cell].offset),
    are_gaps_of(gaps, memory.is_taken)
  claim is_in_any(cell, layout, gaps)

  offset = layout.slots[cell].offset
  prove not memory.is_taken[offset]
}

spec fn room_within(cells: [Cell], layout: Layout, from: Int, to: Int, kind: Kind) -> Int {
  cells.sum(cell => if is_within(cell, layout, from, to) { units(cell.width(), kind) } else { 0 })
}

// The last cell splits the range in two, and each other cell is on one side of it.
proof fn range_holds(cells: [Cell], layout: Layout, from: Int, to: Int, kind: Kind) {
  require cells.all_distinct(cell => cell), agree(layout, layout), from <= to
  claim room_within(cells, layout, from, to, kind) <= units(to - from, kind)
  decreases cells.size

  if cells.last() is some(last) {
    rest = cells[..cells.size - 1]
    if is_within(last, layout, from, to) {
      start = layout.slots[last].offset
      end = start + last.width()
      range_holds(rest, layout, from, start, kind)
      range_holds(rest, layout, end, to, kind)
      prove every cell in rest {
        is_within(cell, layout, from, to)
          == (is_within(cell, layout, from, start) or is_within(cell, layout, end, to))
      }

      prove room_within(rest, layout, from, to, kind)
        <= room_within(rest, layout, from, start, kind) + room_within(rest, layout, end, to, kind)
    } else {
      range_holds(rest, layout, from, to, kind)
    }
  }
}

spec fn room_in_any(cells: [Cell], layout: Layout, gaps: [Gap], kind: Kind) -> Int {
  cells.sum(cell => if is_in_any(cell, layout, gaps) { units(cell.width(), kind) } else { 0 })
}

proof fn gaps_hold(cells: [Cell], layout: Layout, gaps: [Gap], kind: Kind) {
  require cells.all_distinct(cell => cell),
    agree(layout, layout),
    every gap in gaps { gap.size >= 0 }
  claim room_in_any(cells, layout, gaps, kind) <= room_in(gaps, kind)

  if gaps.last() is some(last) {
    rest = gaps[..gaps.size - 1]
    gaps_hold(cells, layout, rest, kind)
    range_holds(cells, layout, last.offset, last.offset + last.size, kind)
  }
}
