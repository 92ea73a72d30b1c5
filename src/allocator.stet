// Finds free bytes for the values that have no offset yet.
part proofs/allocator

import ./fleet { Layout, agree }
import ./memory { Cell, Gap, Memory, are_apart, are_gaps_of, cells_of, is_element }
import ./settings { Kind, Setting }

// If there are enough free bytes, they're in gaps that are too narrow, since a value is never
// split.
pub data NoRoom { bytes_needed: Int, bytes_free: Int }

// Whether a layout has just these settings, in bytes that are free or are theirs already.
pub spec fn fits(layout: Layout, settings: [Setting], memory: Memory) -> Bool {
  layout.has_just(settings)
    and agree(layout, layout)
    and every cell, slot in layout.slots { memory.allows(cell, slot.offset) }
}

// Gives a home to each of the settings' cells that lacks one, or fails if there's no way to.
pub fn allocate(edit memory: Memory, settings: [Setting]) {
  proved require settings.all_distinct(setting => setting.meaning)
  claim every cell, home in old memory.homes { memory.homes.get(cell) == home }
  claim if succeeds {
    every setting in settings {
      every cell: Cell {
        if is_element(cell, setting) { memory.homes.has(cell) }
      }
    }
  }

  claim if fails {
    every layout: Layout { not fits(layout, settings, old memory) }
  }

  var batches = new_cells(memory, settings)
  no_room = NoRoom {
    bytes_needed: batches.sum(cells => cells.size * cells[0].width()),
    bytes_free: memory.free_bytes(),
  }

  // Each width divides the larger ones. So as long as the widest values go first, and each goes at
  // the start of a gap, no choice of gap can take room from a later value that another would leave.
  batches.sort_by(cells => -cells[0].width())
  gaps = memory.gaps()
  spec free = gaps
  if place_all(batches, gaps, edit memory) is some(kind) {
    prove every layout: Layout { not fits(layout, settings, old memory) } by {
      if fits(layout, settings, old memory) {
        fitting_takes_room(layout, batches, settings, old memory, free, kind)
      }
    }

    fail no_room
  }
}

// Returns the cells that have no home, in a batch for each setting that has any.
fn new_cells(memory: Memory, settings: [Setting]) -> List<List<Cell>> {
  proved require settings.all_distinct(setting => setting.meaning)
  claim are_batches(result, settings, memory)
  claim have_every_new_cell(result, settings, memory)

  var batches = List<List<Cell>>()
  for at, setting in settings {
    invariant are_batches(batches, settings[..at], memory)

    cells = cells_of(setting).filter(cell => not memory.homes.has(cell))
    prove cells.all_distinct(cell => cell)
    prove every cell: Cell {
      if is_element(cell, setting) { cells_of(setting)[cell.index] == cell }
    }

    if not cells.is_empty() { batches.push(cells) }
  }

  batches
}

// If it runs out of room, it returns the type that it had got to.
fn place_all(batches: [List<Cell>], take gaps: List<Gap>, edit memory: Memory) -> Kind? {
  proved require every gap in gaps { gap.size >= 0 }
  proved require every cells in batches { is_batch(cells) }
  proved require every i, a in batches {
    every j, b in batches { j < i or b[0].width() <= a[0].width() }
  }

  claim every cell, home in old memory.homes { memory.homes.get(cell) == home }
  claim if result is some(kind) { room_in(old gaps, kind) < room_for(batches, kind) }
  claim if result is none {
    every cells in batches {
      every cell in cells { memory.homes.has(cell) }
    }
  }

  for at, cells in batches {
    invariant every done in batches[..at] {
      every cell in done { memory.homes.has(cell) }
    }

    invariant every gap in gaps { gap.size >= 0 }
    invariant every kind: Kind {
      if at == 0 or kind.width <= batches[at - 1][0].width() {
        room_in(gaps, kind) + room_for(batches[..at], kind) == room_in(old gaps, kind)
      }
    }

    if not place(cells, edit gaps, edit memory) { return cells[0].meaning.kind }
  }

  none
}

// Places the new cells of one setting, in as few pieces as the gaps allow.
fn place(cells: [Cell], edit gaps: List<Gap>, edit memory: Memory) -> Bool {
  proved require not cells.is_empty() and every gap in gaps { gap.size >= 0 }
  claim every cell, home in old memory.homes { memory.homes.get(cell) == home }
  claim every gap in gaps { gap.size >= 0 }
  claim if result {
    every cell in cells { memory.homes.has(cell) }
  }

  claim result or room_in(old gaps, cells[0].meaning.kind) < cells.size
  claim if result { uses_room(old gaps, gaps, cells.size, cells[0].meaning.kind) }

  width = cells[0].width()
  var placed = 0
  while placed < cells.size {
    invariant uses_room(old gaps, gaps, placed, cells[0].meaning.kind)

    chosen = choose_gap(gaps, (cells.size - placed) * width) else return false
    Gap { offset, size } = gaps[chosen]
    count = min(size / width, cells.size - placed)
    if count == 0 {
      // This is the largest gap, so no other has room for a value either.
      prove room_in(gaps, cells[0].meaning.kind) == 0
      return false
    }

    for position, cell in cells[placed..placed + count] {
      invariant every done in cells[..placed + position] { memory.homes.has(done) }

      memory.pin(cell, offset + position * width) catch _ { panic("a gap's bytes are free") }
    }

    gaps[chosen] = Gap { offset: offset + count * width, size: size - count * width }
    placed += count
    if gaps[chosen].size == 0 { _ = gaps.remove(chosen) }
  }

  true
}

// Picks the smallest gap that's large enough, to save the large ones for arrays, or failing that
// the largest. Among equals, it picks the first.
fn choose_gap(gaps: [Gap], size: Int) -> Int? {
  claim if result is some(chosen) {
    0 <= chosen < gaps.size
      and (gaps[chosen].size >= size or every gap in gaps { gap.size <= gaps[chosen].size })
  } else {
    gaps.is_empty()
  }

  gaps.find_min_by(gap => (gap.size < size, (gap.size - size).abs()))
}
