// Finds free bytes for the values that have no offset yet.
import ./memory { Cell, Gap, Memory, cells_of }
import ./settings { Setting }

// If there are enough free bytes, they're in gaps that are too narrow, since a value is never
// split.
pub data NoRoom { bytes_needed: Int, bytes_free: Int }

// Gives a home to each of the settings' cells that lacks one, or fails if there's no way to.
pub fn allocate(edit memory: Memory, settings: [Setting]) {
  claim every cell, home in old memory.homes { memory.homes.get(cell) == home }

  var batches =
    settings.map(setting => cells_of(setting).filter(cell => not memory.homes.has(cell)))
  batches.retain(cells => not cells.is_empty())
  no_room = NoRoom {
    bytes_needed: batches.sum(cells => cells.size * cells[0].width()),
    bytes_free: memory.free_bytes(),
  }

  // Each width divides the larger ones. So as long as the widest values go first, and each goes at
  // the start of a gap, no choice of gap can take room from a later value that another would leave.
  batches.sort_by(cells => -cells[0].width())
  var gaps = memory.gaps()
  for cells in batches {
    if not place(cells, edit gaps, edit memory) { fail no_room }
  }
}

// Places the new cells of one setting, in as few pieces as the gaps allow.
fn place(cells: [Cell], edit gaps: List<Gap>, edit memory: Memory) -> Bool {
  claim every cell, home in old memory.homes { memory.homes.get(cell) == home }

  width = cells[0].width()
  var placed = 0
  while placed < cells.size {
    chosen = choose_gap(gaps, (cells.size - placed) * width) else return false
    edit gap = gaps[chosen]
    count = min(gap.size / width, cells.size - placed)
    if count == 0 { return false }
    for cell in cells[placed..placed + count] {
      memory.pin(cell, gap.offset) catch _ { panic("a gap's bytes are free") }
      gap = Gap { offset: gap.offset + width, size: gap.size - width }
    }

    placed += count
    if gap.size == 0 { _ = gaps.remove(chosen) }
  }

  true
}

// Picks the smallest gap that's large enough, to save the large ones for arrays, or failing that
// the largest. Among equals, it picks the first.
fn choose_gap(gaps: [Gap], size: Int) -> Int? {
  gaps.find_min_by(gap => (gap.size < size, (gap.size - size).abs()))
}
