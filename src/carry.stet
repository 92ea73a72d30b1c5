// Works out which of the grower's values an upgrade carries into the settings that it sets up.
//
// A carry only reads the bytes of the release that ran last, which an upgrade never writes. So
// carries can run in any order, and again after a power cut.
import ./fleet { Fleet }
import ./lineage
import ./memory { Cell, Offset, are_apart }
import ./ranges { is_clear }
import ./settings { Source }
import ./upgrade { comes_back, is_carried, is_new, needs_value }

// Gives a cell the value of the same element of `source`, times its factor.
pub data Carry {
  cell: Cell,
  offset: Offset,
  source: Source,
  source_offset: Offset,
  newest_position: Size,  // in the fleet, of the last release to have the cell
}

// Carries consecutive elements, which are adjacent in both places.
pub data Run { first: Carry, count: Int }

pub spec fn Run.has(self, cell: Cell) -> Bool {
  cell.meaning == @first.cell.meaning and 0 <= cell.index - @first.cell.index < @count
}

// Where a run writes one of its cells.
pub spec fn Run.offset_of(self, cell: Cell) -> Int {
  @first.offset + (cell.index - @first.cell.index) * cell.width()
}

// Where it reads the value for that cell.
pub spec fn Run.source_offset_of(self, cell: Cell) -> Int {
  @first.source_offset + (cell.index - @first.cell.index) * @first.source.meaning.kind.width
}

// `from` is the position of the release that the controller ran last. The runs are in order of
// offset.
pub fn runs_from(fleet: Fleet, from: Size) -> List<Run> {
  require from < fleet.layouts.size

  spec layout = fleet.layouts[from]

  // Each new value of the newest release or a skipped one is carried, if it has an origin to come
  // from.
  claim every position in from + 1..fleet.layouts.size {
    every cell, _ in fleet.layouts[position].slots {
      if is_new(cell, fleet, from) and is_carried(cell, fleet, from) {
        any run in result { run.has(cell) }
      }
    }
  }

  // Nothing else is. Each goes to its own bytes from the same element of its origin, with the
  // factors on the way.
  claim every run in result {
    source = run.first.source
    every cell: Cell {
      if run.has(cell) {
        is_carried(cell, fleet, from)
          and comes_back(cell, fleet, from)
          and fleet.memory.homes.get(cell) is some(home)
          and home == run.offset_of(cell)
          and lineage.is_origin(source, cell.meaning, fleet.links, layout)
          and layout.slots.get(Cell { ..cell, meaning: source.meaning }) is some(slot)
          and slot.offset == run.source_offset_of(cell)
      }
    }
  }

  // Whatever the grower had set, the product fits.
  claim every run in result { run.first.source.fits(run.first.cell.meaning.kind) }

  // No run writes past the end of the memory, or in any other value of any release. That includes
  // all those that the runs read.
  claim every run in result {
    every cell: Cell {
      if run.has(cell) {
        run.offset_of(cell) + cell.width() <= fleet.memory.size()
          and not layout.slots.has(cell)
          and every any_layout in fleet.layouts {
            every other, slot in any_layout.slots {
              other == cell or are_apart(cell, run.offset_of(cell), other, slot.offset)
            }
          }
      }
    }
  }

  // Nor in a byte that any of them reserves.
  claim every run in result {
    every cell: Cell {
      if run.has(cell) {
        every any_layout in fleet.layouts {
          is_clear(run.offset_of(cell), cell.width(), any_layout.reserved)
        }
      }
    }
  }

  in_runs(carries_from(fleet, from))
}

spec fn is_due(carry: Carry, fleet: Fleet, from: Size) -> Bool {
  Carry { cell, source, .. } = carry
  fleet.layouts.get(from) is some(layout)
    and is_carried(cell, fleet, from)
    and comes_back(cell, fleet, from)
    and fleet.memory.homes.get(cell) == carry.offset
    and lineage.is_origin(source, cell.meaning, fleet.links, layout)
    and source.fits(cell.meaning.kind)
    and layout.slots.get(Cell { ..cell, meaning: source.meaning })?.offset == carry.source_offset
}

fn carries_from(fleet: Fleet, from: Size) -> List<Carry> {
  proved require from < fleet.layouts.size
  claim every carry in result { is_due(carry, fleet, from) }
  claim every cell, span in fleet.spans {
    if needs_value(fleet, from, cell, span.newest) and is_carried(cell, fleet, from) {
      any carry in result { carry.cell == cell }
    }
  }

  layout = fleet.layouts[from]
  nearest = lineage.nearest_sources(fleet.links, layout)
  var carries = List<Carry>()
  for cell, span in fleet.spans {
    invariant every carry in carries { is_due(carry, fleet, from) }
    invariant every done, its_span in fleet.spans {
      if not _rest.has(done)
          and needs_value(fleet, from, done, its_span.newest)
          and is_carried(done, fleet, from) {
        any carry in carries { carry.cell == done }
      }
    }

    source_offset = lineage.source_offset(cell, nearest, layout) else continue
    if needs_value(fleet, from, cell, span.newest) {
      offset = fleet.memory.homes[cell]
      carries.push(Carry {
        cell,
        offset,
        source: nearest[cell.meaning],
        source_offset,
        newest_position: span.newest,
      })
    }
  }

  carries.sort_by(carry => carry.offset)
  carries
}

// Whether the runs do these carries, and nothing else.
spec fn do_only(runs: [Run], carries: [Carry]) -> Bool {
  (every carry in carries {
    any run in runs { run.has(carry.cell) }
  })
    and every run in runs {
      run.count > 0 and carries.has(run.first) and every cell: Cell {
        if run.has(cell) {
          any carry in carries {
            carry.cell == cell
              and carry.offset == run.offset_of(cell)
              and carry.source == run.first.source
              and carry.source_offset == run.source_offset_of(cell)
          }
        }
      }
    }
}

fn in_runs(carries: [Carry]) -> List<Run> {
  claim do_only(result, carries)

  var runs = List<Run>()
  for carry in carries {
    if edit runs.last() is some(last) and carry.continues(last) {
      last.count += 1
    } else {
      runs.push(Run { first: carry, count: 1 })
    }
  }

  runs
}

// Whether the previous run can be lengthened to do this too.
fn Carry.continues(self, previous: Run) -> Bool {
  Run { first, count } = previous
  @cell.follows(first.cell, count)
    and @offset == first.offset + count * @cell.width()
    and @newest_position == first.newest_position
    and @source == first.source
    and @source_offset == first.source_offset + count * @source.meaning.kind.width
}
