// Works out which of the grower's values an upgrade carries into the settings that it sets up.
//
// A carry only reads the bytes of the release that ran last, which an upgrade never writes. So
// carries can run in any order, and again after a power cut.
import ./fleet { Fleet }
import ./lineage
import ./memory { Cell, Offset }
import ./settings { Source }
import ./upgrade { needs_value }

// Gives a cell the value of the same element of `source`, times its factor.
pub data Carry {
  cell: Cell,
  offset: Offset,
  source: Source,
  source_offset: Offset,
  release: Size,  // the position in the fleet of the last release that has the cell
}

// Carries consecutive elements, which are adjacent in both places.
pub data Run { first: Carry, count: Int }

// `from` is the position of the release that the controller ran last. The runs are in order of
// offset.
pub fn runs_from(fleet: Fleet, from: Size) -> List<Run> {
  require from < fleet.layouts.size

  in_runs(carries_from(fleet, from))
}

fn carries_from(fleet: Fleet, from: Size) -> List<Carry> {
  layout = fleet.layouts[from]
  nearest = lineage.nearest_sources(fleet.links, layout)
  var carries = List<Carry>()
  for cell, release in fleet.newest {
    source_offset = lineage.source_offset(cell, nearest, layout) else continue
    if needs_value(fleet, from, cell, release) {
      offset = fleet.memory.homes[cell]
      carries.push(Carry { cell, offset, source: nearest[cell.meaning], source_offset, release })
    }
  }

  carries.sort_by(carry => carry.offset)
  carries
}

fn in_runs(carries: [Carry]) -> List<Run> {
  var runs = List<Run>()
  for carry in carries {
    if edit runs.last() is some(last) and carry.is_in(last, last.count) {
      last.count += 1
    } else {
      runs.push(Run { first: carry, count: 1 })
    }
  }

  runs
}

// Whether this is what a run does for the element that's `place` after its first.
fn Carry.is_in(self, run: Run, place: Int) -> Bool {
  first = run.first
  @cell.meaning == first.cell.meaning
    and @cell.index == first.cell.index + place
    and @offset == first.offset + place * @cell.width()
    and @source == first.source
    and @source_offset == first.source_offset + place * @source.meaning.kind.width
    and @release == first.release
}
