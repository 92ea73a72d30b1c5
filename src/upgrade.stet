// Works out what a fleet's newest release has to write when it first starts on a controller.
//
// Old firmware knows nothing of what came after it, so a rollback runs no steps. An upgrade
// therefore also initializes the values of any supported release that it skips.
//
// The steps here write defaults, and leave out the values that carry.stet carries.
import ./fleet { Fleet }
import ./lineage
import ./memory { Cell, Offset, are_apart, covers }
import ./ranges { is_reserved }
import ./settings { Kind }

// Writes the defaults of some consecutive elements of one setting.
pub data Step {
  offset: Offset,
  bytes: List<u8>,
  first: Cell,
  newest_position: Size,  // in the fleet, of the last release to have them, whose defaults they get
}

pub fn Step.count(self) -> Int { @bytes.size / @first.width() }

// The byte that's left at an address once the steps have run in order, or none if no step writes
// there. In that case it's safe however few of them ran.
pub spec fn written(steps: [Step], address: Int) -> u8? {
  claim (result is none) == every step in steps { step.bytes.get(address - step.offset) is none }

  last = steps.last() else return none
  last.bytes.get(address - last.offset) else written(steps[..steps.size - 1], address)
}

pub spec fn leaves_alone(steps: [Step], cell: Cell, offset: Int) -> Bool {
  every address in offset..offset + cell.width() { written(steps, address) is none }
}

// What firmware reads from a cell after the steps, or none if they don't write all of it.
pub spec fn value_written(steps: [Step], cell: Cell, offset: Int) -> Int? {
  low = Int(try written(steps, offset))
  if cell.width() == 1 { return signed(cell.meaning.kind, low) }
  half = low + 0x100 * Int(try written(steps, offset + 1))
  if cell.width() == 2 { return signed(cell.meaning.kind, half) }
  high = Int(try written(steps, offset + 2)) + 0x100 * Int(try written(steps, offset + 3))
  signed(cell.meaning.kind, half + 0x1_0000 * high)
}

pub spec fn signed(kind: Kind, bits: Int) -> Int {
  match kind {
    :i8 if bits >= 0x80 => bits - 0x100
    :i16 if bits >= 0x8000 => bits - 0x1_0000
    :i32 if bits >= 0x8000_0000 => bits - 0x1_0000_0000
    else => bits
  }
}

pub spec fn is_new(cell: Cell, fleet: Fleet, from: Size?) -> Bool {
  from is not some(position)
    or fleet.layouts.get(position) is not some(layout)
    or not layout.slots.has(cell)
}

// Whether the release at `from` lacks a cell's setting, but has the same element of its origin.
pub spec fn is_carried(cell: Cell, fleet: Fleet, from: Size?) -> Bool {
  from is some(position)
    and fleet.layouts.get(position) is some(layout)
    and not layout.has_meaning(cell.meaning)
    and lineage.origin(cell.meaning, fleet.links, layout) is some(found)
    and layout.slots.has(Cell { meaning: found.meaning, index: cell.index })
}

// Whether the release at `from` lacks a cell that a later one has.
pub spec fn comes_back(cell: Cell, fleet: Fleet, from: Size) -> Bool {
  is_new(cell, fleet, from)
    and any position, later in fleet.layouts { position > from and later.slots.has(cell) }
}

// `from` is the position of the release that the controller ran last, or none if it's blank.
pub fn steps_from(fleet: Fleet, from: Size?) -> List<Step> {
  require from is not some(position) or position < fleet.layouts.size

  // No step touches a value of the release that's being replaced.
  claim if from is some(position) {
    every cell, slot in fleet.layouts[position].slots { leaves_alone(result, cell, slot.offset) }
  }

  // Each new value holds exactly its default, unless it's carried.
  claim if fleet.layouts.last() is some(target) {
    every cell, slot in target.slots {
      if is_new(cell, fleet, from) and not is_carried(cell, fleet, from) {
        value_written(result, cell, slot.offset) == slot.default
      }
    }
  }

  // So does each that a rollback to a skipped release would need. If several releases have it, the
  // default is the newest one's.
  claim every position in (from else -1) + 1..fleet.layouts.size {
    every cell, slot in fleet.layouts[position].slots {
      if is_new(cell, fleet, from) and not is_carried(cell, fleet, from) {
        value_written(result, cell, slot.offset)
          == fleet.layouts[fleet.spans[cell].newest].slots[cell].default
      }
    }
  }

  // No step touches a value that's carried.
  claim every cell, offset in fleet.memory.homes {
    if is_carried(cell, fleet, from) { leaves_alone(result, cell, offset) }
  }

  // A rollback to an older release finds the values that only it had just as they were.
  claim every cell, span in fleet.spans {
    if span.newest <= (from else -1) { leaves_alone(result, cell, fleet.memory.homes[cell]) }
  }

  // Of an older release's values, the steps touch just those that came back and aren't carried. So
  // only ones that came back can be found half written by a rollback, if the power failed partway.
  claim if from is some(position) {
    every older in fleet.layouts[..position] {
      every cell, slot in older.slots {
        leaves_alone(result, cell, slot.offset)
          == (not comes_back(cell, fleet, position) or is_carried(cell, fleet, from))
      }
    }
  }

  // No step writes a byte that's reserved, by this release or by one that it supports.
  claim every layout in fleet.layouts {
    every address: Int {
      not is_reserved(address, layout.reserved) or written(result, address) is none
    }
  }

  // Nothing is written past the end of the memory.
  claim every address: Int {
    address < fleet.memory.size() or written(result, address) is none
  }

  write_defaults(defaults_due(fleet, from))
}

// The values that a rollback could find half written, if the upgrade from `from` lost power.
pub fn at_risk(fleet: Fleet, from: Size) -> List<Cell> {
  require from < fleet.layouts.size

  // By the claims of `steps_from`, these are just the older releases' values that take several
  // writes.
  claim every cell: Cell {
    result.has(cell)
      == (cell.width() > 1
        and comes_back(cell, fleet, from)
        and any older in fleet.layouts[..from] { older.slots.has(cell) })
  }

  var cells = List<Cell>()
  for cell, span in fleet.spans {
    if cell.width() > 1 and span.oldest < from and needs_value(fleet, from, cell, span.newest) {
      cells.push(cell)
    }
  }

  cells
}

data Default { cell: Cell, offset: Offset, value: Int, newest_position: Size }

fn newest_default(fleet: Fleet, cell: Cell) -> Default {
  proved require fleet.spans.has(cell)

  newest_position = fleet.spans[cell].newest
  slot = fleet.layouts[newest_position].slots[cell]
  Default { cell, offset: slot.offset, value: slot.default, newest_position }
}

// Returns the defaults to write, in order of offset.
fn defaults_due(fleet: Fleet, from: Size?) -> List<Default> {
  proved require from is not some(position) or position < fleet.layouts.size
  claim every each in result {
    fleet.spans.has(each.cell)
      and each == newest_default(fleet, each.cell)
      and needs_value(fleet, from, each.cell, each.newest_position)
      and not is_carried(each.cell, fleet, from)
  }

  claim every cell, span in fleet.spans {
    if needs_value(fleet, from, cell, span.newest) and not is_carried(cell, fleet, from) {
      result.has(newest_default(fleet, cell))
    }
  }

  var due = List<Default>()
  for cell, span in fleet.spans {
    if needs_value(fleet, from, cell, span.newest) { due.push(newest_default(fleet, cell)) }
  }

  if from is some(position) {
    layout = fleet.layouts[position]
    nearest = lineage.nearest_sources(fleet.links, layout)
    due.retain(each => lineage.source_offset(each.cell, nearest, layout) is none)
  }

  due.sort_by(each => each.offset)
  due
}

// A value that only older releases have is left alone, since a rollback will want it as it was.
pub fn needs_value(fleet: Fleet, from: Size?, cell: Cell, newest: Size) -> Bool {
  position = from else return true
  newest > position and not fleet.layouts[position].slots.has(cell)
}

// Whether the steps write these defaults, and nothing else.
spec fn write_only(steps: [Step], due: [Default]) -> Bool {
  (every each in due { value_written(steps, each.cell, each.offset) == each.value })
    and every address: Int {
      written(steps, address) is none or any each in due { covers(each.cell, each.offset, address) }
    }
}

fn write_defaults(due: [Default]) -> List<Step> {
  proved require every each in due { each.cell.meaning.kind.holds(each.value) }
  proved require every a in due {
    every b in due { a == b or are_apart(a.cell, a.offset, b.cell, b.offset) }
  }

  claim write_only(result, due)

  var steps = List<Step>()
  for at, each in due {
    invariant write_only(steps, due[..at])

    bytes = encode(each.cell.meaning.kind, each.value)
    add_step(edit steps, Step {
      offset: each.offset,
      bytes,
      first: each.cell,
      newest_position: each.newest_position,
    })
  }

  steps
}

fn add_step(edit steps: List<Step>, take step: Step) {
  claim every address: Int {
    written(steps, address)
      == ((old step).bytes.get(address - (old step).offset) else written(old steps, address))
  }

  if edit steps.last() is some(last) and step.continues(last) {
    last.bytes.extend(step.bytes)
  } else {
    steps.push(step)
  }
}

// Whether the previous step can be lengthened to do this too.
fn Step.continues(self, previous: Step) -> Bool {
  @first.follows(previous.first, previous.count())
    and @offset == previous.offset + previous.bytes.size
    and @newest_position == previous.newest_position
}

// Little-endian, in two's complement.
fn encode(kind: Kind, value: Int) -> List<u8> {
  claim result.size == kind.width
  claim if kind.holds(value) { signed(kind, little_endian(result)) == value }

  List.filled_by(kind.width, place => u8.wrap(value >> (8 * place)))
}

spec fn little_endian(bytes: [u8]) -> Int {
  match bytes {
    [a] => a
    [a, b] => a + 0x100 * b
    [a, b, c, d] => a + 0x100 * b + 0x1_0000 * c + 0x100_0000 * d
    else => 0
  }
}
