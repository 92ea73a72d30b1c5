// Works out what a fleet's newest release has to write when it first starts on a controller.
//
// Old firmware knows nothing of what came after it, so a rollback runs no steps. An upgrade
// therefore also initializes the values of any supported release that it skips.
import ./fleet { Fleet }
import ./memory { Cell, Offset }
import ./settings { Kind }

// Writes the defaults of some consecutive elements of one setting.
pub data Step {
  offset: Offset,
  bytes: List<u8>,
  first: Cell,
  release: Size,  // the position in the fleet of the release whose defaults these are
}

pub fn Step.count(self) -> Int { @bytes.size / @first.width() }

// `source` is the position of the release that the controller ran last, or none if it's blank.
pub fn steps_from(fleet: Fleet, source: Size?) -> List<Step> {
  require source is not some(position) or position < fleet.layouts.size

  var due = List<Default>()
  for cell, release in fleet.newest {
    if not needs_default(fleet, source, cell, release) { continue }
    slot = fleet.layouts[release].slots[cell]
    due.push(Default { cell, offset: slot.offset, value: slot.default, release })
  }

  due.sort_by(each => each.offset)
  write_defaults(due)
}

// A value that only older releases have is left alone, since a rollback will want it as it was.
fn needs_default(fleet: Fleet, source: Size?, cell: Cell, newest: Size) -> Bool {
  position = source else return true
  newest > position and not fleet.layouts[position].slots.has(cell)
}

data Default { cell: Cell, offset: Offset, value: Int, release: Size }

fn write_defaults(due: [Default]) -> List<Step> {
  var steps = List<Step>()
  for each in due {
    bytes = encode(each.cell.meaning.kind, each.value)
    add_step(edit steps, Step {
      offset: each.offset,
      bytes,
      first: each.cell,
      release: each.release,
    })
  }

  steps
}

fn add_step(edit steps: List<Step>, take step: Step) {
  if edit steps.last() is some(last) and step.continues(last) {
    last.bytes.extend(step.bytes)
  } else {
    steps.push(step)
  }
}

fn Step.continues(self, previous: Step) -> Bool {
  @offset == previous.offset + previous.bytes.size
    and @first.meaning == previous.first.meaning
    and @first.index == previous.first.index + previous.count()
    and @release == previous.release
}

// Little-endian, in two's complement.
fn encode(kind: Kind, value: Int) -> List<u8> {
  List.filled_by(kind.width, place => u8.wrap(value >> (8 * place)))
}
