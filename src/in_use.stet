// Checks that no value is in the way of a list's ranges.
import ./fleet { Layout, Slot }
import ./memory { Cell, cells_of }
import ./ranges { reserved_bytes }
import ./report { hex_offset }
import ./settings { ReleaseName, Request, Setting }

// A byte that can't be reserved, since a release has a value there.
pub data InUse { address: Int, cell: Cell, release: ReleaseName }

pub InUse is Shown {
  fn text(self) -> Text {
    "can't reserve byte {hex_offset(@address)}, where release {@release} keeps {@cell.meaning.label("[{@cell.index}]")}"
  }
}

// A supported release's values are in the way even if the list drops them, since a rollback reads
// them. So are the previous release's that the list keeps, even if it's retired, since none moves.
pub fn check(request: Request, held: [Layout], previous: Layout?) fails InUse {
  if request.reserved.is_empty() { return }

  is_marked = reserved_bytes(request.memory_size, request.reserved)
  var lowest: InUse? = none
  for layout in held { note_lowest(edit lowest, layout, is_marked) }
  if previous is some(before) {
    note_lowest(edit lowest, survivors(before, request.settings), is_marked)
  }

  if lowest is some(found) { fail found }
}

fn survivors(previous: Layout, settings: [Setting]) -> Layout {
  var slots = Map<Cell, Slot>()
  for setting in settings {
    for cell in cells_of(setting) {
      if previous.slots.get(cell) is some(slot) { slots[cell] = slot }
    }
  }

  Layout { release: previous.release, slots }
}

// A later layout wins a tie, so that the refusal names the newest release.
fn note_lowest(edit lowest: InUse?, layout: Layout, is_marked: [Bool]) {
  for cell, slot in layout.slots {
    for address in slot.offset..slot.offset + cell.width() {
      if is_marked.get(address) == true
          and (lowest is not some(found) or address <= found.address) {
        lowest = InUse { address, cell, release: layout.release }
      }
    }
  }
}
