// Checks that no value is in the way of a list's ranges.
import ./fleet { Layout }
import ./memory { Cell, covers, hex_offset, is_element }
import ./ranges { is_reserved, reserved_bytes }
import ./settings { ReleaseName, Request, Setting }

// A byte that can't be reserved, since a release has a value there.
pub data InUse { address: Int, cell: Cell, release: ReleaseName }

pub InUse is Shown {
  fn text(self) -> Text {
    "can't reserve byte {hex_offset(@address)}, where release {@release} keeps {@cell.meaning.label("[{@cell.index}]")}"
  }
}

pub spec fn has_at(layout: Layout, cell: Cell, address: Int) -> Bool {
  layout.slots.get(cell) is some(slot) and covers(cell, slot.offset, address)
}

// A supported release's values are in the way even if the list drops them, since a rollback reads
// them. So are the previous release's that the list keeps, even if it's retired, since none moves.
pub spec fn is_in_the_way(
  cell: Cell,
  address: Int,
  request: Request,
  held: [Layout],
  previous: Layout?,
) -> Bool {
  is_reserved(address, request.reserved)
    and ((any layout in held { has_at(layout, cell, address) })
      or previous is some(before)
        and has_at(before, cell, address)
        and any setting in request.settings { is_element(cell, setting) })
}

pub spec fn can_reserve(request: Request, held: [Layout], previous: Layout?) -> Bool {
  every cell: Cell {
    every address: Int { not is_in_the_way(cell, address, request, held, previous) }
  }
}

pub spec fn is_lowest(found: InUse, request: Request, held: [Layout], previous: Layout?) -> Bool {
  is_in_the_way(found.cell, found.address, request, held, previous) and every cell: Cell {
    every address: Int {
      found.address <= address or not is_in_the_way(cell, address, request, held, previous)
    }
  }
}

pub fn check(request: Request, held: [Layout], previous: Layout?) fails InUse {
  claim succeeds == can_reserve(request, held, previous)
  claim if fails found { is_lowest(found, request, held, previous) }

  if request.reserved.is_empty() { return }

  is_marked = reserved_bytes(request.memory_size, request.reserved)
  var lowest: InUse? = none
  for done, layout in held {
    invariant lowest is not some(found)
      or is_in_the_way(found.cell, found.address, request, held, previous)
    invariant every other in held[..done] { has_none_below(lowest, other, is_marked) }

    note_lowest(edit lowest, layout, is_marked)
  }

  if previous is some(before) {
    note_lowest(edit lowest, survivors(before, request.settings), is_marked)
  }

  if lowest is some(found) { fail found }
}

fn survivors(previous: Layout, settings: [Setting]) -> Layout {
  proved require settings.all_distinct(setting => setting.meaning)
  claim every cell: Cell {
    result.slots.get(cell)
      == if any setting in settings { is_element(cell, setting) } {
        previous.slots.get(cell)
      } else {
        none
      }
  }

  counts = Map.of(settings, setting => (setting.meaning, setting.defaults.size))
  slots = previous.slots.filter(
    (cell, _) => counts.get(cell.meaning) is some(count) and cell.index < count
  )
  Layout { release: previous.release, slots }
}

// Whether each marked byte of a layout's values is at `lowest` or above it.
spec fn has_none_below(lowest: InUse?, layout: Layout, is_marked: [Bool]) -> Bool {
  every cell, slot in layout.slots {
    every address in slot.offset..slot.offset + cell.width() {
      is_marked.get(address) != true or lowest is some(found) and found.address <= address
    }
  }
}

// A later layout wins a tie, so that the refusal names the newest release.
fn note_lowest(edit lowest: InUse?, layout: Layout, is_marked: [Bool]) {
  claim has_none_below(lowest, layout, is_marked)
  claim lowest == old lowest
    or lowest is some(found)
      and has_at(layout, found.cell, found.address)
      and is_marked.get(found.address) == true
      and (old lowest is not some(before) or found.address <= before.address)

  for cell, slot in layout.slots {
    for address in slot.offset..slot.offset + cell.width() {
      if is_marked.get(address) == true
          and (lowest is not some(found) or address <= found.address) {
        lowest = InUse { address, cell, release: layout.release }
      }
    }
  }
}
