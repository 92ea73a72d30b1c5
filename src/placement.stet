// Gives each of a list's values an offset: the one that it already has, or else one in free bytes.
import format { Flat }
import ./allocator { NoRoom, fits }
import ./fleet { Clash, Layout, can_coexist, ranges_in }
import ./history { Piece, Placed }
import ./memory { Cell, Memory, cells_of, is_element }
import ./settings { Request, Setting, SettingName, Source }

// Whether a layout has what was asked for, agrees with the layouts that are still supported, and
// moves nothing from the previous release's. It may use any other byte, whoever had it before.
pub spec fn would_do(layout: Layout, request: Request, held: [Layout], previous: Layout?) -> Bool {
  layout.has_just(request.settings)
    and layout.reserved == request.reserved
    and can_coexist(held + [layout], request.memory_size)
    and (previous is not some(before) or keeps_offsets(before, layout))
}

pub spec fn none_would_do(request: Request, held: [Layout], previous: Layout?) -> Bool {
  every layout: Layout { not would_do(layout, request, held, previous) }
}

pub spec fn keeps_offsets(before: Layout, after: Layout) -> Bool {
  every cell, slot in before.slots {
    after.slots.get(cell) is not some(now) or now.offset == slot.offset
  }
}

// `held` has the layouts of the releases that the new one supports, and `previous` the one before
// it, retired or not.
pub fn lay_out(
  request: Request,
  sources: Map<SettingName, Source>,
  held: [Layout],
  previous: Layout?,
) -> List<Placed> fails Clash | NoRoom {
  claim if fails { none_would_do(request, held, previous) }
  claim if succeeds {
    result.size == request.settings.size and every at, placed in result {
      meaning = request.settings[at].meaning
      placed.meaning.value == meaning and placed.source == sources.get(meaning.name)
    }
  }

  memory = find_homes(request, held, previous)
  request.settings.map(setting => in_pieces(setting, sources.get(setting.meaning.name), memory))
}

fn find_homes(request: Request, held: [Layout], previous: Layout?) -> Memory {
  claim if fails { none_would_do(request, held, previous) }

  var memory = Memory(request.memory_size, ranges_in(held) + request.reserved)
  fleet.pin_layouts(edit memory, held)
  if previous is some(before) { pin_survivors(edit memory, before, request.settings) }

  // Nothing that's been set aside so far is in the way of any layout that would do.
  prove every layout: Layout {
    if would_do(layout, request, held, previous) { fits(layout, request.settings, memory) }
  }

  allocator.allocate(edit memory, request.settings)
  memory
}

// Keeps the previous release's values where they are, even if that release is being retired.
fn pin_survivors(edit memory: Memory, previous: Layout, settings: [Setting]) {
  claim every layout: Layout {
    if fits(layout, settings, old memory) and keeps_offsets(previous, layout) {
      succeeds and fits(layout, settings, memory)
    }
  }

  for setting in settings {
    invariant every layout: Layout {
      if fits(layout, settings, old memory) and keeps_offsets(previous, layout) {
        fits(layout, settings, memory)
      }
    }

    for cell in cells_of(setting) {
      invariant every layout: Layout {
        if fits(layout, settings, old memory) and keeps_offsets(previous, layout) {
          fits(layout, settings, memory)
        }
      }

      prove is_element(cell, setting)
      slot = previous.slots.get(cell) else continue
      memory.pin(cell, slot.offset) catch conflict {
        fail Clash { release: previous.release, cell, conflict }
      }
    }
  }
}

fn in_pieces(setting: Setting, source: Source?, memory: Memory) -> Placed {
  width = setting.meaning.kind.width
  var pieces = List<Piece>()
  for index, default in setting.defaults {
    offset = memory.homes[Cell { meaning: setting.meaning, index }]
    if edit pieces.last() is some(last) and offset == last.offset + last.defaults.size * width {
      last.defaults.push(default)
    } else {
      pieces.push(Piece { offset, defaults: [default] })
    }
  }

  Placed { meaning: Flat(setting.meaning), source, pieces }
}
