// The layouts of the releases that may be running at one time, which all have to agree.
import ./memory { Cell, Conflict, Memory, Offset, are_apart, is_element }
import ./ranges { Range, is_clear }
import ./settings { Meaning, MemorySize, ReleaseName, Setting, Source }

pub data Slot { offset: Offset, default: Int }

// Where one release looks for each of its values, and which bytes it leaves to other code.
pub data Layout { release: ReleaseName, slots: Map<Cell, Slot>, reserved: List<Range> = [] }
  where every cell, slot in slots { cell.meaning.kind.holds(slot.default) }

// Every setting has an element 0.
pub fn Layout.has_meaning(self, meaning: Meaning) -> Bool { @slots.has(Cell { meaning, index: 0 }) }

// Whether it has each element of these settings with its default, and nothing else.
pub spec fn Layout.has_just(self, settings: [Setting]) -> Bool {
  (every cell, _ in @slots {
    any setting in settings { is_element(cell, setting) }
  })
    and every setting in settings {
      every cell: Cell {
        if is_element(cell, setting) {
          @slots.get(cell) is some(slot) and slot.default == setting.defaults[cell.index]
        }
      }
    }
}

pub spec fn Layout.keeps_out_of(self, reserved: [Range]) -> Bool {
  every cell, slot in @slots { is_clear(slot.offset, cell.width(), reserved) }
}

// Whether two releases keep each value that they share in the same place, and share no other byte
// unless both reserve it.
pub spec fn agree(a: Layout, b: Layout) -> Bool {
  a.keeps_out_of(b.reserved) and b.keeps_out_of(a.reserved) and every a_cell, a_slot in a.slots {
    every b_cell, b_slot in b.slots {
      if a_cell == b_cell {
        a_slot.offset == b_slot.offset
      } else {
        are_apart(a_cell, a_slot.offset, b_cell, b_slot.offset)
      }
    }
  }
}

// Whether these releases could all run in one memory.
pub spec fn can_coexist(layouts: [Layout], memory_size: Int) -> Bool {
  every a in layouts {
    (every cell, slot in a.slots { slot.offset + cell.width() <= memory_size })
      and every b in layouts { agree(a, b) }
  }
}

pub spec fn holds_only(memory: Memory, layouts: [Layout]) -> Bool {
  every cell, home in memory.homes {
    any layout in layouts { layout.slots.get(cell) is some(slot) and slot.offset == home }
  }
}

pub spec fn reserves_just(memory: Memory, layouts: [Layout]) -> Bool {
  every range: Range {
    memory.reserved.has(range) == any layout in layouts { layout.reserved.has(range) }
  }
}

// A setting that was recorded with a clause.
pub data Link { setting: Meaning, source: Source } where source.fits(setting.kind)

// Whether each setting has one link, which comes before any that has it as a source.
pub spec fn are_in_order(links: [Link]) -> Bool {
  every i, link in links {
    every j, other in links {
      (i == j or other.setting != link.setting) and (j < i or other.setting != link.source.meaning)
    }
  }
}

pub type Fleet {
  pub readonly layouts: List<Layout>,  // oldest first
  pub readonly links: List<Link>,      // oldest first, and those of retired releases too
  pub readonly memory: Memory,
  pub readonly oldest: Map<Cell, Size>,  // the position of the first layout that has each cell
  pub readonly newest: Map<Cell, Size>,  // and of the last
}
  claim every layout in @layouts {
    every cell, slot in layout.slots { @memory.homes.get(cell) == slot.offset }
  }

  // So the bytes of a release that's left out are free.
  claim holds_only(@memory, @layouts) and reserves_just(@memory, @layouts)

  claim every a in @layouts {
    every b in @layouts { agree(a, b) }
  }
  claim is_oldest_of(@oldest, @layouts)
  claim is_index_of(@newest, @layouts)
  claim are_in_order(@links)

pub spec fn is_oldest_of(oldest: Map<Cell, Size>, layouts: [Layout]) -> Bool {
  (every cell, first in oldest { first < layouts.size and layouts[first].slots.has(cell) })
    and every position, layout in layouts {
      every cell, _ in layout.slots { oldest.get(cell) is some(first) and first <= position }
    }
}

pub spec fn is_index_of(newest: Map<Cell, Size>, layouts: [Layout]) -> Bool {
  (every cell, last in newest { last < layouts.size and layouts[last].slots.has(cell) })
    and every position, layout in layouts {
      every cell, _ in layout.slots { newest.get(cell) is some(last) and position <= last }
    }
}

pub spec fn Fleet.has(self, layout: Layout) -> Bool {
  any own in @layouts { identical(own, layout) }
}

pub proof fn some_can_coexist(fleet: Fleet, layouts: [Layout]) {
  require every layout in layouts { fleet.has(layout) }
  claim can_coexist(layouts, fleet.memory.size())
}

// The release that the others upgrade to.
pub fn Fleet.target(self) -> read Layout {
  require not @layouts.is_empty()

  @layouts[@layouts.size - 1]
}

pub fn Fleet.older(self) -> [Layout] {
  require not @layouts.is_empty()

  @layouts[..@layouts.size - 1]
}

// A cell that can't be where its release says that it is.
pub data Clash { release: ReleaseName, cell: Cell, conflict: Conflict }

pub Clash is Shown {
  fn text(self) -> Text {
    subject = "release {@release} keeps {@cell.meaning.label("[{@cell.index}]")}"
    match @conflict {
      :out_of_range => "the memory is too small: {subject} past its end"
      :moved => "the history contradicts itself: {subject} where an earlier release doesn't"
      :overlaps => "the history contradicts itself: {subject} in another value's bytes"
      :reserved => "the history contradicts itself: {subject} in reserved bytes"
    }
  }
}

pub fn Fleet.of(
  memory_size: MemorySize,
  take layouts: List<Layout>,
  take links: List<Link> = [],
) -> Fleet fails Clash {
  proved require are_in_order(links)
  claim succeeds == can_coexist(old layouts, memory_size)
  claim if succeeds {
    identical(result.layouts, old layouts) and result.links == old links
  }

  claim if succeeds { result.memory.size() == memory_size }

  var memory = Memory(memory_size, layouts.flat_map(layout => layout.reserved))
  for layout in layouts {
    invariant holds_only(memory, layouts)

    pin_layout(edit memory, layout)
  }

  proof coexist_in(memory, layouts)
  (oldest, newest) = (index_oldest(layouts), index_newest(layouts))
  Fleet { layouts, links, memory, oldest, newest }
}

proof fn coexist_in(memory: Memory, layouts: [Layout]) {
  require reserves_just(memory, layouts),
    every layout in layouts {
      every cell, slot in layout.slots { memory.homes.get(cell) == slot.offset }
    }

  claim can_coexist(layouts, memory.size())

  prove every layout in layouts {
    every range in layout.reserved { memory.reserved.has(range) }
  }
}

fn pin_layout(edit memory: Memory, layout: Layout) {
  claim if succeeds {
    every cell, slot in layout.slots { memory.homes.get(cell) == slot.offset }
  }

  claim if fails {
    not agree(layout, layout)
      or any cell, slot in layout.slots { not (old memory).allows(cell, slot.offset) }
  }

  claim every cell, home in old memory.homes { memory.homes.get(cell) == home }
  claim if succeeds {
    every cell, _ in memory.homes { (old memory.homes).has(cell) or layout.slots.has(cell) }
  }

  claim memory.size() == old memory.size() and memory.reserved == old memory.reserved

  for cell, slot in layout.slots {
    invariant every other, home in memory.homes {
      (old memory.homes).get(other) == home
        or layout.slots.get(other) is some(own) and own.offset == home
    }

    memory.pin(cell, slot.offset) catch conflict {
      fail Clash { release: layout.release, cell, conflict }
    }
  }
}

fn index_oldest(layouts: [Layout]) -> Map<Cell, Size> {
  claim is_oldest_of(result, layouts)

  var oldest = Map<Cell, Size>()
  for position, layout in layouts {
    invariant is_oldest_of(oldest, layouts[..position])

    spec before = oldest
    for cell, _ in layout.slots {
      invariant every other: Cell {
        oldest.get(other)
          == if layout.slots.has(other) and not _rest.has(other) and not before.has(other) {
            some(position)
          } else {
            before.get(other)
          }
      }

      if not oldest.has(cell) { oldest[cell] = position }
    }
  }

  oldest
}

fn index_newest(layouts: [Layout]) -> Map<Cell, Size> {
  claim is_index_of(result, layouts)

  var newest = Map<Cell, Size>()
  for position, layout in layouts {
    invariant is_index_of(newest, layouts[..position])

    spec before = newest
    for cell, _ in layout.slots {
      invariant every other: Cell {
        newest.get(other)
          == if layout.slots.has(other) and not _rest.has(other) {
            some(position)
          } else {
            before.get(other)
          }
      }

      newest[cell] = position
    }
  }

  newest
}
