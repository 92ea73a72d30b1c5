// The layouts of the releases that may be running at one time, which all have to agree.
import ./memory { Cell, Conflict, Memory, Offset, are_apart, is_element }
import ./ranges { Range, Ranges, is_clear }
import ./settings { Meaning, MemorySize, ReleaseName, Setting, Source }

pub data Slot { offset: Offset, default: Int }

// Where one release looks for each of its values, and which bytes it leaves to other code.
pub data Layout { release: ReleaseName, slots: Map<Cell, Slot>, reserved: Ranges = [] }
  where every cell, slot in slots { cell.meaning.kind.holds(slot.default) }

// Every setting has an element 0.
pub fn Layout.has_meaning(self, meaning: Meaning) -> Bool { @slots.has(Cell { meaning, index: 0 }) }

// Whether it has each element of these settings with its default, and nothing else.
pub spec fn Layout.has_just(self, settings: [Setting]) -> Bool {
  (every cell, _ in @slots {
    any setting in settings { is_element(cell, setting) }
  })
    and every setting in settings {
      every cell: Cell {
        if is_element(cell, setting) {
          @slots.get(cell) is some(slot) and slot.default == setting.defaults[cell.index]
        }
      }
    }
}

pub spec fn Layout.keeps_out_of(self, reserved: [Range]) -> Bool {
  every cell, slot in @slots { is_clear(slot.offset, cell.width(), reserved) }
}

// Whether two releases keep each value that they share in the same place, and share no other byte
// unless both reserve it.
pub spec fn agree(a: Layout, b: Layout) -> Bool {
  a.keeps_out_of(b.reserved) and b.keeps_out_of(a.reserved) and every a_cell, a_slot in a.slots {
    every b_cell, b_slot in b.slots {
      if a_cell == b_cell {
        a_slot.offset == b_slot.offset
      } else {
        are_apart(a_cell, a_slot.offset, b_cell, b_slot.offset)
      }
    }
  }
}

// Whether these releases could all run in one memory.
pub spec fn can_coexist(layouts: [Layout], memory_size: Int) -> Bool {
  every a in layouts {
    (every cell, slot in a.slots { slot.offset + cell.width() <= memory_size })
      and every b in layouts { agree(a, b) }
  }
}

pub spec fn holds_only(memory: Memory, layouts: [Layout]) -> Bool {
  every cell, home in memory.homes {
    any layout in layouts { layout.slots.get(cell) is some(slot) and slot.offset == home }
  }
}

pub spec fn reserves_just(memory: Memory, layouts: [Layout]) -> Bool {
  every range: Range {
    memory.reserved.has(range) == any layout in layouts { layout.reserved.has(range) }
  }
}

// A setting that was recorded with a clause.
pub data Link { setting: Meaning, source: Source } where source.fits(setting.kind)

// Whether each setting has one link, which comes before any that has it as a source.
pub spec fn are_in_order(links: [Link]) -> Bool {
  every i, link in links {
    every j, other in links {
      (i == j or other.setting != link.setting) and (j < i or other.setting != link.source.meaning)
    }
  }
}

// The positions of the first and the last layout that have a cell. Those between may lack it.
pub data Span { oldest: Size, newest: Size }

pub type Fleet {
  pub readonly layouts: List<Layout>,  // oldest first
  pub readonly links: List<Link>,      // oldest first, and those of retired releases too
  pub readonly memory: Memory,
  pub readonly spans: Map<Cell, Span>,
}
  claim every layout in @layouts {
    every cell, slot in layout.slots { @memory.homes.get(cell) == slot.offset }
  }

  // So the bytes of a release that's left out are free.
  claim holds_only(@memory, @layouts) and reserves_just(@memory, @layouts)

  claim every a in @layouts {
    every b in @layouts { agree(a, b) }
  }
  claim are_spans_in(@spans, @layouts)
  claim are_in_order(@links)

pub spec fn are_spans_in(spans: Map<Cell, Span>, layouts: [Layout]) -> Bool {
  (every cell, span in spans {
    span.oldest < layouts.size
      and layouts[span.oldest].slots.has(cell)
      and span.newest < layouts.size
      and layouts[span.newest].slots.has(cell)
  })
    and every position, layout in layouts {
      every cell, _ in layout.slots {
        spans.get(cell) is some(span) and span.oldest <= position <= span.newest
      }
    }
}

pub spec fn Fleet.has(self, layout: Layout) -> Bool {
  any own in @layouts { identical(own, layout) }
}

pub proof fn some_can_coexist(fleet: Fleet, layouts: [Layout]) {
  require every layout in layouts { fleet.has(layout) }
  claim can_coexist(layouts, fleet.memory.size())
}

// The release that the others upgrade to.
pub fn Fleet.target(self) -> read Layout {
  require not @layouts.is_empty()

  @layouts[@layouts.size - 1]
}

pub fn Fleet.older(self) -> [Layout] {
  require not @layouts.is_empty()

  @layouts[..@layouts.size - 1]
}

// A cell that can't be where its release says that it is.
pub data Clash { release: ReleaseName, cell: Cell, conflict: Conflict }

pub Clash is Shown {
  fn text(self) -> Text {
    subject = "release {@release} keeps {@cell.meaning.label("[{@cell.index}]")}"
    match @conflict {
      :out_of_range => "the memory is too small: {subject} past its end"
      :moved => "the history contradicts itself: {subject} where an earlier release doesn't"
      :overlaps => "the history contradicts itself: {subject} in another value's bytes"
      :reserved => "the history contradicts itself: {subject} in reserved bytes"
    }
  }
}

pub fn Fleet.of(
  memory_size: MemorySize,
  take layouts: List<Layout>,
  take links: List<Link> = [],
) -> Fleet fails Clash {
  proved require are_in_order(links)
  claim succeeds == can_coexist(old layouts, memory_size)
  claim if succeeds {
    identical(result.layouts, old layouts) and result.links == old links
  }

  claim if succeeds { result.memory.size() == memory_size }

  var memory = Memory(memory_size, ranges_in(layouts))
  pin_layouts(edit memory, layouts)
  proof coexist_in(memory, layouts)
  spans = spans_in(layouts)
  Fleet { layouts, links, memory, spans }
}

proof fn coexist_in(memory: Memory, layouts: [Layout]) {
  require reserves_just(memory, layouts),
    every layout in layouts {
      every cell, slot in layout.slots { memory.homes.get(cell) == slot.offset }
    }

  claim can_coexist(layouts, memory.size())

  prove every layout in layouts {
    every range in layout.reserved { memory.reserved.has(range) }
  }
}

pub fn ranges_in(layouts: [Layout]) -> List<Range> { layouts.flat_map(layout => layout.reserved) }

// Sets aside the bytes of all of the layouts' values, in a memory that has no others yet.
pub fn pin_layouts(edit memory: Memory, layouts: [Layout]) fails Clash {
  proved require memory.homes.is_empty()
  claim memory.size() == old memory.size() and memory.reserved == old memory.reserved
  claim if succeeds {
    holds_only(memory, layouts) and every layout in layouts {
      every cell, slot in layout.slots { memory.homes.get(cell) == slot.offset }
    }
  }

  claim if fails {
    not can_coexist(layouts, memory.size())
      or any layout in layouts { not layout.keeps_out_of(memory.reserved) }
  }

  for layout in layouts {
    invariant holds_only(memory, layouts)

    pin_layout(edit memory, layout)
  }
}

fn pin_layout(edit memory: Memory, layout: Layout) {
  claim if succeeds {
    every cell, slot in layout.slots { memory.homes.get(cell) == slot.offset }
  }

  claim if fails {
    not agree(layout, layout)
      or any cell, slot in layout.slots { not (old memory).allows(cell, slot.offset) }
  }

  claim every cell, home in old memory.homes { memory.homes.get(cell) == home }
  claim if succeeds {
    every cell, _ in memory.homes { (old memory.homes).has(cell) or layout.slots.has(cell) }
  }

  claim memory.size() == old memory.size() and memory.reserved == old memory.reserved

  for cell, slot in layout.slots {
    invariant every other, home in memory.homes {
      (old memory.homes).get(other) == home
        or layout.slots.get(other) is some(own) and own.offset == home
    }

    memory.pin(cell, slot.offset) catch conflict {
      fail Clash { release: layout.release, cell, conflict }
    }
  }
}

fn spans_in(layouts: [Layout]) -> Map<Cell, Span> {
  claim are_spans_in(result, layouts)

  var spans = Map<Cell, Span>()
  for position, layout in layouts {
    invariant are_spans_in(spans, layouts[..position])

    spec before = spans
    for cell, _ in layout.slots {
      invariant every other: Cell {
        spans.get(other)
          == if layout.slots.has(other) and not _rest.has(other) {
            some(Span { oldest: before.get(other)?.oldest else position, newest: position })
          } else {
            before.get(other)
          }
      }

      spans.get_or_insert(cell, Span { oldest: position, newest: position }).newest = position
    }
  }

  spans
}
