// Keeps track of which value each byte of the settings memory is set aside for.
import ./ranges { Range, is_clear, is_reserved, reserved_bytes }
import ./settings { Meaning, MemorySize, Setting, max_memory_size }

pub type Offset = Int where 0 <= it < max_memory_size

pub fn hex_offset(offset: Int) -> Text { "0x{offset.hex(4)}" }

// One value: a single setting, or one element of an array.
pub data Cell { meaning: Meaning, index: Size }

pub fn Cell.width(self) -> Int { @meaning.kind.width }

// Whether it's the next element of a setting, after `count` of them that begin with `first`.
pub fn Cell.follows(self, first: Cell, count: Int) -> Bool {
  @meaning == first.meaning and @index == first.index + count
}

// Whether a byte belongs to a cell that starts at `offset`.
pub spec fn covers(cell: Cell, offset: Int, address: Int) -> Bool {
  offset <= address < offset + cell.width()
}

// Whether two cells that start at these offsets have no byte in common.
pub spec fn are_apart(a: Cell, a_offset: Int, b: Cell, b_offset: Int) -> Bool {
  a_offset + a.width() <= b_offset or b_offset + b.width() <= a_offset
}

// A run of free bytes.
pub data Gap { offset: Int, size: Int }

pub type Conflict = moved | overlaps | reserved | out_of_range

// A Map gives each cell just one home, and `pin` is the only way to add to it.
pub type Memory {
  pub readonly homes: Map<Cell, Offset>,
  pub readonly reserved: List<Range>,  // of several releases, so they may overlap
  pub readonly is_taken: List<Bool>,
}
  claim every cell, offset in @homes {
    offset + cell.width() <= @is_taken.size
      and every address in offset..offset + cell.width() { @is_taken[address] }
  }

  // No byte is taken for nothing, and no reserved one is free.
  claim every address, is_taken in @is_taken {
    is_taken
      == (is_reserved(address, @reserved)
        or any cell, offset in @homes { covers(cell, offset, address) })
  }

  // No byte has two meanings.
  claim every a, a_offset in @homes {
    every b, b_offset in @homes { a == b or are_apart(a, a_offset, b, b_offset) }
  }

  claim every cell, offset in @homes { is_clear(offset, cell.width(), @reserved) }

pub fn Memory.new(size: MemorySize, reserved: [Range] = []) -> Memory {
  claim result.homes.is_empty() and result.size() == size and result.reserved == reserved

  Memory { homes: Map(), reserved, is_taken: reserved_bytes(size, reserved) }
}

pub fn Memory.size(self) -> Int { @is_taken.size }

// Whether a cell could start at this offset, without taking a reserved byte, or moving or
// overlapping any cell that has a home.
pub spec fn Memory.allows(self, cell: Cell, offset: Int) -> Bool {
  offset + cell.width() <= @size()
    and is_clear(offset, cell.width(), @reserved)
    and every other, home in @homes {
      if other == cell { home == offset } else { are_apart(other, home, cell, offset) }
    }
}

// Sets bytes aside for a cell, unless it has them already.
pub fn Memory.pin(edit self, cell: Cell, offset: Offset) fails Conflict {
  claim succeeds == (old self).allows(cell, offset)
  claim if succeeds { @homes.get(cell) == offset }
  claim every other, home in old @homes { @homes.get(other) == home }
  claim every other, _ in @homes { other == cell or (old @homes).has(other) }
  claim @size() == old @size() and @reserved == old @reserved

  if @homes.get(cell) is some(home) {
    if home != offset { fail Conflict.moved }
    return
  }

  end = offset + cell.width()
  if end > @size() { fail Conflict.out_of_range }
  if @is_taken[offset..end].has(true) {
    if @reserved.any(range => range.offset < end and offset < range.end()) {
      fail Conflict.reserved
    }

    fail Conflict.overlaps
  }

  @is_taken[offset..end].fill(true)
  @homes[cell] = offset
}

pub spec fn Gap.has(self, address: Int) -> Bool { @offset <= address < @offset + @size }

// Returns the longest runs of free bytes, in order of offset.
pub fn Memory.gaps(self) -> List<Gap> {
  claim are_gaps_of(result, @is_taken)

  var gaps = List<Gap>(), start = 0
  for address, is_taken in @is_taken {
    invariant 0 <= start <= address and (start == 0 or @is_taken[start - 1])
    invariant every free in start..address { not @is_taken[free] }
    invariant are_gaps_of(gaps, @is_taken[..start])

    if is_taken {
      if start < address { gaps.push(Gap { offset: start, size: address - start }) }
      start = address + 1
    }
  }

  if start < @size() { gaps.push(Gap { offset: start, size: @size() - start }) }
  gaps
}

// Whether the gaps have just the free bytes, and each goes on until a taken one or the end.
pub spec fn are_gaps_of(gaps: [Gap], is_taken: [Bool]) -> Bool {
  (every gap in gaps {
    0 <= gap.offset
      and gap.size > 0
      and gap.offset + gap.size <= is_taken.size
      and is_taken.get(gap.offset + gap.size) != false
      and every address in gap.offset..gap.offset + gap.size { not is_taken[address] }
  })
    and every address, taken in is_taken {
      taken or any gap in gaps { gap.has(address) }
    }
}

pub fn Memory.free_bytes(self) -> Int { @is_taken.count(is_taken => not is_taken) }

pub spec fn is_element(cell: Cell, setting: Setting) -> Bool {
  cell.meaning == setting.meaning and cell.index < setting.defaults.size
}

pub fn cells_of(setting: Setting) -> List<Cell> {
  List.filled_by(setting.defaults.size, index => Cell { meaning: setting.meaning, index })
}
