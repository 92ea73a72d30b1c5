// The runs of bytes that a release reserves for other code.
import ./memory { Offset }
import ./settings { MemorySize }

pub data Range { offset: Offset, size: MemorySize }

pub fn Range.end(self) -> Int { @offset + @size }

// One release's ranges. They have just one order, so two lists that give the same ones are equal.
pub type Ranges = List<Range>
  where find_overlap(it) is none, "has ranges that overlap or are out of order"

// Returns the position of the first range that starts before the one ahead of it has ended.
pub fn find_overlap(ranges: [Range]) -> Size? {
  for at in 1..ranges.size {
    if ranges[at].offset < ranges[at - 1].end() { return at }
  }

  none
}

pub spec fn is_reserved(address: Int, ranges: [Range]) -> Bool {
  any range in ranges { range.offset <= address < range.offset + range.size }
}

// Whether none of the `size` bytes from an offset is in a range.
pub spec fn is_clear(offset: Int, size: Int, ranges: [Range]) -> Bool {
  every range in ranges {
    offset + size <= range.offset or range.offset + range.size <= offset
  }
}

// Says which of a memory's bytes are reserved. An older release's range may run past its end.
pub fn reserved_bytes(memory_size: MemorySize, ranges: [Range]) -> List<Bool> {
  claim result.size == memory_size
  claim every address, is_marked in result { is_marked == is_reserved(address, ranges) }

  var bytes = List.filled(memory_size, false)
  for range in ranges {
    if range.offset < memory_size {
      bytes[range.offset..min(range.end(), memory_size)].fill(true)
    }
  }

  bytes
}
