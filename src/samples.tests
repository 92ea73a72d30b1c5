// Short ways to write the values that tests need, and their own ways to read and search a layout.
import random
import ./fleet { Fleet, Layout, Slot }
import ./history { History, Release }
import ./list_file
import ./memory { Cell }
import ./planner
import ./ranges { Range, Ranges }
import ./settings { Kind, Listing, Meaning }

pub fn cell(name: Str, kind: Kind, index: Size = 0) -> Cell {
  Cell { meaning: Meaning { name, kind }, index }
}

pub fn range(offset: Int, size: Int) -> Range { Range { offset, size } }

// Returns up to three ranges of one or two bytes. They're often those of the last release.
pub fn random_ranges(edit rng: random.Rng, memory_size: Int, earlier: [Release]) -> List<Range> {
  var found = (earlier.last()?.ranges() else []).filter(_ => rng.below(2) == 0)
  if rng.below(2) == 0 { found.push(range(rng.below(memory_size), 1 + rng.below(2))) }

  var kept = List<Range>()
  for candidate in found.sorted_by(it => it.offset) {
    if kept.size < 3
        and (kept.last()?.end() else 0) <= candidate.offset
        and candidate.end() <= memory_size {
      kept.push(candidate)
    }
  }

  kept
}

pub fn addresses_in(reserved: [Range]) -> List<Int> {
  reserved.flat_map(it => List.filled_by(it.size, place => it.offset + place))
}

// Each row has a cell, its offset and its default.
pub fn layout(release: Str, rows: [(Cell, Int, Int)], reserved: Ranges = []) -> Layout {
  Layout {
    release,
    slots: Map.of(rows, row => (row.0, Slot { offset: row.1, default: row.2 })),
    reserved,
  }
}

// Semicolons separate the lines. `memory_size` is for a list that gives none.
pub fn listing(name: Str, lines: Str, memory_size: Int = 8) -> Listing {
  memory_line = if lines.contains("memory") { "" } else { "memory {memory_size}" }
  list_file.parse("release {name};{memory_line};{lines}".replace(";", "\n"))
}

// Records releases named 1, 2 and so on.
pub fn recorded(lists: [Str], memory_size: Int = 8) -> List<Release> {
  var releases = List<Release>()
  for position, lines in lists {
    releases = planner.record(releases, listing("{position + 1}", lines, memory_size)).releases
  }

  releases
}

pub fn fleet_of(lists: [Str]) -> Fleet {
  History { releases: recorded(lists, memory_size: 64) }.fleet_at(lists.size - 1)
}

// One element as a firmware sees it. Its name has the setting's name, revision, type and index.
pub data Value {
  name: Text,
  meaning: Meaning,
  index: Int,
  type_name: Text,
  offset: Int,
  width: Int,
  default: Int,
}

pub fn Value.end(self) -> Int { @offset + @width }

pub fn value_name(meaning: Meaning, index: Int) -> Text {
  "{meaning.name} {meaning.revision} {meaning.kind.name} {index}"
}

// A type's name has its bits, and a bool has a byte.
pub fn width_of(kind: Kind) -> Int { (kind.name[1..].to_int() else 8) / 8 }

pub fn values_of(release: Release) -> List<Value> {
  var values = List<Value>()
  for placed in release.settings {
    meaning = placed.meaning.value
    width = width_of(meaning.kind)
    var index = 0
    for piece in placed.pieces {
      for position, default in piece.defaults {
        values.push(Value {
          name: value_name(meaning, index),
          meaning,
          index,
          type_name: meaning.kind.name,
          offset: piece.offset + position * width,
          width,
          default,
        })

        index += 1
      }
    }
  }

  values
}

// Tries every offset for every value. In the picture, # is a byte that's taken.
pub fn can_fit(picture: [u8], widths: [Int]) -> Bool {
  width = widths.first() else return true
  for offset in 0..=picture.size - width {
    if picture[offset..offset + width].has('#') { continue }
    var rest = copy picture
    rest[offset..offset + width].fill('#')
    if can_fit(rest, widths[1..]) { return true }
  }

  false
}
