// Short ways to write the values that tests need.
import ./fleet { Layout, Slot }
import ./memory { Cell }
import ./settings { Kind, Meaning }

pub fn cell(name: Str, kind: Kind, index: Size = 0) -> Cell {
  Cell { meaning: Meaning { name, kind }, index }
}

// Each row has a cell, its offset and its default.
pub fn layout(release: Str, rows: [(Cell, Int, Int)]) -> Layout {
  Layout { release, slots: Map.of(rows, row => (row.0, Slot { offset: row.1, default: row.2 })) }
}
