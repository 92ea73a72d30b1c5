// The setting in which the firmware notes which release ran last. It's read before any step has
// run, so every release has to look for it in the same place.
import ./memory { Cell }

pub const name = "last_release"

// Whether it's the element that the firmware reads when it starts.
pub spec fn is_read_at_start(cell: Cell) -> Bool { cell.meaning.name == name and cell.index == 0 }
