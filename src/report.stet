// Describes a fleet's newest release for a person: its map, and the steps of each upgrade.
import unicode
import ./carry { Carry, Run, runs_from }
import ./fleet { Fleet, Layout }
import ./memory { Cell, hex_offset }
import ./ranges { Range }
import ./upgrade { Step, at_risk, steps_from }

const bytes_per_row = 16

pub fn text(fleet: Fleet) -> Text {
  // A blank controller is given every value of every supported release, so these are also the map.
  pieces = steps_from(fleet, none)
  var sections: List<Text> = [summary(fleet), "Map\n" + map_table(fleet, pieces)]
  for from, layout in fleet.older() {
    steps = steps_table(fleet, steps_from(fleet, from), runs_from(fleet, from))
    risks = warnings(fleet, from).map(warning => "  {warning}\n").join("")
    sections.push("Upgrade from {layout.release}\n{steps}{dropped(fleet, layout)}{risks}")
  }

  sections.push("Blank controller\n" + steps_table(fleet, pieces, []))
  sections.join("\n")
}

fn summary(fleet: Fleet) -> Text {
  target = fleet.target()
  used = target.slots.keys().sum(cell => cell.width())
  (size, free) = (fleet.memory.size(), fleet.memory.free_bytes())
  reserved = target.reserved.sum(range => range.size)
  if_reserved = if reserved == 0 { "" } else { "{reserved} reserved, " }
  older = fleet.older().map(layout => layout.release)
  supports = if older.is_empty() { "no older release" } else { older.join(", ") }
  "Release {target.release} supports {supports}.\n"
    + "Memory: {size.with_noun("byte", "bytes")}, {used} used, {if_reserved}{size - used - reserved - free} held for older releases, {free} free.\n"
}

fn map_table(fleet: Fleet, pieces: [Step]) -> Text {
  var rows = List<(Int, List<Text>)>()
  for piece in pieces {
    kind = piece.first.meaning.kind
    label = step_label(fleet, piece, "held, last used by")
    rows.push(
      (piece.offset, ["", hex_offset(piece.offset), "{piece.bytes.size}", kind.name, label])
    )
  }

  for gap in fleet.memory.gaps() { rows.push(bare_row(gap.offset, gap.size, "(free)")) }
  rows.append(range_rows(fleet))
  rows.sort_by(row => row.0)
  heading: List<Text> = ["", "offset", "bytes", "type", "setting"]
  unicode.format_table([heading] + rows.map(row => row.1), [:left, :left, :right])
}

fn bare_row(offset: Int, size: Int, label: Str) -> (Int, List<Text>) {
  (offset, ["", hex_offset(offset), "{size}", "", label])
}

// Each byte goes with the last release to reserve it. So the newest release's ranges are whole, and
// an older one's rows show what's left of its own.
fn range_rows(fleet: Fleet) -> List<(Int, List<Text>)> {
  var owners: List<(Size, Range)?> = List.filled(fleet.memory.size(), none)
  for position, layout in fleet.layouts {
    for range in layout.reserved {
      for address in range.offset..min(range.end(), owners.size) {
        owners[address] = (position, range)
      }
    }
  }

  var rows = List<(Int, List<Text>)>(), offset = 0
  for run in owners.chunks_by(owner => owner) {
    if run[0] is some((position, _)) {
      label = fleet.older().get(position).map(layout => "(held, last reserved by {layout.release})")
      rows.push(bare_row(offset, run.size, label else "(reserved)"))
    }

    offset += run.size
  }

  rows
}

fn steps_table(fleet: Fleet, steps: [Step], runs: [Run]) -> Text {
  if steps.is_empty() and runs.is_empty() { return "  nothing to write\n" }

  var rows = List<List<Text>>()
  for step in steps {
    for row, bytes in step.bytes.chunks(bytes_per_row) {
      offset = hex_offset(step.offset + row * bytes_per_row)
      label = if row == 0 { step_label(fleet, step, "for a rollback to") } else { "" }
      rows.push(["", "write {offset}", bytes.map(byte => byte.hex(2)).join(" "), label])
    }
  }

  unicode.format_table(rows, []) + runs.map(run => carry_line(fleet, run)).join("")
}

fn carry_line(fleet: Fleet, run: Run) -> Text {
  (offset, source_offset) = (hex_offset(run.first.offset), hex_offset(run.first.source_offset))
  "  carry {offset} from {source_offset}  {run_label(fleet, run)}\n"
}

// Lists what an upgrade leaves behind, which shows up a name that was changed by mistake.
fn dropped(fleet: Fleet, older: Layout) -> Text {
  cells = older.slots.keys().filter(cell => not fleet.target().slots.has(cell))
  cells
    .chunks_by(cell => cell.meaning)
    .map(run => "  no longer reads {name_of(fleet, run[0], run.size)}\n")
    .join("")
}

// Names the values that come back and could be torn, so that a dry run shows the risk in time.
pub fn warnings(fleet: Fleet, from: Size) -> List<Text> {
  release = fleet.layouts[from].release
  var lines = List<Text>()
  for _, cells in at_risk(fleet, from).group_by(cell => cell.meaning) {
    name = name_of(fleet, cells[0], cells.size)
    lines.push("if it loses power, a rollback past {release} may find {name} half reset")
  }

  lines
}

pub fn step_label(fleet: Fleet, step: Step, if_older: Str) -> Text {
  with_release(fleet, name_of(fleet, step.first, step.count()), step.newest_position, if_older)
}

pub fn run_label(fleet: Fleet, run: Run) -> Text {
  Carry { cell, source, newest_position, .. } = run.first
  source_name = name_of(fleet, Cell { ..cell, meaning: source.meaning }, run.count)
  label = "{name_of(fleet, cell, run.count)} = {source_name}{source.times()}"
  with_release(fleet, label, newest_position, "for a rollback to")
}

fn with_release(fleet: Fleet, label: Str, newest_position: Size, if_older: Str) -> Text {
  if fleet.older().get(newest_position) is some(layout) {
    "{label} ({if_older} {layout.release})"
  } else {
    label
  }
}

// Names consecutive elements. A setting that no supported release has two of gets no brackets.
fn name_of(fleet: Fleet, first: Cell, count: Int) -> Text {
  if not fleet.spans.has(Cell { ..first, index: 1 }) { return first.meaning.label("") }
  first.meaning.label(
    if count == 1 { "[{first.index}]" } else { "[{first.index}-{first.index + count - 1}]" }
  )
}
