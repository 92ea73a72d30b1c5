// Follows the settings' sources back to the ones that some release has.
import ./fleet { Layout, Link }
import ./memory { Cell, Offset }
import ./settings { Meaning, Source }

pub spec data Origin { meaning: Meaning, factor: Int }

// The nearest of a setting and its sources that a layout has, with every factor on the way. A
// source is older than its setting, so its own link is an earlier one.
pub spec fn origin(meaning: Meaning, links: [Link], layout: Layout) -> Origin? {
  if layout.has_setting(meaning) { return Origin { meaning, factor: 1 } }
  last = links.last() else return none
  earlier = links[..links.size - 1]
  if last.setting != meaning { return origin(meaning, earlier, layout) }
  further = try origin(last.source.meaning, earlier, layout)
  Origin { meaning: further.meaning, factor: further.factor * last.source.factor }
}

// Whether a layout lacks a cell's setting, but has the same element of that setting's origin.
pub spec fn is_carried(cell: Cell, links: [Link], layout: Layout) -> Bool {
  not layout.has_setting(cell.meaning)
    and origin(cell.meaning, links, layout) is some(found)
    and layout.slots.has(Cell { meaning: found.meaning, index: cell.index })
}

// Has each setting that the layout lacks but has a source for, with the nearest such source.
pub fn nearest_sources(links: [Link], layout: Layout) -> Map<Meaning, Source> {
  var nearest = Map<Meaning, Source>()
  for link in links {
    if layout.has_setting(link.setting) { continue }
    if layout.has_setting(link.source.meaning) {
      nearest[link.setting] = link.source
    } else if nearest.get(link.source.meaning) is some(further) {
      nearest[link.setting] = Source { ..further, factor: further.factor * link.source.factor }
    }
  }

  nearest
}

// Where the layout keeps the element that a cell is carried from, if there is one.
pub fn source_offset(cell: Cell, nearest: Map<Meaning, Source>, layout: Layout) -> Offset? {
  source = try nearest.get(cell.meaning)
  layout.slots.get(Cell { meaning: source.meaning, index: cell.index })?.offset
}
