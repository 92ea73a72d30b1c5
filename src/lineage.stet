// Follows the settings' sources back to the ones that some release has.
import ./fleet { Layout, Link, are_in_order }
import ./memory { Cell, Offset }
import ./settings { Kind, Meaning, Source }

pub spec data Origin { meaning: Meaning, factor: Int }

// The nearest of a setting and its sources that a layout has, with every factor on the way. A
// source is older than its setting, so its own link is an earlier one.
pub spec fn origin(meaning: Meaning, links: [Link], layout: Layout) -> Origin? {
  if layout.has_meaning(meaning) { return Origin { meaning, factor: 1 } }
  last = links.last() else return none
  earlier = links[..links.size - 1]
  if last.setting != meaning { return origin(meaning, earlier, layout) }
  further = try origin(last.source.meaning, earlier, layout)
  Origin { meaning: further.meaning, factor: further.factor * last.source.factor }
}

// So passing over the later links loses none: `origin` follows each link, and stops where there's
// none.
pub proof fn follows_every_link(meaning: Meaning, links: [Link], layout: Layout) {
  require are_in_order(links), not layout.has_meaning(meaning)
  claim every link in links {
    if link.setting == meaning {
      if origin(link.source.meaning, links, layout) is some(further) {
        origin(meaning, links, layout)
          == Origin { ..further, factor: further.factor * link.source.factor }
      } else {
        origin(meaning, links, layout) is none
      }
    }
  }

  claim origin(meaning, links, layout) is none or any link in links { link.setting == meaning }

  if not links.is_empty() { follows_every_link(meaning, links[..links.size - 1], layout) }
}

pub spec fn is_origin(source: Source, meaning: Meaning, links: [Link], layout: Layout) -> Bool {
  origin(meaning, links, layout) is some(found)
    and found.meaning == source.meaning
    and found.factor == source.factor
}

spec fn are_nearest(nearest: Map<Meaning, Source>, links: [Link], layout: Layout) -> Bool {
  every meaning: Meaning {
    if nearest.get(meaning) is some(source) {
      not layout.has_meaning(meaning) and is_origin(source, meaning, links, layout)
    } else {
      layout.has_meaning(meaning) or origin(meaning, links, layout) is none
    }
  }
}

// Has each setting that the layout lacks but has a source for, with the nearest such source.
pub fn nearest_sources(links: [Link], layout: Layout) -> Map<Meaning, Source> {
  proved require are_in_order(links)
  claim are_nearest(result, links, layout)

  // However many factors there are on the way, no value overflows.
  claim every meaning, source in result { source.fits(meaning.kind) }

  var nearest = Map<Meaning, Source>()
  for at, link in links {
    invariant are_nearest(nearest, links[..at], layout)
    invariant every meaning, source in nearest {
      source.fits(meaning.kind) and any earlier in links[..at] { earlier.setting == meaning }
    }

    if layout.has_meaning(link.setting) { continue }
    if layout.has_meaning(link.source.meaning) {
      nearest[link.setting] = link.source
    } else if nearest.get(link.source.meaning) is some(further) {
      proof fits_in_two_steps(further, link.source, link.setting.kind)
      nearest[link.setting] = Source { ..further, factor: further.factor * link.source.factor }
    }
  }

  nearest
}

proof fn fits_in_two_steps(further: Source, nearer: Source, kind: Kind) {
  require further.fits(nearer.meaning.kind), nearer.fits(kind)

  spec factor = further.factor * nearer.factor
  claim kind.lowest <= further.meaning.kind.lowest * factor
    and further.meaning.kind.highest * factor <= kind.highest
}

// Where the layout keeps the element that a cell is carried from, if there is one.
pub fn source_offset(cell: Cell, nearest: Map<Meaning, Source>, layout: Layout) -> Offset? {
  source = try nearest.get(cell.meaning)
  layout.slots.get(Cell { meaning: source.meaning, index: cell.index })?.offset
}
