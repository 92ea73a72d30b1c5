// The record of every release's layout, which is saved as JSON.
import format { Flat }
import json { Json }
import ./fleet { Fleet, Layout, Link, Slot, are_in_order, can_coexist }
import ./memory { Cell, Offset }
import ./ranges { Ranges }
import ./settings { Meaning, MemorySize, ReleaseName, Request, Setting, Source }

// Consecutive elements in consecutive bytes. There's a default for each element.
pub data Piece { offset: Offset, defaults: List<Int> }
  where not defaults.is_empty(), "has no defaults"

// A setting's pieces are in the order of its elements. Only the first release to have a setting
// gives its source, which then holds for all the later ones.
pub data Placed { meaning: Flat<Meaning>, source: Source? = none, pieces: List<Piece> }
  where not pieces.is_empty(), "has no pieces",
    pieces.all(piece => piece.defaults.all(value => meaning.value.kind.holds(value))),
    "has a default that doesn't fit its type",
    source is not some(given) or given.fits(meaning.value.kind),
    "has a source whose values may not fit its type"

pub Placed is Json { source as "from" }

// `reserved` is optional only so that the file can leave it out when there are no ranges. Just
// `Release.of` and `Release.ranges` deal with that, and all other code has `Ranges`.
pub data Release {
  name: ReleaseName,
  memory_size: MemorySize,
  retires: List<ReleaseName> = [],
  reserved: Ranges? = none,
  settings: List<Placed>,
}
  where Set.of(settings.map(placed => placed.meaning.value.name)).size == settings.size,
    "has two settings with one name",
    settings.all(placed => placed.fits(memory_size)), "has a setting past the end of its memory",
    reserved is not some(given) or given.all(range => range.end() <= memory_size),
    "has a range past the end of its memory"

// The releases are in the order that they were made.
pub data History { releases: List<Release> }
  where not releases.is_empty(), "has no releases",
    Set.of(releases.map(release => release.name)).size == releases.size,
    "has two releases with one name",
    retires_only_earlier(releases), "has a release that retires one that isn't before it",
    starts_clauses_in_order(releases),
    "has a clause on a setting that isn't new, or whose source isn't in the release before"

pub History is Json { is_saved = true }

fn Placed.fits(self, memory_size: Int) -> Bool {
  @pieces.all(
    piece => piece.offset + piece.defaults.size * @meaning.value.kind.width <= memory_size
  )
}

fn retires_only_earlier(releases: [Release]) -> Bool {
  claim if result {
    every position, release in releases { retires_among(release, releases[..position]) }
  }

  var earlier = Set<ReleaseName>()
  for position, release in releases {
    invariant every name in earlier {
      any other in releases[..position] { other.name == name }
    }

    invariant every at in 0..position { retires_among(releases[at], releases[..at]) }

    if not release.retires.all(name => earlier.has(name)) { return false }
    earlier.add(release.name)
  }

  true
}

pub spec fn retires_among(release: Release, others: [Release]) -> Bool {
  every name in release.retires {
    any other in others { other.name == name }
  }
}

// So a setting has at most one source, and following sources never leads in a circle.
fn starts_clauses_in_order(releases: [Release]) -> Bool {
  claim result
    == every position, release in releases { starts_clauses_after(release, releases[..position]) }

  var last_uses = Map<Meaning, Size>()
  for position, release in releases {
    invariant every at in 0..position { starts_clauses_after(releases[at], releases[..at]) }
    invariant every meaning, last in last_uses {
      last < position and has_meaning(releases[last], meaning)
    }

    invariant every at in 0..position {
      every placed in releases[at].settings {
        last_uses.get(placed.meaning.value) is some(last) and at <= last
      }
    }

    for placed in release.settings {
      source = placed.source else continue
      if last_uses.has(placed.meaning.value) or last_uses.get(source.meaning) != position - 1 {
        return false
      }
    }

    spec before = last_uses
    for done, placed in release.settings {
      invariant every meaning: Meaning {
        last_uses.get(meaning)
          == if any other in release.settings[..done] { other.meaning.value == meaning } {
            some(position)
          } else {
            before.get(meaning)
          }
      }

      last_uses[placed.meaning.value] = position
    }
  }

  true
}

pub spec fn has_setting_named(release: Release, name: Str) -> Bool {
  any placed in release.settings { placed.meaning.value.name == name }
}

pub spec fn has_meaning(release: Release, meaning: Meaning) -> Bool {
  any placed in release.settings { placed.meaning.value == meaning }
}

pub spec fn was_recorded(meaning: Meaning, releases: [Release]) -> Bool {
  any release in releases { has_meaning(release, meaning) }
}

// Whether each of a release's clauses is on a new setting, and has its source in the release
// before.
spec fn starts_clauses_after(release: Release, earlier: [Release]) -> Bool {
  every placed in release.settings {
    if placed.source is some(source) {
      not was_recorded(placed.meaning.value, earlier)
        and earlier.last() is some(previous)
        and has_meaning(previous, source.meaning)
    }
  }
}

pub fn decode(saved: [u8]) -> History { json.decode_saved<History>(saved) }

pub fn History.encode(self) -> Text { json.pretty(json.encode(self)) + "\n" }

pub fn History.newest(self) -> read Release { @releases[@releases.size - 1] }

pub fn Release.of(request: Request, take settings: List<Placed>) -> Release {
  Release {
    name: request.release,
    memory_size: request.memory_size,
    retires: request.retires,
    reserved: if request.reserved.is_empty() { none } else { request.reserved },
    settings,
  }
}

pub fn Release.ranges(self) -> Ranges {
  // Other claims call this too, so it's checked against what's saved.
  claim if @reserved is some(saved) { result == saved } else { result.is_empty() }

  @reserved else []
}

// What the release was asked to be, with no offsets.
pub fn Release.request(self) -> Request {
  claim result.release == @name
    and result.memory_size == @memory_size
    and result.retires == @retires
    and result.reserved == @ranges()
  claim result.settings.size == @settings.size and every at, placed in @settings {
    result.settings[at].meaning == placed.meaning.value
      and result.settings[at].defaults == defaults_in(placed.pieces)
  }

  settings = @settings.map(placed => Setting {
    meaning: placed.meaning.value,
    defaults: placed.pieces.flat_map(piece => piece.defaults),
  })

  Request {
    release: @name,
    memory_size: @memory_size,
    retires: @retires,
    reserved: @ranges(),
    settings,
  }
}

pub spec fn defaults_in(pieces: [Piece]) -> [Int] { pieces.flat_map(piece => piece.defaults) }

// Whether a cell is an element of these pieces, and the slot has that element's offset and default.
pub spec fn is_recorded(cell: Cell, slot: Slot, pieces: [Piece]) -> Bool {
  defaults_in(pieces).get(cell.index) == slot.default and any at, piece in pieces {
    position = cell.index - defaults_in(pieces[..at]).size
    0 <= position < piece.defaults.size and slot.offset == piece.offset + position * cell.width()
  }
}

// Whether the slots are those of every recorded element, and no others.
pub spec fn are_slots_of(slots: Map<Cell, Slot>, settings: [Placed]) -> Bool {
  opaque
  (every placed in settings {
    every cell: Cell {
      if cell.meaning == placed.meaning.value and cell.index < defaults_in(placed.pieces).size {
        slots.get(cell) is some(slot) and is_recorded(cell, slot, placed.pieces)
      }
    }
  })
    and every cell, slot in slots {
      any placed in settings {
        cell.meaning == placed.meaning.value and is_recorded(cell, slot, placed.pieces)
      }
    }
}

pub fn Release.layout(self) -> Layout {
  claim result.release == @name and are_slots_of(result.slots, @settings)
  claim result.reserved == @ranges()

  var slots = Map<Cell, Slot>()
  for done, placed in @settings {
    invariant are_slots_of(slots, @settings[..done])

    prove every earlier in @settings[..done] { earlier.meaning.value != placed.meaning.value }
    add_slots(edit slots, placed)
  }

  Layout { release: @name, slots, reserved: @ranges() }
}

// The steps are worked out from the same elements and defaults that the release was asked to have.
pub proof fn layout_is_as_requested(release: Release) {
  claim if release.layout() returns layout and release.request() returns request {
    layout.has_just(request.settings)
  }
}

// The carries and their claims both ask a layout which settings it has, so this checks its answer.
pub proof fn layout_has_its_settings(release: Release, meaning: Meaning) {
  claim if release.layout() returns layout {
    layout.has_meaning(meaning) == has_meaning(release, meaning)
  }
}

// Whether the only change is that a setting's first `count` elements have their slots.
spec fn adds_slots(
  before: Map<Cell, Slot>,
  after: Map<Cell, Slot>,
  placed: Placed,
  count: Int,
) -> Bool {
  every cell: Cell {
    if cell.meaning == placed.meaning.value and cell.index < count {
      after.get(cell) is some(slot) and is_recorded(cell, slot, placed.pieces)
    } else {
      after.get(cell) == before.get(cell)
    }
  }
}

fn add_slots(edit slots: Map<Cell, Slot>, placed: Placed) {
  claim adds_slots(old slots, slots, placed, defaults_in(placed.pieces).size)

  meaning = placed.meaning.value
  var index = 0
  for at, piece in placed.pieces {
    invariant index == defaults_in(placed.pieces[..at]).size
    invariant adds_slots(old slots, slots, placed, index)

    for position, default in piece.defaults {
      proof default_at(placed.pieces, at, position)
      offset = piece.offset + position * meaning.kind.width
      slots[Cell { meaning, index }] = Slot { offset, default }
      index += 1
    }
  }
}

proof fn default_at(pieces: [Piece], at: Int, position: Int) {
  require 0 <= at < pieces.size, 0 <= position < pieces[at].defaults.size
  claim defaults_in(pieces).get(defaults_in(pieces[..at]).size + position)
    == pieces[at].defaults[position]
}

// A release is supported until any release retires it, and then never again.
pub spec fn is_supported(release: Release, releases: [Release]) -> Bool {
  every other in releases { not other.retires.has(release.name) }
}

pub fn supported(releases: [Release]) -> List<Release> {
  claim result == releases.filter(release => is_supported(release, releases))

  var retired = Set<ReleaseName>()
  for position, release in releases {
    invariant every name: ReleaseName {
      retired.has(name) == any other in releases[..position] { other.retires.has(name) }
    }

    for name in release.retires { retired.add(name) }
  }

  prove every release in releases {
    is_supported(release, releases) == not retired.has(release.name)
  }

  releases.filter(release => not retired.has(release.name))
}

// The earlier releases that the requested one would support.
pub spec fn supported_by(request: Request, earlier: [Release]) -> [Release] {
  earlier.filter(
    release => is_supported(release, earlier) and not request.retires.has(release.name)
  )
}

pub fn still_supported(earlier: [Release], request: Request) -> List<Release> {
  claim result == supported_by(request, earlier)

  proof filter_twice(
    earlier,
    release => is_supported(release, earlier),
    release => not request.retires.has(release.name),
  )
  supported(earlier).filter(release => not request.retires.has(release.name))
}

proof fn filter_twice(releases: [Release], f: fn(Release) -> Bool, g: fn(Release) -> Bool) {
  claim releases.filter(f).filter(g) == releases.filter(release => f(release) and g(release))
}

// The releases that could be running when the one at this position was the newest.
pub fn History.fleet_at(self, position: Size) -> Fleet {
  require position < @releases.size
  claim if succeeds {
    every release in @releases[..position + 1] {
      if is_supported(release, @releases[..position + 1]) { result.has(release.layout()) }
    }
  }

  // It has no others, and they're oldest first.
  claim if succeeds {
    kept =
      @releases[..position + 1].filter(release => is_supported(release, @releases[..position + 1]))
    result.layouts.size == kept.size
      and every at, release in kept { identical(result.layouts[at], release.layout()) }
  }

  // The one that the others upgrade to is the one that was asked for, in its own memory.
  claim if succeeds {
    result.layouts.last() is some(target)
      and target.release == @releases[position].name
      and identical(target, @releases[position].layout())
      and result.memory.size() == @releases[position].memory_size
  }

  // It has every clause up to that release, retired or not, and none from after it.
  claim if succeeds { are_links_in(result.links, @releases[..position + 1]) }

  // It fails only if those releases can't all run in that memory.
  claim if layouts_of(supported(@releases[..position + 1])) returns layouts {
    succeeds == can_coexist(layouts, @releases[position].memory_size)
  }

  proof newest_is_supported(self, position)
  known = @releases[..position + 1]
  Fleet.of(@releases[position].memory_size, layouts_of(supported(known)), links_in(known))
}

pub spec fn has_link(settings: [Placed], link: Link) -> Bool {
  any placed in settings {
    placed.meaning.value == link.setting and placed.source == link.source
  }
}

pub spec fn are_links_in(links: [Link], releases: [Release]) -> Bool {
  every link: Link {
    links.has(link) == any release in releases { has_link(release.settings, link) }
  }
}

fn links_in(releases: [Release]) -> List<Link> {
  proved require every position, release in releases {
    starts_clauses_after(release, releases[..position])
  }

  claim are_links_in(result, releases) and are_in_order(result)

  var links = List<Link>()
  for position, release in releases {
    invariant are_links_in(links, releases[..position]) and are_in_order(links)
    invariant every link in links {
      was_recorded(link.setting, releases[..position])
        and was_recorded(link.source.meaning, releases[..position])
    }

    spec before = links
    for done, placed in release.settings {
      invariant are_in_order(links)
      invariant every link: Link {
        links.has(link) == (before.has(link) or has_link(release.settings[..done], link))
      }

      if placed.source is some(source) {
        links.push(Link { setting: placed.meaning.value, source })
      }
    }
  }

  links
}

pub proof fn newest_is_supported(history: History, position: Int) {
  require 0 <= position < history.releases.size

  spec releases = history.releases[..position + 1]
  claim is_supported(releases[position], releases)
  claim releases.filter(release => is_supported(release, releases)).last() == releases[position]

  prove every at, other in releases { not other.retires.has(releases[position].name) } by {
    prove retires_among(other, history.releases[..at])
  }
}

pub fn layouts_of(releases: [Release]) -> List<Layout> {
  claim result.size == releases.size
  claim every position, release in releases { identical(result[position], release.layout()) }
  claim every position, release in releases { result[position].release == release.name }

  var layouts = List<Layout>()
  for release in releases { layouts.push(release.layout()) }
  layouts
}

pub fn find(releases: [Release], name: Str) -> Size? {
  releases.find_where(release => release.name == name)
}
