// The record of every release's layout, which is saved as JSON.
import format { Flat }
import json { Json }
import ./fleet { Fleet, Layout, Slot }
import ./memory { Cell, Offset }
import ./settings { Meaning, MemorySize, ReleaseName, Request, Setting }

// Consecutive elements in consecutive bytes. There's a default for each element.
pub data Piece { offset: Offset, defaults: List<Int> }
  where not defaults.is_empty(), "has no defaults"

// A setting's pieces are in the order of its elements.
pub data Placed { meaning: Flat<Meaning>, pieces: List<Piece> }
  where not pieces.is_empty(), "has no pieces",
    pieces.all(piece => piece.defaults.all(value => meaning.value.kind.holds(value))),
    "has a default that doesn't fit its type"

pub data Release {
  name: ReleaseName,
  memory_size: MemorySize,
  retires: List<ReleaseName> = [],
  settings: List<Placed>,
}
  where Set.of(settings.map(placed => placed.meaning.value.name)).size == settings.size,
    "has two settings with one name",
    settings.all(placed => placed.fits(memory_size)), "has a setting past the end of its memory"

// The releases are in the order that they were made.
pub data History { releases: List<Release> }
  where not releases.is_empty(), "has no releases",
    Set.of(releases.map(release => release.name)).size == releases.size,
    "has two releases with one name",
    retires_only_earlier(releases), "has a release that retires one that isn't before it"

pub History is Json { is_saved = true }

fn Placed.fits(self, memory_size: Int) -> Bool {
  @pieces.all(
    piece => piece.offset + piece.defaults.size * @meaning.value.kind.width <= memory_size
  )
}

fn retires_only_earlier(releases: [Release]) -> Bool {
  claim if result {
    every position, release in releases { retires_among(release, releases[..position]) }
  }

  var earlier = Set<ReleaseName>()
  for position, release in releases {
    invariant every name in earlier {
      any other in releases[..position] { other.name == name }
    }

    invariant every at in 0..position { retires_among(releases[at], releases[..at]) }

    if not release.retires.all(name => earlier.has(name)) { return false }
    earlier.add(release.name)
  }

  true
}

pub spec fn retires_among(release: Release, others: [Release]) -> Bool {
  every name in release.retires {
    any other in others { other.name == name }
  }
}

pub fn decode(saved: [u8]) -> History { json.decode_saved<History>(saved) }

pub fn History.encode(self) -> Text { json.pretty(json.encode(self)) + "\n" }

pub fn History.newest(self) -> read Release { @releases[@releases.size - 1] }

// What the release was asked to be, with no offsets.
pub fn Release.request(self) -> Request {
  settings = @settings.map(placed => Setting {
    meaning: placed.meaning.value,
    defaults: placed.pieces.flat_map(piece => piece.defaults),
  })

  Request { release: @name, memory_size: @memory_size, retires: @retires, settings }
}

pub fn Release.layout(self) -> Layout {
  var slots = Map<Cell, Slot>()
  for placed in @settings {
    meaning = placed.meaning.value
    var index = 0
    for piece in placed.pieces {
      for position, default in piece.defaults {
        offset = piece.offset + position * meaning.kind.width
        slots[Cell { meaning, index }] = Slot { offset, default }
        index += 1
      }
    }
  }

  Layout { release: @name, slots }
}

// A release is supported until any release retires it, and then never again.
pub spec fn is_supported(release: Release, releases: [Release]) -> Bool {
  every other in releases { not other.retires.has(release.name) }
}

pub fn supported(releases: [Release]) -> List<Release> {
  claim result == releases.filter(release => is_supported(release, releases))

  var retired = Set<ReleaseName>()
  for position, release in releases {
    invariant every name: ReleaseName {
      retired.has(name) == any other in releases[..position] { other.retires.has(name) }
    }

    for name in release.retires { retired.add(name) }
  }

  prove every release in releases {
    is_supported(release, releases) == not retired.has(release.name)
  }

  releases.filter(release => not retired.has(release.name))
}

// The releases that could be running when the one at this position was the newest.
pub fn History.fleet_at(self, position: Size) -> Fleet {
  require position < @releases.size
  claim if succeeds {
    every release in @releases[..position + 1] {
      if is_supported(release, @releases[..position + 1]) { result.has(release.layout()) }
    }
  }

  Fleet.of(@releases[position].memory_size, layouts_of(supported(@releases[..position + 1])))
}

pub fn layouts_of(releases: [Release]) -> List<Layout> {
  claim result.size == releases.size
  claim every position, release in releases { identical(result[position], release.layout()) }

  var layouts = List<Layout>()
  for release in releases { layouts.push(release.layout()) }
  layouts
}

pub fn find(releases: [Release], name: Str) -> Size? {
  releases.find_where(release => release.name == name)
}
