// What a developer asks of a release: its settings, and the memory that they have to fit in.
import json { Json }
import ./ranges { Ranges }

// Offsets have 16 bits.
pub const max_memory_size = 65_536

pub type MemorySize = Int where 1 <= it <= max_memory_size
pub type Revision = Int where it >= 1

pub const max_factor = 4_294_967_295

pub type Factor = Int where 1 <= it <= max_factor

// A setting's name is part of identifiers in C, and a release's name goes in strings and comments.
pub type SettingName = Text where is_setting_name(it), "isn't a setting's name"
pub type ReleaseName = Text where is_release_name(it), "isn't a release's name"

fn is_setting_name(text: Str) -> Bool {
  text.get(0) is some('a'..='z') and text.bytes.all(byte => byte is 'a'..='z' | '0'..='9' | '_')
}

fn is_release_name(text: Str) -> Bool {
  not text.is_empty()
    and text.bytes.all(byte => byte.is_letter() or byte.is_digit() or byte is '.' | '_' | '-' | '+')
}

// The type of a value. Its width is in bytes.
pub table Kind | width: Int | lowest: Int  | highest: Int {
  bool         | 1          | 0            | 1
  u8           | 1          | 0            | 0xff
  i8           | 1          | -0x80        | 0x7f
  u16          | 2          | 0            | 0xffff
  i16          | 2          | -0x8000      | 0x7fff
  u32          | 4          | 0            | 0xffff_ffff
  i32          | 4          | -0x8000_0000 | 0x7fff_ffff
}

// Every other proof takes its widths from the table, so this checks them against the types' names.
claim every kind: Kind {
  8 * kind.width == if kind is :bool { 8 } else { bits_in(kind) }
}

spec fn bits_in(kind: Kind) -> Int {
  match kind {
    :bool => 1
    :u8 | :i8 => 8
    :u16 | :i16 => 16
    :u32 | :i32 => 32
  }
}

pub fn Kind.holds(self, value: Int) -> Bool {
  claim result
    == if self is :i8 | :i16 | :i32 {
      -(1 << bits_in(self)) <= 2 * value < (1 << bits_in(self))
    } else {
      0 <= value < (1 << bits_in(self))
    }

  @lowest <= value <= @highest
}

// What a stored value means. Two releases have the same setting if all of this is the same.
pub data Meaning { name: SettingName, kind: Kind, revision: Revision = 1 }

pub Meaning is Json { kind as "type" }

// Names the setting as a list does.
pub fn Meaning.label(self, brackets: Str) -> Text {
  if @revision == 1 { "{@name}{brackets}" } else { "{@name}{brackets} revision {@revision}" }
}

// How a line ends if its value comes from another setting: `from NAME revision N times K`.
pub data Clause { name: SettingName, revision: Revision = 1, factor: Factor = 1 }

// What a clause comes to once it's recorded, when the type of the setting that it names is known.
pub data Source { meaning: Meaning, factor: Factor }

pub Source is Json {
  meaning as "setting"
  factor as "times"
}

pub fn Source.clause(self) -> Clause {
  Clause { name: @meaning.name, revision: @meaning.revision, factor: @factor }
}

// Names the source as a clause does.
pub fn Source.label(self) -> Text { @meaning.label("") + @times() }

pub fn Source.times(self) -> Text {
  if @factor == 1 { "" } else { " times {@factor}" }
}

// Whether every value that the source can have still fits a type once it's multiplied.
pub fn Source.fits(self, kind: Kind) -> Bool {
  claim result == every value in @meaning.kind.lowest..@meaning.kind.highest + 1 {
    kind.lowest <= value * @factor <= kind.highest
  }

  // The largest product is too large for an Int.
  factor = i128(@factor)
  kind.lowest <= @meaning.kind.lowest * factor and @meaning.kind.highest * factor <= kind.highest
}

// An array has a default for each element, and a single value is an array of one.
pub data Setting { meaning: Meaning, defaults: List<Int> }

pub data Request {
  release: ReleaseName,
  memory_size: MemorySize,
  retires: List<ReleaseName> = [],
  reserved: Ranges = [],
  settings: List<Setting> = [],
}
  where Set.of(settings.map(setting => setting.meaning.name)).size == settings.size,
    reserved.all(range => range.end() <= memory_size)

// A list as it was written. A line that gives no revision asks for revision 1, but maybe by
// mistake. One that gives no clause keeps any that its setting is recorded with.
pub data Listing {
  request: Request,
  without_revision: Set<SettingName> = Set(),
  clauses: Map<SettingName, Clause> = Map(),
}
  where request.settings.all(
    setting => setting.meaning.revision == 1 or not without_revision.has(setting.meaning.name)
  )
