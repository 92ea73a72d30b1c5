// Reads the list of settings that a developer writes for a release:
//
//   release 2.0
//   memory 64
//   retire 1.0 1.1
//   reserve 0x0010 4
//   u16 valve_minutes[4] = 10 10 15 20  # a comment
//   u8 start_hour revision 2 = 5
//   u16 pump_seconds = 600 from pump_minutes times 60
import ./memory { Offset }
import ./ranges { Range, Ranges, find_overlap }
import ./settings {
  Clause, Factor, Kind, Listing, Meaning, MemorySize, ReleaseName, Request, Revision, Setting,
  SettingName, max_factor, max_memory_size,
}

// The line is none if the mistake is that a line is missing.
pub data ListError { line_number: Int?, mistake: Mistake }

pub type Mistake =
  | missing_line(Text)
  | repeated(Text)
  | unknown_word(Text)
  | bad_release_name
  | bad_memory_size
  | bad_range
  | range_past_end(memory_size: Int)
  | ranges_overlap(other_line: Int)
  | bad_setting
  | bad_setting_name
  | bad_count
  | bad_revision
  | bad_default(Text, Kind)
  | wrong_default_count(count: Int, given: Int)
  | bad_clause
  | bad_factor
  | too_large

pub ListError is Shown {
  fn text(self) -> Text {
    if @line_number is some(number) {
      "line {number}: {@mistake.message()}"
    } else {
      @mistake.message()
    }
  }
}

fn Mistake.message(self) -> Text {
  match self {
    :missing_line(word) => "there's no `{word}` line"
    :repeated(word) => "`{word}` is given twice"
    :unknown_word(word) => {
      kinds = Kind.all.map(kind => kind.name).join(", ")
      "expected release, memory, retire, reserve or a type ({kinds}), but found `{word}`"
    }
    :bad_release_name => "expected a release's name, made of letters, digits and . _ - +"
    :bad_memory_size => "expected the memory's size, from 1 to {max_memory_size} bytes"
    :bad_range => "expected reserve OFFSET COUNT, with an offset below {max_memory_size} and a count from 1 to {max_memory_size}"
    :range_past_end(memory_size) => "the range runs past the end of the memory, which has {memory_size.with_noun("byte", "bytes")}"
    :ranges_overlap(other_line) => "the range overlaps the one on line {other_line}"
    :bad_setting => "expected TYPE NAME[COUNT] revision N = DEFAULT, where the count and the revision are optional"
    :bad_setting_name =>
      "a setting's name is a lower-case letter, and then any of those, digits and _"
    :bad_count => "expected a count from 1 to {max_memory_size} in the brackets"
    :bad_revision => "a revision is a whole number from 1 up"
    :bad_default(word, :bool) => "the default `{word}` isn't true or false"
    :bad_default(word, kind) =>
      "the default `{word}` isn't a whole number from {kind.lowest} to {kind.highest}"
    :wrong_default_count(count, given) => "{given.with_noun("default", "defaults")} for {count.with_noun("value", "values")}: give one for all, or one for each"
    :bad_clause =>
      "expected `from NAME revision N times K`, where the revision and the factor are optional"
    :bad_factor => "a factor is a whole number from 1 to {max_factor}"
    :too_large =>
      "the settings so far need more than {max_memory_size} bytes, which is the largest memory"
  }
}

data RangeLine { range: Range, line_number: Int }

// What the lines so far have said.
type Draft {
  release: ReleaseName? = none,
  memory_size: MemorySize? = none,
  retires: List<ReleaseName> = [],
  ranges: List<RangeLine> = [],
  settings: Map<Text, Setting> = Map(),
  without_revision: Set<SettingName> = Set(),
  clauses: Map<SettingName, Clause> = Map(),
  bytes_needed: Int = 0,
}

pub fn parse(text: Str) -> Listing {
  var draft = Draft {}
  for index, line in text.trim_prefix("\u{feff}").lines() {
    (content, _comment) = line.cut('#')
    line_number = index + 1
    draft.add_line(content, line_number) catch mistake { fail ListError { line_number, mistake } }
  }

  release = draft.release else fail missing_line("release")
  memory_size = draft.memory_size else fail missing_line("memory")
  request = Request {
    release,
    memory_size,
    retires: draft.retires,
    reserved: checked_ranges(draft.ranges, memory_size),
    settings: draft.settings.values(),
  }

  Listing { request, without_revision: draft.without_revision, clauses: draft.clauses }
}

fn missing_line(word: Str) -> ListError {
  ListError { line_number: none, mistake: :missing_line(word) }
}

// This waits until every line is read, since the memory's size may come last.
fn checked_ranges(lines: [RangeLine], memory_size: Int) -> Ranges {
  if lines.first_where(line => line.range.end() > memory_size) is some(line) {
    fail ListError { line_number: line.line_number, mistake: :range_past_end(memory_size) }
  }

  sorted = lines.sorted_by(line => line.range.offset)
  reserved = sorted.map(line => line.range)
  at = find_overlap(reserved) else return reserved
  fail ListError {
    line_number: sorted[at].line_number,
    mistake: :ranges_overlap(sorted[at - 1].line_number),
  }
}

fn Draft.add_line(edit self, line: Str, line_number: Int) {
  words = line.words().list()
  match words.first() else return {
    "release" => {
      if @release is not none { fail Mistake.repeated("release") }
      [_, name] = words else fail Mistake.bad_release_name
      @release = parse_release_name(name)
    }
    "memory" => {
      if @memory_size is not none { fail Mistake.repeated("memory") }
      [_, size] = words else fail Mistake.bad_memory_size
      @memory_size = parse_size(size) else fail Mistake.bad_memory_size
    }
    "retire" => {
      if words.size == 1 { fail Mistake.bad_release_name }
      for name in words[1..] { @retires.push(parse_release_name(name)) }
    }
    "reserve" => {
      range = parse_range(words[1..]) else fail Mistake.bad_range
      @ranges.push(RangeLine { range, line_number })
    }
    else => {
      kind = Kind.from_name(words[0]) else fail Mistake.unknown_word(words[0])
      (setting, has_revision, clause) = parse_setting(line, kind)
      if not has_revision { @without_revision.add(setting.meaning.name) }
      if clause is some(given) { @clauses[setting.meaning.name] = given }
      @add_setting(setting)
    }
  }
}

fn Draft.add_setting(edit self, take setting: Setting) {
  name = copy setting.meaning.name
  if @settings.has(name) { fail Mistake.repeated(name) }

  // Stopping here keeps a short list of huge arrays from filling this machine's memory.
  @bytes_needed += setting.defaults.size * setting.meaning.kind.width
  if @bytes_needed > max_memory_size { fail Mistake.too_large }
  @settings[name] = setting
}

fn parse_release_name(word: Str) -> ReleaseName {
  ReleaseName.of(word) else fail Mistake.bad_release_name
}

fn parse_range(words: [Str]) -> Range? {
  [offset, count] = words else return none
  Range { offset: try Offset.of(try parse_number(offset)), size: try parse_size(count) }
}

// Also returns whether the line gives a revision, and its clause.
fn parse_setting(line: Str, kind: Kind) -> (Setting, Bool, Clause?) {
  (declaration, some(definition)) = line.cut('=') else fail Mistake.bad_setting
  (declarator, revision): (Str, Revision?) = match declaration.words().list() {
    [_, word] => (word, none)
    [_, word, "revision", number] => (word, parse_revision(number))
    else => fail Mistake.bad_setting
  }

  (word, brackets) = declarator.cut('[')
  name = parse_setting_name(word)
  count = if brackets is some(rest) { parse_count(rest) else fail Mistake.bad_count } else { 1 }
  meaning = Meaning { name, kind, revision: revision else 1 }
  words = definition.words().list()
  clause_start = words.find("from")
  defaults = parse_defaults(words[..clause_start else words.size], kind, count)
  clause = clause_start.map(start => parse_clause(words[start + 1..]))
  (Setting { meaning, defaults }, revision is not none, clause)
}

// Reads what follows `from`.
fn parse_clause(words: [Str]) -> Clause {
  (name, revision, factor): (Str, Str, Str) = match words {
    [word] => (word, "1", "1")
    [word, "revision", number] => (word, number, "1")
    [word, "times", times] => (word, "1", times)
    [word, "revision", number, "times", times] => (word, number, times)
    else => fail Mistake.bad_clause
  }

  Clause {
    name: parse_setting_name(name),
    revision: parse_revision(revision),
    factor: parse_factor(factor) else fail Mistake.bad_factor,
  }
}

fn parse_setting_name(word: Str) -> SettingName {
  SettingName.of(word) else fail Mistake.bad_setting_name
}

fn parse_factor(word: Str) -> Factor? { Factor.of(try parse_number(word)) }

fn parse_revision(word: Str) -> Revision {
  number = word.parse_digits(10) else fail Mistake.bad_revision
  Revision.of(number) else fail Mistake.bad_revision
}

// Reads what follows the opening bracket.
fn parse_count(rest: Str) -> Int? { parse_size(try rest.strip_suffix("]")) }

fn parse_size(word: Str) -> MemorySize? { MemorySize.of(try parse_number(word)) }

fn parse_defaults(words: [Str], kind: Kind, count: Int) -> List<Int> {
  given = words.map(word => parse_value(word, kind) else fail Mistake.bad_default(word, kind))
  if given.size == 1 { return List.filled(count, given[0]) }
  if given.size != count { fail Mistake.wrong_default_count(count, given.size) }
  given
}

fn parse_value(word: Str, kind: Kind) -> Int? {
  if kind is :bool { return ["false", "true"].find(word) }
  value = try parse_number(word)
  if kind.holds(value) { value } else { none }
}

fn parse_number(word: Str) -> Int? {
  if word.strip_prefix("0x") is some(digits) { digits.parse_digits(16) } else { word.to_int() }
}
