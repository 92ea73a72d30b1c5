import ./samples { range }

fn with_heading(lines: Str) -> Text { "release 1\nmemory 8\n{lines}" }

fn mistake_in(text: Str) -> Mistake? {
  _ = parse(text) catch e { return e.mistake }
  none
}

fn defaults_of(line: Str) -> List<Int> { parse(with_heading(line)).request.settings[0].defaults }

test "reads every kind of line" {
  text = "\u{feff}# Spring\r\nrelease 2.0-rc+1\r\n\nmemory 0x40\nretire 1.0 1.1\nretire 1.2\n"
    + "u16 valve_minutes[3] = 10 15 20  # by row\n\tbool memory revision 2=true"
  expect parse(text).request == Request {
    release: "2.0-rc+1",
    memory_size: 64,
    retires: ["1.0", "1.1", "1.2"],
    settings: [
      Setting { meaning: Meaning { name: "valve_minutes", kind: :u16 }, defaults: [10, 15, 20] },
      Setting { meaning: Meaning { name: "memory", kind: :bool, revision: 2 }, defaults: [1] },
    ],
  }
}

test "notes just the lines that give no revision" {
  lines =
    "u8 a = 1\nu8 b revision 1 = 1\nu8 c[2] revision 2 = 1\nu8 revision = 1\nu8 d = 1 # revision 2"
  expect parse(with_heading(lines)).without_revision.keys() == ["a", "revision", "d"]
}

test "one default fills an array, and any other number has to match its count" {
  expect defaults_of("i8 a[3] = -2") == [-2, -2, -2]
  expect mistake_in(with_heading("u8 a[3] = 1 2")) == :wrong_default_count(3, 2)
  expect mistake_in(with_heading("u8 a = 1 2")) == :wrong_default_count(1, 2)
  expect mistake_in(with_heading("u8 a =")) == :wrong_default_count(1, 0)
}

test "a default has to fit its type" {
  (kind, lowest, highest) = each(
    ("u8", 0, 255),
    ("i8", -128, 127),
    ("u16", 0, 65535),
    ("i16", -32768, 32767),
    ("u32", 0, 4294967295),
    ("i32", -2147483648, 2147483647),
  )
  expect defaults_of("{kind} a[2] = {lowest} {highest}") == [lowest, highest]
  for word in ["{lowest - 1}", "{highest + 1}", "true", "1.5", "0x", "99999999999999999999"] {
    expect mistake_in(with_heading("{kind} a = {word}")) is some(:bad_default(_, _))
  }
}

expect defaults_of("bool a[2] = false true") == [0, 1]
expect mistake_in(with_heading("bool a = 1")) == :bad_default("1", :bool)

test "refuses a malformed line" {
  expect mistake_in(with_heading("float a = 1")) == :unknown_word("float")
  expect mistake_in(with_heading(each("u8 a", "u8 = 1", "u8 a [2] = 1"))) == :bad_setting
  expect mistake_in(with_heading("u8 {each("A", "9a", "a-b", "[2]")} = 1")) == :bad_setting_name
  expect mistake_in(with_heading("u8 a{each("[0]", "[2", "[]", "[65537]")} = 1")) == :bad_count
  expect mistake_in(with_heading("u8 a revision {each("0", "x")} = 1")) == :bad_revision
}

test "a line may end with a clause, whose numbers are 1 if they're left off" {
  (ending, clause) = each(
    ("from b", Clause { name: "b", revision: 1, factor: 1 }),
    ("from b revision 2 # times 3", Clause { name: "b", revision: 2, factor: 1 }),
    ("from b times 0x3c", Clause { name: "b", revision: 1, factor: 60 }),
    ("from\tb revision 3 times 4294967295", Clause { name: "b", revision: 3, factor: 4294967295 }),
    ("from from", Clause { name: "from" }),
    ("from times times 2", Clause { name: "times", factor: 2 }),
    ("from revision revision 2", Clause { name: "revision", revision: 2 }),
  )
  listing = parse(with_heading("u8 from[2] = 1 2 {ending}\nu8 c = 3 # from b"))
  expect listing.clauses == Map.of_pairs([("from", clause)])
  expect listing.request.settings.map(setting => setting.defaults) == [[1, 2], [3]]
  expect listing.without_revision.keys() == ["from", "c"]
}

test "refuses a malformed clause" {
  (values, mistake) = each(
    ("1 from", Mistake.bad_clause),
    ("1 from b 2", Mistake.bad_clause),
    ("1 from b times", Mistake.bad_clause),
    ("1 from b revision", Mistake.bad_clause),
    ("1 from b times 2 revision 2", Mistake.bad_clause),
    ("1 from b times 2 times 2", Mistake.bad_clause),
    ("1 from b from c", Mistake.bad_clause),
    ("1 from b[0]", Mistake.bad_setting_name),
    ("1 from b revision 0", Mistake.bad_revision),
    ("1 from b revision 0x2", Mistake.bad_revision),
    ("1 from b times 0", Mistake.bad_factor),
    ("1 from b times -1", Mistake.bad_factor),
    ("1 from b times 1.5", Mistake.bad_factor),
    ("1 from b times 4294967296", Mistake.bad_factor),
    ("1 from b times 99999999999999999999", Mistake.bad_factor),
    ("1 times 2", Mistake.bad_default("times", :u8)),
    ("from b", Mistake.wrong_default_count(1, 0)),
  )
  expect mistake_in(with_heading("u8 a = {values}")) == mistake
}

test "ranges are read in any order, even before the memory's size, and may touch" {
  text = "reserve 0x000c 0x4 # boot counter\nreserve 2 10\n\treserve  0 1\nrelease 1\nmemory 16\nu8 reserve = 1"
  expect parse(text).request.reserved == [range(0, 1), range(2, 10), range(12, 4)]
}

expect parse("release 1\nmemory 65536\nreserve 0 65536").request.reserved == [range(0, 65536)]

test "refuses a malformed range" {
  numbers = each(
    "",
    "1",
    "1 2 3",
    "1 0",
    "1 -1",
    "-1 2",
    "a 1",
    "1 0x",
    "0x-1 1",
    "1.5 1",
    "1, 2",
    "1 = 2",
    "65536 1",
    "0 65537",
    "0x7fffffffffffffff 1",
    "1 0xffffffffffffffff",
    "1 99999999999999999999",
  )
  expect mistake_in(with_heading("reserve {numbers}")) == :bad_range
}

test "refuses a range that runs past the end" {
  expect parse(
    "release 1\nreserve {each("6 3", "8 1", "0 9", "65535 65536")}\nmemory 8"
  ) fails ListError { line_number: some(2), mistake: :range_past_end(8) }
}

test "refuses two ranges just when they share a byte" {
  (a, b) = (range(each(0..4), each(1..4)), range(each(0..4), each(1..4)))
  lines = "reserve {a.offset} {a.size}\nreserve 7 1\nreserve {b.offset} {b.size}"
  if a.offset < b.end() and b.offset < a.end() {
    (line, other) = if a.offset <= b.offset { (5, 3) } else { (3, 5) }
    expect parse(with_heading(lines)) fails ListError {
      line_number: line,
      mistake: :ranges_overlap(other),
    }
  } else {
    expect mistake_in(with_heading(lines)) is none
  }
}

test "refuses a malformed heading" {
  expect mistake_in(each("release", "release a b", "release */", "retire")) == :bad_release_name
  expect mistake_in(each("memory", "memory 0", "memory 65537")) == :bad_memory_size
  expect mistake_in("memory 8") == :missing_line("release")
  expect mistake_in("release 1") == :missing_line("memory")
}

test "nothing may be given twice" {
  expect mistake_in(with_heading("release 2")) == :repeated("release")
  expect mistake_in(with_heading("memory 8")) == :repeated("memory")
  expect parse(with_heading("u8 a = 1\nu16 a revision 2 = 1")) fails ListError {
    line_number: some(4),
    mistake: :repeated("a"),
  }
}

expect mistake_in(with_heading("u16 a[32768] = 1")) is none
expect mistake_in(with_heading("u16 a[32768] = 1\nu8 b = 1")) == :too_large

data Written { kind: Kind, revision: Revision, first: u32, others: List<u32>, is_hex: Bool }

test "a list reads back as the settings that it was written from" (lines: List<Written>) {
  var text = with_heading(""), settings = List<Setting>()
  for position, line in lines {
    kind = line.kind
    defaults = ([line.first] + line.others).map(
      bits => kind.lowest + Int(bits) % (kind.highest - kind.lowest + 1)
    )
    words = defaults.map(value => {
      if kind is :bool { return "{value == 1}" }
      if line.is_hex and value >= 0 { "0x{value.hex(1)}" } else { "{value}" }
    })

    text.add("{kind.name} s{position}[{words.size}] revision {line.revision} = {words.join(" ")}\n")
    settings.push(Setting {
      meaning: Meaning { name: "s{position}", kind, revision: line.revision },
      defaults,
    })
  }

  expect parse(text).request.settings == settings
}

test "a damaged list is read or refused" (position: u8, new_byte: u8) {
  var bytes = copy with_heading("retire 0\nu16 a[2] revision 3 = 0x1 2 # b\nbool c = true").bytes
  bytes[Int(position) % bytes.size] = new_byte
  listing = parse(bytes.utf8_lossy()) catch _ { return }
  for setting in listing.request.settings {
    expect setting.defaults.size > 0
    expect setting.defaults.all(value => setting.meaning.kind.holds(value))
  }
}
