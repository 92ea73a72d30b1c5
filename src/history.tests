import ./fleet { Clash }
import ./samples { cell, layout, range }

const sample = `
  {"releases":[
  {"name":"1","memory_size":8,"settings":[
    {"name":"a","type":"u16","pieces":[{"offset":0,"defaults":[1,2]}]},
    {"name":"b","type":"i8","pieces":[{"offset":4,"defaults":[-3]}]}]},
  {"name":"2","memory_size":8,"settings":[
    {"name":"a","type":"u16","pieces":[{"offset":0,"defaults":[1,2]},{"offset":5,"defaults":[4]}]}]},
  {"name":"3","memory_size":8,"retires":["1"],"settings":[
    {"name":"c","type":"bool","revision":2,"pieces":[{"offset":4,"defaults":[1]}]}]}]}
  `

test "a history reads back as it was written" {
  history = decode(sample)
  expect decode(history.encode()) == history
}

test "an array's elements are numbered across its pieces" {
  release = decode(sample).releases[1]
  expect release.layout() == layout("2", [
    (cell("a", :u16), 0, 1),
    (cell("a", :u16, 1), 2, 2),
    (cell("a", :u16, 2), 5, 4),
  ])
  expect release.request().settings[0].defaults == [1, 2, 4]
}

test "each release supports those that hadn't been retired by then" {
  (position, names) = each((0, "1"), (1, "1 2"), (2, "2 3"))
  expect decode(sample).fleet_at(position).layouts.map(it => it.release).join(" ") == names
}

test "a history whose supported releases disagree has no fleet" {
  history = decode(sample.replace(`"retires":["1"],`, ""))
  expect history.fleet_at(2) fails Clash { release: "3", conflict: :overlaps, .. }
}

test "a history that makes no sense is refused" {
  (before, after, message) = each(
    (`[-3]`, `[]`, "has no defaults"),
    (`[-3]`, `[128]`, "doesn't fit its type"),
    (`[{"offset":4,"defaults":[-3]}]`, `[]`, "has no pieces"),
    (`"offset":5`, `"offset":7`, "past the end"),
    (`"offset":5`, `"offset":-1`, "offset"),
    (`"name":"b"`, `"name":"a"`, "two settings"),
    (`"name":"b"`, `"name":"b;"`, "isn't a setting's name"),
    (`"name":"2"`, `"name":"1"`, "two releases"),
    (`["1"]`, `["3"]`, "isn't before it"),
    (`"retires"`, `"retire"`, "isn't known"),
    (`"revision"`, `"version"`, "isn't known"),
    (sample, `{"releases":[]}`, "has no releases"),
  )
  error = "{decode(sample.replace(before, after)).releases.size}" catch e { "{e}" }
  expect error.contains(message)
}

test "a history that's cut short is refused" {
  for size in 0..sample.size { expect decode(sample.bytes[..size]) fails json.Error { .. } }
}

// Release 3 carries `a` into `c`.
fn sample_with_clause() -> Text {
  sample.replace(
    `"type":"bool","revision":2,`,
    `"type":"u32","from":{"setting":{"name":"a","type":"u16"},"times":65537},`,
  )
}

test "a clause reads back, and a history without one is saved as it always was" {
  history = decode(sample_with_clause())
  expect history.releases[2].settings[0].source
    == Source { meaning: Meaning { name: "a", kind: :u16 }, factor: 65537 }
  expect decode(history.encode()) == history
  expect not decode(sample).encode().contains("from")
}

test "a history is refused if it has a clause that would have been" {
  (before, after, message) = each(
    (`65537`, `65538`, "may not fit"),
    (`65537`, `0`, "times"),
    (`"name":"a","type":"u16"}`, `"name":"a","type":"u8"}`, "isn't in the release before"),
    (`"name":"a","type":"u16"}`, `"name":"a","type":"u16","revision":2}`, "isn't in the release"),
    (`"a","type":"u16"},"times":65537`, `"c","type":"u32"},"times":1`, "isn't in the release"),
    (
      `"name":"b","type":"i8","pieces":[{"offset":4,"defaults":[-3]}]`,
      `"name":"c","type":"u32","pieces":[{"offset":4,"defaults":[3]}]`,
      "isn't new",
    ),
  )
  error = "{decode(sample_with_clause().replace(before, after)).releases.size}" catch e { "{e}" }
  expect error.contains(message)
}

test "a history is refused if a clause's source isn't in the release just before it" {
  dropped = sample_with_clause()
    .replace(`{"name":"3",`, `{"name":"x","memory_size":8,"settings":[]},{"name":"3",`)
  error = "{decode(dropped).releases.size}" catch e { "{e}" }
  expect error.contains("isn't in the release before")
}

// Release 3 reserves the two bytes after those that release 2 has.
fn sample_with_ranges() -> Text {
  sample.replace(
    `"memory_size":8,"retires":["1"],`,
    `"memory_size":9,"retires":["1"],"reserved":[{"offset":7,"size":1},{"offset":8,"size":1}],`,
  )
}

test "ranges read back, and a history without any is saved as it always was" {
  history = decode(sample_with_ranges())
  expect history.fleet_at(2).target().reserved == [range(7, 1), range(8, 1)]
  expect history.releases[2].request().reserved == [range(7, 1), range(8, 1)]
  expect decode(history.encode()) == history
  expect not decode(sample).encode().contains("reserved")
}

test "a history with ranges that no list could give is refused" {
  (before, after, message) = each(
    (`7,"size":1`, `7,"size":0`, "size"),
    (`7,"size":1`, `-1,"size":1`, "offset"),
    (`7,"size":1`, `7,"size":2`, "overlap"),
    (`8,"size":1`, `6,"size":1`, "out of order"),
    (`8,"size":1`, `8,"size":2`, "has a range past the end"),
  )
  error = "{decode(sample_with_ranges().replace(before, after)).releases.size}" catch e { "{e}" }
  expect error.contains(message)
}

test "a history with a supported value in a range has no fleet" {
  history = decode(sample_with_ranges().replace(`7,"size":1`, `6,"size":1`))
  expect history.fleet_at(2) fails Clash { release: "2", conflict: :reserved, .. }
}

test "an empty list of ranges that was written by hand is saved again as it was" {
  history = decode(sample.replace(`"retires":["1"],`, `"retires":["1"],"reserved":[],`))
  expect history.releases[2].request().reserved == []
  expect history.encode().contains(`"reserved": []`)
}
