import ./samples { can_fit }
import ./settings { Kind, Meaning }

fn setting(name: Str, kind: Kind, count: Int = 1) -> Setting {
  Setting { meaning: Meaning { name, kind }, defaults: List.filled(count, 0) }
}

// In the picture, # is a byte that's taken.
fn memory_like(picture: Str) -> Memory {
  var memory = Memory(picture.size)
  for offset, cell in cells_of(setting("taken", :u8, picture.size)) {
    if picture[offset] == '#' { memory.pin(cell, offset) }
  }

  memory
}

// Draws each setting's bytes as the first letter of its name.
fn allocated(picture: Str, settings: [Setting]) -> Text {
  var memory = memory_like(picture), drawn = copy picture.bytes
  allocate(edit memory, settings)
  for setting in settings {
    for cell in cells_of(setting) {
      offset = memory.homes[cell]
      drawn[offset..offset + cell.width()].fill(cell.meaning.name[0])
    }
  }

  drawn.utf8_lossy()
}

test "the widest values are placed first, and equals keep the list's order" {
  settings = [setting("a", :u8), setting("b", :u16, 2), setting("c", :i32), setting("d", :bool)]
  expect allocated("............", settings) == "ccccbbbbad.."
}

test "a setting takes the first of the tightest gaps" {
  expect allocated("....#.#...#...", [setting("a", :u16)]) == "....#.#aa.#..."
}

test "an array is split only if no gap holds it, and only between elements" {
  expect allocated("..#......", [setting("a", :u16, 3)]) == "..#aaaaaa"
  expect allocated("...#.#.....#..", [setting("a", :u16, 3)]) == "...#.#aaaa.#aa"
}

test "a growing array keeps its elements, and gets a new piece" {
  var memory = Memory(8)
  allocate(edit memory, [setting("a", :u8, 2), setting("b", :u8)])
  grown = setting("a", :u8, 4)
  allocate(edit memory, [grown, setting("b", :u8)])
  expect cells_of(grown).map(cell => memory.homes[cell]) == [0, 1, 3, 4]
}

expect allocated("#", []) == "#"
expect allocated("#", [setting("a", :u8)]) fails NoRoom { bytes_needed: 1, bytes_free: 0 }
expect allocated(".#.#.", [setting("a", :u16)]) fails NoRoom { bytes_needed: 2, bytes_free: 3 }

test "in every memory of 9 bytes, the allocator gives up only if a full search does" {
  set_time_limit(120s)
  (bytes, halves, words) = (each(1..=2), each(0..=3), each(0..=2))
  settings = [setting("a", :u8, bytes), setting("b", :u16, halves), setting("c", :u32, words)]
  widths = List.filled(words, 4) + List.filled(halves, 2) + List.filled(bytes, 1)
  for mask in 0..512 {
    picture = mask.to_radix(2, 9).replace("0", ".").replace("1", "#")
    fits = (allocated(picture, settings) != "") catch _ { false }
    expect fits == can_fit(picture, widths)
  }
}
