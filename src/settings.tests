test "a source fits just when its extreme values do" {
  (from, to, largest) = each(
    (Kind.bool, Kind.bool, 1),
    (Kind.bool, Kind.i8, 127),
    (Kind.bool, Kind.u32, 4294967295),
    (Kind.u8, Kind.bool, 0),
    (Kind.u8, Kind.i8, 0),
    (Kind.u8, Kind.u16, 257),
    (Kind.u8, Kind.i16, 128),
    (Kind.i8, Kind.u32, 0),
    (Kind.i8, Kind.i16, 256),
    (Kind.i16, Kind.i32, 65536),
    (Kind.u16, Kind.u8, 0),
    (Kind.u32, Kind.u32, 1),
    (Kind.u32, Kind.i32, 0),
    (Kind.i32, Kind.i32, 1),
  )
  meaning = Meaning { name: "a", kind: from }
  for factor in [1, largest, largest + 1, max_factor].filter_map(number => Factor.of(number)) {
    expect Source { meaning, factor }.fits(to) == (factor <= largest)
  }
}
