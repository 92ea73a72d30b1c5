// These tests run the real main on a simulated machine.
import server/scenarios {
  CommandResult, check_all_or_nothing, check_concurrent, read_file, run_command, start_command,
  write_file,
}

// The machine starts with these lists recorded in the history h. With no lists, there's no such
// file.
fn with_history(lists: [Text], scene: fn()) {
  scenarios.run(main, autostart: false, files: [], () => {
    for position, lines in lists {
      expect add_list(lines, if position == 0 { "--first" } else { "" }).exit_code == 0
    }

    scene()
  })
}

// Semicolons separate a list's lines.
fn write_list(path: Str, lines: Str) { write_file(path, lines.replace(";", "\n") + "\n") }

fn add_list(lines: Str, options: Str = "") -> CommandResult {
  write_list("list", lines)
  run_command("add h list {options}")
}

fn report_of(lines: Str) -> Text {
  added = add_list(lines)
  expect (added.exit_code, added.stderr) == (0, "")
  added.stdout
}

fn failed(exit_code: Int, message: Str) -> CommandResult {
  CommandResult { exit_code, stderr: "setmap: {message}\n" }
}

fn expect_refusal(lines: Str, message: Str, options: Str = "") {
  before = read_file("h")
  for dry_run in ["", "--dry-run"] {
    expect add_list(lines, "{options} {dry_run}") == failed(1, message)
    expect read_file("h") == before
  }
}

fn check_added_at_once(lines: Str, other_lines: Str) {
  write_list("list", lines)
  write_list("other", other_lines)
  check_concurrent("add h list", "add h other")
}

const one: Text = "release 1; memory 6; u8 a = 1; u16 b = 2"
const two: Text = "release 2; memory 6; u8 a[2] = 7"
const three: Text = "release 3; memory 6; u8 c = 3"

test "add prints what show prints later, however many releases follow" with scenarios {
  with_history([one], () => {
    added = add_list(two)
    expect added.stdout.contains("Upgrade from 1\n  write 0x0003  07  a[1]\n  no longer reads b\n")
    expect run_command("show h") == added
    expect add_list(three).exit_code == 0
    expect run_command("show h --release 2") == added
    expect add_list(two) == added
    expect run_command("show h --release 9") == failed(1, "the history has no release 9")
  })
}

test "a dry run prints the same, and writes nothing" with scenarios {
  with_history([one], () => {
    before = read_file("h")
    preview = add_list(two, "--dry-run")
    expect read_file("h") == before
    expect preview == add_list(two)
    write_list("one", one)
    expect run_command("add new one --first --dry-run").exit_code == 0
    expect read_file("new") is none
  })
}

test "a history is only started on request, and never twice" with scenarios {
  with_history([one], () => {
    write_list("two", two)
    expect run_command("add typo two")
      == failed(2, "typo doesn't exist. To start a new history, pass --first")
    expect read_file("typo") is none
    expect add_list(two, "--first")
      == failed(1, "h already starts with release 1, so leave out --first")
    expect add_list(one, "--first") == run_command("show h")
  })
}

table Refused | lines: Str                         | exit_code: Int      | message: Str {
  renamed     | "release 1; memory 6"              | 1                   | "release 1 is already recorded with a different list, so give this one a new name"
  unknown     | "release 2; memory 6; retire 0"    | 1                   | "can't retire 0, which isn't an earlier release"
  full        | "release 2; memory 6; u32 c = 0"   | 1                   | "no room: the new settings need 4 bytes, and the memory has 3 free"
  narrow      | "release 2; memory 6; retire 1; u8 a = 1; u32 c = 0" | 1 | "no room: the new settings need 4 bytes, and the memory has 5 free, but in gaps that are too narrow"
  shrunk      | "release 2; memory 2"              | 1                   | "the memory is too small: release 1 keeps a[0] past its end"
  retyped     | "release 2; memory 6; i8 a = 1"    | 1                   | "a has the type u8 in release 1, and its value can't be kept as i8. To start again from its default, give it a new revision or a new name"
  in_use      | "release 2; memory 6; reserve 1 2" | 1                   | "can't reserve byte 0x0001, where release 1 keeps b[0]"
  no_count    | "release 2; memory 6; reserve 4"   | 2                   | "list: line 3: expected reserve OFFSET COUNT, with an offset below 65536 and a count from 1 to 65536"
  misspelled  | "release 2; u8 a = 256"            | 2                   | "list: line 2: the default `256` isn't a whole number from 0 to 255"
}

test "a refusal says why, and leaves the history alone" with scenarios {
  with_history([one], () => {
    before = read_file("h")
    for refused in Refused.all {
      expect add_list(refused.lines) == failed(refused.exit_code, refused.message)
      expect read_file("h") == before
    }
  })
}

test "a damaged history is neither used nor replaced" with scenarios {
  with_history([one], () => {
    good = read_file("h") else panic("it was recorded")
    write_file("h", "")
    expect add_list(one, "--first").stderr.starts_with("setmap: h isn't a valid history: ")
    expect read_file("h") == ""

    write_file("h", good.replace(`"offset": 2`, `"offset": 1`))
    write_list("two", two)
    for command in ["show h", "add h two"] {
      expect run_command(command) == failed(
        1,
        "the history contradicts itself: release 1 keeps b[0] in another value's bytes",
      )
    }
  })
}

test "a repeated release leaves the file as git checked it out, even if it's refused"
    with scenarios {
  (offset, exit_code) = each((2, 0), (1, 1))
  with_history([one], () => {
    good = read_file("h") else panic("it was recorded")
    checked_out = good.replace("\n", "\r\n").replace(`"offset": 2`, "\"offset\": {offset}")
    write_file("h", checked_out)
    expect add_list(one).exit_code == exit_code
    expect read_file("h") == checked_out
  })
}

test "a missing file or a wrong option exits with 2" with scenarios {
  with_history([one], () => {
    expect run_command("show x") == failed(2, "\"x\": no such file or folder")
    expect run_command("add h x") == failed(2, "\"x\": no such file or folder")
    expect run_command("add h").exit_code == 2
  })
}

test "output that's lost exits with 3" with scenarios {
  with_history([one], () => {
    process = start_command("show h")
    process.close_output()
    expect process.wait_for_exit(1m) == 3
  })
}

test "two releases added at once don't get the same bytes" with scenarios {
  with_history([one], () => check_added_at_once(two, three))
}

test "whatever fails, the history is the old one or the new one" with scenarios {
  with_history([one], () => {
    write_list("two", two)
    check_all_or_nothing("add h two", reads: ["show h"])
  })
}

// Release 1.0 has valve_time in minutes, and 2.0 in seconds.
const valve_time_revised: List<Text> = [
  "release 1.0; memory 8; u16 valve_time = 10",
  "release 2.0; memory 8; u16 valve_time revision 2 = 600",
]

test "a revision that's left off is refused, on a dry run too" with scenarios {
  with_history(valve_time_revised, () => {
    refusal = failed(
      1,
      "valve_time has revision 2 in release 2.0, but none in this list. Write revision 2 to keep it, or revision 1 to go back",
    )
    before = read_file("h")
    for options in ["", "--dry-run", "--format c"] {
      expect add_list("release 3.0; memory 8; u16 valve_time = 600", options) == refusal
      expect add_list("release 3.0; memory 8; u32 valve_time[4] = 600", options) == refusal
      expect read_file("h") == before
    }

    expect add_list("release 3.0; memory 8; retire 2.0; u8 start_hour = 5").exit_code == 0
    expect add_list("release 4.0; memory 8; u8 start_hour = 5; u16 valve_time = 600", "--dry-run")
      == refusal
  })
}

test "a bad release is undone by writing revision 1, which later lists needn't repeat"
    with scenarios {
  with_history(valve_time_revised, () => {
    expect add_list("release 3.0; memory 8; u16 valve_time revision 1 = 10") == CommandResult {
      stdout: """
        Release 3.0 supports 1.0, 2.0.
        Memory: 8 bytes, 2 used, 2 held for older releases, 4 free.

        Map
          offset  bytes  type  setting
          0x0000      2  u16   valve_time
          0x0002      2  u16   valve_time revision 2 (held, last used by 2.0)
          0x0004      4        (free)

        Upgrade from 1.0
          write 0x0002  58 02  valve_time revision 2 (for a rollback to 2.0)

        Upgrade from 2.0
          write 0x0000  0a 00  valve_time
          no longer reads valve_time revision 2
          if it loses power, a rollback past 2.0 may find valve_time half reset

        Blank controller
          write 0x0000  0a 00  valve_time
          write 0x0002  58 02  valve_time revision 2 (for a rollback to 2.0)

        """,
    }

    expect add_list("release 4.0; memory 8; retire 2.0; u16 valve_time = 10") == CommandResult {
      stdout: """
        Release 4.0 supports 1.0, 3.0.
        Memory: 8 bytes, 2 used, 0 held for older releases, 6 free.

        Map
          offset  bytes  type  setting
          0x0000      2  u16   valve_time
          0x0002      6        (free)

        Upgrade from 1.0
          nothing to write

        Upgrade from 3.0
          nothing to write

        Blank controller
          write 0x0000  0a 00  valve_time

        """,
    }
  })
}

test "a revision that another run is adding counts as soon as it's recorded" with scenarios {
  with_history([one], () => {
    check_added_at_once("release 2; memory 6; u8 a revision 2 = 1", "release 3; memory 6; u8 a = 1")
  })
}

fn header_guard(release: Str) -> Text {
  "#ifndef SETMAP_ALLOW_UNRECORDED\n#error \"release {release} is not recorded in the history\"\n#endif\n"
}

const pump_delay_dropped: List<Text> = [
  "release 1.0; memory 4; u16 pump_delay = 300",
  "release 2.0; memory 4; u8 start_hour = 5",
]

const pump_delay_back: Text = "release 3.0; memory 4; u8 start_hour = 5; u16 pump_delay = 300"

const header_with_pump_delay_back = """
  // Written by setmap for release 3.0. Don't edit it.
  #ifndef SETMAP_H
  #define SETMAP_H

  #include <stdbool.h>
  #include <stddef.h>
  #include <stdint.h>

  #define SETMAP_RELEASE "3.0"
  #define SETMAP_RELEASE_NUMBER 3
  #define SETMAP_MEMORY_SIZE 4

  // Values are little-endian and may be unaligned. An offset is -1 if there's no such element.

  // u8 start_hour
  #define SETMAP_WIDTH_START_HOUR 1
  #define SETMAP_COUNT_START_HOUR 1
  static inline int32_t setmap_offset_start_hour(uint32_t index) \{
    if (index < 1) return (int32_t)(0x0002 + 1 * (index - 0));
    return -1;
  }

  // u16 pump_delay
  #define SETMAP_WIDTH_PUMP_DELAY 2
  #define SETMAP_COUNT_PUMP_DELAY 1
  static inline int32_t setmap_offset_pump_delay(uint32_t index) \{
    if (index < 1) return (int32_t)(0x0000 + 2 * (index - 0));
    return -1;
  }

  typedef void setmap_writer(uint16_t offset, const uint8_t *bytes, size_t size);

  // Prepares a controller that last ran the release with this number. Returns false, and writes
  // nothing, if that isn't this release or an older one that it supports.
  static inline bool setmap_upgrade(uint32_t from, setmap_writer *store) \{
    (void)store;
    switch (from) \{
    case 1:  // 1.0
      \{  // start_hour
        static const uint8_t bytes[] = \{0x05};
        store(0x0002, bytes, sizeof bytes);
      }
      return true;
    case 2:  // 2.0
      \{  // pump_delay
        static const uint8_t bytes[] = \{0x2c, 0x01};
        store(0x0000, bytes, sizeof bytes);
      }
      return true;
    case 3:  // 3.0
      return true;
    default:
      return false;
    }
  }

  // Prepares a blank controller.
  static inline void setmap_initialize(setmap_writer *store) \{
    (void)store;
    \{  // pump_delay
      static const uint8_t bytes[] = \{0x2c, 0x01};
      store(0x0000, bytes, sizeof bytes);
    }
    \{  // start_hour
      static const uint8_t bytes[] = \{0x05};
      store(0x0002, bytes, sizeof bytes);
    }
  }

  #endif

  """

test "a dry run's header is marked until its release is recorded" with scenarios {
  with_history(pump_delay_dropped, () => {
    marked = header_with_pump_delay_back.replace(
      "Don't edit it.\n",
      "Don't edit it.\n{header_guard("3.0")}",
    )
    expect add_list(pump_delay_back, "--dry-run --format c").stdout == marked
    for command in ["add h list", "add h list --dry-run", "show h"] {
      expect run_command("{command} --format c").stdout == header_with_pump_delay_back
    }
  })
}

test "a dry run's header is marked even for a history's first release" with scenarios {
  with_history([], () => {
    expect add_list(one, "--first --dry-run --format c").stdout.starts_with(
      "// Written by setmap for release 1. Don't edit it.\n{header_guard("1")}#ifndef SETMAP_H\n"
    )
  })
}

test "a dry run of an older release prints what show prints, though its setting was revised since"
    with scenarios {
  with_history(valve_time_revised, () => {
    shown = run_command("show h --release 1.0 --format c")
    expect shown.stdout.starts_with(
      "// Written by setmap for release 1.0. Don't edit it.\n#ifndef SETMAP_H\n"
    )
    expect add_list("release 1.0; memory 8; u16 valve_time = 10", "--dry-run --format c") == shown
  })
}

fn warning(release: Str, name: Str) -> Text {
  "setmap: warning: upgrade from {release}: if it loses power, a rollback past {release} may find {name} half reset\n"
}

test "only add warns on standard error, and only with a header" with scenarios {
  with_history(pump_delay_dropped, () => {
    // Both kinds of run are tried before the release is recorded, and again after.
    for options in ["--dry-run", "", "--dry-run", ""] {
      added = add_list(pump_delay_back, "--format c {options}")
      expect (added.exit_code, added.stderr) == (0, warning("2.0", "pump_delay"))
    }

    for command in ["show h --format c", "show h", "add h list", "add h list --dry-run"] {
      quiet = run_command(command)
      expect (quiet.exit_code, quiet.stderr) == (0, "")
    }
  })
}

test "the warnings are those of the release's report, whole and in order" with scenarios {
  long = "flow".repeat(300)
  lists: List<Text> = [
    "release 1; memory 13; u16 minutes[2] = 10; u8 hour = 5; i32 {long} revision 2 = 0",
    "release 2; memory 13; u16 minutes[3] = 10",
    "release 3; memory 13; u16 minutes = 10",
    "release 4; memory 13; u16 minutes[4] = 10; u8 hour = 5; i32 {long} revision 2 = 0",
  ]
  with_history([], () => {
    expect add_list(lists[0], "--first --format c").stderr == ""
    for list in lists[1..3] { expect add_list(list, "--format c").stderr == "" }
    expect add_list(lists[3], "--format c").stderr
      == warning("2", "{long} revision 2")
        + warning("3", "minutes[1-2]")
        + warning("3", "{long} revision 2")
    expect add_list(lists[2], "--format c").stderr == ""
  })
}

// As it was saved before there were clauses.
const history_in_minutes = `
  {"releases":[{"name":"1.0","memory_size":48,"retires":[],"settings":[
    {"name":"valve_minutes","type":"u8","revision":1,"pieces":[{"offset":0,"defaults":[10,10]}]},
    {"name":"frost","type":"i8","revision":1,"pieces":[{"offset":2,"defaults":[-2]}]}]}]}
  `

test "values are carried from minutes to seconds to milliseconds" with scenarios {
  with_history([], () => {
    write_file("h", history_in_minutes)
    expect report_of(
      "release 2.0; memory 48; u16 valve_seconds[3] = 600 from valve_minutes times 60; i16 frost revision 2 = -20 from frost times 10"
    ) == """
      Release 2.0 supports 1.0.
      Memory: 48 bytes, 8 used, 3 held for older releases, 37 free.

      Map
        offset  bytes  type  setting
        0x0000      2  u8    valve_minutes[0-1] (held, last used by 1.0)
        0x0002      1  i8    frost (held, last used by 1.0)
        0x0003      6  u16   valve_seconds[0-2]
        0x0009      2  i16   frost revision 2
        0x000b     37        (free)

      Upgrade from 1.0
        write 0x0007  58 02  valve_seconds[2]
        carry 0x0003 from 0x0000  valve_seconds[0-1] = valve_minutes[0-1] times 60
        carry 0x0009 from 0x0002  frost revision 2 = frost times 10
        no longer reads valve_minutes[0-1]
        no longer reads frost

      Blank controller
        write 0x0000  0a 0a              valve_minutes[0-1] (for a rollback to 1.0)
        write 0x0002  fe                 frost (for a rollback to 1.0)
        write 0x0003  58 02 58 02 58 02  valve_seconds[0-2]
        write 0x0009  ec ff              frost revision 2

      """

    expect add_list(
      "release 3.0; memory 48; u16 valve_seconds[3] = 600; i32 frost revision 3 = -200 from frost times 10"
    )
      == failed(
        1,
        "frost revision 3 can't come from frost revision 1, which isn't in the newest recorded release",
      )

    expect report_of(
      "release 3.0; memory 48; u32 valve_ms[3] = 600000 from valve_seconds times 1000; i16 frost revision 2 = -20 from frost times 10"
    ) == """
      Release 3.0 supports 1.0, 2.0.
      Memory: 48 bytes, 14 used, 9 held for older releases, 25 free.

      Map
        offset  bytes  type  setting
        0x0000      2  u8    valve_minutes[0-1] (held, last used by 1.0)
        0x0002      1  i8    frost (held, last used by 1.0)
        0x0003      6  u16   valve_seconds[0-2] (held, last used by 2.0)
        0x0009      2  i16   frost revision 2
        0x000b     12  u32   valve_ms[0-2]
        0x0017     25        (free)

      Upgrade from 1.0
        write 0x0007  58 02        valve_seconds[2] (for a rollback to 2.0)
        write 0x0013  c0 27 09 00  valve_ms[2]
        carry 0x0003 from 0x0000  valve_seconds[0-1] = valve_minutes[0-1] times 60 (for a rollback to 2.0)
        carry 0x0009 from 0x0002  frost revision 2 = frost times 10
        carry 0x000b from 0x0000  valve_ms[0-1] = valve_minutes[0-1] times 60000
        no longer reads valve_minutes[0-1]
        no longer reads frost

      Upgrade from 2.0
        carry 0x000b from 0x0003  valve_ms[0-2] = valve_seconds[0-2] times 1000
        no longer reads valve_seconds[0-2]

      Blank controller
        write 0x0000  0a 0a                                valve_minutes[0-1] (for a rollback to 1.0)
        write 0x0002  fe                                   frost (for a rollback to 1.0)
        write 0x0003  58 02 58 02 58 02                    valve_seconds[0-2] (for a rollback to 2.0)
        write 0x0009  ec ff                                frost revision 2
        write 0x000b  c0 27 09 00 c0 27 09 00 c0 27 09 00  valve_ms[0-2]

      """

    expect add_list(
      "release 4.0; memory 48; u32 valve_ms[3] = 600000 from valve_seconds times 100; i16 frost revision 2 = -20"
    )
      == failed(
        1,
        "valve_ms is already recorded as coming from valve_seconds times 1000. Repeat that clause, or leave it off",
      )

    expect report_of(
      "release 4.0; memory 48; retire 2.0; u32 valve_ms[4] = 600000; i16 frost revision 2 = -20"
    ) == """
      Release 4.0 supports 1.0, 3.0.
      Memory: 48 bytes, 18 used, 3 held for older releases, 27 free.

      Map
        offset  bytes  type  setting
        0x0000      2  u8    valve_minutes[0-1] (held, last used by 1.0)
        0x0002      1  i8    frost (held, last used by 1.0)
        0x0003      4  u32   valve_ms[3]
        0x0007      2        (free)
        0x0009      2  i16   frost revision 2
        0x000b     12  u32   valve_ms[0-2]
        0x0017     25        (free)

      Upgrade from 1.0
        write 0x0003  c0 27 09 00  valve_ms[3]
        write 0x0013  c0 27 09 00  valve_ms[2]
        carry 0x0009 from 0x0002  frost revision 2 = frost times 10
        carry 0x000b from 0x0000  valve_ms[0-1] = valve_minutes[0-1] times 60000
        no longer reads valve_minutes[0-1]
        no longer reads frost

      Upgrade from 3.0
        write 0x0003  c0 27 09 00  valve_ms[3]

      Blank controller
        write 0x0000  0a 0a                                valve_minutes[0-1] (for a rollback to 1.0)
        write 0x0002  fe                                   frost (for a rollback to 1.0)
        write 0x0003  c0 27 09 00                          valve_ms[3]
        write 0x0009  ec ff                                frost revision 2
        write 0x000b  c0 27 09 00 c0 27 09 00 c0 27 09 00  valve_ms[0-2]

      """
  })
}

test "a source that's kept is carried from each of its pieces, by a factor that fits"
    with scenarios {
  lists: List<Text> = [
    "release 1.0; memory 20; u8 flow[2] = 5; bool rain = true",
    "release 1.1; memory 20; u8 flow[3] = 5; bool rain = true",
  ]
  with_history(lists, () => {
    before = read_file("h")
    expect add_list(
      "release 2.0; memory 20; u8 flow[3] = 5; u16 drip_flow[3] = 1 from flow times 258; u8 rain_mode = 2 from rain"
    )
      == failed(
        1,
        "drip_flow can't come from flow times 258, since not every u8 would then fit the type u16",
      )
    expect add_list(
      "release 2.0; memory 20; u8 flow[3] = 5; u16 drip_flow[3] = 1 from flow times 0; u8 rain_mode = 2 from rain"
    ) == failed(2, "list: line 4: a factor is a whole number from 1 to 4294967295")
    expect read_file("h") == before
    expect report_of(
      "release 2.0; memory 20; u8 flow[3] = 5; u16 drip_flow[3] = 1 from flow times 257; u8 rain_mode = 2 from rain"
    ) == """
      Release 2.0 supports 1.0, 1.1.
      Memory: 20 bytes, 10 used, 1 held for older releases, 9 free.

      Map
        offset  bytes  type  setting
        0x0000      2  u8    flow[0-1]
        0x0002      1  bool  rain (held, last used by 1.1)
        0x0003      1  u8    flow[2]
        0x0004      6  u16   drip_flow[0-2]
        0x000a      1  u8    rain_mode
        0x000b      9        (free)

      Upgrade from 1.0
        write 0x0003  05     flow[2]
        write 0x0008  01 00  drip_flow[2]
        carry 0x0004 from 0x0000  drip_flow[0-1] = flow[0-1] times 257
        carry 0x000a from 0x0002  rain_mode = rain
        no longer reads rain

      Upgrade from 1.1
        carry 0x0004 from 0x0000  drip_flow[0-1] = flow[0-1] times 257
        carry 0x0008 from 0x0003  drip_flow[2] = flow[2] times 257
        carry 0x000a from 0x0002  rain_mode = rain
        no longer reads rain

      Blank controller
        write 0x0000  05 05              flow[0-1]
        write 0x0002  01                 rain (for a rollback to 1.1)
        write 0x0003  05                 flow[2]
        write 0x0004  01 00 01 00 01 00  drip_flow[0-2]
        write 0x000a  02                 rain_mode

      """
  })
}

test "two runs at once can't give one setting two clauses" with scenarios {
  with_history([one], () => {
    check_added_at_once(
      "release 2; memory 6; u8 a = 1; u16 c = 0 from a times 2",
      "release 3; memory 6; u8 a = 1; u16 c = 0 from a times 3",
    )
  })
}

test "settings go around a boot counter, whose bytes are recycled in the end" with scenarios {
  with_history([], () => {
    first = add_list(
      "release 1.0; memory 24; reserve 0x0010 4; reserve 0 2; u8 last_release = 0; u16 valve_minutes[4] = 10; u8 start_hour = 5",
      "--first",
    )
    expect first.stdout == """
      Release 1.0 supports no older release.
      Memory: 24 bytes, 10 used, 6 reserved, 0 held for older releases, 8 free.

      Map
        offset  bytes  type  setting
        0x0000      2        (reserved)
        0x0002      8  u16   valve_minutes[0-3]
        0x000a      6        (free)
        0x0010      4        (reserved)
        0x0014      1  u8    last_release
        0x0015      1  u8    start_hour
        0x0016      2        (free)

      Blank controller
        write 0x0002  0a 00 0a 00 0a 00 0a 00  valve_minutes[0-3]
        write 0x0014  00                       last_release
        write 0x0015  05                       start_hour

      """

    settings =
      "u8 last_release = 0; u16 valve_minutes[6] = 10; u8 start_hour = 5; bool rain_sensor = true"
    common = "memory 24; reserve 0 2; {settings}"
    expect report_of("release 2.0; {common}; reserve 16 4; reserve 0x000c 1") == """
      Release 2.0 supports 1.0.
      Memory: 24 bytes, 15 used, 7 reserved, 0 held for older releases, 2 free.

      Map
        offset  bytes  type  setting
        0x0000      2        (reserved)
        0x0002      8  u16   valve_minutes[0-3]
        0x000a      2  u16   valve_minutes[5]
        0x000c      1        (reserved)
        0x000d      2  u16   valve_minutes[4]
        0x000f      1  bool  rain_sensor
        0x0010      4        (reserved)
        0x0014      1  u8    last_release
        0x0015      1  u8    start_hour
        0x0016      2        (free)

      Upgrade from 1.0
        write 0x000a  0a 00  valve_minutes[5]
        write 0x000d  0a 00  valve_minutes[4]
        write 0x000f  01     rain_sensor

      Blank controller
        write 0x0002  0a 00 0a 00 0a 00 0a 00  valve_minutes[0-3]
        write 0x000a  0a 00                    valve_minutes[5]
        write 0x000d  0a 00                    valve_minutes[4]
        write 0x000f  01                       rain_sensor
        write 0x0014  00                       last_release
        write 0x0015  05                       start_hour

      """

    expect add_list("release 2.0; {common}; reserve 16 4") == failed(
      1,
      "release 2.0 is already recorded with a different list, so give this one a new name",
    )
    expect add_list("release 3.0; {common}; reserve 16 4; reserve 12 1; reserve 9 1")
      == failed(1, "can't reserve byte 0x0009, where release 2.0 keeps valve_minutes[3]")
    expect add_list("release 3.0; {common}; retire 1.0; u32 litres = 0")
      == failed(1, "no room: the new settings need 4 bytes, and the memory has 2 free")
    expect report_of("release 3.0; {common}; retire 1.0; retire 2.0; u32 litres = 0") == """
      Release 3.0 supports no older release.
      Memory: 24 bytes, 19 used, 2 reserved, 0 held for older releases, 3 free.

      Map
        offset  bytes  type  setting
        0x0000      2        (reserved)
        0x0002      8  u16   valve_minutes[0-3]
        0x000a      2  u16   valve_minutes[5]
        0x000c      1        (free)
        0x000d      2  u16   valve_minutes[4]
        0x000f      1  bool  rain_sensor
        0x0010      4  u32   litres
        0x0014      1  u8    last_release
        0x0015      1  u8    start_hour
        0x0016      2        (free)

      Blank controller
        write 0x0002  0a 00 0a 00 0a 00 0a 00  valve_minutes[0-3]
        write 0x000a  0a 00                    valve_minutes[5]
        write 0x000d  0a 00                    valve_minutes[4]
        write 0x000f  01                       rain_sensor
        write 0x0010  00 00 00 00              litres
        write 0x0014  00                       last_release
        write 0x0015  05                       start_hour

      """

    expect run_command("show h --release 1.0") == first
  })
}

test "a first release's ranges may leave no room, or make a bad list" with scenarios {
  with_history([], () => {
    heading = "release 1.0; memory 8"
    expect add_list("{heading}; reserve 3 2; u32 litres = 0", "--first") == failed(
      1,
      "no room: the new settings need 4 bytes, and the memory has 6 free, but in gaps that are too narrow",
    )
    expect add_list("{heading}; reserve 6 3; u8 start_hour = 5", "--first")
      == failed(2, "list: line 3: the range runs past the end of the memory, which has 8 bytes")
    expect add_list("{heading}; reserve 0 3; reserve 2 2; u8 start_hour = 5", "--first")
      == failed(2, "list: line 4: the range overlaps the one on line 3")
    expect read_file("h") is none
  })
}

test "a range adds nothing to the header, and changes no recorded release's output" with scenarios {
  with_history(pump_delay_dropped, () => {
    commands = ["show h --release 2.0", "show h --release 2.0 --format c"]
    before = commands.map(command => run_command(command))
    expect add_list("{pump_delay_back}; reserve 3 1", "--format c").stdout
      == header_with_pump_delay_back
    expect commands.map(command => run_command(command)) == before
  })
}

test "two runs at once can't give a byte to both a range and a setting" with scenarios {
  with_history([one], () => {
    check_added_at_once("release 2; memory 6; reserve 3 1", three)
  })
}

const in_minutes: Text = "release 1; memory 16; u8 last_release = 0; u8 minutes = 10"

test "last_release can't be dropped, or get a new type or revision, whatever the list retires"
    with scenarios {
  retire = each("", "retire 1")
  with_history([in_minutes], () => {
    expect_refusal(
      "release 2; memory 16; {retire}; u8 minutes = 10",
      "last_release can't be dropped, since the firmware reads it to tell which release ran last",
    )
    for line in ["u8 last_release revision 2 = 0", "u16 last_release = 0"] {
      expect_refusal(
        "release 2; memory 16; {retire}; {line}; u8 minutes = 10",
        "last_release can't get a new type or revision, since controllers that upgrade could be reset. Keep the ones that it's recorded with",
      )
    }
  })
}

test "only a history's first release may introduce last_release" with scenarios {
  retire = each("", "retire 1")
  with_history(["release 1; memory 16; u8 minutes = 10"], () => {
    expect_refusal(
      "release 2; memory 16; {retire}; u8 last_release = 0; u8 minutes = 10",
      "last_release can only be introduced by a history's first release, since controllers that ran an earlier one would be reset",
    )
    expect add_list("release 2; memory 16; {retire}; u8 minutes = 10").exit_code == 0
  })
}

test "last_release has to have the default 0, in the first release and in later ones"
    with scenarios {
  line = each("u8 last_release = 1", "u8 last_release = 255", "u8 last_release[2] = 0 1")
  message =
    "last_release has to have the default 0, or a reset that loses power could look finished"
  with_history([], () => {
    expect_refusal("release 1; memory 16; {line}; u8 minutes = 10", message, "--first")
    expect add_list(in_minutes, "--first").exit_code == 0
    expect_refusal("release 2; memory 16; {line}; u8 minutes = 10", message)
  })
}

// As it could be saved before these refusals. Release 2 adds last_release late and with the default
// 1, and its clause can't carry anything.
const history_with_misuses = `
  {"releases":[{"name":"1","memory_size":16,"retires":[],"settings":[
    {"name":"minutes","type":"u8","revision":1,"pieces":[{"offset":0,"defaults":[10]}]}]},
  {"name":"2","memory_size":16,"retires":["1"],"settings":[
    {"name":"last_release","type":"u8","revision":1,"pieces":[{"offset":2,"defaults":[1]}]},
    {"name":"seconds","type":"u16","revision":1,
      "from":{"setting":{"name":"minutes","type":"u8","revision":1},"times":60},
      "pieces":[{"offset":0,"defaults":[600]}]}]}]}
  `

test "a history with releases that would now be refused can be repeated and added to"
    with scenarios {
  seconds = "u16 seconds = 600 from minutes times 60"
  with_history([], () => {
    write_file("h", history_with_misuses)
    expect add_list(
      "release 3; memory 16; u8 last_release = 0; {seconds}; u8 start_hour = 5"
    ).stdout == """
      Release 3 supports 2.
      Memory: 16 bytes, 4 used, 0 held for older releases, 12 free.

      Map
        offset  bytes  type  setting
        0x0000      2  u16   seconds
        0x0002      1  u8    last_release
        0x0003      1  u8    start_hour
        0x0004     12        (free)

      Upgrade from 2
        write 0x0003  05  start_hour

      Blank controller
        write 0x0000  58 02  seconds
        write 0x0002  00     last_release
        write 0x0003  05     start_hour

      """

    expect add_list("release 1; memory 16; u8 minutes = 10") == run_command("show h --release 1")
    again = add_list("release 2; memory 16; retire 1; u8 last_release = 1; {seconds}")
    expect again.stdout.contains("  write 0x0002  01     last_release\n")
    expect again == run_command("show h --release 2")
  })
}

const in_seconds: Text =
  "release 2; memory 16; u8 last_release = 0; u16 seconds = 600 from minutes times 60"

test "a clause is refused if the list retires every release that it could carry from"
    with scenarios {
  with_history([in_minutes], () => {
    expect_refusal(
      "{in_seconds}; retire 1",
      "seconds can't come from minutes, since no release that this list supports has that setting or a source of it. The retirement has to wait, or the clause go",
    )
    expect add_list(in_seconds).stdout.contains("  seconds = minutes times 60\n")
  })
}

test "a carried setting that's widened needs a clause of its own" with scenarios {
  with_history([in_minutes, in_seconds], () => {
    lines = "release 3; memory 16; retire 2; u8 last_release = 0; u32 seconds = 600"
    expect_refusal(
      lines,
      "seconds is recorded with a clause, but never with the type u32. It needs its own clause, as in `from seconds`, or a new revision",
    )
    expect add_list("{lines} from seconds").stdout == """
      Release 3 supports 1.
      Memory: 16 bytes, 5 used, 1 held for older releases, 10 free.

      Map
        offset  bytes  type  setting
        0x0000      1  u8    last_release
        0x0001      1  u8    minutes (held, last used by 1)
        0x0002      4  u32   seconds
        0x0006     10        (free)

      Upgrade from 1
        carry 0x0002 from 0x0001  seconds = minutes times 60
        no longer reads minutes

      Blank controller
        write 0x0000  00           last_release
        write 0x0001  0a           minutes (for a rollback to 1)
        write 0x0002  58 02 00 00  seconds

      """
  })
}

// Release 1.1 shortens an array and carries frost into chill, and 2.0 retires both older releases.
const chill_carried: List<Text> = [
  "release 1.0; memory 16; u8 last_release = 0; u8 minutes[3] = 10 15 20; i8 frost = -2",
  "release 1.1; memory 16; u8 last_release = 0; u8 minutes[2] = 10 15; i16 chill = -20 from frost times 10",
  "release 2.0; memory 16; retire 1.0 1.1; {with_chill}",
]

const with_chill: Text = "u8 last_release = 0; u8 minutes[2] = 10 15; i16 chill = -20"

test "a retired release is shown with the releases that it supported, and the newest with none"
    with scenarios {
  with_history(chill_carried, () => {
    expect run_command("show h --release 1.1").stdout == """
      Release 1.1 supports 1.0.
      Memory: 16 bytes, 5 used, 2 held for older releases, 9 free.

      Map
        offset  bytes  type  setting
        0x0000      1  u8    last_release
        0x0001      2  u8    minutes[0-1]
        0x0003      1  u8    minutes[2] (held, last used by 1.0)
        0x0004      1  i8    frost (held, last used by 1.0)
        0x0005      2  i16   chill
        0x0007      9        (free)

      Upgrade from 1.0
        carry 0x0005 from 0x0004  chill = frost times 10
        no longer reads minutes[2]
        no longer reads frost

      Blank controller
        write 0x0000  00     last_release
        write 0x0001  0a 0f  minutes[0-1]
        write 0x0003  14     minutes[2] (for a rollback to 1.0)
        write 0x0004  fe     frost (for a rollback to 1.0)
        write 0x0005  ec ff  chill

      """

    expect run_command("show h").stdout == """
      Release 2.0 supports no older release.
      Memory: 16 bytes, 5 used, 0 held for older releases, 11 free.

      Map
        offset  bytes  type  setting
        0x0000      1  u8    last_release
        0x0001      2  u8    minutes[0-1]
        0x0003      2        (free)
        0x0005      2  i16   chill
        0x0007      9        (free)

      Blank controller
        write 0x0000  00     last_release
        write 0x0001  0a 0f  minutes[0-1]
        write 0x0005  ec ff  chill

      """
  })
}

const header_with_chill: Str = embed "golden/chill.h"

test "a retired release's header still carries a signed value" with scenarios {
  with_history(chill_carried, () => {
    expect run_command("show h --release 1.1 --format c")
      == CommandResult { stdout: header_with_chill }
  })
}

test "the same retirements in another order make a different list" with scenarios {
  with_history(chill_carried, () => {
    expect_refusal(
      "release 2.0; memory 16; retire 1.1 1.0; {with_chill}",
      "release 2.0 is already recorded with a different list, so give this one a new name",
    )
  })
}

test "the memory can't shrink past a value, even if it could hold them all" with scenarios {
  with_history(chill_carried, () => {
    expect_refusal(
      "release 3.0; memory 6; {with_chill}",
      "the memory is too small: release 2.0 keeps chill[0] past its end",
    )
  })
}

test "the memory can shrink into an older release's range, and what's left of it is held"
    with scenarios {
  settings = "u8 last_release = 0; u8 start_hour = 5"
  with_history(["release 1; memory 12; reserve 6 6; {settings}"], () => {
    expect report_of("release 2; memory 8; {settings}; u16 flow = 900") == """
      Release 2 supports 1.
      Memory: 8 bytes, 4 used, 2 held for older releases, 2 free.

      Map
        offset  bytes  type  setting
        0x0000      1  u8    last_release
        0x0001      1  u8    start_hour
        0x0002      2  u16   flow
        0x0004      2        (free)
        0x0006      2        (held, last reserved by 1)

      Upgrade from 1
        write 0x0002  84 03  flow

      Blank controller
        write 0x0000  00     last_release
        write 0x0001  05     start_hour
        write 0x0002  84 03  flow

      """
  })
}

test "going back to a type that had no clause needs none, and nothing is carried into it"
    with scenarios {
  lists: List<Text> = [
    "release 1; memory 16; u8 last_release = 0; u8 minutes = 10; u8 seconds = 30",
    "release 2; memory 16; u8 last_release = 0; u8 minutes = 10",
    "release 3; memory 16; retire 1; u8 last_release = 0; u16 seconds = 600 from minutes times 60",
  ]
  with_history(lists, () => {
    expect report_of("release 4; memory 16; retire 3; u8 last_release = 0; u8 seconds = 30") == """
      Release 4 supports 2.
      Memory: 16 bytes, 2 used, 1 held for older releases, 13 free.

      Map
        offset  bytes  type  setting
        0x0000      1  u8    last_release
        0x0001      1  u8    minutes (held, last used by 2)
        0x0002      1  u8    seconds
        0x0003     13        (free)

      Upgrade from 2
        write 0x0002  1e  seconds
        no longer reads minutes

      Blank controller
        write 0x0000  00  last_release
        write 0x0001  0a  minutes (for a rollback to 2)
        write 0x0002  1e  seconds

      """
  })
}
