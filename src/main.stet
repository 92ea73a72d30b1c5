// setmap gives a controller's saved settings offsets that last from one release to the next.
//
// The history is the only file that it writes. What it prints is worked out from the history alone.
import cli
import io
import system
import ./c_header
import ./fleet { Clash, Fleet }
import ./history { History, Release }
import ./list_file
import ./planner
import ./refusals { Refusal }
import ./report
import ./settings { Listing, Request }

// Only `add` can change a file, so no other command can bypass the checks in `planner.record`.
claim never uses files except [files.read, add]

// Assigns a controller's saved settings to offsets that last across firmware releases.
data Options { command: Command }

type Command =
  | add(history: cli.File, list: cli.File, Add)  // lay out a new release, record it and print it
  | show(history: cli.File, Show)                // print a recorded release

data Add {
  first: Bool,             // start a new history
  dry_run: Bool,           // print the release, but don't record it
  format: Format = :text,  // a report to read, or a header for the firmware
}

data Show {
  release: Text?,          // which one, if not the newest
  format: Format = :text,  // a report to read, or a header for the firmware
}

type Format = text | c

Options is cli.Cli { command as "COMMAND" }
Add is cli.Cli { format as "--format" }
Show is cli.Cli { release as "--release NAME", format as "--format" }

// Why a run ended early, with the message for the user.
type Failure = refused(Text) | bad_input(Text) | output_lost(Text)

fn main() -> u8 {
  options = cli.read<Options>("setmap") catch e { return cli.report(e) }
  run(options.command) catch e {
    return match e {
      Refusal(refusal) => report_error(1, "{refusal}")
      Clash(clash) => report_error(1, "{clash}")
      Failure(:refused(message)) => report_error(1, message)
      Failure(:bad_input(message)) => report_error(2, message)
      io.Error(error) => report_error(2, "{error}")
      Failure(:output_lost(message)) => report_error(3, message)
    }
  }

  0
}

fn report_error(exit_code: u8, message: Str) -> u8 {
  io.report(exit_code, "setmap: {system.unquoted_line(message)}")
}

fn run(command: Command) {
  claim if command is not :add(_, _, Add { dry_run: false, .. }) { io.update never called }

  // `add` prints the list's release, and `show` the one that was named, or else the newest.
  claim before print_release(printed, name, _, is_recorded) {
    match command {
      :add(_, _, options) => last read_list returned listing
        and last add(_, asked, given) returned added
        and asked == listing
        and given == options
        and printed == added.history
        and is_recorded == added.is_recorded
        and name == listing.request.release
      :show(_, options) => last decode_history returned recorded
        and printed == recorded
        and is_recorded
        and name == (options.release else recorded.releases[recorded.releases.size - 1].name)
    }
  }

  // The warnings follow each header that `add` prints, and nothing else, and are for the same
  // release.
  claim if succeeds {
    (print_warnings called) == (command is :add(_, _, Add { format: :c, .. }))
  }

  claim before print_warnings(warned) {
    last print_release returned shown and identical(shown, warned)
  }

  match command {
    :add(file, list, options) => {
      listing = read_list(list.path())
      added = add(file.path(), listing, options)
      shown =
        print_release(added.history, listing.request.release, options.format, added.is_recorded)
      if options.format is :c { print_warnings(shown) }
    }
    :show(file, options) => {
      recorded = decode_history(file.path(), io.read(file.path()))
      name = options.release else recorded.newest().name
      _ = print_release(recorded, name, options.format, is_recorded: true)
    }
  }
}

fn read_list(path: Path) -> Listing {
  text = io.read_text(path)
  list_file.parse(text) catch e { fail Failure.bad_input("{path}: {e}") }
}

fn decode_history(path: Path, saved: [u8]) -> History {
  claim if succeeds { are_releases_in(saved, result.releases) }

  history.decode(saved) catch e { fail Failure.bad_input("{path} isn't a valid history: {e}") }
}

// Whether these are all of a file's releases. A missing file has none.
spec fn are_releases_in(saved: [u8]?, releases: [Release]) -> Bool {
  bytes = saved else return releases.is_empty()
  history.decode(bytes) returns recorded and recorded.releases == releases
}

// A history with a list's release in it, and whether the file has that release too.
data Added { history: History, is_recorded: Bool }

fn add(path: Path, listing: Listing, options: Add) -> Added {
  claim if options.dry_run { io.update never called }
  claim if succeeds {
    planner.record returned result.history and (options.dry_run or io.update returned _)
  }

  // After a dry run, the release counts as recorded only if the file that was read has it.
  claim if succeeds and options.dry_run {
    result.is_recorded
      == (last io.read returned saved
        and history.decode(saved) returns found
        and any release in found.releases { release.name == listing.request.release })
  }

  claim if succeeds and not options.dry_run { result.is_recorded }

  claim never uses files except [files.read, io.update]

  // What's encoded for saving is just what was recorded for this list.
  claim before History.encode(saved) {
    last planner.record(_, asked) returned recorded and asked == listing and recorded == saved
  }

  if options.dry_run {
    saved: List<u8>? = some(io.read(path)) catch io.Error { reason: :missing, .. } { none }
    earlier = earlier_releases(path, saved, listing.request, options)
    is_recorded = history.find(earlier, listing.request.release) is not none
    return Added { history: planner.record(earlier, listing), is_recorded }
  }

  var recorded: History? = none
  io.update(path, saved => {
    // No release in the file is left out, where its bytes would be taken for free.
    claim before planner.record(earlier, _) { are_releases_in(saved, earlier) }

    // The file keeps its bytes unless it gains a release, and then it has just what was recorded.
    claim if succeeds {
      last planner.record(earlier, _) returned extended
        and if extended.releases == earlier {
          saved == result
        } else {
          last History.encode(extended) returned text and result == text.bytes
        }
    }

    earlier = earlier_releases(path, saved, listing.request, options)
    extended = planner.record(earlier, listing)
    recorded = extended
    if extended.releases == earlier { return saved else panic("the releases came from the file") }
    extended.encode().into_bytes()
  })

  updated = recorded else panic("an update that succeeds has called its function")
  Added { history: updated, is_recorded: true }
}

// A history is only started on request, since a mistyped path would otherwise move every setting.
fn earlier_releases(path: Path, saved: [u8]?, request: Request, options: Add) -> List<Release> {
  claim if succeeds { are_releases_in(saved, result) }

  bytes = saved else {
    if options.first { return [] }
    fail Failure.bad_input("{path} doesn't exist. To start a new history, pass --first")
  }

  releases = decode_history(path, bytes).releases
  if options.first and releases[0].name != request.release {
    fail Failure.refused(
      "{path} already starts with release {releases[0].name}, so leave out --first"
    )
  }

  releases
}

// Whether a fleet is the one that the history gave for the release with this name.
spec fn is_fleet_of(shown: Fleet, recorded: History, name: Str) -> Bool {
  shown.layouts.last()?.release == name
    and last History.fleet_at(used, position) returned supported
    and used == recorded
    and recorded.releases.get(position)?.name == name
    and identical(shown, supported)
}

// Returns the fleet that it printed.
fn print_release(known: History, name: Str, format: Format, is_recorded: Bool) -> Fleet {
  // What's printed is for the release that was named, with all that it supports.
  claim if succeeds { is_fleet_of(result, known, name) }
  claim before report.text(shown) { is_fleet_of(shown, known, name) }
  claim before c_header.text(releases, shown, is_unmarked) {
    is_fleet_of(shown, known, name)
      and is_unmarked == is_recorded
      and releases.last()?.name == name
      and releases.is_prefix_of(known.releases)
  }

  position = history.find(known.releases, name)
    else fail Failure.refused("the history has no release {name}")
  supported = known.fleet_at(position)
  output = match format {
    :text => report.text(supported)
    :c => c_header.text(known.releases[..position + 1], supported, is_recorded)
  }

  io.write_stdout(output) catch e { fail Failure.output_lost("the output is incomplete: {e}") }
  supported
}

// A header has no place for the report's warnings, so they go to standard error.
fn print_warnings(shown: Fleet) {
  for from, layout in shown.older() {
    for warning in report.warnings(shown, from) {
      io.print_error("setmap: warning: upgrade from {layout.release}: {warning}")
    }
  }
}
