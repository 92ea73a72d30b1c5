# Notes

## Open questions
- What should happen to a history whose recorded releases already added, moved or dropped
  `last_release`? It still opens and can be added to, but rule 13 can't hold between those releases:
  a reset clears only its own release's byte, and their headers can't change.
- Should going back to an older type need a clause too? Say that `u8 seconds` was once recorded with no
  clause, and `u16 seconds` later with one. A plain `u8 seconds` is then accepted, since its type is
  recorded, and an upgrade that carried into the u16 gives it its default.

## What must always hold
1. A setting that I didn't change never moves. Nor do the elements that an array already had.
2. No byte is reused while a supported release gives it another meaning. Reserving a byte for other
   code gives it one.
3. After any supported upgrade, the settings that survive hold their old values, even if the power
   failed partway through it.
4. After any supported upgrade, or on a blank controller, new settings hold exactly their defaults.
   A carried value doesn't count as new.
5. After a rollback to a supported release, each of its settings holds a value that was meant for it.
   The one exception is a setting that came back in an upgrade that lost power, as set out below.
6. A release that I've recorded never changes, and nor do its report and its header. A refused one
   leaves the history as it was.
7. I'm told that the memory is full only if there's no way to fit my settings in.
8. Leaving a revision off a line never brings back a setting's older meaning.
9. A header for a release that isn't in the history never compiles unless I define
   `SETMAP_ALLOW_UNRECORDED`.
10. After any supported upgrade, a carried setting holds exactly the grower's old value times its
    factors, even if the power failed and the upgrade was run again.
11. An upgrade never changes the values that it carries from.
12. None of a release's settings lies in a byte that it reserves, and none of its steps writes one.
13. Wherever the power fails while a controller is being reset, each supported release then starts with
    values that were meant for it.
14. In a new history, `last_release` never moves and is never dropped.

## Other rules
- The memory is an EEPROM or the like: at most 65,536 bytes, with no alignment, and little-endian.
  It's written a byte at a time, and writing one byte is all or nothing.
- The firmware remembers which release ran last. If that one is retired, `setmap_upgrade` returns
  false, and the controller starts again from the defaults.
- A rollback runs no steps, so an upgrade also initializes the settings of the releases that it skips.
- Only a clause converts a value, and never in place. A change of type is refused while a supported
  release has the old type, clause or not, until the setting gets a new revision or a new name.
- A line may end with `from NAME [revision N] [times K]`. A number that's left off is 1, and K is from
  1 to 4294967295. Anything else is a bad list.
- A clause starts on a setting that no recorded release has had, by name, revision and type. It stays
  with that setting through any drop or retirement, and later lists may repeat it or leave it off.
- A list is refused if a new clause's source isn't in the newest recorded release at that revision, if
  some value of the source's type times K wouldn't fit, or else if no release that the list supports has
  the source or one further back. So it is if a line has a clause and its setting is recorded with
  another or with none, or if it has none and needs one for its new type. The refusal names the list's
  first setting with any of these faults. It comes after those about revisions and types, and before
  those about room or the memory's size.
- The history has a clause only in the release that starts it, and isn't valid unless its setting is new,
  and its source fits and is in the release before. It may have one that can't carry anything. A version
  of setmap from before clauses can't read a history that has a clause.
- An upgrade from a release that lacks a setting carries it from the nearest of its sources which that
  release has, element by element, times every K on the way. The elements that this source lacks get
  their defaults, even if a further source has them. The lengths of the sources between don't matter.
- That goes for a setting that comes back, and for one that's written for a rollback. Nothing is carried
  into a setting that the release has, even into new elements, nor on a blank controller or a rollback.
- A `carry` line covers elements that are adjacent in both places. Like a `write` row, it ends where
  the last release to have them changes. Clauses change neither the map nor the half-reset warnings.
- From the first release with a clause onwards, `setmap_upgrade` takes a reader, even once nothing is
  left to carry.
- A line that gives no revision means revision 1. The list is refused, on a dry run too, if the newest
  recorded release that has a setting of that name, retired or not, has another revision. The refusal
  names the first such setting in the list.
- That refusal comes after those for a list that can't be read (one too large for any memory
  included), a release's name that's taken and an unknown retirement, and before any about types or
  room.
- The refusals about `last_release` come after that one, and before any about types. Among them, the
  one about its default comes last.
- A revision that's written out is taken as meant, even a lower one, and a saved history may have a
  revision that went down.
- A new default doesn't reset a setting that survives.
- A single value is an array of one, so it can grow into an array and keep its value as element 0.
- The elements that an array loses are held, like a dropped setting, until their releases are retired.
- A dropped setting or element that comes back returns to its old bytes, if a supported release still
  has it. An upgrade from a release that has it keeps its value, and one from any other resets it,
  or carries it.
- After a rollback, a setting that the newer release lacks holds its last value, one that an upgrade
  carried into it, or a default, which may be a later release's default for it.
- An upgrade that lost power may have half reset a value that came back: one of several bytes, which
  the release that it started from lacks, but an older and a newer supported release both have. The
  newer one may be one that the upgrade skips. It takes a rollback to such an older release to read
  it, but upgrades from there keep it like any other value. It's whole again once an upgrade that
  resets or carries it has finished. One that comes back with a new revision has its own bytes, and is
  never at risk.
- Whenever `add` prints a header, dry run or not, it then writes each of the report's warnings of that
  risk to standard error, in the report's order. They change neither the header nor the exit code.
  A run that can't write the whole header reports only that. `show` and the text format write none there.
- A dry run's header for a release that isn't in the history has an `#error` after its first line,
  unless `SETMAP_ALLOW_UNRECORDED` is defined, and is otherwise the real one. A dry run of a recorded
  release prints what `show` prints. The text report is never marked.
- A list may have any number of lines `reserve OFFSET COUNT`, in any order. Any other form, a count
  below 1, a range that runs past the memory's end or two that overlap make it a bad list. Two that
  only touch stay two ranges.
- A range can't be had where one of the list's values already is, nor where a release that's still
  supported has one. The refusal names the value at the lowest such byte, and the newest release that
  holds it there. It comes after those about clauses, and before those about room or the memory's size.
- A range that a list leaves off is held, like a dropped setting, until every release that reserves
  it is retired. No value goes there, but a later range may, whether it's the same or just overlaps.
- Neither reserved nor held bytes count as free in "no room".
- Each of a release's own ranges has a map row marked `(reserved)`, and if it has any, the summary
  counts them. What's left of an older release's range is marked `(held, last reserved by 1.0)`, and
  counts as held. The header says nothing of either.
- The history has `reserved` only in a release with ranges, and isn't valid unless they're in order,
  apart and inside its memory. A version of setmap from before ranges can't read one that has any.
- Bytes can be recycled by the same release that retires their last user.
- New values are placed widest first, and then in the list's order. Each setting's go in the smallest
  gap that holds them all, or else they fill the largest gaps. One value is never split.
- The memory's size may change, as long as no supported or surviving value is past its end. An
  older release's range may be, and is held again if the memory grows back while it's supported.
- Adding a recorded release again prints it and changes nothing. That takes the same settings, in
  the same order, the same size and retirements, and the same ranges, in any order. Otherwise it's
  refused. It's never refused for a revision that's left off, and it makes no difference whether
  `revision 1` is written out. A clause may be left off, even by the list that started it, but one that
  its setting isn't recorded with makes it a different list.
- A missing history is an error without `--first`, since a mistyped path would move every setting.
- Retiring a release twice is harmless. Retiring one that isn't in the history is refused.
- A setting's name is a lower-case letter, and then any of those, digits and `_`. A release's name is
  made of letters, digits and `. _ - +`. Releases are ordered by when they were added, not by name.
- A list's lines end with LF or CR LF. A CR by itself counts as a space, so it doesn't end a comment.
- Numbers in a list are decimal, or hexadecimal after `0x`. A revision is decimal.
