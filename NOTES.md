# Notes

## Open questions
None.

## What must always hold
1. A setting that I didn't change never moves. Nor do the elements that an array already had.
2. No byte is reused while a supported release gives it another meaning.
3. After any supported upgrade, the settings that survive hold their old values, even if the power
   failed partway through it.
4. After any supported upgrade, or on a blank controller, new settings hold exactly their defaults.
5. After a rollback to a supported release, each of its settings holds a value that was meant for it.
   The one exception is a setting that came back in an upgrade that lost power, as set out below.
6. A release that I've recorded never changes, and nor do its report and its header. A refused one
   leaves the history as it was.
7. I'm told that the memory is full only if there's no way to fit my settings in.
8. Leaving a revision off a line never brings back a setting's older meaning.
9. A header for a release that isn't in the history never compiles unless I define
   `SETMAP_ALLOW_UNRECORDED`.

## Other rules
- The memory is an EEPROM or the like: at most 65,536 bytes, with no alignment, and little-endian.
  It's written a byte at a time, and writing one byte is all or nothing.
- The firmware remembers which release ran last. If that one is retired, `setmap_upgrade` returns
  false, and the controller starts again from the defaults.
- A rollback runs no steps, so an upgrade also initializes the settings of the releases that it skips.
- No value is ever converted. A change of type is refused while a supported release has the old type,
  until the setting gets a new revision or a new name.
- A line that gives no revision means revision 1. The list is refused, on a dry run too, if the newest
  recorded release that has a setting of that name, retired or not, has another revision. The refusal
  names the first such setting in the list.
- That refusal comes after those for a list that can't be read (one too large for any memory
  included), a release's name that's taken and an unknown retirement, and before any about types or
  room.
- A revision that's written out is taken as meant, even a lower one, and a saved history may have a
  revision that went down.
- A new default doesn't reset a setting that survives.
- A single value is an array of one, so it can grow into an array and keep its value as element 0.
- The elements that an array loses are held, like a dropped setting, until their releases are retired.
- A dropped setting or element that comes back returns to its old bytes, if a supported release still
  has it. An upgrade from a release that has it keeps its value, and one from any other resets it.
- After a rollback, a setting that the newer release lacks holds its last value or a default, which
  may be a later release's default for it.
- An upgrade that lost power may have half reset a value that came back: one of several bytes, which
  the release that it started from lacks, but an older and a newer supported release both have. The
  newer one may be one that the upgrade skips. It takes a rollback to such an older release to read
  it, but upgrades from there keep it like any other value. It's whole again once an upgrade that
  resets it has finished. One that comes back with a new revision has its own bytes, and is never at
  risk.
- Whenever `add` prints a header, dry run or not, it then writes each of the report's warnings of that
  risk to standard error, in the report's order. They change neither the header nor the exit code.
  A run that can't write the whole header reports only that. `show` and the text format write none there.
- A dry run's header for a release that isn't in the history has an `#error` after its first line,
  unless `SETMAP_ALLOW_UNRECORDED` is defined, and is otherwise the real one. A dry run of a recorded
  release prints what `show` prints. The text report is never marked.
- Bytes can be recycled by the same release that retires their last user.
- New values are placed widest first, and then in the list's order. Each setting's go in the smallest
  gap that holds them all, or else they fill the largest gaps. One value is never split.
- The memory's size may change, as long as no supported or surviving value is past its end.
- Adding a recorded release again prints it and changes nothing. That takes the same settings, in
  the same order, and the same size and retirements. Otherwise it's refused. It's never refused for a
  revision that's left off, and it makes no difference whether `revision 1` is written out.
- A missing history is an error without `--first`, since a mistyped path would move every setting.
- Retiring a release twice is harmless. Retiring one that isn't in the history is refused.
- A setting's name is a lower-case letter, and then any of those, digits and `_`. A release's name is
  made of letters, digits and `. _ - +`. Releases are ordered by when they were added, not by name.
- A list's lines end with LF or CR LF. A CR by itself counts as a space, so it doesn't end a comment.
- Numbers in a list are decimal, or hexadecimal after `0x`. A revision is decimal.
