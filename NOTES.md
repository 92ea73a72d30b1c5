# Notes

There are no open questions.

## What must always hold
1. A setting that I didn't change never moves. Nor do the elements that an array already had.
2. No byte is reused while a supported release gives it another meaning. Reserving a byte for other
   code gives it one.
3. After any supported upgrade, the settings that survive hold their old values, even if the power
   failed partway through it.
4. After any supported upgrade, or on a blank controller, new settings hold exactly their defaults.
   A carried value doesn't count as new.
5. After a rollback to a supported release, each of its settings holds a value that was meant for it.
   The one exception is a setting that came back in an upgrade that lost power, as set out below.
6. A release that I've recorded never changes, and nor do its report and its header. A refused one
   leaves the history as it was.
7. I'm told that the memory is full only if there's no way to fit my settings in.
8. Leaving a revision off a line never brings back a setting's older meaning.
9. A header for a release that isn't in the history never compiles unless I define
   `SETMAP_ALLOW_UNRECORDED`.
10. After any supported upgrade, a carried setting holds exactly the grower's old value times its
    factors, even if the power failed and the upgrade was run again.
11. An upgrade never changes the values that it carries from.
12. None of a release's settings lies in a byte that it reserves, and none of its steps writes one.
13. Wherever the power fails while a controller is being reset, each supported release then starts with
    values that were meant for it. A history that already misused `last_release` has the limit that
    README.md gives.
14. In a new history, `last_release` never moves and is never dropped.

## Other rules
These are the ones that neither SPEC.md nor README.md gives.

### Lists
- A setting's name is a lower-case letter, and then any of those, digits and `_`. A release's name is
  made of letters, digits and `. _ - +`.
- Numbers are decimal, or hexadecimal after `0x`. A revision is decimal, and is 1 if it's left off.
- Lines end with LF or CR LF. A CR by itself counts as a space, so it doesn't end a comment.
- A clause's revision and factor are 1 if they're left off, and the factor is from 1 to 4294967295.
- A list may have any number of ranges, in any order. Each has at least one byte and is inside the memory,
  and none may overlap. Two that only touch stay two ranges.
- Retiring a release twice is harmless.

### Refusals
- A list with several faults is refused for the first of these, on a dry run too:
  1. It can't be read, or is too large for any memory.
  2. Its release is recorded with a different list.
  3. It retires a release that isn't in the history.
  4. It leaves a revision off, though the newest release to have the setting, retired or not, has one
     other than 1. The refusal names the list's first such setting, and that release.
  5. It misuses `last_release`, whatever it retires. It drops it when the newest recorded release has it,
     gives it a type and revision that no recorded release did, or has it when none does and isn't the
     first. Failing those, it gives any element a default other than 0.
  6. It changes a setting's type while a supported release has the old one, clause or not.
  7. A clause is wrong, or is needed. The refusal names the list's first such setting. For a new clause,
     a missing source is reported first, then values that may not fit, and then nothing to carry from.
  8. A value is in the way of a range. The refusal names the value at the lowest such byte, and the newest
     release that holds it there.
  9. The memory is too small for a supported or surviving value, or the history contradicts itself.
  10. There's no room. Neither reserved nor held bytes count as free.
- Adding a recorded release again prints it and changes nothing. That takes the same size, the same
  settings and the same retirements, both in the same order, and the same ranges, in any order. It
  makes no difference whether `revision 1` is written out. A clause may be left off, even by the list
  that started it, but one that its setting isn't recorded with makes it a different list.
- A missing history is an error without `--first`, since a mistyped path would move every setting. With
  `--first`, a history that starts with another release is refused.

### Where values go
- New values are placed widest first, and then in the list's order. Each setting's go in the smallest
  gap that holds them all, or else they fill the largest gaps. One value is never split.
- A single value is an array of one, so it can grow into an array and keep its value as element 0.
- The elements that an array loses are held, like a dropped setting. Bytes can be recycled by the same
  release that retires their last user.
- A dropped setting or element that comes back returns to its old bytes, if a supported release still
  has it. An upgrade from a release that has it keeps its value, and one from any other resets it,
  or carries it.
- A range may take bytes that are held for an older release's range, in whole or in part.
- The memory's size may change, and may shrink past an older release's range. That range is held again
  if the memory grows back while its release is supported.

### Upgrades and rollbacks
- A new default doesn't reset a setting that survives.
- An upgrade also initializes the settings of the supported releases that it skips, for a rollback to them.
- After a rollback, a setting that the newer release lacks holds its last value, one that an upgrade
  carried into it, or a default, which may be a later release's default for it.
- An upgrade that lost power may have half reset a value that came back: one of several bytes, which
  the release that it started from lacks, but an older and a newer supported release both have. The
  newer one may be one that the upgrade skips. It takes a rollback to such an older release to read
  it, but upgrades from there keep it like any other value. It's whole again once an upgrade that
  resets or carries it has finished. One that comes back with a new revision has its own bytes, and is
  never at risk.

### Clauses
- A clause starts on a name, revision and type that no recorded release has had, and stays with them
  through any drop or retirement. Its source may be dropped or kept, and may feed several settings.
- A release that the list still supports has to have a new clause's source, or a source further back.
- A new type doesn't inherit a clause. So a line needs its own if its name and revision are recorded with
  one, retired or not, but never with its type. Going back to a type that was recorded with no clause needs
  none, and nothing is carried into it.
- An upgrade follows a setting's sources back to the nearest that the starting release has, and multiplies
  by every factor on the way. The elements that this source lacks get their defaults, even if a further
  one has them, and the lengths of the sources between don't matter.
- A setting that comes back is carried, and so is one that's written for a rollback. Nothing is carried
  into a setting that the starting release has, even into new elements, nor on a blank controller.

### What's printed
- A `carry` line covers elements that are adjacent in both places. Like a `write` row, it ends where
  the last release to have them changes.
- Each of a release's own ranges has a map row, and the summary counts them if there are any. What's left
  of an older release's range counts as held.
- The warnings that follow a header from `add`, dry run or not, are in the report's order, and don't change
  the exit code. A run that can't write the whole header reports only that. `show` and the text format
  write none to standard error.
- Apart from the `#error` after its first line, a dry run's header is the real one. A dry run of a recorded
  release prints what `show` prints, and a report is never marked.

### The history
- It has a clause only in the release that starts it, and isn't valid unless the setting is new, and its
  source fits and is in the release before. It may have a clause that can't carry anything, or a
  revision that went down.
- It has `reserved` only in a release with ranges, and isn't valid unless they're in order, apart and
  inside its memory.
- A version of setmap from before clauses, or before ranges, can't read a history that has any.
