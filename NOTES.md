# Notes

## Open questions
SPEC.md is a short brief. These are the choices that its owner is likeliest to want otherwise.
- **Is rule 5's one exception acceptable?** Say that release 1 has `u16 minutes`, 2 drops it and 3
  brings it back. The upgrade from 2 to 3 resets it (rule 4), in the bytes where 1 has it (rule 1).
  If the power fails between those two bytes, and the controller is then rolled back to 1, it reads
  half of each value. No order of writes avoids that. It would take a journal in the memory, a
  returning setting that isn't reset, or a refusal to bring one back, which would stop an array
  that shrank from growing again. Each of those gives up something else, so here the exception stays,
  and the report warns of each upgrade that has it.
- **Is writing one byte all or nothing?** Rule 3 and README.md's firmware take it to be. If a power
  cut can leave `last_release` erased, the controller looks blank, and every setting is reset. Such a
  memory would need a second copy of that number.
- **What should happen to a controller that's still on a retired release?** Here `setmap_upgrade`
  returns false, and README.md's firmware then resets every setting. It could refuse to start instead.
- **May a revision go back down?** Here it may, so that a change of meaning can be undone. But if
  `revision 2` is left off a later list by mistake, the old meaning comes back, and an upgrade from a
  release that has it keeps a value in the old unit. Only the report's "no longer reads" shows it.
- **Should a dry run's header be marked?** Here it's the same as a recorded release's. If firmware is
  shipped with it, the history doesn't know, and the next release may take its number and its bytes.
- **Does a setting survive a change of type?** Here it doesn't, and no value is ever converted. So
  that nobody loses a valve time by accident, the change is refused while a supported release has
  the old type, until the developer gives the setting a new revision or a new name.
- **Does a rollback run steps?** Here it doesn't, since the firmware that would run them may be the
  reason for going back. So an upgrade also initializes the settings of the releases that it skips.
- **How does a controller know which release it ran last?** That's left to the firmware. README.md
  suggests an ordinary setting.
- **How tiny is the memory, and how is it addressed?** It's taken to be an EEPROM or the like:
  at most 65,536 bytes, written a byte at a time, with no alignment, and little-endian.

## What must always hold
1. A setting that I didn't change never moves. Nor do the elements that an array already had.
2. No byte is reused while a supported release gives it another meaning.
3. After any supported upgrade, the settings that survive hold their old values, even if the power
   failed partway through it.
4. After any supported upgrade, or on a blank controller, new settings hold exactly their defaults.
5. After a rollback to a supported release, each of its settings holds a value that was meant for it.
   The one exception is a setting that came back in an upgrade that lost power, as set out below.
6. A release that I've recorded never changes, and a refused one leaves the history as it was.
7. I'm told that the memory is full only if there's no way to fit my settings in.

## Other rules
- A new default doesn't reset a setting that survives.
- A single value is an array of one, so it can grow into an array and keep its value as element 0.
- The elements that an array loses are held, like a dropped setting, until their releases are retired.
- A dropped setting or element that comes back returns to its old bytes, if a supported release still
  has it. An upgrade from a release that has it keeps its value, and one from any other resets it.
- After a rollback, a setting that the newer release lacks holds its last value or a default, which
  may be a later release's default for it.
- An upgrade that lost power may have half reset a value that came back: one of several bytes, which
  the release that it started from lacks, but an older and a newer supported release both have. The
  newer one may be one that the upgrade skips. It takes a rollback to such an older release to read
  it, but upgrades from there keep it like any other value. It's whole again once an upgrade that
  resets it has finished. One that comes back with a new revision has its own bytes, and is never at
  risk.
- Bytes can be recycled by the same release that retires their last user.
- New values are placed widest first, and then in the list's order. Each setting's go in the smallest
  gap that holds them all, or else they fill the largest gaps. One value is never split.
- The memory's size may change, as long as no supported or surviving value is past its end.
- Adding a recorded release again prints it and changes nothing. That takes the same settings, in
  the same order, and the same size and retirements. Otherwise it's refused.
- A missing history is an error without `--first`, since a mistyped path would move every setting.
- Retiring a release twice is harmless. Retiring one that isn't in the history is refused.
- A setting's name is a lower-case letter, and then any of those, digits and `_`. A release's name is
  made of letters, digits and `. _ - +`. Releases are ordered by when they were added, not by name.
- A list's lines end with LF or CR LF. A CR by itself counts as a space, so it doesn't end a comment.
- Numbers in a list are decimal, or hexadecimal after `0x`. A revision is decimal, and 1 if left out.
