# Notes

## Open questions
SPEC.md is a short brief. These are the choices that its owner is likeliest to want otherwise.
- **Does a setting survive a change of type?** Here it doesn't, and no value is ever converted. So
  that nobody loses a valve time by accident, the change is refused while a supported release has
  the old type, until the developer gives the setting a new revision or a new name.
- **Does a rollback run steps?** Here it doesn't, since the firmware that would run them may be the
  reason for going back. So an upgrade also initializes the settings of the releases that it skips.
- **How does a controller know which release it ran last?** That's left to the firmware. README.md
  suggests an ordinary setting.
- **How tiny is the memory, and how is it addressed?** It's taken to be an EEPROM or the like:
  at most 65,536 bytes, written a byte at a time, with no alignment, and little-endian.

## What must always hold
1. A setting that I didn't change never moves. Nor do the elements that an array already had.
2. No byte is reused while a supported release gives it another meaning.
3. After any supported upgrade, the settings that survive hold their old values, even if the power
   failed partway through it.
4. After any supported upgrade, or on a blank controller, new settings hold exactly their defaults.
5. After a rollback to a supported release, each of its settings holds a value that was meant for it.
6. A release that I've recorded never changes, and a refused one leaves the history as it was.
7. I'm told that the memory is full only if there's no way to fit my settings in.

## Other rules
