# setmap

A controller, such as one that waters a vineyard, keeps the grower's settings in a small memory that
outlasts its firmware. setmap decides where each setting goes, so that an upgrade or a rollback never
misreads an old value. You give it each release's list of settings, and it gives you a C header with
their offsets and the steps of each upgrade. Old settings stay where they are, a growing array gets a
separate piece, and dropped bytes are recycled once no supported release uses them.

## Running it
Build it with `stet release -o out/setmap`. Then add each release's list in turn:

    out/setmap add history.json example/1.0.txt --first
    out/setmap add history.json example/1.1.txt
    out/setmap add history.json example/2.0.txt
    out/setmap show history.json --release 2.0 --format c > setmap.h
    out/setmap add history.json example/3.0.txt --dry-run

`add` records a release in the history, which belongs in version control, and prints a report. `show`
prints it again, and `--format c` gives the header instead. A recorded release can't be changed, so
read its report with `--dry-run` first. The report for 2.0 begins:

    Release 2.0 supports 1.0, 1.1.
    Memory: 24 bytes, 14 used, 3 held for older releases, 7 free.

    Map
      offset  bytes  type  setting
      0x0000      8  u16   valve_minutes[0-3]
      0x0008      2  u16   pump_delay (held, last used by 1.0)
      0x000a      1  u8    last_release
      0x000b      1  u8    start_hour
      0x000c      1  i8    frost_limit (held, last used by 1.1)
      0x000d      4  u16   valve_minutes[4-5]
      0x0011      7        (free)

    Upgrade from 1.0
      write 0x000c  fe           frost_limit (for a rollback to 1.1)
      write 0x000d  0f 00 14 00  valve_minutes[4-5]
      no longer reads pump_delay

setmap exits with 1 if it refuses a release or the recorded layouts disagree, 2 for a bad command line
or a file that it can't read, understand or save, and 3 if output was lost.

## Starting the firmware
The firmware has to remember which release ran last. Put `u8 last_release = 0` in every list from the
first one on, include the header, and run this code at each start. You supply `eeprom`, and a function
`store(offset, bytes, size)` that writes to it.

    #if SETMAP_RELEASE_NUMBER > 254
    #error "last_release is too narrow for this release"
    #endif
    uint8_t last = eeprom[setmap_offset_last_release(0)], now = SETMAP_RELEASE_NUMBER;
    bool is_rollback = last > now && last != 0xff;
    if (!is_rollback && !setmap_upgrade(last, store)) {
      uint8_t none = 0;
      store(setmap_offset_last_release(0), &none, 1);
      setmap_initialize(store);
    }
    if (last != now) store(setmap_offset_last_release(0), &now, 1);

This upgrades a controller that last ran an older supported release, and resets one that's blank or last
ran a retired release. A rollback needs no steps, and an upgrade that lost power is simply run again.

**Store that 0 before you call `setmap_initialize`,** and add those two lines to any firmware that lacks
them. Otherwise, after a power cut, an older release could take half-reset bytes for the grower's values.

`last_release` is read before any step runs, so setmap refuses a list that drops it, gives it a new type
or revision, adds it after the first release, or gives it any default but 0.

## Writing a list
    release 3.0
    memory 24                      # bytes, up to 65536
    retire 1.0                     # no controller will run this release again

    u8 last_release = 0
    u16 valve_minutes[6] = 10      # one default for all, or one for each
    bool rain_sensor = true
    u8 start_hour revision 2 = 5

The types are bool, u8, i8, u16, i16, u32 and i32. Values are little-endian and aren't aligned. Every
release is supported until a list retires it, which can't be undone.

If a setting's type or meaning changes, give it a new revision or a new name. It's then a new setting,
with its own bytes, and starts at its default. Keep the revision on its line from then on, or the list is
refused. A revision that's written out is taken as meant, so `revision 1` brings back the old meaning.

### Carrying the grower's values
To keep a value when you rename it, widen it or change its units, end the new setting's line with a
clause, `from NAME [revision N] [times K]`:

    u16 valve_seconds[6] = 600 from valve_minutes times 60

An upgrade then gives each element the old one times K, even if it skips releases. The source has to be
in the newest recorded release, and every value of its type has to fit, so here `valve_minutes` may be a
u8 but not a u16. Later lists may repeat a clause or leave it off, but can't change it or add one that
was forgotten.

From the first release with a clause onwards, call `setmap_upgrade(last, store, load)`, with a reader:

    static void load(uint16_t offset, uint8_t *bytes, size_t size) {
      for (size_t i = 0; i < size; i++) bytes[i] = eeprom[offset + i];
    }

**A rollback doesn't carry anything back.** The old setting is as it was before the upgrade, and upgrading
again overwrites any change that the grower made to the new one.

### Reserving bytes for other code
If other code keeps something at a fixed place, such as a boot counter, give each list a line
`reserve OFFSET COUNT` for that range. New values go around it. It can't take the bytes of a setting that
the list keeps or that a supported release has. A range that you leave off is held until every release
that reserves it is retired. Nothing initializes a range, and the header doesn't mention it.

## Limits
- Retire a release only once your controllers have left it, and not in the list that they're to upgrade
  to, or their settings are reset.
- Firmware can't tell that it has been retired. If it's installed by mistake, it takes that for a rollback,
  and may misread recycled bytes.
- Releases form one line, in the order that they're added. So a fix for an old release should ship that
  release's header, and not be added as a new one.
- A dry run's header for a new release stops the build with an `#error`, unless you define
  `SETMAP_ALLOW_UNRECORDED` to try it on a bench. Erase that controller afterwards, since the real release
  takes the same number.
- If a setting was dropped and comes back, let the upgrade finish before you roll back past the release
  that it started from. Otherwise a power cut may leave the setting half reset. The report warns of this,
  as does `add` on standard error when it prints a header, and a new revision avoids it.
- Writing one byte has to be all or nothing. If a power cut could leave `last_release` erased, every
  setting would be reset.

An older history may already have added, moved or dropped `last_release`. You can still add to it, but no
start code makes up for that. Going from one side of such a release to the other can reset a controller,
or leave it wrong values. If a release was only recorded with another default, have its firmware pass this
to `setmap_initialize`, so that the 0 stays:

    static void store_default(uint16_t offset, const uint8_t *bytes, size_t size) {
      if (offset != setmap_offset_last_release(0)) store(offset, bytes, size);
    }

NOTES.md has the finer rules, such as the order of the refusals.

## How sure it is
The proofs start from a list and a history that have been read, and stop at the layouts and steps that
are handed over to be printed. They cover runs that don't crash, and rely on the firmware knowing which
release ran last.

**These are checked on every run that adds a release,** before anything is saved. The checks are proved to
miss nothing, but that a new layout always passes them is only tested.
- The release has just the settings, defaults and ranges that you asked for.
- An unchanged setting hasn't moved from where a supported release, or the previous one, has it.
- Among the supported releases, no byte holds two different values, or both a value and a range.

**These are proved.**
- **An upgrade keeps the grower's values.** Its steps never write over a value of the release that it starts
  from, even if they're cut short.
- **New settings get exactly their defaults, or their carried values.** A carry reads the same element of the
  nearest source that the old release has, takes every factor on the way, and always fits.
- **A power cut in an upgrade can spoil a supported release's old value only if it was dropped and came
  back.** Each such value of several bytes is picked for a warning.
- **The steps stay inside the memory, and out of the ranges** of their release and of those that it supports.
  They may write in a range that only a later release reserves.
- **A recorded release's layout never changes.** Only `add` changes a file, and neither a dry run nor adding
  a release again does.
- **The release that's printed is the one that you asked for.** Its header is picked to get the `#error` just
  when it's from a dry run and isn't recorded.
- **You're told that there's no room only if no layout at all would fit,** short of moving or splitting a
  value. The same goes for a memory that's too small, and for a range that can't be reserved.
- **A new release is refused if it breaks a rule about retirements, revisions, `last_release`, types or
  clauses,** and for the first of those that it breaks. So leaving a revision off never brings back an older
  meaning, and a `last_release` that every recorded release shares stays where it is.

**These are only tested.**
- setmap doesn't crash, reads your list and command line rightly, and says the right words in a refusal.
  A dry run shows what would be recorded.
- The history is saved whole or not at all, even through a power cut or with two runs at once, and a refusal
  leaves it alone.
- The report and the header say what the proved steps do, and the header's C code does it. The tests compile
  and run the headers of random histories.
- The start code above works, and a reset that loses power leaves no wrong value. The tests compile this
  page's own code, and cut the power at each byte.
- A rollback finds each setting's last value, a carried one or a default, whatever ran before it. The proofs
  cover one upgrade at a time, and the tests follow controllers through random lifetimes.
