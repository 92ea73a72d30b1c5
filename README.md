# setmap

Gives a controller's saved settings offsets that last from one firmware release to the next, so that
an upgrade or a rollback never misreads an old value. Old settings stay where they are, a growing
array gets a separate piece, and dropped bytes are recycled once no supported release uses them.

## Running it
Build it with `stet release -o out/setmap`. Then give it each release's list of settings in turn:

    out/setmap add history.json example/1.0.txt --first
    out/setmap add history.json example/1.1.txt
    out/setmap add history.json example/2.0.txt
    out/setmap add history.json example/3.0.txt --dry-run
    out/setmap show history.json --release 2.0 --format c > setmap.h

`add` records the release in the history, which belongs in version control, and prints its map and
steps. `show` prints them again. For 2.0 they begin:

    Release 2.0 supports 1.0, 1.1.
    Memory: 24 bytes, 14 used, 3 held for older releases, 7 free.

    Map
      offset  bytes  type  setting
      0x0000      8  u16   valve_minutes[0-3]
      0x0008      2  u16   pump_delay (held, last used by 1.0)
      0x000a      1  u8    last_release
      0x000b      1  u8    start_hour
      0x000c      1  i8    frost_limit (held, last used by 1.1)
      0x000d      4  u16   valve_minutes[4-5]
      0x0011      7        (free)

    Upgrade from 1.0
      write 0x000c  fe           frost_limit (for a rollback to 1.1)
      write 0x000d  0f 00 14 00  valve_minutes[4-5]
      no longer reads pump_delay

It exits with 1 if it refuses a release or the recorded layouts disagree, 2 for a bad command line
or a file that can't be read, understood or saved, and 3 if output was lost.

## The list of settings
    release 3.0
    memory 24                      # bytes, up to 65536
    retire 1.0                     # no controller will run this release again

    u8 last_release = 0
    u16 valve_minutes[6] = 10      # one default for all, or one for each
    bool rain_sensor = true
    u8 start_hour revision 2 = 5

- The types are bool, u8, i8, u16, i16, u32 and i32. Values are little-endian and aren't aligned.
- Every release is supported until a list retires it, which can't be undone.
- If a setting's type or meaning changes, as from minutes to seconds, give it a new revision. It's
  then a new setting, with its own bytes, and starts at its default. So is one that's renamed.

## In the firmware
The C header has each setting's offsets and the steps. The firmware has to remember which release ran
last. Having `u8 last_release = 0` in every list will do for 254 releases:

    uint8_t last = eeprom[setmap_offset_last_release(0)], now = SETMAP_RELEASE_NUMBER;
    bool is_rollback = last > now && last != 0xff;
    if (!is_rollback && !setmap_upgrade(last, store)) setmap_initialize(store);
    if (last != now) store(setmap_offset_last_release(0), &now, 1);

A rollback needs no steps. An upgrade that lost power is simply run again. Let it finish before you
roll back further than the release that it started from, or a setting that was dropped and came back
may be half reset (NOTES.md says exactly when).

## How sure it is
**Proved,** of the steps for any set of supported layouts:
- An upgrade writes no byte of the release that it starts from, so surviving settings hold their old
  values, however few of its steps ran.
- After it, or on a blank controller, each new setting reads as exactly its default.
- It also gives defaults to the settings that only skipped releases have, and leaves alone those that
  only older releases have.
- Nothing is written past the end of the memory.

Adding a release to a history is also proved to leave the earlier ones as they were.

**Checked on every run that adds a release,** before anything is saved, by checks that are proved to
miss nothing:
- No value moves from where a supported release, or the previous one, has it.
- No byte has another meaning in a supported release.
- The release has just the settings and defaults that were asked for.

**Only tested:**
- Reading the list, reading and saving the history (also through power cuts, and with two runs at
  once), and turning its pieces into the layouts that the proofs and checks start from.
- Each type's width and range, which the proofs take from the same table as the code.
- The report and the C header. A script compiles headers, and upgrades and rolls back with them.
- That "no room" means that nothing would fit, against a full search of small memories.
- That no sequence of releases, upgrades and rollbacks misreads a value, on random ones.
