# setmap

Gives a controller's saved settings offsets that last from one firmware release to the next, so that
an upgrade or a rollback never misreads an old value. Old settings stay where they are, a growing
array gets a separate piece, and dropped bytes are recycled once no supported release uses them.

## Running it
Build it with `stet release -o out/setmap`. Then give it each release's list of settings in turn:

    out/setmap add history.json example/1.0.txt --first
    out/setmap add history.json example/1.1.txt
    out/setmap add history.json example/2.0.txt
    out/setmap add history.json example/3.0.txt --dry-run
    out/setmap show history.json --release 2.0 --format c > setmap.h

`add` records the release in the history, which belongs in version control, and prints its map and
steps. `show` prints them again. For 2.0 they begin:

    Release 2.0 supports 1.0, 1.1.
    Memory: 24 bytes, 14 used, 3 held for older releases, 7 free.

    Map
      offset  bytes  type  setting
      0x0000      8  u16   valve_minutes[0-3]
      0x0008      2  u16   pump_delay (held, last used by 1.0)
      0x000a      1  u8    last_release
      0x000b      1  u8    start_hour
      0x000c      1  i8    frost_limit (held, last used by 1.1)
      0x000d      4  u16   valve_minutes[4-5]
      0x0011      7        (free)

    Upgrade from 1.0
      write 0x000c  fe           frost_limit (for a rollback to 1.1)
      write 0x000d  0f 00 14 00  valve_minutes[4-5]
      no longer reads pump_delay

It exits with 1 if it refuses a release or the recorded layouts disagree, 2 for a bad command line
or a file that can't be read, understood or saved, and 3 if output was lost.

## The list of settings
    release 3.0
    memory 24                      # bytes, up to 65536
    retire 1.0                     # no controller will run this release again
    reserve 0x0014 4               # these 4 bytes belong to other code

    u8 last_release = 0
    u16 valve_minutes[6] = 10      # one default for all, or one for each
    bool rain_sensor = true
    u8 start_hour revision 2 = 5

- The types are bool, u8, i8, u16, i16, u32 and i32. Values are little-endian and aren't aligned.
- Every release is supported until a list retires it, which can't be undone.
- If a setting's type or meaning changes, as from minutes to seconds, give it a new revision. It's
  then a new setting, with its own bytes, and starts at its default unless you carry its value, as
  shown below. So is one that's renamed.
- Keep the revision on its line from then on. A list that leaves it off is refused, even if the last
  release to have the setting is retired:

      setmap: valve_time has revision 2 in release 2.0, but none in this list. Write revision 2 to keep it, or revision 1 to go back

- A revision that's written out is taken as meant, even a lower one, so that you can undo a bad
  release. Nothing catches a wrong one: `revision 1` brings back the old meaning, and a controller that
  upgrades from a release with that meaning keeps its old value.

## Reserving bytes for other code
If other code keeps something at a fixed place, such as a boot counter, give each list a line
`reserve OFFSET COUNT` for it. A list may have any number, in any order, if they're inside the memory
and don't overlap. New values go around them, and none of the release's steps writes there:

    Memory: 24 bytes, 10 used, 4 reserved, 2 held for older releases, 8 free.
    ...
      0x0010      2        (held, last reserved by 1.0)
      0x0012      2        (free)
      0x0014      4        (reserved)

- Leave off a range that's no longer needed. Its bytes are held until every release that reserves them
  is retired, since that code would write them again after a rollback. Then they're recycled.
- A range can't take the bytes of a setting that the list keeps, nor of one that a supported release
  has. So first drop the setting or give it a new revision. A later list can retire the releases that
  have it there, and reserve its bytes. That can't be done with `last_release`.

      setmap: can't reserve byte 0x0009, where release 2.0 keeps valve_minutes[3]

- The header says nothing of ranges, and nothing initializes them. A new one may still have an old
  setting's bytes in it.

## Carrying the grower's values
When a setting is renamed, widened or given new units, end its line with
`from NAME [revision N] [times K]`. A number that's left off is 1, and K is from 1 to 4294967295:

    u16 valve_seconds[6] = 600 from valve_minutes times 60
    i16 frost revision 3 = -20 from frost revision 2

- The setting has to be one that no recorded release has had, and its source one that the newest
  recorded release has. The source may be dropped or kept, and may feed several settings.
- A release that the list still supports has to have the source, or any source further back. Otherwise
  there's nothing to carry from, so the retirement has to wait, or the clause go.
- Every value of the source's type, times K, has to fit. Above, `valve_minutes` may be a u8, but not a
  u16.
- The clause stays with the setting for good. Later lists may repeat it or leave it off, but can't
  change it or add one that was forgotten. So read the `--dry-run` report first.
- A new type makes a new setting, which doesn't inherit the clause. So a line with no clause is refused
  if its name and revision are recorded with one, retired or not, but never with its type. Give it its
  own, as in `u32 valve_seconds[6] = 600 from valve_seconds`, or a new revision to start from its default.

An upgrade from a release that lacks the setting follows its sources back to the nearest one which
that release has, so skipping releases loses nothing. Each element gets the same element of that
source, times every K on the way. Those that the source lacks get their defaults:

    Upgrade from 1.0
      write 0x000e  58 02 58 02  valve_seconds[4-5]
      carry 0x0006 from 0x0001  valve_seconds[0-3] = valve_minutes[0-3] times 60
      no longer reads valve_minutes[0-3]

**A rollback doesn't carry anything back.** If the grower changes `valve_seconds` after the upgrade and
you roll back to 1.0, `valve_minutes` is as it was before. Upgrading again carries from it again, and
overwrites that change.

## In the firmware
The C header has each setting's offsets and the steps. The firmware has to remember which release ran
last. Having `u8 last_release = 0` in every list will do for 254 releases:

    #if SETMAP_RELEASE_NUMBER > 254
    #error "last_release is too narrow for this release"
    #endif
    uint8_t last = eeprom[setmap_offset_last_release(0)], now = SETMAP_RELEASE_NUMBER;
    bool is_rollback = last > now && last != 0xff;
    if (!is_rollback && !setmap_upgrade(last, store)) {
      uint8_t none = 0;
      store(setmap_offset_last_release(0), &none, 1);
      setmap_initialize(store);
    }
    if (last != now) store(setmap_offset_last_release(0), &now, 1);

**Store that 0 before you call `setmap_initialize`,** which doesn't do so first itself. No release has
that number, so if the power fails, whichever one starts next resets the controller again. Without it,
an older release could take the half-reset bytes for the grower's. If your firmware lacks those two
lines, add them. They work with the headers that you already have.

From the first release with a clause onwards, every header's `setmap_upgrade` also takes a reader, and
does the carrying itself:

    typedef void setmap_reader(uint16_t offset, uint8_t *bytes, size_t size);

    static void load(uint16_t offset, uint8_t *bytes, size_t size) {
      for (size_t i = 0; i < size; i++) bytes[i] = eeprom[offset + i];
    }
    ...
    if (!is_rollback && !setmap_upgrade(last, store, load)) {
    ...

`last_release` is read before any step runs, so it has to stay where it is. Whatever a list retires,
it's refused if it:
- drops or renames `last_release`, when the newest recorded release has it.
- gives it a type and revision that no recorded release did. So choose its type, and keep other code
  out of its byte, from the start.
- has it when no recorded release does, unless it's the history's first. A history that starts without
  `last_release` has to remember the release some other way.
- gives it any default but 0, in any element. A reset writes the default, and mustn't look finished.

Releases that were recorded before these limits stay as they are, and you can add to their history.
If one has another default, have its firmware pass this to `setmap_initialize`, so that the 0 stays:

    static void store_default(uint16_t offset, const uint8_t *bytes, size_t size) {
      if (offset != setmap_offset_last_release(0)) store(offset, bytes, size);
    }

No start code makes up for a recorded release that added, moved or dropped `last_release`. Going from
one side of it to the other can reset a controller, or leave it wrong values.

All this relies on writing one byte being all or nothing. If a power cut could leave
`last_release` erased, the controller would look blank, and every setting would be reset.

The start code resets every setting of a controller that last ran a retired release. So retire a release
only once your controllers have left it, and not in the list that they're to upgrade to.

A dry run's header for a release that isn't in the history stops the build with an `#error`, since the
next release would take its number and its bytes. To try it on a bench, define
`SETMAP_ALLOW_UNRECORDED`. To ship it, add the release and use the header that's printed then.

A rollback needs no steps. An upgrade that lost power is simply run again. Let it finish before you
roll back further than the release that it started from, or a setting that was dropped and came back
may be half reset (NOTES.md says exactly when). The report warns of each upgrade with that risk, so
`--dry-run` shows it while you can still give the setting a new revision:

    Upgrade from 2.0
      write 0x0008  2c 01  pump_delay
      if it loses power, a rollback past 2.0 may find pump_delay half reset

When `add` prints a header instead, it writes those warnings to standard error.

## How sure it is
The proofs start from a list and a history that have been read, and stop at the layouts and the steps
that are handed over to be printed. They cover runs that don't crash. That none does is only tested.

They also rely on the firmware knowing which release ran last. The start code that sees to that is
only tested.

**Proved,** of the layouts for any history:
- A release's layout has just the elements, offsets and defaults that its pieces record, and just its
  recorded ranges. Each type has the width and range that its name says.
- The release that's printed is the one that you asked for.
- Its steps are worked out from just itself and the releases that it supported when it was added. No
  other release holds a byte.
- None of those releases has a value in a byte that any of them reserves.
- The steps go by every clause recorded up to that release, retired or not, and by none from after it.

**Proved,** of the steps, which are the writes of defaults and the carries:
- An upgrade never writes over a value of the release that it starts from. So surviving settings, and
  those that it carries from, hold their old values, even if it's cut short.
- After it, or on a blank controller, each new value that isn't carried reads as exactly its default.
- A value is carried just when the starting release lacks its setting, and the nearest source that it
  does have includes that element. The carry reads that element, multiplies it by every factor on the
  way, and always fits. No default, and no other value's carry, is written over it. The C code that
  loads, multiplies and stores is only tested.
- The settings that only skipped releases have get defaults, or are carried, in the same way.
- An upgrade touches a value of a supported release from before the starting one only if that value
  was dropped and has come back. So a rollback can find no other value half reset by a power cut. All
  such values of several bytes, and no others, are picked for the report's warnings.
- Nothing is written past the end of the memory, or in a byte that's reserved by the release or by one
  that it supports. A later release's ranges aren't covered: an older release's steps may write there,
  even for a setting that only a release that's now retired had.

**Proved,** of adding a release:
- When a release is recorded, every release in the file is taken into account, and stays as it was.
  That a dry run works from the same releases and list, and so shows what would be recorded, is only
  tested.
- Only `add` changes a file, and neither a dry run nor adding a recorded release again does.
- "No room" means that no layout at all would fit, without splitting a value, moving one, or taking a
  supported release's byte or a reserved one. So a retired release's bytes are recycled whenever they're
  needed.
- "The memory is too small", "the history contradicts itself" and "can't reserve" also mean that no
  layout would do.
- "Can't reserve" names the lowest byte that's in the way, and the value there. A value is in the way
  if the list keeps it or a supported release has it. This refusal comes after those about clauses, and
  ahead of those about room and the memory's size. Which release it names is only tested.
- A release is refused for a name that's taken, an unknown retirement or a changed type only if that's
  so. A new type with the same name and revision is never accepted while a supported release has the
  old one.
- A line with no revision never changes a setting's revision from the one in the newest release that
  has the setting, retired or not. A list that would is refused, ahead of types and room, and the
  refusal is for the first such setting, with that release and revision. No other list is refused for
  this, and never one whose release is recorded. Seeing which lines give no revision is only tested.
- If every recorded release has `last_release`, so does the next, with the same type and revision and
  at the same offset. If none has, nor does the next, unless it's the first. Its default in a new
  release is 0.
- A list is refused for `last_release` just when it breaks one of the four limits above, and for one
  that it does break. That comes after a revision that's left off, and ahead of types. A recorded
  release is never refused for it.
- A list is never accepted if a new clause's source isn't in the newest release or may not fit, or if no
  supported release has that source or one further back. Nor is it if a clause differs from what its
  setting is recorded with, or if a new type has no clause though its name and revision had one. No
  other list is refused for its clauses. The refusal is for the first such setting, after types and
  ahead of room. Which reason it gives is only tested, and so is that each new clause leads to a carry.
- A new release records just the clauses that start with its list, as they were read.
- A header is picked to get the `#error` just when it's from a dry run, and the history that was read
  lacks its release.

**Checked on every run that adds a release,** before anything is saved, by checks that are proved to
miss nothing. That a new layout always passes them is only tested.
- No value moves from where a supported release, or the previous one, has it.
- No byte has another meaning in a supported release. No value is in a range that's reserved by the
  release or by one that it supports, and none of their values is in one of its ranges.
- The release has just the settings, defaults and ranges that were asked for.

**Only tested:**
- Reading the command line and the list, the rules for `--first`, and refusing a list that's too large
  for any memory, or whose ranges overlap or pass its end. So is that their order doesn't matter.
- Reading and saving the history, also through power cuts and with two runs at once, and that a
  refusal leaves its file alone.
- Which free bytes a new value gets, and the words and numbers in a refusal. Each acceptance and
  refusal is also compared with a full search, through random histories in tiny memories.
- The report and the C header. Headers of random histories, with every type, are compiled and run,
  and they and the reports have to give just the proved steps. Firmware that starts as shown above
  is upgraded and rolled back, and loses power at each byte of a first start and of two upgrades, one
  of which carries values.
- That a reset which loses power leaves no wrong value. The start code above is compiled with the headers
  of random histories, each reset is cut at each byte, and each supported release is then started.
- The order of the `carry` lines, where each ends and which rollback it names, and which headers take
  a reader.
- That a header with the `#error` compiles only with `SETMAP_ALLOW_UNRECORDED` and then works as the
  real one, and the warnings that `add` writes to standard error.
- That a rollback finds each setting's last value, a carried one or a default, whatever ran before it.
  The proofs are about one upgrade at a time. Random lifetimes add rollbacks, changes of memory size,
  other code that writes in the reserved bytes, and upgrades that lose power at any byte. They check
  every carried value, and allow only the exception that NOTES.md gives for rule 5.
