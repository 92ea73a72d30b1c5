# Reviews

## 2027-01-07, at 93e393f: no bug found

### What was tried, on the built program
- The 24 given cases, and README.md's example.
- 15,000 random lists in 600 histories, against a model written for this review. They mixed ranges,
  clauses, retirements, settings that come back and changes of memory size. Every acceptance, refusal,
  offset, map and summary agreed. So did every byte after 9,411 upgrades by the compiled headers.
- Odd lists: signed, overflowing and malformed numbers, ranges that touch or fill the memory, settings
  named `reserve` or `from`, the largest revision, CR LF, and text that isn't UTF-8.
- Histories that are empty, cut short, doubled, edited by hand, linked or piped in. Swapped operands,
  lost output, 29 `add`s at once, and 11 at once with `--first`.
- Large inputs. 253 releases of a 60,000-byte array took 10 s and 2 GB. 253 releases of 500 to 1,000
  settings, a chain of 253 clauses, and 32,768 settings between 32,768 ranges each took under 2 s.

### For the owner to decide
Each was seen, and none breaks a stated rule. The likeliest to hurt come first. Below, `;` ends a line
of a list.

1. **Giving `last_release` a new revision resets every controller.** Release 1 has
   `u8 last_release = 0; u8 start_hour = 5`. Release 2 wants `reserve 0 1`, and is refused for
   `last_release`. The usual way out is a new revision, and `u8 last_release revision 2 = 0` is
   accepted. The report shows an ordinary upgrade, but firmware that starts as in README.md reads the
   new byte, takes the controller for blank, and the grower's `start_hour` of 9 became 5. Should setmap
   know this setting, and refuse to move it?
2. **A list that retires the release in the field resets its controllers, with no warning.** After
   `u8 m = 10`, the list `retire 1; u16 s = 600 from m times 60` is accepted, though nothing can ever
   be carried by that clause. The report just says "supports no older release". README.md warns of it.
3. **A supported release's steps can write in a newer release's range.** Release 2 has `u16 x = 7` at
   0x0001, and 1 and 3 lack it. Release 4 has `retire 2; reserve 1 2`, and supports 1 and 3. But 3's
   header still writes `x`, for a rollback to 2. On a controller that ran 4, 1, 3 and then 4, a counter
   of 99 in the range became 7, though neither 1 nor 3 has a setting there. Should the range be refused?
4. **Nothing initializes a new range,** so a boot counter starts from whatever an old setting left there.
5. **A forgotten `reserve` line isn't caught,** as a forgotten revision is. After `reserve 0 4`, the
   list `retire 1; u32 b = 1` puts `b` on those bytes. The ticket asks for this.
6. **Ranges may overlap between supported releases.** `reserve 4 4` and then `reserve 6 4` are both
   accepted, so if the counter has moved, each release's other code spoils the other's.
7. **The memory may shrink past a supported release's range** (the open question in NOTES.md). After
   `memory 16; reserve 12 4`, `memory 8` is accepted, and the report doesn't mention the range.
8. **A clause outlives the meaning of its names.** Release 2 has `u16 s = 60 from t times 60`. With
   1 and 2 retired, release 3 uses `u8 t` for something else, and 4 adds a plain `u16 s = 5`. Its
   upgrade carries `t` times 60 into `s`, and the report does show that.
9. **A setting that comes back can be half reset** by a power cut and a rollback. The report warns of
   it, and the list is accepted.
10. **A CR by itself doesn't end a comment.** `u8 a = 1 # c`, CR, `u8 b = 2` records `a` alone, silently.
11. **The order of retirements counts when a release is added again.** If release 3 was recorded with
    `retire 1 2`, then `retire 2 1` is refused as "a different list". NOTES.md asks for the same
    retirements, and doesn't say whether their order matters. Nothing is lost.

### What's called proved
No claim says that a dry run plans from the history and the list that were read. In a scratch copy, a
dry run that used only the first recorded release still had every claim in src/main.stet's `add`, `run`
and `print_release` proved. The committed code is right, and README.md now calls that part only tested.

## 2027-01-07, at fd501f0: one bug found

Below, `;` ends a line of a list. Unless it says otherwise, each list also has `memory 16` and
`u8 last_release = 0`, and each firmware is its compiled header, started as README.md shows.

### The bug: a reset that loses power leaves wrong values for a supported release
It takes a controller that last ran a retired release, a power cut while the new firmware resets it,
and then going back to an older release that's still supported.

**Input.** Record these three. Release 3's report says that it supports 2, and has no warning.

    release 1; u16 minutes = 10
    release 2; u32 seconds = 600 from minutes times 60
    release 3; retire 1; u32 seconds = 600; u16 flow = 900

Start 1 on a blank controller, and set `minutes` to 20. Start 3, and cut the power once two bytes are
written. Then start 2.

**The right answer** is a `seconds` of 600, the default, or of 1200, the grower's. NOTES.md says that a
controller that last ran a retired release starts again from the defaults. Its rule 5 says that after a
rollback to a supported release, each setting holds a value that was meant for it, and its one
exception doesn't apply. SPEC.md says that a rollback never misreads an old value. README.md does advise
against retiring a release that a controller still runs, but the only harm that it names is a reset.

**What happened.** `seconds` was 54000, which is `flow`'s default times 60, and it stayed so when 3 was
installed again. A cut after one byte gave 7920. It needs no clause: with just `u16 minutes = 300` in
all three lists, and 3 still retiring 1, a grower's 1000 became 812 after a cut at one byte.

### What else was tried, where the last review didn't look
Nothing here went wrong.
- Whole lifetimes of compiled firmware, in 600 random histories with ranges, clauses and retirements:
  443,000 starts, with 121,000 rollbacks and 62,000 power cuts, but none from a retired release. Every
  value was right, or was one that a report had warned might be half reset. Each dry run printed what
  was then recorded, and `show` still printed that after later releases.
- 300 histories written partly by this build and partly by one of three older ones (fb8566e, bb5963b,
  7590e3e). All 3,411 releases had the same header and report, but for the warnings that the oldest lacks.
- Headers as C99, C23, C++11 and C++20 with strict warnings, with settings named like C's words, and
  with the largest factors under the sanitizers. There was no compiler for a 16-bit processor to try.
- Killing `add` at each stage of its save, a full disk, failed syncs and renames, and closed standard
  streams. The history was always the old one or the new one, whole. If the last sync fails, `add` exits
  with 2 though the release is recorded, and running it again is harmless.
- Odd paths and options, and a history with CR LF and a byte-order mark, or with git's conflict marks.
- 5,000 releases of 100 settings took 1.6 s. 253 releases of a 60,000-byte array with a 60-letter name
  took 15 s and 2.8 GB.

### For the owner to decide
Each was seen, and none breaks a stated rule. The likeliest to hurt come first.

1. **A bench controller misreads the real release.** After `u8 a = 1`, a dry run of release 2 that
   adds `u8 frost = 200` is tried with `SETMAP_ALLOW_UNRECORDED`. Release 2 is then recorded with
   `u8 minutes = 10` instead, and on that controller `minutes` is 200. README.md doesn't say to erase it.
2. **A fix for an old line of releases counts as the newest.** 1.0 has `u8 minutes = 10`, and 2.0 has
   `u16 seconds = 600 from minutes times 60`. Then 1.0.1 is added, with 1.0's settings. Going from 1.0.1
   to 2.0 is a rollback, so 25 minutes set under 1.0.1 came out as 600 seconds. Going from 2.0 to 1.0.1
   is an upgrade, which reset 25 minutes to 10. README.md doesn't mention such releases.
3. **Widening a setting can shed its clause.** After 1.0 and 2.0 as above, the list
   `retire 2.0; u32 seconds = 600` is accepted, and an upgrade from 1.0 turns 25 minutes into 600 seconds.
   The report shows a `write` for the `carry`, and repeating the clause is refused. README.md says that
   a clause "stays with the setting for good", and only NOTES.md that a new type makes a new setting.
4. **Any default but 0 for `last_release` is unsafe, and is accepted.** With `u8 last_release = 1;
   u8 minutes = 10`, a blank controller that lost power after one byte started with `minutes` at 255.
   Adding `last_release` only in release 2 is accepted too, and the upgrade resets every setting.
5. **Firmware can't tell that it has been retired.** After `u8 minutes = 10` and then
   `retire 1; u8 frost = 200`, release 1 installed by mistake takes it for a rollback, and reads 200 minutes.
6. **A header repeats a new default for each supported release.** With 40 of them and 1,024 bytes of
   memory, one new array of 512 bytes took 21 KB of constants, even with `gcc -Os`.
7. **A list that's cut short can be recorded for good.** One that ends at `u16 v[4] = 1`, in place of
   `= 10 10 15 20` and more settings, is a valid list. The report does show what it drops.
