# Reviews

## 2027-01-07, at 93e393f: no bug found

### What was tried, on the built program
- The 24 given cases, and README.md's example.
- 15,000 random lists in 600 histories, against a model written for this review. They mixed ranges,
  clauses, retirements, settings that come back and changes of memory size. Every acceptance, refusal,
  offset, map and summary agreed. So did every byte after 9,411 upgrades by the compiled headers.
- Odd lists: signed, overflowing and malformed numbers, ranges that touch or fill the memory, settings
  named `reserve` or `from`, the largest revision, CR LF, and text that isn't UTF-8.
- Histories that are empty, cut short, doubled, edited by hand, linked or piped in. Swapped operands,
  lost output, 29 `add`s at once, and 11 at once with `--first`.
- Large inputs. 253 releases of a 60,000-byte array took 10 s and 2 GB. 253 releases of 500 to 1,000
  settings, a chain of 253 clauses, and 32,768 settings between 32,768 ranges each took under 2 s.

### For the owner to decide
Each was seen, and none breaks a stated rule. The likeliest to hurt come first. Below, `;` ends a line
of a list.

1. **Giving `last_release` a new revision resets every controller.** Release 1 has
   `u8 last_release = 0; u8 start_hour = 5`. Release 2 wants `reserve 0 1`, and is refused for
   `last_release`. The usual way out is a new revision, and `u8 last_release revision 2 = 0` is
   accepted. The report shows an ordinary upgrade, but firmware that starts as in README.md reads the
   new byte, takes the controller for blank, and the grower's `start_hour` of 9 became 5. Should setmap
   know this setting, and refuse to move it?
2. **A list that retires the release in the field resets its controllers, with no warning.** After
   `u8 m = 10`, the list `retire 1; u16 s = 600 from m times 60` is accepted, though nothing can ever
   be carried by that clause. The report just says "supports no older release". README.md warns of it.
3. **A supported release's steps can write in a newer release's range.** Release 2 has `u16 x = 7` at
   0x0001, and 1 and 3 lack it. Release 4 has `retire 2; reserve 1 2`, and supports 1 and 3. But 3's
   header still writes `x`, for a rollback to 2. On a controller that ran 4, 1, 3 and then 4, a counter
   of 99 in the range became 7, though neither 1 nor 3 has a setting there. Should the range be refused?
4. **Nothing initializes a new range,** so a boot counter starts from whatever an old setting left there.
5. **A forgotten `reserve` line isn't caught,** as a forgotten revision is. After `reserve 0 4`, the
   list `retire 1; u32 b = 1` puts `b` on those bytes. The ticket asks for this.
6. **Ranges may overlap between supported releases.** `reserve 4 4` and then `reserve 6 4` are both
   accepted, so if the counter has moved, each release's other code spoils the other's.
7. **The memory may shrink past a supported release's range** (the open question in NOTES.md). After
   `memory 16; reserve 12 4`, `memory 8` is accepted, and the report doesn't mention the range.
8. **A clause outlives the meaning of its names.** Release 2 has `u16 s = 60 from t times 60`. With
   1 and 2 retired, release 3 uses `u8 t` for something else, and 4 adds a plain `u16 s = 5`. Its
   upgrade carries `t` times 60 into `s`, and the report does show that.
9. **A setting that comes back can be half reset** by a power cut and a rollback. The report warns of
   it, and the list is accepted.
10. **A CR by itself doesn't end a comment.** `u8 a = 1 # c`, CR, `u8 b = 2` records `a` alone, silently.
11. **The order of retirements counts when a release is added again.** If release 3 was recorded with
    `retire 1 2`, then `retire 2 1` is refused as "a different list". NOTES.md asks for the same
    retirements, and doesn't say whether their order matters. Nothing is lost.

### What's called proved
No claim says that a dry run plans from the history and the list that were read. In a scratch copy, a
dry run that used only the first recorded release still had every claim in src/main.stet's `add`, `run`
and `print_release` proved. The committed code is right, and README.md now calls that part only tested.
