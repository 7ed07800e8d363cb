# Reviews

## 2027-01-09, at d8bf6bd

Everything was run on the built server, as staff, on four cores with `STET_MEMORY=2G`. Two bugs were
found. No wrong answer to a lookup was.

### Bug 1. A small amendment takes many seconds, or is refused, beside a district of many islands

**Input.** Load two councils from 2020-01-01, with no end. Nothing is jagged, and nothing overlaps.
- `isles` has 316 × 316 round islands, each of 40 corners and radius 33,000 (3,994,240 corners).
  Island (i, j) is centered on (100000 i + a, 100000 j + b), where a and b are drawn afresh for each
  island, from 40,000 to 59,999.
- `edge` is an L-shaped strip along their south and west, which touches none of them:
  `RING -1000 -1000 31600000 -1000 31600000 0 0 0 0 31600000 -1000 31600000`.

Wait for the audit to complete, and then move the strip's outer side away from the islands:

    AMEND 1
    BOUNDARY council edge 2028-01-01 -
    RING -2000 -2000 31600000 -2000 31600000 0 0 0 0 31600000 -2000 31600000
    COMMIT

**Right answer.** `AMENDED 2 3`, within a second. The ticket for amendments and NOTES.md both say that
a small amendment to the largest map takes a second at most. This one has six corners, and nobody
else was using the server.

**What happened.** `AMENDED 2 3` came after 22 s. Sending `edge` the ring that it already had took as
long. Moving it in two stages (the same ring for 2028 only, and one with -3000 from 2029-01-01) got
`ERR too_slow` after 30 s, where `AMENDED 2 4` is right.

It's also slow on a shire with a hole for each town, and the same strip beside it. With 70 × 70 towns
of 400 corners, like test/full_size.py's, it took 3.2 s. With 223 × 223 of 40 corners, it took 8.7 s.

### Bug 2. After enough amendments, every load is refused for good

It takes over a million names, so it's unlikely. But no command or restart that was tried undoes it.

**Input.** Load 100,000 square schools, side by side. School i is named `0-i`, padded with `x` to 100
bytes. Then, for k from 1 to 12, send `AMEND k`, which drops every school from 2020-01-01 and gives
its square to a new one named `k-i`, padded likewise. Each gets `AMENDED`, with 100000 boundaries.
Then send:

    LOAD
    BOUNDARY council w 2020-01-01 -
    RING 0 0 100 0 100 100 0 100
    COMMIT

**Right answer.** `LOADED 14 1`. A load replaces everything, no limit was passed, and the disk is
healthy and has room.

**What happened.** `ERR unsaved`, on every try, even after a restart with `STET_MEMORY=8G`. A rename
still worked. The log has "a change can write at most 134217728 bytes". After 11 such amendments this
load is accepted, but one of the largest size was already refused after 10.

### For the owner to decide

Each of these is named in README.md, NOTES.md or a ticket, and each could hurt a user.

1. **Strangers can hold up loads and amendments by keeping old editions.** On the largest map, one
   connection without a token sent `BULK` before each small amendment, and read nothing. With 80 of
   them, the largest load got `ERR busy` (with 40 it loaded). With 162, so did a small amendment and a
   rename. `CREDIT 0` twice a minute kept them open, and closing them ended it. NOTES.md allows this
   `busy`, but its rule 9 says that a few hundred such callers can't keep staff from loading, and
   amendments are meant to be frequent.
2. **Any old overlap lets an amendment make it as large as it likes.** Load `w` from x = 0 to 101 and
   `e` from 100 to 200, and amend `w` to reach 200. That's accepted, and everyone in `e` is then told
   that they're certainly in both councils. The audit gives one place for a pair, whatever the size.
3. **An outline that's given twice, once with an extra corner, still makes a district vanish.**
   `RING 0 0 100 0 100 100 0 100` and `RING 0 0 50 0 100 0 100 100 0 100` load with a clean audit, and
   `FIND 50 50 2027-01-09 5` names nobody.
4. **Names that look the same aren't `taken`.** One council was renamed `Café` with U+00E9, and another
   `Café` with U+0301. A name that can't be seen at all, U+200B, is accepted too.

### Tried, with nothing found

- 15,000 random loads, amendments, renames, SHOWs, audits, lookups and kills, against a new model with
  exact fractions. Every reply matched, including which refusal, pair and date was given.
- Eight clerks renaming and amending at once, through 30 kills. No confirmed rename was lost, and no
  edition's number was given twice.
- Four slow amendments at once, beside wide lookups, bulk calls, renames and small amendments.
- Odd names, dates and numbers, clients that close their sending side early, and unfinished last lines.
- The largest grid, a ring of 4,000,000 corners and 1,333,333 rings, with changes and restarts between.
- A limit on file size, a data folder removed while in use, and a second server on one folder.
- A data file cut short. After a clean stop, the server won't start if a change is missing. After a
  kill, it may start at an earlier edition, and logs that it removed an incomplete end.

### What's called proved

These three slips were made together in a scratch copy, and all 227 claims were still proved. None is
in the program, but README.md called the rules that they break proved, and is corrected.
- `State.has_borders_of` accepts one edition too many, so two clerks at once could make an overlap.
- `State.rebuild_index` clears `amended_in`, so a restart forgets which districts were changed.
- `loading.amend` passes on the latest edition, in place of the one that the clerk named.
