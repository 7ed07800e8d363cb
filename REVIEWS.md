# Reviews

## 2027-01-09, at d8bf6bd

Everything was run on the built server, as staff, on four cores with `STET_MEMORY=2G`. Two bugs were
found. No wrong answer to a lookup was.

### Bug 1. A small amendment takes many seconds, or is refused, beside a district of many islands

**Input.** Load two councils from 2020-01-01, with no end. Nothing is jagged, and nothing overlaps.
- `isles` has 316 × 316 round islands, each of 40 corners and radius 33,000 (3,994,240 corners).
  Island (i, j) is centered on (100000 i + a, 100000 j + b), where a and b are drawn afresh for each
  island, from 40,000 to 59,999.
- `edge` is an L-shaped strip along their south and west, which touches none of them:
  `RING -1000 -1000 31600000 -1000 31600000 0 0 0 0 31600000 -1000 31600000`.

Wait for the audit to complete, and then move the strip's outer side away from the islands:

    AMEND 1
    BOUNDARY council edge 2028-01-01 -
    RING -2000 -2000 31600000 -2000 31600000 0 0 0 0 31600000 -2000 31600000
    COMMIT

**Right answer.** `AMENDED 2 3`, within a second. The ticket for amendments and NOTES.md both say that
a small amendment to the largest map takes a second at most. This one has six corners, and nobody
else was using the server.

**What happened.** `AMENDED 2 3` came after 22 s. Sending `edge` the ring that it already had took as
long. Moving it in two stages (the same ring for 2028 only, and one with -3000 from 2029-01-01) got
`ERR too_slow` after 30 s, where `AMENDED 2 4` is right.

It's also slow on a shire with a hole for each town, and the same strip beside it. With 70 × 70 towns
of 400 corners, like test/full_size.py's, it took 3.2 s. With 223 × 223 of 40 corners, it took 8.7 s.

### Bug 2. After enough amendments, every load is refused for good

It takes over a million names, so it's unlikely. But no command or restart that was tried undoes it.

**Input.** Load 100,000 square schools, side by side. School i is named `0-i`, padded with `x` to 100
bytes. Then, for k from 1 to 12, send `AMEND k`, which drops every school from 2020-01-01 and gives
its square to a new one named `k-i`, padded likewise. Each gets `AMENDED`, with 100000 boundaries.
Then send:

    LOAD
    BOUNDARY council w 2020-01-01 -
    RING 0 0 100 0 100 100 0 100
    COMMIT

**Right answer.** `LOADED 14 1`. A load replaces everything, no limit was passed, and the disk is
healthy and has room.

**What happened.** `ERR unsaved`, on every try, even after a restart with `STET_MEMORY=8G`. A rename
still worked. The log has "a change can write at most 134217728 bytes". After 11 such amendments this
load is accepted, but one of the largest size was already refused after 10.

### For the owner to decide

Each of these is named in README.md, NOTES.md or a ticket, and each could hurt a user.

1. **Strangers can hold up loads and amendments by keeping old editions.** On the largest map, one
   connection without a token sent `BULK` before each small amendment, and read nothing. With 80 of
   them, the largest load got `ERR busy` (with 40 it loaded). With 162, so did a small amendment and a
   rename. `CREDIT 0` twice a minute kept them open, and closing them ended it. NOTES.md allows this
   `busy`, but its rule 9 says that a few hundred such callers can't keep staff from loading, and
   amendments are meant to be frequent.
2. **Any old overlap lets an amendment make it as large as it likes.** Load `w` from x = 0 to 101 and
   `e` from 100 to 200, and amend `w` to reach 200. That's accepted, and everyone in `e` is then told
   that they're certainly in both councils. The audit gives one place for a pair, whatever the size.
3. **An outline that's given twice, once with an extra corner, still makes a district vanish.**
   `RING 0 0 100 0 100 100 0 100` and `RING 0 0 50 0 100 0 100 100 0 100` load with a clean audit, and
   `FIND 50 50 2027-01-09 5` names nobody.
4. **Names that look the same aren't `taken`.** One council was renamed `Café` with U+00E9, and another
   `Café` with U+0301. A name that can't be seen at all, U+200B, is accepted too.

### Tried, with nothing found

- 15,000 random loads, amendments, renames, SHOWs, audits, lookups and kills, against a new model with
  exact fractions. Every reply matched, including which refusal, pair and date was given.
- Eight clerks renaming and amending at once, through 30 kills. No confirmed rename was lost, and no
  edition's number was given twice.
- Four slow amendments at once, beside wide lookups, bulk calls, renames and small amendments.
- Odd names, dates and numbers, clients that close their sending side early, and unfinished last lines.
- The largest grid, a ring of 4,000,000 corners and 1,333,333 rings, with changes and restarts between.
- A limit on file size, a data folder removed while in use, and a second server on one folder.
- A data file cut short. After a clean stop, the server won't start if a change is missing. After a
  kill, it may start at an earlier edition, and logs that it removed an incomplete end.

### What's called proved

These three slips were made together in a scratch copy, and all 227 claims were still proved. None is
in the program, but README.md called the rules that they break proved, and is corrected.
- `State.has_borders_of` accepts one edition too many, so two clerks at once could make an overlap.
- `State.rebuild_index` clears `amended_in`, so a restart forgets which districts were changed.
- `loading.amend` passes on the latest edition, in place of the one that the clerk named.

## 2027-01-09, a second review, at 1e82efb

This one looked where the first didn't, on the same setup. It found two more bugs, and both are about
time. It found no wrong answer and no lost data. The code hasn't changed since bugs 1 and 2.

### Bug 3. Five strangers who don't read make a 3 s load take over four minutes

It needs a map with a very long east-west border, such as a parallel that's given point by point.

**Input.** Load two councils from 2020-01-01, with no end. They share a straight border, with a corner
at (10 i, 0) for each i from 0 to 1,999,997. `north` then closes by `19999970 1000000 0 1000000`, and
`south` by `19999970 -1000000 0 -1000000`. The audit is clean at once.

Open five connections without a token. Each sends `FIND 5 0 2027-01-09 0` 5,000 times (110 KB), and
reads nothing. Five seconds later, as staff, load 100,000 schools. They're squares of side 100 with
40 corners each, side by side, 316 to a row.

**Right answer.** `LOADED 2 100000`, in about twice the 3 s that it takes alone. NOTES.md says that
connections that send many lines at once "together get about as much of the server's time as one load
does", and its rule 9 is that a few hundred such callers can't keep staff from loading. README.md gives
3 to 8 s beside 400. NOTES.md lets one such FIND hold up others for about 50 ms, and here it takes 90.

**What happened.** `LOADED 2 100000` came after 287 s. With three strangers, it took 6 s.
- With each corner's y drawn from -1 to 1, it took 259 s beside five, and 273 s beside 300. Beside
  300, an ordinary FIND also waited 23 s. With a tenth of the corners, the load took 20 s beside 300.
- Beside 50 strangers who each send that FIND, read its reply and send it again, the load had no reply
  until they stopped, after seven minutes.
- On a map of 99,000 four-corner schools and such a border of 1,799,000 corners, five who don't read
  made a one-line DROP take 1.6 to 2.3 s. Alone it takes 0.3 s, and the rule is a second at most.

### Bug 4. A small amendment to a district with a distant island takes over a second

It's minor. Unlike in bug 1, every district is a plain square.

**Input.** Load 316 × 316 schools as above, from (0, 0), with `s00000` in that corner. Wait for the
audit. Then send `AMEND 1` with these lines for each year from 2030 to 2034, and `COMMIT`. The island
is off the far corner of the map, and its side grows by 1 each year.

    BOUNDARY school s00000 2030-01-01 2031-01-01
    RING 0 0 100 0 100 100 0 100
    RING 31600 31600 31700 31600 31700 31700 31600 31700

**Right answer.** `AMENDED 2 99862` within a second, since it has just 40 corners and the server is idle.

**What happened.** That reply came after 2.4 s. With one period in place of five, it took 0.6 s.

### More for the owner to decide

5. **A bulk caller that holds back credit for a minute loses its list.** Send `BULK`, a POINT and
   `END`, with no CREDIT. After 60 s the connection is closed, with no error. NOTES.md spares a silent
   connection that's "owed rows", and this one has a row waiting. README.md doesn't mention the minute,
   or that `CREDIT 0` keeps a call open.
6. **Two parcels of one district that partly overlap leave a gap, with no warning.** One boundary with
   `RING 0 0 100 0 100 100 0 100` and `RING 50 0 150 0 150 100 50 100` loads with a clean audit, and
   `FIND 75 50 2027-01-09 5` names nobody. That's NOTES.md's rule, but README.md calls any ring that isn't
   inside another an island. A RING that goes around its outline twice makes the district vanish too.
7. **Three slow lists hold up every other list, even once their callers have gone.** On bug 3's map with
   the uneven border, three callers each sent 1,024 of that point with credit, and hung up. Another
   caller's list of one ordinary point then waited 27 s. Single lookups don't wait for slow lists.

### Tried, with nothing found

- Data saved by the builds at 5622217, 9b0bd53 and 9e12c19, after a stop and after a kill. It opens,
  with the right answers and staleness. Those builds refuse the newer data.
- 56,000 pairs of shapes with corners at the coordinates' limits, and slivers between them. Their
  audits, amendments and 677,000 lookups agreed with checks in exact fractions, and nothing overflowed.
- 4,900 bulk calls from 12 callers, with lines split at random, CANCELs and FINDs, through 1,100 loads.
- A call kept open for a real hour (`ERR expired`), and a load and lists drawn out over 200 s.
- Small amendments, renames and the largest load beside up to 400 busy callers, on a plain grid. The
  slowest load took 12 s, and no amendment or rename took over 0.3 s.
- The largest load many times over, and six at once. Stops and kills during it. A SHOW of 2,000,000
  corners that was read slowly, through a rename and 25 loads. A data folder reached through a link.
- The largest maps that 64, 160 and 400 MB accept, with a restart in the same memory. Renames and
  amendments of a large district as memory fills. An amendment of 1,300,000 DROPs.
- Histories of up to 1,000 dates for each district. One district with 100,000 dates is slow (its audit
  was still running after 100 s, and sending it back got `too_slow`), but no real map has one.
