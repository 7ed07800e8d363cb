# Which District Am I In

A TCP server that tells people which council, school district and local office serve them. Staff
load and amend dated boundaries, which it saves, indexes and audits for overlaps. Anyone can then
ask about a point, a date and how uncertain the position is, singly or in bulk.

## Running it

    stet build
    TOKENS=clerk:replace-this-with-a-secret tmp/main --listen 127.0.0.1:7400 --data data

`TOKENS` lists the staff, as `name:token` pairs with commas between. There's no TLS, so staff
should connect from the same machine or through a tunnel. To try it, in bash:

    exec 3<> /dev/tcp/127.0.0.1/7400
    cat >&3 <<END_OF_INPUT
    AUTH replace-this-with-a-secret
    LOAD
    BOUNDARY council west 2020-01-01 -
    RING 0 0 100 0 100 100 0 100
    BOUNDARY council east 2020-01-01 -
    RING 100 0 200 0 200 100 100 100
    COMMIT
    FIND 100 50 2027-01-09 0
    FIND 95 50 2027-01-09 10
    BULK
    CREDIT 10
    POINT 50 50 2027-01-09 5
    POINT 50 50 2019-01-09 5
    END
    END_OF_INPUT
    head -n 8 <&3

That prints:

    OK
    LOADED 1 2
    FOUND 1 certain:council/east
    FOUND 1 possible:council/east possible:council/west
    READY 1 1024
    ROW 1 certain:council/west
    ROW 2
    DONE 2

## The protocol

Each command is a line of UTF-8 words, of up to 512 bytes. Coordinates are integers within
±1,000,000,000 on a flat map, in whatever unit the boundaries use. A radius is from 0 to
1,000,000,000 of that unit, and a date is `yyyy-mm-dd`. Each load, amendment or rename makes a new
*edition*.

| Send | Reply |
|-|-|
| `FIND x y date radius` | `FOUND edition`, and `certain:kind/name` or `possible:kind/name` for each district |
| `STATUS` | `STATUS edition boundaries` |
| `BULK` | `READY edition 1024`, which opens a bulk call |
| `AUTH token` | `OK` |
| `LOAD` … `COMMIT` (staff) | `LOADED edition boundaries`, once they're on disk |
| `AMEND edition` … `COMMIT` (staff) | `AMENDED edition boundaries`, likewise, with the whole map's count |
| `RENAME kind old new` (staff) | `RENAMED edition boundaries`, likewise |
| `SHOW kind name` (staff) | `SHOWN edition n`, and n lines that give the district's boundaries |
| `AUDIT` (staff) | `AUDIT edition state n`, and n lines of `OVERLAP kind/name kind/name x y from until` |

A district is possible if the circle touches its border, and certain if the circle is wholly inside
it. With a radius of 0, a point on a border belongs to the district on its east, or on a level
border to the one on its north.

An answer names 1,000 districts at most, and is never cut short. A FIND that would name more,
certain and possible and of all kinds together, gets `ERR too_wide`.

**Bulk calls** have credit in both directions, and keep the edition that READY names.

| Send | To |
|-|-|
| `POINT x y date radius` | Add a point. You may send 1024, and n more for each `CREDIT n` from the server |
| `CREDIT n` | Allow n more rows. Each is `ROW number`, and then the districts, `ERR bad` or `ERR too_wide` |
| `END` | End the list. `DONE rows` follows the last row |
| `CANCEL` | Drop the rest. The reply is `CANCELED rows`, unless DONE was already sent |

A FIND may be sent during a bulk call. It's answered from the latest edition, ahead of the points
that are waiting.

A call may stay open for an hour, and then gets `ERR expired`. A connection that's silent for a minute
is closed, unless it has a point that's waiting for credit or for its row. So a caller may pause for
the rest of the hour by holding back credit. `CREDIT 0` keeps any other connection open.

Staff come first. If a change is short of memory, the server ends bulk calls that are on old editions,
the oldest edition first. Such a call gets `ERR expired` and its connection is closed, though a caller
who doesn't read may miss that line. A call is never moved to another edition, and one on the latest
isn't ended for room. With 2 GB, nor are those on twenty small amendments in a row.

**A load** replaces all of the boundaries. Its lines may have 64 KB, and only COMMIT gets a reply.

| Line | Meaning |
|-|-|
| `BOUNDARY kind name from until` | A district's shape from one date to the day before another, or `-` for no end. The kind is `council`, `school` or `office` |
| `RING x y x y x y …` | A closed line of that shape. One inside another is a hole, and one apart from the rest is an island |
| `MORE x y …` | More corners for the latest ring |

If two rings of one boundary have the same set of corners, in any order and however often each is
given, the load gets `ERR repeated kind/name`. Different boundaries may share a ring. Two rings that
trace one outline with different corners aren't caught, and cancel each other.

**Beware of rings that overlap.** Where two rings of one boundary partly overlap, or one goes around
twice, that place is outside the district. The load is accepted, and the audit doesn't report it. So
give overlapping parcels as one ring around them both.

**SHOW** gives a district's boundaries in date order, as a load would, with rings and corners as
they were sent. A line has 1,000 corners at most. An unknown district has no lines.

**An amendment** changes a few districts. It names the edition that the clerk worked from, and has a
load's lines, and also `DROP kind name from until`, which takes no rings.

    AMEND 1
    BOUNDARY council west 2027-04-01 -
    RING 0 0 200 0 200 100 0 100
    DROP council east 2027-04-01 -
    COMMIT

A BOUNDARY gives its district that shape on just those dates, and a DROP leaves it none. The old
boundaries keep their other dates, so one may be shortened, removed or split. Pieces are never
joined. It's made to the map as it is when it's saved, or else gets the first of these that applies:

| Refusal | Reason |
|-|-|
| A faulty line, `clash` or `repeated` | As in a load, among its own lines. A DROP can clash too |
| `ERR unloaded` | There has been no load |
| `ERR stale` | Its edition never existed, or was followed by a load, or by an amendment or a rename that names one of its districts |
| `ERR missing kind/name` | A DROP would take nothing away |
| `ERR empty` or `ERR too_large` | The map would have no boundaries, or exceed a load's limits |
| `ERR overlap kind/name kind/name x y date` | The two would overlap on a date when they didn't. It's the earliest such date, and a point that both then hold |
| `ERR too_slow` | That couldn't be settled in 30 seconds |

Of several districts or pairs, the one that a reply would list first is named.

**A rename** gives all of a district's boundaries a new name, on all of their dates, and frees the
old one. It names no edition, and overlaps don't block it. It gets the first of these that applies:

| Refusal | Reason |
|-|-|
| `ERR bad` | A word is missing or extra, or a load wouldn't take the kind or a name |
| `ERR unloaded` | There has been no load |
| `ERR missing kind/old` | That district has no boundaries |
| `ERR taken kind/new` | A district of that kind, even this one, has a boundary under the new name, on any date |

Amendments that were worked from earlier editions carry on, unless they use the old name or the new
one for that kind. Those get `ERR stale`, since they would undo the rename or overwrite its district.

**An audit** starts by itself after each new edition and restart. Its state is `running`,
`complete`, `partial` (there are over 10,000 overlaps) or `failed`.

**Errors** are `ERR word`, and src/protocol.stet explains each word. A faulty load's error also has
the line's number, counting from the one after LOAD, or the district. Outside a load, the server
closes the connection after `unknown`, `denied`, `order`, `overrun`, `expired` and `too_long`. It
also does after `busy`, unless that's the reply to a load. All of that goes for an amendment too, and
a rename's `busy` also leaves the connection open.

## What's proved

These limits apply to every list below:
- **The proofs stop at the protocol's words.** Reading each line, passing on what it says, fetching
  the latest edition and wording the reply are only tested, by running the whole server against a
  plain model.
- "Inside" means that a ray crosses an odd number of edges. That this matches ordinary geometry is
  only tested, and so is which days a boundary's two dates cover.
- The proofs trust Stet's store and its token check. Surviving crashes and disk faults is tested by
  simulation.
- That a good load, amendment or rename is accepted is only tested. So are which refusal a bad one
  gets, and the limits on sizes and times.

**Lookups**
- A lookup is refused as too wide just when its whole answer would name over 1,000 districts.
- Otherwise, if you're in a district on your date, wherever in your circle you really are, it's
  named. If a district is called certain, you're in it. It's called possible just when your circle
  has a radius and reaches one of its edges.
- The indexes change nothing: the list is what a scan of every boundary would give, in the same
  order. A lookup's geometry can't overflow.
- Where two districts share a border, a point within the two together is in exactly one. An extra
  corner partway along an edge changes nothing.
- A FIND is never put in the queue where bulk lists wait to be worked out.
- Trying a circle against a boundary takes no memory, however many edges it has.

That a FIND really is answered first, on a busy server or a bulk call's own connection, is only
tested. So is that costly lookups don't hold up staff.

**Bulk calls**
- An open call keeps one edition, and holds at most 1024 points.
- Each batch of rows is worked out from that edition. Rows answer the points in order and within the
  credit, whatever lines arrive meanwhile. No row is sent twice or skipped.
- Only CANCEL drops a point from an open connection, and CANCELED counts the rows that were sent.
- When calls are ended for room, they're just those on the oldest edition that has any, and never
  those on the latest.

That rows do get sent, and the numbers in READY, CREDIT and DONE, are only tested. So are when calls
are ended, that their callers are told, that it leaves staff enough room, and that a pause ends none.

**Staff**
- A connection can't load, amend, rename or show boundaries, or read an audit, until its token has
  been accepted.

That a stranger learns nothing of a token or an audit is only tested, and so is what SHOW sends.

**Loads, amendments and renames**
- Each is confirmed only once it's saved.
- A load or an amendment is never saved if a line was found faulty, it names one district twice for
  one date, or one of its boundaries has two rings with the same corners. No other rings are taken
  for repeats.
- A load saves all of the boundaries that were built from its lines.
- After every change, and at startup, the index that lookups use has just the saved boundaries.
- The boundaries never change without a new edition number, and numbers never go down. That they
  don't go down is also checked at each change.

Finding the faulty lines, and building boundaries from the rest, are only tested. So is that no
history of changes gets a load refused.

**Amendments**
- On the dates that an amendment names, a district gets just the shape that it gives, or none. Every
  other district and date keeps the shape that it had.
- It never overwrites a change made after the edition that it names. What's proved is that each
  change records which districts it changed (a load changes them all), and that an amendment is
  never saved against that record. Clearing old entries from it makes no stale edition fresh. That
  the record lasts through a restart is only tested.
- It never makes two districts of one kind overlap on a date when they didn't, though it may enlarge
  an overlap that's already there. That's proved for the map that it was checked against, and stays
  true if other districts are then renamed. That it's checked again if another clerk's amendment is
  saved first is only tested.

Also only tested are the refusals `missing`, `empty` and `too_large`, and that an old boundary is cut
into the fewest pieces, with no date in two of them.

**Renames**
- Each of the district's boundaries gets the new name, and keeps its kind, rings and dates. Every
  other boundary stays as it was, and no two districts are merged.
- Its two names are accepted just when the old one has a boundary and the new one has none. If they
  aren't, nothing changes.
- It's recorded as a change to those two names, and to no others.

The count in its reply is only tested, and so is that it neither waits for an amendment's check nor
restarts one.

**Audits**
- A report that's called `complete` lists every two boundaries of one kind that hold the same
  integer point on the same date, however thin the overlap.
- Each overlap names two such boundaries, and just the dates that they share. That both hold its
  point is checked each time that one is reported.
- A report is kept under the edition that it was worked out from, and given for no other.
- An audit can't loop forever, though it may take very long.

That an audit never overflows, and that a load cancels it, are only tested. One that panicked would
be reported as `failed`.

**The scripts in test/** run the built server. full_size.py tries the largest sizes, non_readers.py
and costly_lookups.py load beside strangers, old_editions.py changes the map beside their open
calls, long_history.py loads after many amendments, and full_memory.py tries `ERR busy`.
large_amendments.py amends the largest maps, small_amendments.py times small shapes beside large
ones, and slow_amendment.py waits for `too_slow`. renames.py renames the largest districts, and
others beside a slow amendment. slow/open_calls.py takes about a minute, and is run by hand.

## Size and speed

A load may have 100,000 boundaries and 4,000,000 corners. At that size, on four cores, it takes
about 3 s, and pauses lookups for up to 0.3 s while it's saved. Bulk lists run at over a million
rows a second. A FIND takes 0.1 ms when the server is idle, 1 ms beside 32 bulk lists at full speed,
and up to 7 ms beside 200. One that takes thousands of edges, as along a long east-west border, is
worked out on another thread, and the largest load takes 2 to 5 s beside 300 callers who send those.

Allow 2 GB of memory, and set `STET_MEMORY=2G` to hold the server to it. A caller who doesn't
read its replies holds about 250 KB of that, and the largest load takes 3 to 8 s beside 400 of them.
A change that has no room even without the old editions gets `ERR busy`. But if thousands of such
callers fill seven eighths of memory, the runtime may reset any connection, even a load's.

A small amendment to a map of that size takes about 0.15 s, and pauses lookups for up to 25 ms. A
boundary that it cuts is saved again whole, which for 4,000,000 corners takes 0.5 s and pauses them
for up to 0.2 s. Amendments are saved one at a time. One that replaces every district takes 6 s, and
pauses them for up to 0.5 s. Editions share their shapes, so a bulk call on one that has since been
amended holds only about 7 MB, and the shapes that were replaced.

A small amendment takes a second at most, even if its shape spans the map, as a long strip or a
district with a distant island does. These can take longer, or get `too_slow`:
- A shape that lies among many thousands of one neighbor's long edges, as between the teeth of a comb
  or the loops of a ring that crosses itself.
- A shape that runs along millions of a neighbor's corners, which takes about 0.25 s for each period
  that's given. One whose bounding rectangle covers 100,000 boundaries takes 0.04 s a period.
- One that keeps an old overlap, if the two old shapes are slow to audit.

Renaming a small district on that map takes about 0.08 s, and pauses lookups for up to 25 ms. Renames
are saved one at a time, and wait for a load or an amendment that's being written. The district's
boundaries are saved again whole, so one of 4,000,000 corners takes up to 0.7 s, and pauses lookups
for up to 0.2 s.

The server records each district that's been amended or renamed since the latest load, in up to 200
bytes. The next load clears that, which adds about 4 s for each million names.

An audit of that size usually takes a few seconds. It compares each two districts whose bounding
rectangles overlap, and the time for one pair grows with the corners in that overlap, multiplied by
the edges that one east-west line crosses there. If one has far fewer corners, only those near it
count. A jagged east-west border of 2,000,000 corners took 50 s, and a ring that crosses itself
billions of times could take days. Lookups go on meanwhile, and the next edition cancels it.

## The code

In src/, `plane`, `tree`, `shape` and `atlas` are the geometry and the index, and `overlap` and
`audit` find overlaps. `protocol`, `draft`, `bulk`, `amendment` and `vetting` have the protocol's
rules, and never wait. `talk` runs a connection, with `loading`, `amending`, `renaming`, `saving`,
`showing`, `stream`, `lanes`, `bell` and `staff`. `calls` keeps the open calls' editions, and `room`
ends old ones for a change. `state` is what's saved, with `rewriting` for the
rows of an amendment or a rename, and `auditor` is the background work. The longer proofs are in
src/proofs/.
