# Which District Am I In

This server tells people which council, school district and local office serve them. Staff load the
districts' boundaries, with the dates on which each applies, and the server saves and indexes them.
Anyone can then send a point, a date and how uncertain the position is, and get back the districts
that they're certainly or possibly in. Callers may ask about one point or a long list of them. In
the background, the server reports places where two districts of one kind overlap.

## Running it

Build the server, and start it. It keeps the boundaries in the folder that `--data` names.

    stet build
    TOKENS=clerk:replace-this-with-a-secret tmp/main --listen 127.0.0.1:7400 --data data

`TOKENS` lists the staff, as `name:token` pairs with commas between. The server speaks plain lines
over TCP, with no TLS, so staff should connect from the same machine or through a tunnel.

Once it says that it's listening, run this in bash, in another terminal. It signs in, loads two
councils that lie side by side, looks up two points near their border, and then sends a list.

    exec 3<> /dev/tcp/127.0.0.1/7400
    cat >&3 <<END_OF_INPUT
    AUTH replace-this-with-a-secret
    LOAD
    BOUNDARY council west 2020-01-01 -
    RING 0 0 100 0 100 100 0 100
    BOUNDARY council east 2020-01-01 -
    RING 100 0 200 0 200 100 100 100
    COMMIT
    FIND 100 50 2027-01-09 0
    FIND 95 50 2027-01-09 10
    BULK
    POINT 50 50 2027-01-09 5
    POINT 50 50 2019-01-09 5
    END
    CREDIT 10
    END_OF_INPUT
    head -n 8 <&3

On a new data folder, that prints:

    OK
    LOADED 1 2
    FOUND 1 certain:council/east
    FOUND 1 possible:council/east possible:council/west
    READY 1 1024
    ROW 1 certain:council/west
    ROW 2
    DONE 2

The first point is exactly on the border, so it belongs to one council. The second may be up to 10
away from where it's given, so it could be in either. The list's last point asks about a date before
either council began, so its row names none.

## The protocol

Each command is a line of UTF-8 words, of up to 512 bytes. Coordinates are integers within
±1,000,000,000 on a flat map, in whatever unit the boundaries use. A radius is from 0 to
1,000,000,000 of that unit, and a date is `yyyy-mm-dd`. A district has a kind, which is `council`,
`school` or `office`, and a name, which is one word of up to 100 bytes with no control characters.

Staff change the map by a load, an amendment or a rename, and each of those makes a new, numbered
*edition*. Anyone may look up, with no token and no quota.

| Send | Reply |
|-|-|
| `FIND x y date radius` | `FOUND edition`, and `certain:kind/name` or `possible:kind/name` for each district |
| `STATUS` | `STATUS edition boundaries` |
| `BULK` | `READY edition 1024`, which opens a bulk call |
| `AUTH token` | `OK` |
| `LOAD` … `COMMIT` (staff) | `LOADED edition boundaries`, once they're on disk |
| `AMEND edition` … `COMMIT` (staff) | `AMENDED edition boundaries`, likewise, with the whole map's count |
| `RENAME kind old new` (staff) | `RENAMED edition boundaries`, likewise |
| `SHOW kind name` (staff) | `SHOWN edition n`, and n lines that give the district's boundaries |
| `AUDIT` (staff) | `AUDIT edition state n`, and n lines of `OVERLAP kind/name kind/name x y from until` |

A district is possible if the circle touches its border, and certain if the circle is wholly inside
it. With a radius of 0, a point on a border belongs to the district on its east, or on a level
border to the one on its north.

An answer lists councils, then schools, then offices, each in the order of their names' bytes. It
names 1,000 districts at most, of all kinds together, and is never cut short.

### Bulk calls

A bulk call answers a list of points, all from the edition that READY names. Each side sends only as
much as the other has given it credit for.

| Send | To |
|-|-|
| `POINT x y date radius` | Add a point. You may send 1024, and n more for each `CREDIT n` from the server |
| `CREDIT n` | Allow n more rows. Each is `ROW number`, and then the districts, `ERR bad` or `ERR too_wide` |
| `END` | End the list. `DONE rows` follows the last row |
| `CANCEL` | Drop the rest. The reply is `CANCELED rows`, unless DONE was already sent |

A FIND may be sent during a bulk call. It's answered from the latest edition, ahead of the points
that are waiting.

A call may stay open for an hour, and then gets `ERR expired`. A connection that's silent for a
minute is closed, unless it has a point that's waiting for credit or for its row. So a caller may
pause for the rest of the hour by holding back credit. `CREDIT 0` keeps any other connection open.

Staff come first. If a change is short of memory, the server ends bulk calls that are on old
editions, the oldest edition first. Such a call gets `ERR expired` and its connection is closed,
though a caller who doesn't read may miss that line. A call is never moved to another edition, and
one on the latest isn't ended for room. With 2 GB, nor are those on twenty small amendments in a
row.

### Loads

A load replaces all of the boundaries. It may have 100,000 of them, and 4,000,000 corners. Its lines
may have 64 KB, and only COMMIT gets a reply. It isn't refused for overlaps, or for jagged shapes.

| Line | Meaning |
|-|-|
| `BOUNDARY kind name from until` | A district's shape from one date to the day before another, or `-` for no end |
| `RING x y x y x y …` | A closed line of that shape. One inside another is a hole, and one apart from the rest is an island |
| `MORE x y …` | More corners for the latest ring |

If two rings of one boundary have the same set of corners, in any order and however often each is
given, the load gets `ERR repeated kind/name`. Different boundaries may share a ring. Two rings that
trace one outline with different corners aren't caught, and cancel each other.

**Beware of rings that overlap.** Where two rings of one boundary partly overlap, or one goes around
twice, that place is outside the district. The load is accepted, and the audit doesn't report it. So
give overlapping parcels as one ring around them both.

SHOW gives a district's boundaries in date order, as a load would, with rings and corners as
they were sent. A line has 1,000 corners at most. An unknown district has no lines.

### Amendments

An amendment changes a few districts. It names the edition that the clerk worked from, and has a
load's lines, and also `DROP kind name from until`, which takes no rings.

    AMEND 1
    BOUNDARY council west 2027-04-01 -
    RING 0 0 200 0 200 100 0 100
    DROP council east 2027-04-01 -
    COMMIT

A BOUNDARY gives its district that shape on just those dates, and a DROP leaves it none. The old
boundaries keep their other dates, so one may be shortened, removed or split. Pieces are never
joined. An amendment is made to the map as it is when it's saved. If it has several faults, it gets
the first of these errors that applies: a faulty line, `clash`, `repeated`, `unloaded`, `stale`,
`missing`, `empty` or `too_large`, `overlap`, and `too_slow`.

### Renames

A rename gives all of a district's boundaries a new name, on all of their dates, and frees the
old one. It names no edition, and overlaps don't block it. It gets the first of these errors that
applies: `bad`, `unloaded`, `missing` and `taken`.

Amendments that were worked from earlier editions carry on, unless they use the old name or the new
one for that kind. Those get `ERR stale`, since they would undo the rename or overwrite its
district.

### Audits

An audit starts by itself after each new edition and restart, and the next edition cancels it. Its
state is `running`, `complete`, `partial` (there are over 10,000 overlaps) or `failed`.

### Errors

An error is `ERR` and a word. These ones close the connection:

| Error | Meaning |
|-|-|
| `unknown` | There's no such command, or a BULK, CREDIT, END or CANCEL line is malformed. |
| `too_long` | The line has more bytes than are allowed. |
| `denied` | The token wasn't accepted, or the command is for staff and you haven't signed in. |
| `order` | The line isn't allowed here, such as a POINT with no call open or after END, or a second BULK. |
| `overrun` | You sent a point without credit for it, or gave more than 2^56 rows of credit in all. |
| `expired` | The bulk call was open for an hour, or was ended to make room for a change. Send the list again. |
| `busy` | The server has no room for another connection. Try again later. |

These ones leave it open:

| Error | Meaning |
|-|-|
| `bad` | An argument is missing, extra, malformed or out of range. |
| `unloaded` | No boundaries have been loaded yet, so there's nothing to look up, show, audit, amend or rename. |
| `too_wide` | The answer would name over 1,000 districts. Try a smaller radius. |

A change that's refused leaves the connection open too, and the map as it was. If one line of a load
or an amendment is at fault, the reply to COMMIT gives its number, counting from the line after LOAD
or AMEND. Of several districts or pairs, it names the one that an answer would list first.

| Error | Meaning |
|-|-|
| `unknown n` | Line n isn't one that belongs there. A DROP doesn't belong in a load. |
| `too_long n` | Line n has over 64 KB. |
| `bad n` | Line n has a bad argument, a ring of fewer than three corners, or dates that cover no day. |
| `order n` | Line n should have been a BOUNDARY's first RING, or it's a RING or a MORE with no boundary to add to. |
| `too_large n` | Line n passes the limit on boundaries or corners. With no number, the amended map would. |
| `empty n` | No line came before COMMIT. With no number, the amended map would have no boundaries. |
| `clash kind/name` | Two BOUNDARY or DROP lines name that district for the same date. |
| `repeated kind/name` | One of that district's boundaries has two rings with the same corners. |
| `stale` | The amendment's edition never existed, or was followed by a load, or by an amendment or a rename that names one of its districts. Read them again, and work from the latest. |
| `missing kind/name` | A DROP would take no day away from that district, or the district to be renamed has no boundaries. |
| `overlap kind/name kind/name x y date` | The amendment would make the two overlap on a date when they didn't. It gives the earliest such date, and a point that both would then hold. |
| `too_slow` | The server couldn't settle within 30 seconds whether the amendment makes an overlap. |
| `taken kind/name` | A district of that kind, even the one being renamed, has a boundary under the new name, on some date. |
| `busy` | There isn't enough memory for the change, even without the bulk calls on old editions. |
| `unsaved` | The change couldn't be written, as when the disk is full. The log says why. |

One more reply to a change is neither a yes nor a no. `ERR unsure` means that the disk failed, or
memory ran out, once the change was being written. It may or may not have been saved, so look at the
log, and check the map before you send it again.

## What's proved

`stet prove` proves the rules in this section for every input. The proofs begin once a line has been
read into values, and end before the reply is worded. They trust Stet's store and its check of a
token. In them, being "in" a district means that a ray from the point crosses an odd number of its
edges. The next section lists what they leave out.

**Lookups**
- A lookup is refused as too wide just when its whole answer would name over 1,000 districts.
- Otherwise, if you're in a district on your date, wherever in your circle you really are, it's
  named. If a district is called certain, you're in it. It's called possible just when your circle
  has a radius and reaches one of its edges.
- The indexes change nothing: the answer is what a scan of every boundary would give, in the same
  order. A lookup's geometry can't overflow.
- Where two districts share a border, a point within the two together is in exactly one. An extra
  corner partway along an edge changes nothing.
- A FIND is never put in the queue where bulk lists wait to be worked out.
- Trying a circle against a boundary takes no memory, however many edges it has.

**Bulk calls**
- An open call keeps one edition, and holds at most 1024 points.
- Each batch of rows is worked out from that edition. Rows answer the points in order and within the
  credit, whatever lines arrive meanwhile. No row is sent twice or skipped.
- Only CANCEL drops a point from an open connection, and CANCELED counts the rows that were sent.
- When calls are ended for room, they're just those on the oldest edition that has any, and never
  those on the latest.

**All changes**
- A connection can't load, amend, rename or show boundaries, or read an audit, until its token has
  been accepted.
- A change is confirmed only once it's saved.
- A load or an amendment is never saved if a line was found faulty, it names one district twice for
  one date, or one of its boundaries has two rings with the same corners. No other rings are taken
  for repeats.
- A load saves all of the boundaries that were built from its lines.
- After every change, and at startup, the index that lookups use has just the saved boundaries.
- The boundaries never change without a new edition number, and numbers never go down.

**Amendments**
- On the dates that an amendment names, a district gets just the shape that it gives, or none. Every
  other district and date keeps the shape that it had.
- Each change puts the districts that it changed in a *change record*, and a load counts as changing
  them all. An amendment is never saved if the record shows a change to one of its districts after
  the edition that it names. Clearing old entries from the record makes no stale edition fresh.
- On the map that it was checked against, an amendment never makes two districts of one kind overlap
  on a date when they didn't, though it may enlarge an overlap that's already there. That stays true
  if other districts are then renamed.

**Renames**
- Each of the district's boundaries gets the new name, and keeps its kind, rings and dates. Every
  other boundary stays as it was, and no two districts are merged.
- A rename's two names are accepted just when the old one has a boundary and the new one has none.
  If they aren't, nothing changes.
- A rename is recorded as a change to those two names, and to no others.

**Audits**
- A report that's called `complete` lists every two boundaries of one kind that hold the same
  integer point on the same date, however thin the overlap.
- Each overlap names two such boundaries, and just the dates that they share. That both hold its
  point is checked each time that one is reported.
- A report is kept under the edition that it was worked out from, and given for no other.
- An audit can't loop forever, though it may take very long.

## What's only tested

`stet test` runs the whole server on a simulated network, disk and clock, and compares it with a
plain model. With `--scripts`, it also runs the built server at the largest sizes and with little
memory. These things are tested in those ways, and aren't proved:

- **The protocol.** Each line is read rightly and passed on, the latest edition is fetched, and the
  reply is worded rightly. That includes what SHOW sends, and the numbers in READY, CREDIT, DONE and
  RENAMED. A stranger learns nothing of a token or an audit.
- **Geometry and dates.** The rule of the ray matches ordinary geometry, and a boundary's two dates
  cover the right days.
- **Accepting and refusing changes.** Faulty lines are found, and boundaries are built from the
  rest. A good change is accepted, and no history of changes gets a load refused. A bad one gets the
  right error, which includes finding an amendment's `missing`, `empty` and `too_large`.
- **Amendments and renames.** An old boundary is cut into the fewest pieces, with no date in two of
  them. An amendment is checked again if another clerk's is saved first. A rename neither waits for
  an amendment's check nor restarts one.
- **Failures.** The boundaries and the change record survive restarts, crashes and disk faults.
- **Waiting.** A FIND really is answered first, on a busy server or a bulk call's own connection.
  Rows do get sent, and costly lookups don't hold up staff.
- **Ending calls.** Calls are ended at the right times, their callers are told, that leaves staff
  enough room, and a pause ends none.
- **Audits.** An audit never overflows, and a load cancels it. One that panicked would be reported
  as `failed`.
- **Limits.** The server keeps to its limits on sizes and times.

## Size and speed

Allow 2 GB of memory for the largest map, and set `STET_MEMORY=2G` to hold the server to it. A
caller who doesn't read its replies holds about 250 KB. If such callers fill seven eighths of
memory, which at 2 GB takes thousands of them, the runtime may reset any connection, even a load's.
The change record takes up to 200 bytes for each district that's been amended or renamed since the
latest load, and adds about 4 s to the next load for each million of them.

These times were measured on four cores, with 100,000 boundaries and 4,000,000 corners. Changes are
saved one at a time, and each pauses lookups briefly.

| Work | Time | Longest pause for lookups |
|-|-|-|
| A load | 3 s, and up to 8 s beside 400 callers who don't read | 0.3 s |
| A small amendment or rename | 0.15 s | 25 ms |
| Cutting or renaming a boundary that has all of the corners | 0.7 s | 0.2 s |
| An amendment that replaces every district | 6 s | 0.5 s |
| An audit | Usually a few seconds | |

Bulk lists run at over a million rows a second. A FIND takes 0.1 ms when the server is idle. Beside
200 bulk lists at full speed, its median was 2 ms, and its worst was 76 ms.

Some inputs are much slower:
- **A few costly bulk lists can hold up other lists,** even after their callers have gone. Three
  held one up for 14 seconds. A point is costly if it takes thousands of edges to answer, as along a
  long east-west border. Single lookups don't wait for such lists.
- **An audit's time grows with the square of one district's count of dated boundaries in one
  place.** 40,000 took 21 seconds.
- **An audit is slow on jagged or tangled shapes.** An east-west border of 2,000,000 jagged corners
  took 50 seconds, and a ring that crosses itself billions of times could take days. Lookups go on
  meanwhile.
- **A small amendment takes a second at most, except in three cases,** where it may even get
  `too_slow`. Its shape may lie among many thousands of one neighbor's long edges, as between the
  teeth of a comb. It may have many periods, each with a shape that runs along millions of a
  neighbor's corners (0.25 s each) or spans 100,000 boundaries (0.04 s each). Or it may keep an old
  overlap between two shapes that are slow to audit.

## The code

NOTES.md has the rules that must always hold, and the finer ones that this page leaves out.

| Modules in src/ | What they do |
|-|-|
| `main`, `talk`, `staff` | Start the server, run each connection, and sign staff in |
| `protocol`, `boundaries` | Read each line, and define what's in a map |
| `plane`, `tree`, `shape`, `atlas` | Do the geometry, and index it for lookups |
| `bulk`, `stream`, `calls`, `lanes`, `bell` | Run bulk calls, and keep slow lookups off the serving thread |
| `receiving`, `draft` | Collect the lines of a load or an amendment, and check them |
| `loading`, `amending`, `renaming`, `showing`, `saving` | Carry out staff's commands |
| `amendment`, `vetting` | Work out what an amendment leaves, and whether it may be made |
| `state`, with its parts in state/, and `rewriting` | Hold what's saved, its three changes and the change record |
| `room`, `memory` | Find the memory for a change, and estimate how much it needs |
| `overlap`, `audit`, `auditor` | Find overlaps, and report them in the background |

The longer proofs are in src/proofs/. A module's own tests are beside it, and those of the whole
server are in src/scenes/. Each script in test/ says at its top what it tries, and their helpers are
in test/support/. slow/open_calls.py takes about a minute, and is run by hand.
