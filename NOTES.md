# Notes

## Open questions about the spec
- **May a load make clerks' editions stale before it's saved?** Taken as yes, but only if the record
  of which districts have changed is what leaves it no room. With 2 GB, that takes about four
  million names. The record is then dropped, and amendments from before the latest edition get
  `ERR stale`, even if the load goes on to fail. No boundary changes, and rules 11 and 14 both hold.

## Rules that must always hold
1. If I stand on a border that two districts share, I'm in exactly one of them.
2. I'm told every district that I could be in, or else that there are over 1,000 of them. I never
   get part of an answer. One is called certain only if I'm in it wherever in my circle I really am.
3. I'm answered from the borders that are in force on my date, islands and holes included.
4. My whole bulk list is answered from one set of boundaries: each row once, in order, and never
   more rows than I gave credit for. Or else it's visibly ended, and my pausing alone doesn't end it
   within its hour.
5. My single lookup isn't queued behind a bulk list, even one on my own connection.
6. An audit reports every two districts of one kind that hold the same place on the same date, and
   no others. If it has no room for them all, it doesn't say that it's complete.
7. Only staff change the boundaries or read them back. A load, an amendment or a rename takes effect
   whole or not at all, and one that was confirmed survives a crash. A restart changes no answer.
8. Someone who isn't staff learns nothing of a token or an audit, and no token is logged or saved.
9. A few hundred callers without a token can't keep staff from loading, amending or renaming,
   whatever they ask or keep open.
10. A load or an amendment that gives one boundary the same ring twice changes nothing.
11. My amendment changes only the districts and dates that I name, and never overwrites a change made
    after the edition that I worked from.
12. No amendment makes two districts overlap on a date when they didn't, even if two clerks commit
    at once.
13. My rename changes only that district's name. It keeps its shapes and dates, and is never merged
    with another.
14. A load within the limits is never refused because of the changes that came before it.

## Other rules
- A reply lists councils, then schools, then offices, each in the order of their names' bytes.
- A circle that only touches a border crosses it.
- Loading and reading audits need a staff token, and anyone may look up. Callers have no quota.
- A name is one word of up to 100 bytes, with no control characters. Names are compared exactly.
- A load is refused if it has no boundaries, or gives one district two shapes on the same date.
- A faulty line is reported ahead of a `clash`, and a `clash` ahead of a repeated ring. Of several
  districts with a repeated ring, the one that a reply would list first is named.
- Saved data with a repeated ring still opens, and there the two rings cancel each other.
- Old calls are only ended when a change is short of room. A load that plainly can't fit beside the
  latest edition ends none, and nor does a faulty one, unless there's no room to check its lines.
- A clerk's own call that's ended during their change gets `ERR expired` after that change's reply.
- A load that doesn't fit in memory gets `ERR busy`, and its remaining lines may not be checked. An
  unread SHOW keeps its edition, and isn't ended for room. If memory runs out once the load has
  begun to be written to disk, it gets `ERR unsure`. The same goes for a rename, and for an
  amendment, which is also `busy` if its whole map couldn't be loaded in this memory.
- A load isn't refused for overlaps. A lookup in one names both districts, even as certain.
- Rings may go either way round, and may cross. A place that an even number of one district's rings
  go around is outside it, and every ring counts as a border.
- Adjoining rings aren't merged, so a district is only `possible` along their seam.
- A jagged or tangled boundary isn't refused. Its audit may stay `running` for days.
- A FIND that takes thousands of edges, or is near over 256 boundaries, waits in line with others
  like it, and gets the edition that's latest at its turn. Staff and other FINDs don't wait for it.
- Of two loads at the same time, the one that's saved later stays.
- An amendment with no lines gets `ERR empty 1`.
- If another amendment is saved while one is being checked, that one is checked again, with a new 30
  seconds. Other amendments wait for that, so a small one can then take over a second.
- An AMEND line without one integer gets `ERR bad` at once, and opens no amendment.
- An amendment's own BOUNDARY lines and corners have a load's limits. Its DROP lines have none.
- A DROP needs only one of its dates to have a shape. In a load, it's an `unknown` line.
- A BOUNDARY that repeats a district's shape is still a change, and makes older amendments stale.
- Data saved before there were amendments counts as loaded at its latest edition.
- Renaming a small district on the largest map takes a second at most. A rename doesn't wait for an
  amendment's check, and doesn't make it start again.
- A RENAME that isn't UTF-8 gets `ERR bad`, as such a name does in a load.
- Before the first load, FIND, BULK and AUDIT get `ERR unloaded`, and not an empty answer.
- An audit gives one place for each pair of boundaries, with the dates that they share.
- A sliver that holds no integer point isn't an overlap.
- A connection has one bulk call at a time. CREDIT and CANCEL are ignored if none is open.
- A malformed POINT spoils only its own row, even if it isn't UTF-8, unless its line is too long.
- Connections that each send many lines at once take turns, and together get about as much of the
  server's time as one load does.
- A line has 30 seconds to arrive, from its first byte. Its ending doesn't count toward its size.
- A caller with a point that's waiting for credit may also leave its replies unread for the call's
  hour, where others have a minute. A half-sent line or load keeps its usual limit.
- A list without its DONE, as after a shutdown, is incomplete.
