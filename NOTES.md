# Notes

## Rules that must always hold
1. If I stand on a border that two districts share, I'm in exactly one of them.
2. I'm told every district that I could be in on my date, islands and holes included, or else that
   there are over 1,000 of them. I never get part of an answer. One is called certain only if I'm in
   it wherever in my circle I really am.
3. My whole bulk list is answered from one set of boundaries: each row once, in order, and never
   more rows than I gave credit for. Or else it's visibly ended, and my pausing alone doesn't end it
   within its hour.
4. My single lookup isn't queued behind a bulk list, even one on my own connection.
5. An audit reports every two districts of one kind that hold the same place on the same date, and
   no others. If it has no room for them all, it doesn't say that it's complete.
6. Only staff change the boundaries or read them back. Nobody else learns anything of a token or an
   audit, and no token is logged or saved.
7. A load, an amendment or a rename takes effect whole or not at all, and one that was confirmed
   survives a crash. A restart changes no answer.
8. Staff aren't kept out. A few hundred callers without a token can't keep them from loading,
   amending or renaming, whatever they ask or keep open. A load within the limits is never refused
   because of the changes that came before it.
9. A load or an amendment that gives one boundary the same ring twice changes nothing.
10. My amendment changes only the districts and dates that I name, and never overwrites a change
    made after the edition that I worked from.
11. No amendment makes two districts overlap on a date when they didn't, even if two clerks commit
    at once.
12. My rename changes only that district's name. It keeps its shapes and dates, and is never merged
    with another.

## Other rules

### Names and shapes
- Names are compared by their bytes, so two that look the same may be different districts.
- Rings may go either way round, and may cross. A place that an even number of one district's rings
  go around is outside it. Every ring counts as a border, so a district is only `possible` along the
  seam between two of its own.
- A lookup where districts overlap names them all, even as certain.
- An audit gives one place for each pair of boundaries, with the dates that they share. A sliver
  that holds no integer point isn't an overlap.

### Changes
- In a load too, a faulty line is reported ahead of a `clash`, and that ahead of a repeated ring.
- Of two loads at the same time, the one that's saved later stays.
- An AMEND line without one integer gets `ERR bad` at once, and opens no amendment.
- An amendment's own BOUNDARY lines and corners have a load's limits. Its DROP lines have none.
- A BOUNDARY that repeats a district's shape is still a change, and makes older amendments stale.
- If another amendment is saved while one is being checked, that one is checked again, with a new 30
  seconds. Other amendments wait for that, so a small one can then take over a second.
- Renaming a small district on the largest map takes a second at most. A rename doesn't wait for an
  amendment's check, and doesn't make it start again.
- In data from before there were amendments, every edition but the latest is stale. In data from
  before repeated rings were refused, two such rings cancel each other.

### When memory is short
- A load that has no room otherwise drops the change record. Every edition but the latest is then
  stale, even if the load goes on to fail. With 2 GB, it takes about four million names in the
  record for that to happen.
- A load that plainly can't fit beside the latest edition ends no bulk call. Nor does a faulty one,
  unless there's no room to check its lines.
- A clerk's unread SHOW keeps its edition, and isn't ended for room. A clerk's own bulk call that's
  ended during their change gets `ERR expired` after that change's reply.
- The remaining lines of a change that gets `ERR busy` may not have been checked. An amendment is
  also `busy` if its whole map couldn't be loaded in this memory.

### Connections
- A FIND that takes thousands of edges, or is near over 256 boundaries, waits in line with others
  like it, and gets the edition that's latest at its turn. Staff and other FINDs don't wait for it.
- Connections that each send many lines at once take turns, and together get about as much of the
  server's time as one load does.
- CREDIT and CANCEL are ignored if no bulk call is open. A list without its DONE, as after a
  shutdown, is incomplete.
- A command that isn't UTF-8 is `unknown`, except that such a RENAME or POINT is `bad`. A malformed
  POINT spoils only its own row, unless its line is too long.
- A line has 30 seconds to arrive, from its first byte. Its ending doesn't count toward its size.
- A caller may leave replies unread for a minute, or for the call's hour if it has a point that's
  waiting for credit. That gives a half-sent line or load no more time.
