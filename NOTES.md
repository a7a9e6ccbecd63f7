# Notes

## Open questions
SPEC.md leaves these open. Each has the answer that the program gives today.

- **Does a deletion remove a row with the same timestamp?** No. SPEC.md says "exactly the older
  rows", so the row stays. Some databases let the deletion win.
- **Does a page wait for its repairs?** Yes. It's returned once the stale replicas have confirmed
  their corrections, and it fails if they don't in time. That's what makes rule 5 hold.
- **Which replicas are consulted?** The ones that the scan names, or else all of them. A silent one
  is never dropped or swapped for another.
- **Should a page that runs out of time repair what it has read so far?** It doesn't: repairs start
  only once the page is certain. So a page that can't cross a long run of deleted rows within its
  timeout fails the same way every time, with no fault, until the timeout is raised. With the
  defaults, 100,000 such rows are enough if four stale replicas differ slightly, since they take
  turns at extra fetches. Repairing early would let a retry get further, and asking every replica
  that's short at once would take fewer trips but fetch more.
- **Will scripts have thousands of wide deletions that remove little?** It's assumed that they won't.
  A deletion visits each row and earlier deletion in its range, even those that are newer. 20,000 of
  them over 20,000 newer rows take about half a minute. An index by timestamp would avoid that.

## Rules that must always hold
1. I'm shown a row only after every consulted replica has answered past its key.
2. A page has the newest version of each row that the consulted replicas hold, in key order. None
   is skipped, none is repeated, and none that one of them knows to be deleted comes back.
3. A short page means that the data has ended. A timeout is reported as a failure, never as a page.
4. A range deletion removes exactly the older rows within its bounds, in whatever order they arrive.
5. Once I've seen a page, every replica that it consulted is at least as up to date as that page.
6. A repair never invents a row, undoes a newer write or deletes more than someone asked for.

## Other rules
- An answer has no more rows than the fetch asked for, and no more deletions than that either. So
  a page that crosses many deletions takes extra fetches even if the replicas agree.
- Of two versions of a row with the same timestamp, the greater value wins, compared byte by byte.
- An extra fetch goes only to the replicas that have answered least far. It asks for a page's worth,
  or for as much as that replica has already sent for this page if that's more.
- A request with no reply is sent again every 100ms, until the page's timeout.
- Each page has the timeout that was set when it started. A reply that arrives just as that runs
  out still counts, but nothing more is sent then. So a timeout may name a replica whose extra fetch
  or repair there was no time to send, and `timeout 0ms` fails every page.
- Repairs cover the keys that every consulted replica has answered for, which may go past the page.
  A replica that wasn't consulted isn't repaired.
- A scan isn't a snapshot. A write that lands during it may be seen in whole, in part or not at all.
- A full page may be followed by an empty last one, if the replicas hadn't yet answered to the end.
- A failed page ends its scan, and names the keys that are left. Repairs that it had sent still apply.
- A write is sent once, so a replica that's down or loses the message misses it. The next line waits
  for the longest delay. Writes don't go through the coordinator.
- A replica keeps its data through a crash, and loses the messages that arrive while it's down. A
  crash of the coordinator fails the pages in progress at once.
- A `drop` replaces what's left of an earlier one for the same kind and replica.
- Deletions are remembered forever.
- The clock stops after about 36,500 simulated years, and every page from then on times out.
- A script is checked in full before any of it runs. A TIME has to fit in 32 bits of milliseconds,
  which is about 49 days. A `put` of more rows than fit in memory stops the program with code 102.
