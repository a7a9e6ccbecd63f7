# Notes

## Open questions
None.

## Rules that must always hold
1. I'm shown a row only after every consulted replica has answered past its key.
2. A page has the newest version of each row that the consulted replicas hold, in key order. None
   is skipped, none is repeated, and none that one of them knows to be deleted comes back. With
   `where`, it has just those whose newest version has that value.
3. A short page means that the data has ended, and with `where` that it reached the end of the scan's
   range. A timeout is reported as a failure, never as a page.
4. A range deletion removes exactly the older rows within its bounds, in whatever order they arrive.
5. Once I've seen a page, every replica that it consulted is at least as up to date as that page.
6. A repair never invents a row, undoes a newer write or deletes more than someone asked for, even
   if its page has failed, and however late it arrives. It goes only to a consulted replica.
7. When a page times out or starts over, and its repairs get through, each replica that it consulted
   has caught up with all that the page had read, among the keys that they had all answered for.
8. If W replicas confirmed a write, a page that starts later needs R, and R + W exceeds the number
   of replicas, then that page reflects the write, whatever is lost, delayed, repeated or crashed.
   It shows no row that the write replaced or deleted, and misses none that it put within the page's
   range, unless that has been replaced or deleted, or lacks the value that `where` asks for.
9. No replica counts twice toward `need`, and an ack confirms only the write or repair that it
   answers.
10. A fetch, even a resent one, is answered from what the replica holds when it arrives.

## Other rules

### Writes
- When timestamps tie, a row survives a deletion, and of two versions of a row the greater value
  wins, compared byte by byte.
- A write without `need` is sent once, so a replica that's down or loses the message misses it. The
  next line waits for the longest delay. It doesn't go through the coordinator, and has no number.
- A write with `need N` ends at the Nth replica's ack, and the next line waits until it ends. Nothing
  is sent once it has ended, but one that has failed may still be stored later.

### Answers and pages
- An answer has no more matching rows than the fetch asked for, and no more deletions than that
  either. It reaches to just before the first of either that doesn't fit. So a page that crosses many
  deletions takes extra fetches even if the replicas agree.
- Wherever deletions are counted, stretches that touch and have the same timestamp count as one, and
  all others separately. So `delete 1..9`, `delete 3` and `delete 6` count as five.
- A full page's next key is the next matching row among the keys that every consulted replica has
  answered for, or else the first key after those. So an empty last page may follow a full one.
- A page's repairs cover all of those keys, even past the end of the page.
- A scan isn't a snapshot, so it may see just part of a write that lands during it.

### Rounds of extra fetches
- Extra fetches go out in rounds, and a round starts only when every fetch of the last one has been
  answered. A page that becomes certain during a round goes on at once, and ignores that round's
  other answers.
- A round goes to the replicas that have answered least far. It also goes to any other that hasn't
  reached the end of the range, if more than half of the matching rows and deletions that it has sent
  for this page begin within the keys that all have answered for.
- An extra fetch starts where that replica stopped. It asks for a page's worth, or for as many
  matching rows and deletions as that replica has sent for this page if that's more.

### Resends and timeouts
- A fetch, a repair or a write with `need` is sent again every 100ms to each replica that hasn't
  replied, until the timeout. An ack that arrives just then saves a write's resend. However many
  resends there are, they add little time or memory to a large write, repair or answer.
- Each page, and each write with `need`, has the timeout that was set when it started. A page fails
  unless its repairs are confirmed in that time too. A reply just at the deadline still counts, but
  only repairs are sent then. So a timeout may name a replica whose extra fetch there was no time to
  send, or whose repair has only just gone, and `timeout 0ms` fails them all and sends nothing.
- At its deadline, just before the FAILED line, a page repairs each replica that lacks something and
  hasn't been sent its repair since the page started or started over. If some consulted replica hasn't
  answered at all, it repairs nothing. These repairs are sent once, and nothing waits for them. They're
  printed, counted, lost, delayed and repeated like any other. The repairs of a page that has failed
  still apply when they arrive.

### Scans with `need`
- Each page of a scan with `need N` sends its first fetch to every listed replica. If fewer than N
  answer in time, it fails and names all that haven't.
- If more than N are listed, a page starts over when an extra fetch or a repair has had no reply for
  half the page's timeout, rounded up to a millisecond, since it was first sent. A reply at that
  instant still counts, no resend goes out then, and if it's the deadline the page fails instead.
- A page that starts over sends the repairs that a timeout would, and moves the silent replicas, in
  order, to the end of its scan's list. It forgets what it read, ignores replies to all that it sent
  before, and sends first fetches again. Its deadline stays, so it can only start over once.

### Order and faults
- Fetches and repairs go out, and replicas are named, in the list's current order, and not in the
  order that they replied. The same goes for a write with `need`.
- A crash of the coordinator fails the writes and pages in progress at once. Then, and when timers
  tie, writes come before pages, each by number.
- A replica loses the messages that arrive while it's down.
- A `drop` replaces what's left of an earlier one for the same kind and replica.

### Scripts
- A script is checked in full before any of it runs.
- The word after `where` is its value, even `need` or `on`, and is compared byte by byte. A comment
  isn't a word, so `where #x` is wrong, as `put 1 #x` is.
- A TIME has to fit in 32 bits of milliseconds, which is about 49 days. The clock stops after about
  36,500 simulated years. From then on every page times out, and so does every write with `need`.
- A `put` of more rows than fit in memory stops the program with code 102.
