# pagescan

pagescan shows how to list a table a page at a time when the replicas that hold it disagree. One may
have missed a deletion, and another an insert. A coordinator reads from each of them, merges their
row versions and range deletions, and asks again wherever its knowledge runs out. Then it sends the
stale replicas corrections.

The replicas and the network are simulated. You write a script that says what's written, read, lost
and crashed, and pagescan prints the pages, extra fetches and repairs that follow. It's proved that a
page is true to the replicas that it was read from, whatever fails. That a scan gets to its end, and
how fast, is only tested.

## Running a script
Build the program, and give it a script:

    stet build
    tmp/main examples/short-page.txt

That file has these lines:

    # One replica misses a deletion, and another misses an insert.
    replicas a b c
    put 1..12 old
    delete 2..8 on a c
    put 5 new on b c
    scan by 4 on a b
    show

The program prints what happens, with its simulated time, and then a summary:

        0ms  write to a b c: put 1..12 old at 1
       10ms  write to a c: delete 2..8 at 2
       20ms  write to b c: put 5 new at 3
       50ms  scan 1 page 1 extra fetch from b: up to 4 rows of 5..
       70ms  scan 1 page 1 extra fetch from b: up to 8 rows of 9..
       90ms  scan 1 page 1 repairs a: put 5 new at 3
       90ms  scan 1 page 1 repairs b: delete 2..8 at 2
      110ms  scan 1 page 1 => 1=old 5=new 9=old 10=old (next key 11)
      130ms  scan 1 page 2 => 11=old 12=old (end)
      130ms  a holds: put 1 old at 1, put 5 new at 3, put 9..12 old at 1, delete 2..8 at 2
      130ms  b holds: put 1 old at 1, put 5 new at 3, put 9..12 old at 1, delete 2..8 at 2
      130ms  c holds: put 1 old at 1, put 5 new at 3, put 9..12 old at 1, delete 2..8 at 2
    2 pages, 0 failures, 2 extra fetches, 2 repairs, 0 resends, 0 lost messages

b's first four rows are nearly all ones that a knows to be deleted. The coordinator can't fill the
page with a's rows 9 and 10 yet, since b may have a row before them. So it asks b for more, and finds
row 5. It repairs both replicas before it shows the page.

A page that runs out of time fails, but first sends the stale replicas what it has read so far. So
scanning again gets further. examples/faults.txt shows lost messages, crashes and failed pages.

With no file, the script is read from standard input. `--verbose` prints the routine messages too.
`--seed N` decides the random faults, such as those in examples/storm.txt, and the same script and
seed give the same run. The program exits with 1 if a page or a write failed, 2 if the script or the
options are wrong, and 3 if output was lost.

## Scripts
A line has one step. A word that begins with `#` starts a comment, so `x#1` is an ordinary word.
Keys are 64-bit integers, and a value is one word.
KEYS is `5`, `3..7` (which includes both ends), `3..`, `..7` or `..`. TIME is like `50ms` or `2s`.
Without `on`, a step uses every replica. `need` takes from 1 to as many as the step uses.

| Step | What it does |
|-|-|
| `replicas a b c` | Names the replicas. This comes first. |
| `put KEYS VALUE [at N] [need N] [on a b]` | Writes a row at each key, with timestamp N. The default is newer than any line above. |
| `delete KEYS [at N] [need N] [on a b]` | Deletes the rows in that range that are older than N. |
| `scan [KEYS] [by N] [where VALUE] [need N] [on a b]` | Reads pages of N matching rows (20 by default), until the end or a failure. |
| `page [KEYS] [by N] [where VALUE] [need N] [on a b]` | Reads just the first page. |
| `show` | Prints what each replica holds, even if it's down. |
| `crash NODE`, `restart NODE` | Stops or starts a replica, or `coordinator`. |
| `drop N KIND a` | Loses the next N messages of a kind to or from a: `write`, `fetch`, `answer`, `repair` or `ack`. |
| `loss 20%`, `duplicates 10%` | Loses or repeats messages at random from now on. |
| `delay TIME [TIME]` | Sets how long a message takes, or the shortest and longest (10ms at first). |
| `timeout TIME` | Sets how long a page may take, with its repairs, or a write with `need` (1s at first). |
| `wait TIME` | Lets time pass. |
| `after TIME STEP` | Takes a step that much later, in the middle of the lines below. It can't be `wait` or `after`. |

## Quorums
`need N` says how many replicas are enough. A write with it goes through the coordinator, which
resends it until N replicas have confirmed it. Each page of a scan with it consults the first N
replicas to answer, and starts over if one of those goes silent and the scan lists more than N.

If W replicas confirmed a write, a later page needs R, and R + W is more than the number of
replicas in the whole script, then the page reflects the write. `tmp/main examples/quorum.txt` runs
this script:

    # One replica misses a write that the other two confirm.
    replicas a b c
    put 1 old
    drop 1 write a
    put 1 new need 2
    scan need 1
    scan need 2

The first scan needs too few, and returns a stale row. The second can't miss both b and c:

        0ms  write to a b c: put 1 old at 1
       10ms  write 1 to a b c: put 1 new at 2
       10ms  lost: write to a
       30ms  write 1 => confirmed by b c
       50ms  scan 1 page 1 => 1=old (end) from a
       70ms  scan 2 page 1 repairs a: put 1 new at 2
       90ms  scan 2 page 1 => 1=new (end) from a b
    2 pages, 0 failures, 0 extra fetches, 1 repair, 0 resends, 1 lost message

A write that fails isn't undone, so some replicas may have it. NOTES.md has the exact rules.

## Finding rows by value
`where VALUE` lists only the rows that have that value, and `by` counts only those. When the replicas
agree, finding one row among a million takes one round trip, unless the range has more deletions
than `by`. Each stretch of a deletion that newer ones leave counts separately.
`tmp/main examples/where.txt` runs this script:

    # Row 500 stops being stuck, and one replica misses that.
    replicas a b c
    put 1..1000 open
    put 500 stuck
    put 777 stuck
    scan where stuck
    put 500 open on b c
    scan where stuck

a still has 500 as `stuck`, but only a row's newest version can match:

        0ms  write to a b c: put 1..1000 open at 1
       10ms  write to a b c: put 500 stuck at 2
       20ms  write to a b c: put 777 stuck at 3
       50ms  scan 1 page 1 => 500=stuck 777=stuck (end)
       50ms  write to b c: put 500 open at 4
       80ms  scan 2 page 1 repairs a: put 500 open at 4
      100ms  scan 2 page 1 => 777=stuck (end)
    2 pages, 0 failures, 0 extra fetches, 1 repair, 0 resends, 0 lost messages

For that, an answer carries the rows with other values too, though they don't count toward its
limit. A replica that lacks one is repaired, as for any scan.

## Limits
- **Retrying can't help if the replicas agree and a page has too many deletions to cross in time.**
  Deletions are never forgotten, so there's nothing to repair, and each try fails in the same way.
  Each round trip doubles how many deletions a page has crossed, starting from its size. With
  `delay 40ms` and the other defaults, it can cross 40,960. Each stretch of a deletion that newer ones
  leave counts separately, so after `delete ..` it can only cross 20,479 narrow ones with gaps between
  them. Raise the `timeout`, ask for larger pages with `by`, or scan a narrower range at a time.
- **A page with `where` must cross every deletion up to its matches.** So it can time out on every
  try where a plain scan works.
- **A table that's used as a queue is slow,** since each page crosses all the deletions before it.
  `page by 1` and `delete K` for each of 10,000 keys take about two minutes. With `delete ..K`, 100,000
  take a second.
- **Thousands of wide deletions over newer rows are slow.** A deletion visits each row and earlier
  deletion in its range, even those that it spares. 20,000 of them over 20,000 newer rows take about
  50 s on three replicas.
- **`where` saves round trips, and not work.** A page takes time and memory for each row that its
  answers cross: about 1 s and 530 MB for a million on three replicas, on top of the 340 MB that
  the rows take. A replica that has missed the matches answers to the end of the range for each page,
  but those answers share their rows, so 500 such pages take about as long as one.
- **Large answers stay in memory.** A replica keeps up to one more copy of the rows that it has sent
  in them, until they're written again. That's about 45 MB for a million.
- **Every `put` in a script is held in memory from the start.** 100 lines of a million rows each take
  5.7 GB.
- **A replica remembers each repair and each write with `need` forever.** 300,000 such writes on three
  replicas take about 90 MB for that.
- **Lines must end in LF or CRLF,** and the printed `all keys` is typed `..` in a script.

## What's proved
In short, it's proved that what a page shows is right. It has no row that its replicas knew to be
replaced or deleted when it started. It skips no matching row that they held then and that's still
current, and it's only short at the end of its range. A timeout is never shown as a page. A range
deletion removes exactly the older rows within its bounds, a repair never undoes a newer write, and a
page reflects each write that was confirmed before it by a quorum that must overlap its own. It isn't
proved that a page ever comes, or that the script is read and the lines are printed correctly. Those
are only tested.

The details follow. They hold for any number of replicas and any writes, overlapping scans, crashes,
and lost, late or repeated messages, given that a replica keeps its data through a crash. Most are in
src/promises.stet.

A page *consults* the replicas that it's read from, and *covers* the keys from where it starts to
just before its next key, or to the end of the scan's range. A row *matches* if it has the value
that `where` asks for, and without `where` every row does. A row is *out of date* if there's a newer
version or deletion of it. Newer goes by timestamp, and not by which write arrived or was confirmed
last. A replica has *caught up* with a row or a deletion if it has that, or something newer.

**Pages**
- A page consults all the replicas that its scan listed. With `need N` it consults exactly N
  different ones of them, and names those.
- A row is shown only after every consulted replica has answered for all the page's keys up to and
  including that row's.
- A page has only matching rows, in key order. It's full unless it reaches the end of the scan's
  range, and the next page starts just after it.
- A page has no row that a consulted replica knew to be out of date when the page started. It has
  every matching row that one of them held then among the keys that it covers, unless one of them
  knows that row to be out of date by the time the page is shown.
- If no new data reaches the consulted replicas during a page, it has exactly their newest rows that
  match, among the keys that it covers. A write that lands during a page may or may not be seen.

**Timeouts and failures**
- Each page, and each write with `need`, is due one timeout after it starts, and nothing moves that
  deadline. No page is shown or write confirmed after it. A timeout is reported exactly at the
  deadline, and never as a page.
- A failed page ends its scan, and names the keys that are left.
- A page sends nothing once it has been shown or has failed, and a crash sends nothing.

**Quorums**
- A write is only confirmed once at least `need` different replicas that it listed have caught up
  with it.
- Say that W replicas confirmed a write, and a page that starts later needs R. If R + W is more than
  the number of replicas in the whole script, and not just those after `on`, then the page has no
  row that the write replaced or deleted. It has each matching row that the write put among the keys
  that it covers, unless a consulted replica knows that row to be out of date.
- A page with `need` repairs nothing until it has chosen its replicas. Then it sends nothing to the
  others, unless it starts over.
- A page only starts over before its deadline, and only if its scan lists more replicas than it
  needs. Starting over adds no replica to that list, and removes none.

**Deletions and repairs**
- A range deletion removes exactly the older rows within its bounds, whichever arrives first.
- A replica's answer has just the rows and deletions that it holds when the fetch arrives, for the
  keys that it answers for. That holds even where it shares rows with an earlier answer. It has no
  more matching rows than were asked for, and only stops early at one more, or where its limit on
  deletions ends it.
- When a write or a repair arrives at a replica that's up, it takes just what that carries. It only
  skips a resend of one that it has stored already.
- A repair goes only to a consulted replica, and has all that the replica lacked when it answered,
  among the keys that every consulted replica answered for. It adds or removes only what some answer
  did, and can't undo a newer write. That holds even if its page has failed, and however late it
  arrives.
- Once a page is shown, each consulted replica has caught up with its rows. It has also caught up
  with every row and deletion that the others had when the page started, matching or not, among the
  keys that the page covers.
- When a page times out or starts over, each consulted replica has caught up with what the page had
  read, among the keys that they had all answered for, or has been sent a repair for that. Such a
  repair may still be lost.

**What the proofs leave out.** They say what the simulation may report, and not that it reports
anything: one that never answered would meet them. They don't cover reading the script, printing the
lines, or time and memory. Which value wins between two rows with the same timestamp is only tested,
though it's proved that every replica picks the same one.

## What's checked as it runs
Time never goes back, a timeout isn't negative, and a scan names at least one replica and only ones
that exist, each once. A step with `need` lists at least that many, and none twice. The proofs rely
on these checks, which stop the program if they fail.

## What's only tested
Tests check the rest, and no proof covers it:
- That a scan goes on to its end when its messages get through, that a reply just at the deadline
  counts, and that replicas which agree get no repairs.
- That a timeout's repairs go out in the scan's order, and only to the replicas that lack something
  and haven't been sent one. That with no faults, retries end in a page, within the limit above.
- That the timeout is the one that the script last set, and which replicas a timeout blames. That a
  crash of the coordinator fails the pages and writes in progress, and that it's down when a failure
  says so.
- When requests are sent again, when a round of extra fetches starts, who gets one and for how much.
  That replicas which each missed a few rows at random cost a page about one more round trip.
- Where deletions stop an answer, counting each stretch that newer ones leave, and that a full page's
  next key is as far on as it can be. It's proved that no matching row is skipped on the way.
- That a page with `need` chooses the first replicas to answer, just when it starts over, whom it
  blames for that, and the order of its list afterward.
- That a write with `need` ends just at the Nth ack, and the order of writes and pages that tie.
- That writes reach the replicas that they name, that the repairs which arrive are the ones that
  were reported, and so that a replica only ever has what some client wrote.
- The network's delays and losses, when each step starts, the script's syntax, what `show` lists and
  the printed lines.

Random runs on one to six replicas, with overlapping scans, `where`, writes, quorums, faults and
changing timeouts, are checked event by event against a plain model of the rules. The model works out
each page's replicas, range, size and deadline from what was asked for and who answered. Scripts run
a million rows through the built program, with and without `where`, and check that it stays quick
with 40,000 scans or 100,000 confirmed writes at once, or 3,000 replicas. Another checks that hundreds
of resends, or replicas that disagree about the matches, add little to the time that a large job
takes. Memory is only measured by hand.

## The code
The nodes' rules use no clock or network of their own. They're in src/: `records`, `tombstones` and
`store` hold data, and `messages` and `answers` are what the nodes send. `replica` responds, and its
`shelf` lets its answers share rows. `view` holds what one replica has sent, `merge` decides pages,
extra fetches and corrections, `coordinator` runs one page's read, and `writer` one write with `need`.

`network`, `timers` and `cluster` simulate. The parts in src/cluster/ have the loop that takes the
steps, the delivery of messages, the life of a write and the life of a page. `script`, `report` and
`main` are the command. `promises` and `proofs/cluster` are only for the prover, and never run.

A module's tests are beside it. src/end_to_end/ runs whole scripts, with a file for each subject, and
src/chaos.tests checks random runs against src/model.tests. The scripts in test/ run the built program.
`stet prove` checks the proofs, and `stet test --scripts` runs all the tests.
