# pagescan

Paged scans that repair. A coordinator reads pages from simulated replicas that disagree, merges
their row versions and range deletions, and asks again wherever its knowledge runs out. Then it
sends the stale replicas corrections. A script says what's written, read, lost and crashed.

    stet build
    tmp/main examples/short-page.txt
    tmp/main examples/faults.txt --verbose
    tmp/main examples/storm.txt --seed 7

The first of those runs this script:

    replicas a b c
    put 1..12 old
    delete 2..8 on a c
    put 5 new on b c
    scan by 4 on a b
    show

b's first four rows are nearly all ones that a knows to be deleted. The coordinator can't fill the
page with a's rows 9 and 10 yet, since b may have a row before them, and it does:

     50ms  scan 1 page 1 extra fetch from b: up to 4 rows of 5..
     70ms  scan 1 page 1 extra fetch from b: up to 8 rows of 9..
     90ms  scan 1 page 1 repairs a: put 5 new at 3
     90ms  scan 1 page 1 repairs b: delete 2..8 at 2
    110ms  scan 1 page 1 => 1=old 5=new 9=old 10=old (next key 11)
    130ms  scan 1 page 2 => 11=old 12=old (end)

A page that runs out of time fails, but first sends the stale replicas what it has read so far. So
scanning again gets further.

With no file, the script is read from standard input. The same script and seed give the same run.
It exits with 1 if a page or a write failed, 2 if the script or the options are wrong, and 3 if
output was lost.

## Quorums
`need N` says how many replicas are enough. A write with it goes through the coordinator, which
resends it until N replicas have confirmed it. Each page of a scan with it consults the first N
replicas to answer, and starts over if one of those goes silent and the scan lists more than N.

If W replicas confirmed a write, a later page needs R, and R + W is more than the number of
replicas, then the page reflects the write. `tmp/main examples/quorum.txt` runs this script:

    # One replica misses a write that the other two confirm.
    replicas a b c
    put 1 old
    drop 1 write a
    put 1 new need 2
    scan need 1
    scan need 2

The first scan needs too few, and returns a stale row. The second can't miss both b and c:

        0ms  write to a b c: put 1 old at 1
       10ms  write 1 to a b c: put 1 new at 2
       10ms  lost: write to a
       30ms  write 1 => confirmed by b c
       50ms  scan 1 page 1 => 1=old (end) from a
       70ms  scan 2 page 1 repairs a: put 1 new at 2
       90ms  scan 2 page 1 => 1=new (end) from a b
    2 pages, 0 failures, 0 extra fetches, 1 repair, 0 resends, 1 lost message

A write that fails isn't undone, so some replicas may have it. NOTES.md has the exact rules.

## Finding rows by value
`where VALUE` lists only the rows that have that value, and `by` counts only those. When the replicas
agree, finding one row among a million takes one round trip. `tmp/main examples/where.txt` runs this
script:

    # Row 500 stops being stuck, and one replica misses that.
    replicas a b c
    put 1..1000 open
    put 500 stuck
    put 777 stuck
    scan where stuck
    put 500 open on b c
    scan where stuck

a still has 500 as `stuck`, but only a row's newest version can match:

        0ms  write to a b c: put 1..1000 open at 1
       10ms  write to a b c: put 500 stuck at 2
       20ms  write to a b c: put 777 stuck at 3
       50ms  scan 1 page 1 => 500=stuck 777=stuck (end)
       50ms  write to b c: put 500 open at 4
       80ms  scan 2 page 1 repairs a: put 500 open at 4
      100ms  scan 2 page 1 => 777=stuck (end)
    2 pages, 0 failures, 0 extra fetches, 1 repair, 0 resends, 0 lost messages

For that, an answer carries the rows with other values too, though they don't count toward its
limit. A replica that lacks one is repaired, as for any scan.

## Scripts
A line has one step. A word that begins with `#` starts a comment, so `x#1` is an ordinary word.
Keys are 64-bit integers, and a value is one word.
KEYS is `5`, `3..7` (which includes both ends), `3..`, `..7` or `..`. TIME is like `50ms` or `2s`.
Without `on`, a step uses every replica. `need` takes from 1 to as many as the step uses.

| Step | What it does |
|-|-|
| `replicas a b c` | Names the replicas. This comes first. |
| `put KEYS VALUE [at N] [need N] [on a b]` | Writes a row at each key, with timestamp N. The default is newer than any line above. |
| `delete KEYS [at N] [need N] [on a b]` | Deletes the rows in that range that are older than N. |
| `scan [KEYS] [by N] [where VALUE] [need N] [on a b]` | Reads pages of N matching rows (20 by default), until the end or a failure. |
| `page [KEYS] [by N] [where VALUE] [need N] [on a b]` | Reads just the first page. |
| `show` | Prints what each replica holds, even if it's down. |
| `crash NODE`, `restart NODE` | Stops or starts a replica, or `coordinator`. |
| `drop N KIND a` | Loses the next N messages of a kind to or from a: `write`, `fetch`, `answer`, `repair` or `ack`. |
| `loss 20%`, `duplicates 10%` | Loses or repeats messages at random from now on. |
| `delay TIME [TIME]` | Sets how long a message takes, or the shortest and longest (10ms at first). |
| `timeout TIME` | Sets how long a page may take, with its repairs, or a write with `need` (1s at first). |
| `wait TIME` | Lets time pass. |
| `after TIME STEP` | Takes a step that much later, in the middle of the lines below. It can't be `wait` or `after`. |

## Limits
- **Retrying can't help if the replicas agree and a page has too many deletions to cross in time.**
  Deletions are never forgotten, so there's nothing to repair, and each try fails in the same way.
  Each round trip doubles how many separate deletions a page has crossed, starting from its size.
  With `delay 40ms` and the other defaults, it can cross 40,960. Raise the `timeout`, ask for larger
  pages with `by`, or scan a narrower range of keys at a time.
- **Thousands of wide deletions over newer rows are slow.** A deletion visits each row and earlier
  deletion in its range, even those that it spares. 20,000 of them over 20,000 newer rows take up to
  about half a minute.
- **`where` saves round trips, and not work.** A page takes time and memory for each row that its
  answers cross: about 1.5 s and 350 MB for a million on three replicas. A replica that has missed all
  the matches answers to the end of the range again for each page, so 20 such pages take 13 s. Ask
  for larger pages with `by`, or repair it first with a plain scan.

## What's proved
These hold of every page, confirmation and failure that the cluster reports, for any number of
replicas and any writes, overlapping scans, crashes, and lost, late or repeated messages.
src/promises.stet has most of them in one place, and `Cluster.record` has to prove it of each event.
A row matches if it has the value that `where` asks for, and without `where` every row does.
- A page is read from all the replicas that its scan named, or with `need N` from just N different
  ones of them, which it names. A row is returned only after each of them has answered past its key.
- A page has only matching rows, in key order. It never has a row that one of those replicas knew to
  be replaced or deleted when the page started, whatever value replaced it. It leaves out a matching
  row that one of them held then only if one of them knows it to be replaced or deleted by the time
  it's shown. Each row that it has is one that a replica holds or has moved past. So if they learn
  nothing new between them meanwhile, the page is exactly those of their newest rows that match.
- Each page starts just after the one before. It has as many rows as the scan asked for, or fewer
  only if it reaches the end of the scan's range. A failure ends its scan and names the keys left.
- Every page, first or later, is due one timeout after it starts, and nothing moves that deadline.
  No page is shown after it, and a timeout is reported just at it. Time passing never makes a page.
- Once a page is shown, each replica that it consulted has caught up with its rows, and with all the
  rows and deletions that the others had in its range when it started, matching or not.
- When a page times out or starts over, each replica that it consulted has caught up with all that
  it had read, among the keys that they had all answered for, or has been sent a repair that will
  see to that.
- A crash sends nothing, and a page sends nothing once it has been shown or has failed.
- A page with `need` repairs nothing until it has chosen its replicas, and then sends the others
  nothing unless it starts over. It only does that before its deadline, and if its scan lists more
  than it needs. The list keeps the same replicas.
- A write is only confirmed by at least `need` different replicas that it listed, each of which has
  taken it. That's never after its deadline, and a timeout is reported just at that.
- If W replicas confirmed a write, a page that starts later needs R, and R + W exceeds the number of
  replicas, then the page has no row that the write replaced or deleted. It leaves out a matching row
  that the write put in its range only if a consulted replica knows that to be replaced or deleted.

These hold of a replica and of a repair, for any rows and deletions.
- A range deletion removes exactly the older rows within its bounds, whichever arrives first.
- A replica's answer has all that it holds as far as it reaches.
- When a write or a repair arrives at a replica that's up, it takes just what that carries.
- A repair has all that its replica lacked among the keys that everyone answered for. It has no row
  that the answers didn't, removes nothing that they didn't, and can't undo a newer write.
- A repair is only sent to a consulted replica, and has nothing that would be news to all of them.
  That goes for a failed page's too, and a repair is as complete and as harmless if it arrives late.

The proofs stop at the cluster's events, and say what may be reported, not that anything is. A
cluster that never answered would meet them. They share the code's `Row.replaces` and
`Deletion.removes`, whose rules have claims of their own, except for which value wins a tie.

## What's checked as it runs
Time never goes back, a timeout isn't negative, and a scan names at least one replica and only ones
that exist. A step with `need` lists at least that many, and none twice. The proofs rely on these
checks, which stop the program if they fail.

## What's only tested
- That a scan goes on to its end when its messages get through, that a reply just at the deadline
  counts, and that replicas which agree get no repairs.
- That a timeout's repairs go out in the scan's order, and only to the replicas that lack something
  and haven't been sent one. That with no faults, retries end in a page, within the limit above.
- That the timeout is the one that the script last set, which replicas a timeout blames, and that
  the coordinator is down when a failure says so.
- When requests are sent again, who gets an extra fetch and for how much, and how many deletions fit
  in an answer. That an answer and a page reach as far as they can: the functions that cut them have
  claims on where they stop, but the cluster's promises don't.
- That a page with `need` chooses the first replicas to answer, just when it starts over, whom it
  blames for that, and the order of its list afterward.
- That a write with `need` ends just at the Nth ack, and the order of writes and pages that tie.
- That writes reach the replicas that they name, that the repairs which arrive are the ones that
  were reported, and so that a replica only ever has what some client wrote.
- The network's delays and losses, when each step starts, the script's syntax and the printed lines.

Random runs on one to six replicas, with overlapping scans, `where`, writes, quorums, faults and
changing timeouts, are checked event by event against a plain model of the rules. The model works out
each page's replicas, range, size and deadline from what was asked for and who answered. Scripts run
a million rows through the built program, with and without `where`, and check that it stays quick
with 40,000 scans or 100,000 confirmed writes at once, or 3,000 replicas.

## The code
The nodes' rules use no clock or network of their own. They're in src/: `records`, `tombstones` and
`store` hold data, `replica` answers, `merge` decides pages, extra fetches and corrections,
`coordinator` runs one page's read, and `writer` one write with `need`. `network`, `timers` and
`cluster` simulate, and `script`, `report` and `main` are the command. `promises` and
`proofs/cluster` are only for the prover, and never run.
