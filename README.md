# pagescan

Paged scans that repair. A coordinator reads pages from simulated replicas that disagree, merges
their row versions and range deletions, and asks again wherever its knowledge runs out. Then it
sends the stale replicas corrections. A script says what's written, read, lost and crashed.

    stet build
    tmp/main examples/short-page.txt
    tmp/main examples/faults.txt --verbose
    tmp/main examples/storm.txt --seed 7

The first of those runs this script:

    replicas a b c
    put 1..12 old
    delete 2..8 on a c
    put 5 new on b c
    scan by 4 on a b
    show

b's first four rows are nearly all ones that a knows to be deleted. The coordinator can't fill the
page with a's rows 9 and 10 yet, since b may have a row before them, and it does:

     50ms  scan 1 page 1 extra fetch from b: up to 4 rows of 5..
     70ms  scan 1 page 1 extra fetch from b: up to 8 rows of 9..
     90ms  scan 1 page 1 repairs a: put 5 new at 3
     90ms  scan 1 page 1 repairs b: delete 2..8 at 2
    110ms  scan 1 page 1 => 1=old 5=new 9=old 10=old (next key 11)
    130ms  scan 1 page 2 => 11=old 12=old (end)

With no file, the script is read from standard input. The same script and seed give the same run.
It exits with 1 if a page failed, 2 if the script or the options are wrong, and 3 if output was lost.

## Scripts
A line has one step, and `#` starts a comment. Keys are 64-bit integers, and a value is one word.
KEYS is `5`, `3..7` (which includes both ends), `3..`, `..7` or `..`. TIME is like `50ms` or `2s`.
Without `on`, a step uses every replica.

| Step | What it does |
|-|-|
| `replicas a b c` | Names the replicas. This comes first. |
| `put KEYS VALUE [at N] [on a b]` | Writes a row at each key, with timestamp N. The default is newer than any line above. |
| `delete KEYS [at N] [on a b]` | Deletes the rows in that range that are older than N. |
| `scan [KEYS] [by N] [on a b]` | Reads pages of N rows (20 by default), until the end or a failure. |
| `page [KEYS] [by N] [on a b]` | Reads just the first page. |
| `show` | Prints what each replica holds, even if it's down. |
| `crash NODE`, `restart NODE` | Stops or starts a replica, or `coordinator`. |
| `drop N KIND a` | Loses the next N messages of a kind to or from a: `write`, `fetch`, `answer`, `repair` or `ack`. |
| `loss 20%`, `duplicates 10%` | Loses or repeats messages at random from now on. |
| `delay TIME [TIME]` | Sets how long a message takes, or the shortest and longest (10ms at first). |
| `timeout TIME` | Sets how long a page may take, with its repairs (1s at first). |
| `wait TIME` | Lets time pass. |
| `after TIME STEP` | Takes a step that much later, in the middle of the lines below. It can't be `wait` or `after`. |

## What's proved
These hold for any rows and deletions, and any order of replies.
- A row is returned only after every consulted replica has answered past its key.
- A page has, in key order, exactly the rows in its range that some replica sent and that none sent
  a newer version or a deletion for. A replica's answer has all that it holds as far as it reaches.
- A page is short only if every consulted replica has answered to the end of the scan's range. Time
  passing never makes a page: at its deadline, an unfinished read fails for good.
- A range deletion removes exactly the older rows within its bounds, whichever arrives first.
- A page is returned only after each replica that lacked something in it has confirmed its repair.
  A replica stores a repair before it confirms it.
- A repair has all that its replica lacked among the keys that everyone answered for. It invents no
  row, removes nothing that the answers didn't, and can't undo a newer write.

## What's only tested
- That a read finishes when its messages get through, and that replicas which agree get no repairs.
- Matching a reply to its read and its replica, and starting each page where the last one stopped.
- The simulated network and crashes, the script's syntax and the printed lines.

Random runs with overlapping scans, writes and faults are checked, event by event, against a plain
model of the rules. A script runs a million rows through the built program.

## The code
The nodes' rules use no clock or network of their own. They're in src/: `records`, `tombstones` and
`store` hold data, `replica` answers, `merge` decides pages, extra fetches and corrections, and
`coordinator` runs one page's read. `network` and `cluster` simulate, and `script`, `report` and
`main` are the command.
