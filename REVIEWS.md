# Reviews

## 2027-01-07, after `where` (4ebb310)
I found no wrong page, lost data or panic. I found two bugs in what `where` costs.

**Tried.** 12,000 random scripts through the built program, with `where`, `need`, tied timestamps,
keys at both ends of 64 bits, overlapping scans, crashes, and lost, late and repeated messages. A
separate checker compared each printed page with what the replicas had stored, and all passed. The
3,000 with no `where` and no crash of the coordinator printed the same bytes as the build before the
ticket. By hand: keywords as values and as replicas' names, Unicode, a BOM, CRLF, empty input, a
link, a folder, the program piped into itself, closed input and output, `delay 0ms`, a reply just at
a resend, the end of the clock, a million rows, and each limit that README.md names.

### Bugs, worst first
**1. `where` takes minutes when one replica has missed the matches.**

    replicas a b c
    put 1..1000000 open
    put 1..10000 stuck on a b
    scan where stuck

- Right: seconds. `where` is meant to save paging through everything, and a replica that missed a
  write is what this program is for. With a plain `scan`, the same script lists all million rows and
  makes the same 500 repairs in 1.1 s. With `where`, it takes 1.7 s if c has the matches too.
- Seen: the right 500 pages, after 123 s and 134 s in two runs. The time grows as rows × pages, so
  it's 10 s with 100,000 rows. `scan where stuck need 2` takes 42 s, though it never consults c.
- README.md's limits warn of this for 20 pages, and `by 10000` does avoid it (1.8 s).

**2. On a slow network, one page with `where` takes gigabytes.**

    replicas a b c
    put 1..1000000 open
    put 777777 stuck
    delay 5s
    timeout 60s
    scan where stuck

- Right: about 1.5 s and 350 MB for the page, which is what README.md gives for a million rows on
  three replicas, with no word about delay. The replicas agree, and nothing is lost. With a plain
  `scan`, the whole run takes 400 MB.
- Seen: the right page, after 18 s and with a peak of 8.6 GB. The peak grows with the delay: 0.7 GB
  at 10ms, 1.2 GB at 400ms and 2.2 GB at 1s. I didn't raise it until memory ran out.

### For the owner to decide
README.md or NOTES.md gives each of these as a rule or a limit. I tried them, and they could hurt.
- **Answers to `where` carry the rows that they skip**, though the ticket says to have the replicas
  do the skipping. This is NOTES.md's open question. Its example of a stale match comes out right.
- **`where` can always fail where a plain scan works.** Take `put 1..1000000 open`,
  `put 777777 stuck`, a separate `delete` of every tenth key, and `delay 40ms`, on replicas that
  agree. `scan where stuck` times out on each try, since one page has to cross all the deletions.
  A plain `scan` succeeds. At the default delay `where` works, with 39 extra fetches.
- **A write that's confirmed last can lose.** After `after 100ms put 1 later need 2`,
  `put 1 first need 2` and `wait 1s`, a scan shows `1=first`. Timestamps follow the lines' order.
- **A failed write can be shown.** With `replicas a b` and b down, `put 1 x need 2` fails. Once b is
  back, a scan shows `1=x` and copies it to b.
- **Wide deletions are slower here than README.md says.** 20,000 of `delete .. at N` over 20,000
  newer rows on three replicas took 56 s, against "about half a minute". The build before the ticket
  took 57 s, so it may just be the machine.

### Also noticed
- With `delay 50ms` and no faults, a page resends fetches to replicas whose answers arrive at that
  same instant. A write doesn't. Only the printed lines and the count of resends show it.
- A script whose lines end in a lone CR is read as one line. `replicas a b\rput 1 x\rscan\r` names
  six replicas, runs nothing and exits with 0.

## 2027-01-07, a second look (9884f36)
I found no wrong page or lost data, and no panic but the one for memory that NOTES.md gives. I found
three bugs, in cost and in a stated limit. None needs `where`. The two above are still open.

**Tried.** What the review above left out: the cost of writes and repairs, retries, and more
replicas. 3,000 random scripts on one to nine replicas, against a separate checker, all passed:
- After faulty scans with `need`, a clean scan has the right rows and leaves the replicas the same,
  and another repairs nothing.
- Resuming from each `not read` under a short timeout gives every row once. Retries only stalled
  where the range had more deletions than a page could cross.
- The summary and the exit code agree with the lines, and `--verbose` only adds lines.

Five large scripts print the same bytes as the builds before `where` and before `need`, and are no
slower. By hand: the rates of `loss`, `duplicates` and `delay`, the ends of `--seed`, `by` and `at`,
invisible characters, `put` with an open range, long values, falling keys, and a table as a queue.

### Bugs, worst first
**1. A large write with `need` takes minutes while it waits for a replica that's down.**

    replicas a b c
    crash c
    after 120s restart c
    timeout 180s
    put 1..1000000 x need 3

- Right: a second or two. Each replica stores the rows once, and all that happens in between is
  1,200 lost resends. With `wait 120s` before the `put`, the run takes 0.7 s. README.md's limits
  say nothing of writes with `need`.
- Seen: the right lines, after 119 s and 83 s in two runs. If c never restarts, with `timeout 60s`,
  it takes 55 s to report the failure.

**2. On a slow network, a write with `need` or a plain scan takes gigabytes.** This is like bug 2
above, but has no `where`, so check these too when that's fixed.

    replicas a b c
    delay 5s
    timeout 60s
    put 1..1000000 x need 2

- Right: about a second and 450 MB, as at the default delay. Nothing is lost. Without `need 2`, this
  script takes 0.6 s and 400 MB.
- Seen: the right lines, after 78 s and with a peak of 8.4 GB, in each of two runs. With `delay 1s`
  it's 15 s and 2 GB.
- A large page does the same. `put 1..1000000 x on a`, that delay and timeout, and
  `scan by 1000000` take 80 s and 8.8 GB, against 1.4 s and 0.8 GB at the default delay.
- So does a page of 20 that crosses a missed deletion. `put 1..1000000 x`, `delete 1..999990 on a`,
  `delay 5s`, `timeout 600s` and `scan` take 2.3 GB, against 0.4 GB.

**3. After one wide deletion, a page crosses only half the deletions that README.md says.**

    { echo 'replicas a b'; echo 'delete ..'; seq -f 'delete %.0f' 2 2 42000
      printf 'delay 40ms\nscan\nscan\n'; } | tmp/main

- Right: `no rows (end)` twice, as without `delete ..`. README.md says that a page can cross 40,960
  separate deletions at this delay, and the script has 21,001.
- Seen: both scans time out. Each stretch of the wide deletion between two later ones counts as
  another deletion, and neither README.md nor NOTES.md says so. It may be the words that are wrong.
- README.md's "one round trip" for `where` fails likewise. After `delete 1..1000`,
  `put 1..1000 open`, `put 777 stuck` and a `delete` of each of 10, 20 and so on to 100, a
  `scan where stuck` on one replica takes an extra fetch, with 11 deletions and `by` at 20.

### For the owner to decide
These follow from NOTES.md's rules, but they could hurt, and README.md's limits don't warn of them.
- **Replicas that differ a little make a page time out on a healthy network.** Only those that have
  answered least far get an extra fetch, so they take turns. Write keys 1 to 100,000 a line each
  under `loss 10%`, then `loss 0%`, `delete 1..99990 on a` and `scan` again and again. With three
  replicas the first scan works. With five, 1 fails first, with seven 5, and with nine 30. If no
  write was lost, the first scan works on all of those.
- **A table that's used as a queue takes minutes.** On three replicas, `put 1..10000 job` and then
  `page by 1` and `delete K` for each key in turn take 103 s, and 4,000 jobs take 14 s. Each page
  crosses all the deletions before it. With `delete ..K`, 100,000 jobs take 0.5 s.

### Also noticed
- 100 lines of `put 1..1000000 vN` on three replicas take 5.9 GB, though they leave a million rows.
- `show`, repairs and `not read` print the whole range as `all keys`, which a script doesn't accept.
