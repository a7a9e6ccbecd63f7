# Reviews

## 2027-01-07, after `where` (4ebb310)
I found no wrong page, lost data or panic. I found two bugs in what `where` costs.

**Tried.** 12,000 random scripts through the built program, with `where`, `need`, tied timestamps,
keys at both ends of 64 bits, overlapping scans, crashes, and lost, late and repeated messages. A
separate checker compared each printed page with what the replicas had stored, and all passed. The
3,000 with no `where` and no crash of the coordinator printed the same bytes as the build before the
ticket. By hand: keywords as values and as replicas' names, Unicode, a BOM, CRLF, empty input, a
link, a folder, the program piped into itself, closed input and output, `delay 0ms`, a reply just at
a resend, the end of the clock, a million rows, and each limit that README.md names.

### Bugs, worst first
**1. `where` takes minutes when one replica has missed the matches.**

    replicas a b c
    put 1..1000000 open
    put 1..10000 stuck on a b
    scan where stuck

- Right: seconds. `where` is meant to save paging through everything, and a replica that missed a
  write is what this program is for. With a plain `scan`, the same script lists all million rows and
  makes the same 500 repairs in 1.1 s. With `where`, it takes 1.7 s if c has the matches too.
- Seen: the right 500 pages, after 123 s and 134 s in two runs. The time grows as rows × pages, so
  it's 10 s with 100,000 rows. `scan where stuck need 2` takes 42 s, though it never consults c.
- README.md's limits warn of this for 20 pages, and `by 10000` does avoid it (1.8 s).

**2. On a slow network, one page with `where` takes gigabytes.**

    replicas a b c
    put 1..1000000 open
    put 777777 stuck
    delay 5s
    timeout 60s
    scan where stuck

- Right: about 1.5 s and 350 MB for the page, which is what README.md gives for a million rows on
  three replicas, with no word about delay. The replicas agree, and nothing is lost. With a plain
  `scan`, the whole run takes 400 MB.
- Seen: the right page, after 18 s and with a peak of 8.6 GB. The peak grows with the delay: 0.7 GB
  at 10ms, 1.2 GB at 400ms and 2.2 GB at 1s. I didn't raise it until memory ran out.

### For the owner to decide
README.md or NOTES.md gives each of these as a rule or a limit. I tried them, and they could hurt.
- **Answers to `where` carry the rows that they skip**, though the ticket says to have the replicas
  do the skipping. This is NOTES.md's open question. Its example of a stale match comes out right.
- **`where` can always fail where a plain scan works.** Take `put 1..1000000 open`,
  `put 777777 stuck`, a separate `delete` of every tenth key, and `delay 40ms`, on replicas that
  agree. `scan where stuck` times out on each try, since one page has to cross all the deletions.
  A plain `scan` succeeds. At the default delay `where` works, with 39 extra fetches.
- **A write that's confirmed last can lose.** After `after 100ms put 1 later need 2`,
  `put 1 first need 2` and `wait 1s`, a scan shows `1=first`. Timestamps follow the lines' order.
- **A failed write can be shown.** With `replicas a b` and b down, `put 1 x need 2` fails. Once b is
  back, a scan shows `1=x` and copies it to b.
- **Wide deletions are slower here than README.md says.** 20,000 of `delete .. at N` over 20,000
  newer rows on three replicas took 56 s, against "about half a minute". The build before the ticket
  took 57 s, so it may just be the machine.

### Also noticed
- With `delay 50ms` and no faults, a page resends fetches to replicas whose answers arrive at that
  same instant. A write doesn't. Only the printed lines and the count of resends show it.
- A script whose lines end in a lone CR is read as one line. `replicas a b\rput 1 x\rscan\r` names
  six replicas, runs nothing and exits with 0.
