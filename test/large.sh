#!/bin/sh
# Runs large scripts through the built program, $PROGRAM, and compares the rows that it returns.
set -e

# Prints the rows of one scan's pages, each on its own line.
rows_of_scan() {
  sed -n "s/.* scan $1 page [0-9]* => \(.*\) (.*/\1/p" out | tr ' ' '\n'
}

# A million rows. One replica missed half a million deletions, and another missed the inserts.
"$PROGRAM" > out <<END
replicas a b c
put 1..1000000 old on a b
delete 1001..500000 on a
put 700001..800000 new on c
loss 10%
duplicates 10%
delay 1ms 150ms
timeout 60s
scan
wait 1s
scan on c
END
{
  seq -f '%.0f=old' 1 1000
  seq -f '%.0f=old' 500001 700000
  seq -f '%.0f=new' 700001 800000
  seq -f '%.0f=old' 800001 1000000
} > expected
rows_of_scan 1 | cmp - expected
rows_of_scan 2 | cmp - expected  # The repairs gave c everything.

# The same rows with quorums. Each write misses a different replica, and one is down for the scan.
"$PROGRAM" > out <<END
replicas a b c
loss 10%
duplicates 10%
delay 1ms 150ms
timeout 60s
put 1..1000000 old need 2 on a b
delete 1001..500000 need 2 on a c
put 700001..800000 new need 2 on b c
after 100s crash a
scan need 2
END
rows_of_scan 1 | cmp - expected

# One row among a million takes one round trip. Then a misses the change of half a million matches
# to another value, and none of them is shown.
"$PROGRAM" > out <<END
replicas a b c
put 1..1000000 open
put 777777 stuck
scan where stuck
put 1..500000 stuck
put 2..500000 open on b c
scan where stuck need 2
END
grep -q '^   40ms  scan 1 page 1 => 777777=stuck (end)$' out
grep -q 'scan 2 page 1 => 1=stuck 777777=stuck (end) from a b$' out
grep -q '^2 pages, 0 failures, 15 extra fetches, 1 repair' out

# Many small deletions, on a replica that has no rows to end its answers at.
{
  echo 'replicas a b'
  echo 'put 1..200000 x on b'
  seq -f 'delete %.0f on a' 2 2 200000
  echo 'scan'
} | "$PROGRAM" > out
seq -f '%.0f=x' 1 2 200000 > expected
rows_of_scan 1 | grep = | cmp - expected

# Replicas that agree, with one more deletion than README.md says that a page can cross in 1s.
# Retrying doesn't help, but a narrower range, a larger page and a longer timeout each do.
code=0
{
  echo 'replicas a b'
  seq -f 'delete %.0f' 2 2 81922
  printf 'delay 40ms\nscan\nscan\nscan ..81920\nscan by 21\ntimeout 1040ms\nscan\n'
} | "$PROGRAM" > out || code=$?
test "$code" = 1
test "$(grep -c 'scan [12] page 1 => FAILED' out)" = 2
grep -q '^3 pages, 2 failures, .* 0 repairs' out

# After a wide deletion, README.md says that a page crosses 20,479 narrow ones within it, and no more.
code=0
{
  printf 'replicas a b c\ndelete ..\n'
  seq -f 'delete %.0f' 2 2 40958
  printf 'delay 40ms\nscan\ndelete 40960\nscan\n'
} | "$PROGRAM" > out || code=$?
test "$code" = 1
grep -q 'scan 1 page 1 => no rows (end)' out
grep -q 'scan 2 page 1 => FAILED' out

# Each replica has lost a few writes. The third scan gives the page, as it does if none was lost.
code=0
{
  printf 'replicas a b c\nloss 1%%\n'
  seq -f 'put %.0f x' 1 100000
  printf 'loss 0%%\ndelete 1..99990 on a\ndelay 40ms\nscan\nscan\nscan\n'
} | "$PROGRAM" > out || code=$?
test "$code" = 1
seq -f '%.0f=x' 99991 100000 > expected
rows_of_scan 3 | cmp - expected

# Prints a line for each replica at every 100ms, from one time to another.
each_resend() {
  for time in $(seq "$1" 100 "$2"); do
    for replica in a b c; do printf '%5dms  %s %s\n' "$time" "$3" "$replica"; done
  done
}

# Large writes and answers are resent like any others, on a slow network or to a replica that's down.
printf 'replicas a b c\ndelay 2s\ntimeout 60s\nput 1..1000000 x need 2\n' | "$PROGRAM" > out
{
  echo '    0ms  write 1 to a b c: put 1..1000000 x at 1'
  each_resend 100 3900 'write 1 resends to'
  echo ' 4000ms  write 1 => confirmed by a b'
  echo '0 pages, 0 failures, 0 extra fetches, 0 repairs, 117 resends, 0 lost messages'
} | cmp - out

"$PROGRAM" > out <<END
replicas a b c
put 1..1000000 open
put 777777 stuck
delay 5s
timeout 60s
scan where stuck
END
{
  echo '    0ms  write to a b c: put 1..1000000 open at 1'
  echo '   10ms  write to a b c: put 777777 stuck at 2'
  each_resend 120 9920 'scan 1 page 1 resends its fetch to'
  echo '10020ms  scan 1 page 1 resends its fetch to b'
  echo '10020ms  scan 1 page 1 resends its fetch to c'
  echo '10020ms  scan 1 page 1 => 777777=stuck (end)'
  echo '1 page, 0 failures, 0 extra fetches, 0 repairs, 299 resends, 0 lost messages'
} | cmp - out

"$PROGRAM" > out <<END
replicas a b c
crash c
after 20s restart c
timeout 30s
put 1..1000000 x need 3
END
{
  echo '    0ms  c crashes'
  echo '    0ms  write 1 to a b c: put 1..1000000 x at 1'
  for time in $(seq 100 100 20000); do
    printf '%5dms  lost: write to c (c is down)\n' $((time - 90))
    if [ "$time" = 20000 ]; then echo '20000ms  c restarts'; fi
    printf '%5dms  write 1 resends to c\n' "$time"
  done
  echo '20020ms  write 1 => confirmed by a b c'
  echo '0 pages, 0 failures, 0 extra fetches, 0 repairs, 200 resends, 200 lost messages'
} | cmp - out
