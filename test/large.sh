#!/bin/sh
# Runs large scripts through the built program, $PROGRAM, and compares the rows that it returns.
set -e

# Prints the rows of one scan's pages, each on its own line.
rows_of_scan() {
  sed -n "s/.* scan $1 page [0-9]* => \(.*\) (.*/\1/p" out | tr ' ' '\n'
}

# A million rows. One replica missed half a million deletions, and another missed the inserts.
"$PROGRAM" > out <<END
replicas a b c
put 1..1000000 old on a b
delete 1001..500000 on a
put 700001..800000 new on c
loss 10%
duplicates 10%
delay 1ms 150ms
timeout 60s
scan
wait 1s
scan on c
END
{
  seq -f '%.0f=old' 1 1000
  seq -f '%.0f=old' 500001 700000
  seq -f '%.0f=new' 700001 800000
  seq -f '%.0f=old' 800001 1000000
} > expected
rows_of_scan 1 | cmp - expected
rows_of_scan 2 | cmp - expected  # The repairs gave c everything.

# The same rows with quorums. Each write misses a different replica, and one is down for the scan.
"$PROGRAM" > out <<END
replicas a b c
loss 10%
duplicates 10%
delay 1ms 150ms
timeout 60s
put 1..1000000 old need 2 on a b
delete 1001..500000 need 2 on a c
put 700001..800000 new need 2 on b c
after 100s crash a
scan need 2
END
rows_of_scan 1 | cmp - expected

# One row among a million takes one round trip. Then a misses the change of half a million matches
# to another value, and none of them is shown.
"$PROGRAM" > out <<END
replicas a b c
put 1..1000000 open
put 777777 stuck
scan where stuck
put 1..500000 stuck
put 2..500000 open on b c
scan where stuck need 2
END
grep -q '^   40ms  scan 1 page 1 => 777777=stuck (end)$' out
grep -q 'scan 2 page 1 => 1=stuck 777777=stuck (end) from a b$' out
grep -q '^2 pages, 0 failures, 15 extra fetches, 1 repair' out

# Many small deletions, on a replica that has no rows to end its answers at.
{
  echo 'replicas a b'
  echo 'put 1..200000 x on b'
  seq -f 'delete %.0f on a' 2 2 200000
  echo 'scan'
} | "$PROGRAM" > out
seq -f '%.0f=x' 1 2 200000 > expected
rows_of_scan 1 | grep = | cmp - expected

# A timeout is a failure, and gives no page.
code=0
printf 'replicas a b\nput 1 x\ncrash b\nscan\n' | "$PROGRAM" > out || code=$?
test "$code" = 1
grep -q 'FAILED: timed out waiting for b' out
grep -q '^0 pages, 1 failure' out

# Replicas that agree, with one more deletion than README.md says that a page can cross in 1s.
# Retrying doesn't help, but a narrower range, a larger page and a longer timeout each do.
code=0
{
  echo 'replicas a b'
  seq -f 'delete %.0f' 2 2 81922
  printf 'delay 40ms\nscan\nscan\nscan ..81920\nscan by 21\ntimeout 1040ms\nscan\n'
} | "$PROGRAM" > out || code=$?
test "$code" = 1
test "$(grep -c 'scan [12] page 1 => FAILED' out)" = 2
grep -q '^3 pages, 2 failures, .* 0 repairs' out

# Each replica has lost a few writes. The third scan gives the page, as it does if none was lost.
code=0
{
  printf 'replicas a b c\nloss 1%%\n'
  seq -f 'put %.0f x' 1 100000
  printf 'loss 0%%\ndelete 1..99990 on a\ndelay 40ms\nscan\nscan\nscan\n'
} | "$PROGRAM" > out || code=$?
test "$code" = 1
seq -f '%.0f=x' 99991 100000 > expected
rows_of_scan 3 | cmp - expected

# Output that can't be written exits with 3.
code=0
printf 'replicas a\nscan\n' | "$PROGRAM" > /dev/full 2> errors || code=$?
test "$code" = 3
grep -q 'output was lost' errors
