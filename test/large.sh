#!/bin/sh
# Runs large scripts through the built program, $PROGRAM, and checks what it prints.

failed=0

fail() {
  echo "$name: $1"
  failed=1
}

# Starts a check with this name, by running the script in `in`, which has to exit with this code.
check() {
  name=$1
  "$PROGRAM" < in > out
  code=$?
  [ "$code" = "$2" ] || fail "exited with $code, and not $2"
}

expect_line() {
  grep -q "$1" out || fail "no line matches \"$1\""
}

# The pages of the scan with this number have just the rows in the file `expected`.
expect_rows() {
  sed -n "s/.* scan $1 page [0-9]* => \(.*\) (.*/\1/p" out | tr ' ' '\n' > rows
  cmp rows expected || fail "scan $1 has the wrong rows"
}

# All that was printed is just the file `expected`.
expect_output() {
  cmp out expected || fail 'printed the wrong lines'
}

# Prints a line for each replica at every 100ms, from one time to another.
each_resend() {
  for time in $(seq "$1" 100 "$2"); do
    for replica in a b c; do printf '%5dms  %s %s\n' "$time" "$3" "$replica"; done
  done
}

# One replica missed half a million deletions, and another missed the inserts.
cat > in <<END
replicas a b c
put 1..1000000 old on a b
delete 1001..500000 on a
put 700001..800000 new on c
loss 10%
duplicates 10%
delay 1ms 150ms
timeout 60s
scan
wait 1s
scan on c
END
{
  seq -f '%.0f=old' 1 1000
  seq -f '%.0f=old' 500001 700000
  seq -f '%.0f=new' 700001 800000
  seq -f '%.0f=old' 800001 1000000
} > expected
check 'a million rows' 0
expect_rows 1
expect_rows 2  # The repairs gave c everything.

# The same rows. Each write misses a different replica, and one is down for the scan.
cat > in <<END
replicas a b c
loss 10%
duplicates 10%
delay 1ms 150ms
timeout 60s
put 1..1000000 old need 2 on a b
delete 1001..500000 need 2 on a c
put 700001..800000 new need 2 on b c
after 100s crash a
scan need 2
END
check 'a million rows with quorums' 0
expect_rows 1

# One row among a million takes one round trip. Then a misses the change of half a million matches
# to another value, and none of them is shown.
cat > in <<END
replicas a b c
put 1..1000000 open
put 777777 stuck
scan where stuck
put 1..500000 stuck
put 2..500000 open on b c
scan where stuck need 2
END
check 'a million rows with `where`' 0
expect_line '^   40ms  scan 1 page 1 => 777777=stuck (end)$'
expect_line 'scan 2 page 1 => 1=stuck 777777=stuck (end) from a b$'
expect_line '^2 pages, 0 failures, 15 extra fetches, 1 repair'

# The replica that has the deletions has no rows to end its answers at.
{
  echo 'replicas a b'
  echo 'put 1..200000 x on b'
  seq -f 'delete %.0f on a' 2 2 200000
  echo 'scan'
} > in
seq -f '%.0f=x' 1 2 200000 > expected
check 'many small deletions' 0
expect_rows 1

# Replicas that agree, with one more deletion than README.md says that a page can cross in 1s.
# Retrying doesn't help, but a narrower range, a larger page and a longer timeout each do.
{
  echo 'replicas a b'
  seq -f 'delete %.0f' 2 2 81922
  printf 'delay 40ms\nscan\nscan\nscan ..81920\nscan by 21\ntimeout 1040ms\nscan\n'
} > in
check 'too many deletions to cross' 1
expect_line 'scan 1 page 1 => FAILED'
expect_line 'scan 2 page 1 => FAILED'
expect_line '^3 pages, 2 failures, .* 0 repairs'

# After a wide deletion, README.md says that a page crosses 20,479 narrow ones within it, and no more.
{
  printf 'replicas a b c\ndelete ..\n'
  seq -f 'delete %.0f' 2 2 40958
  printf 'delay 40ms\nscan\ndelete 40960\nscan\n'
} > in
check 'narrow deletions within a wide one' 1
expect_line 'scan 1 page 1 => no rows (end)'
expect_line 'scan 2 page 1 => FAILED'

# README.md says that a page with `where` can time out on every try where a plain scan works.
{
  printf 'replicas a b c\nput 1..100000 open\nput 99999 stuck\n'
  seq -f 'delete %.0f' 2 2 100000
  printf 'delay 40ms\nscan where stuck\nscan where stuck\nscan\n'
} > in
{ seq -f '%.0f=open' 1 2 99997; echo '99999=stuck'; } > expected
check 'too many deletions before a match' 1
expect_line 'scan 1 page 1 => FAILED'
expect_line 'scan 2 page 1 => FAILED'
expect_rows 3

# The third scan gives the page, as it does if no write was lost.
{
  printf 'replicas a b c\nloss 1%%\n'
  seq -f 'put %.0f x' 1 100000
  printf 'loss 0%%\ndelete 1..99990 on a\ndelay 40ms\nscan\nscan\nscan\n'
} > in
seq -f '%.0f=x' 99991 100000 > expected
check 'replicas that have each lost a few writes' 1
expect_rows 3

# In the last three checks, large writes and answers are resent like any others.
cat > in <<END
replicas a b c
delay 2s
timeout 60s
put 1..1000000 x need 2
END
{
  echo '    0ms  write 1 to a b c: put 1..1000000 x at 1'
  each_resend 100 3900 'write 1 resends to'
  echo ' 4000ms  write 1 => confirmed by a b'
  echo '0 pages, 0 failures, 0 extra fetches, 0 repairs, 117 resends, 0 lost messages'
} > expected
check 'a large write on a slow network' 0
expect_output

cat > in <<END
replicas a b c
put 1..1000000 open
put 777777 stuck
delay 5s
timeout 60s
scan where stuck
END
{
  echo '    0ms  write to a b c: put 1..1000000 open at 1'
  echo '   10ms  write to a b c: put 777777 stuck at 2'
  each_resend 120 9920 'scan 1 page 1 resends its fetch to'
  echo '10020ms  scan 1 page 1 resends its fetch to b'
  echo '10020ms  scan 1 page 1 resends its fetch to c'
  echo '10020ms  scan 1 page 1 => 777777=stuck (end)'
  echo '1 page, 0 failures, 0 extra fetches, 0 repairs, 299 resends, 0 lost messages'
} > expected
check 'large answers on a slow network' 0
expect_output

cat > in <<END
replicas a b c
crash c
after 20s restart c
timeout 30s
put 1..1000000 x need 3
END
{
  echo '    0ms  c crashes'
  echo '    0ms  write 1 to a b c: put 1..1000000 x at 1'
  for time in $(seq 100 100 20000); do
    printf '%5dms  lost: write to c (c is down)\n' $((time - 90))
    if [ "$time" = 20000 ]; then echo '20000ms  c restarts'; fi
    printf '%5dms  write 1 resends to c\n' "$time"
  done
  echo '20020ms  write 1 => confirmed by a b c'
  echo '0 pages, 0 failures, 0 extra fetches, 0 repairs, 200 resends, 200 lost messages'
} > expected
check 'a large write to a replica that is down' 0
expect_output

exit $failed
