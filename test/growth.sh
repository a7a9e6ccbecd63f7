#!/bin/sh
# Checks that the built program, $PROGRAM, doesn't slow down as more goes on at once. Each script
# here takes a second or two, and would take minutes if each message had to look at all the others.

failed=0

# Runs the script in `in`, which has to end in time, with a summary that starts as given.
check() {
  timeout 40 "$PROGRAM" in > out
  if [ $? = 124 ]; then
    echo "$1: too slow"
    failed=1
  elif ! tail -n 1 out | grep -q "^$2"; then
    echo "$1: expected \"$2\", but got \"$(tail -n 1 out)\""
    failed=1
  fi
}

{
  echo 'replicas a b c'
  echo 'put 1..100 x'
  yes 'after 5ms scan' | head -n 20000
} > in
check 'overlapping scans' '100,000 pages, 0 failures'

{
  echo 'replicas a b'
  echo 'crash b'
  yes 'after 5ms page' | head -n 20000
} > in
check 'scans that resend and time out' '0 pages, 20,000 failures'

{
  echo 'replicas a b'
  echo 'put 1..100 x'
  echo 'delete 1..98 on a'
  echo 'timeout 50ms'
  yes 'after 5ms page by 3' | head -n 40000
} > in
check 'scans that time out and repair' \
  '0 pages, 40,000 failures, 80,000 extra fetches, 40,000 repairs'

{
  echo 'replicas a b c'
  echo 'put 1..10 x'
  yes 'after 5ms scan by 2' | head -n 40000
  echo 'wait 10ms'
  echo 'scan by 1'
} > in
check 'a line that waits among other scans' '200,010 pages, 0 failures'

{
  echo 'replicas a b c'
  echo 'delay 1ms 400ms'
  seq -f 'after 5ms put %.0f x' 1 200000
  echo 'wait 1s'
  echo 'scan'
} > in
check 'overlapping writes' '10,000 pages, 0 failures'

# All the replicas but the first have missed a deletion, so they get extra fetches and repairs.
{
  echo "replicas $(seq -s ' ' -f 'r%.0f' 1 3000)"
  echo 'put 1..9 x'
  echo 'delete 1..8 on r1'
  echo 'scan by 1'
} > in
check 'many replicas' '1 page, 0 failures, 11,996 extra fetches, 2,999 repairs'

{
  echo 'replicas a b c'
  echo 'crash b'
  echo 'drop 100000 ack c'
  seq -f 'after 5ms put %.0f x need 2' 1 100000
  echo 'wait 1s'
  echo 'scan need 2'
} > in
check 'overlapping writes that resend' \
  '5,000 pages, 0 failures, 0 extra fetches, 0 repairs, 200,000 resends'

{
  echo 'replicas a b c'
  echo 'put 1..9 x on a c'
  echo 'drop 1000000 repair b'
  yes 'after 5ms page need 2' | head -n 20000
} > in
check 'scans that start over' '20,000 pages, 0 failures, 0 extra fetches, 20,000 repairs'

# The page chooses r1 to r2000, starts over when r2 crashes, and then needs r2001 too.
{
  echo "replicas $(seq -s ' ' -f 'r%.0f' 1 3000)"
  echo 'put 1..9 x need 3000'
  echo 'delete 1..8 need 1 on r1'
  echo 'after 15ms crash r2'
  echo 'scan by 1 need 2000'
} > in
check 'a quorum of many replicas' '1 page, 0 failures'

exit $failed
