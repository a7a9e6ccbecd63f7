#!/bin/sh
# Checks that the built program, $PROGRAM, doesn't go through the same rows again for each resend or
# page. It compares the processor time of a large job with that of one that has no reason to, or
# else gives a job that takes a second or two a time limit.

failed=0

# Runs the script in `in`, and prints how many milliseconds of processor time that took.
measure() {
  (timeout 60 "$PROGRAM" in > out; times) | awk -F '[ms ]+' '
    NR == 2 { print int(1000 * (60 * $1 + $2 + 60 * $3 + $4)) }'
}

# Writes a script: the lines in the file `rows`, a fault and a step. A semicolon separates lines.
script() {
  { echo 'replicas a b c'; cat rows; echo "timeout 3600s;$1;$2" | tr ';' '\n'; } > in
}

# Fails unless the script in `in` succeeds in about the given time. That leaves room for a busy
# machine, since doing a job again for each resend or page takes ten times as long or more.
expect_cost() {
  cost=$(measure)
  if ! tail -n 1 out | grep -q ', 0 failures'; then
    echo "$1: didn't succeed"
    failed=1
  elif [ "$cost" -gt $((3 * $2 + 500)) ]; then
    echo "$1: took ${cost}ms, against ${2}ms"
    failed=1
  fi
}

# Fails unless the script in `in` ends within 40 s, with a summary that starts as given.
expect_quick() {
  timeout 40 "$PROGRAM" in > out
  if [ $? = 124 ]; then
    echo "$1: too slow"
    failed=1
  elif ! tail -n 1 out | grep -q "^$2"; then
    echo "$1: expected \"$2\", but got \"$(tail -n 1 out)\""
    failed=1
  fi
}

# Tries some lines and then a step, at the default delay and on a slow network.
slow_down() {
  script "$1" "$2"
  calm=$(measure)
  script "$1;delay 5s" "$2"
  expect_cost "$1;delay 5s;$2" "$calm"
}

# Small writes that land between one resend and the next.
trickle=$(seq 1 100 | sed 's/.*/after &00ms put &000 y/' | tr '\n' ';')

# Tries a step under each fault that makes it send some request hundreds of times.
resend() {
  script '' "$1"
  calm=$(measure)
  for fault in \
    'drop 300 write c;drop 300 fetch c;drop 300 repair c' \
    'after 5ms crash c;after 30s restart c' \
    'after 25ms crash c;after 30s restart c' \
    'drop 300 answer a;drop 300 ack c' \
    'delay 5s' \
    'delay 4s 8s;duplicates 50%;loss 10%' \
    "delay 5s;$trickle"
  do
    script "$fault" "$1"
    expect_cost "$(echo "$fault" | cut -c -60);$1" "$calm"
  done
}

# Prints the rows that are stuck on the pages in `out`, each on its own line.
stuck_rows() {
  sed -n 's/.* page [0-9]* => \(.*\) (.*/\1/p' out | tr ' ' '\n' | grep =stuck
}

# Writes many rows, and then the lines of standard input, which leave the replicas disagreeing about
# which are stuck. Finding those has to cost about what listing everything does.
find_stuck() {
  { echo 'put 1..300000 open'; cat; } > rows
  script '' scan
  plain=$(measure)
  stuck_rows > expected
  for step in 'where stuck' 'by 3 where stuck' 'where stuck need 2' 'where stuck need 2 on c b a'; do
    script '' "scan $step"
    expect_cost "$1;scan $step" "$plain"
    if ! stuck_rows | cmp -s - expected; then
      echo "$1;scan $step: found the wrong rows"
      failed=1
    fi
  done
}

: > rows
slow_down '' 'put 1..1000000 x need 2'
slow_down 'put 1..1000000 open;put 777777 stuck' 'scan where stuck'
slow_down 'put 1..1000000 x on a' 'scan by 1000000'
slow_down 'put 1..1000000 x;delete 1..999990 on a' 'scan'

resend 'put 1..200000 x need 3'

# The next three make large repairs: of rows that are alike, of rows that aren't, and of deletions.
echo 'put 1..200000 x on a' > rows
resend 'scan by 200000'

seq -f 'put %.0f x on a' 1 100000 > rows
resend 'page by 100000'

seq -f 'delete %.0f on a' 2 2 200000 > rows
resend 'scan by 200000'

echo 'put 1..200000 x at 9' > rows
resend 'delete .. at 1 need 3'
resend 'scan by 2000'
resend 'after 0ms scan 7.. where y;after 0ms scan where z;scan ..199999 by 200000'

printf 'put 1..200000 x\ndelete 1..199990 on b\n' > rows
resend 'scan'

find_stuck 'c missed them all' <<END
put 1..6000 stuck on a b
END

find_stuck 'c missed matches that are spread out, and has a few' <<END
$(seq -f 'put %.0f stuck on a b' 50 50 300000)
$(seq -f 'put %.0f stuck' 70000 70000 300000)
END

find_stuck 'each replica missed a third' <<END
put 1..2000 stuck on a b
put 100001..102000 stuck on b c
put 200001..202000 stuck on a c
END

find_stuck 'c missed clusters of matches, and only b has the deletions among them' <<END
$(seq 1 200 | awk '{
  key = 7 * $1 * $1 + 50 * $1
  print "put " key ".." key + 40 " stuck on a b"
  print "delete " key + 5 ".." key + 25 " on b"
}')
END

find_stuck 'c missed them all, and rows ahead of the scan keep changing' <<END
put 1..6000 stuck on a b
$(seq 1 280 | awk '{ print "after " 40 * $1 "ms put " 300000 - 1000 * $1 " closed" }')
END

# Each page only crosses the rows up to its next match.
{
  echo 'replicas a b c'
  echo 'put 1..500000 open'
  seq -f 'put %.0f stuck' 25 25 500000
  echo 'scan by 1 where stuck'
} > in
expect_quick 'matches among many other rows' \
  '20,000 pages, 0 failures, 0 extra fetches, 0 repairs'

cat > in <<END
replicas a b c
crash c
after 120s restart c
timeout 180s
put 1..1000000 x need 3
END
expect_quick 'a large write that waits for a replica' \
  '0 pages, 0 failures, 0 extra fetches, 0 repairs, 1,200 resends, 1,200 lost messages'

cat > in <<END
replicas a b c
put 1..1000000 open
put 1..10000 stuck on a b
scan where stuck
END
expect_quick 'matches that a replica has missed' \
  '500 pages, 0 failures, 0 extra fetches, 500 repairs'

exit $failed
