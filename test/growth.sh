#!/bin/sh
# Checks that the built program, $PROGRAM, doesn't slow down as more goes on at once. Each script
# here takes a second or two, and would take minutes if each message had to look at all the others.

failed=0

# Runs the script in `in`, which has to end in time, with a summary that starts as given.
check() {
  timeout 40 "$PROGRAM" in > out
  if [ $? = 124 ]; then
    echo "$1: too slow"
    failed=1
  elif ! tail -n 1 out | grep -q "^$2"; then
    echo "$1: expected \"$2\", but got \"$(tail -n 1 out)\""
    failed=1
  fi
}

{
  echo 'replicas a b c'
  echo 'put 1..100 x'
  yes 'after 5ms scan' | head -n 20000
} > in
check 'overlapping scans' '100,000 pages, 0 failures'

exit $failed
