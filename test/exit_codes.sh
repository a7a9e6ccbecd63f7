#!/bin/sh
# Checks the exit codes that the built program, $PROGRAM, gives a real shell when things go wrong.

failed=0

fail() {
  echo "$1"
  failed=1
}

printf 'replicas a b\nput 1 x\ncrash b\nscan\n' | "$PROGRAM" > out
[ $? = 1 ] || fail "a timeout: didn't exit with 1"
grep -q 'FAILED: timed out waiting for b' out || fail "a timeout: didn't name the silent replica"
grep -q '^0 pages, 1 failure' out || fail "a timeout: wasn't counted as a failure with no page"

printf 'replicas a\nscan\n' | "$PROGRAM" > /dev/full 2> errors
[ $? = 3 ] || fail "output that can't be written: didn't exit with 3"
grep -q 'output was lost' errors || fail "output that can't be written: wasn't reported"

exit $failed
