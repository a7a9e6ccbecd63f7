// Writes and scans with `need`. starting_over.tests has the pages whose chosen replicas go silent.
import server/scenarios
import ../main { expect_failure, expect_refusal, expect_success }

test "a write is resent until it's confirmed or times out, and isn't undone" with scenarios {
  input = """
    replicas a b c
    timeout 250ms
    drop 1 write a
    drop 1 ack b
    put 1 x need 3
    crash b
    drop 9 ack c
    put 2 y need 2
    show
    """
  stdout = """
        0ms  write 1 to a b c: put 1 x at 1
        0ms  lost: write to a
       10ms  lost: ack from b
      100ms  write 1 resends to a
      100ms  write 1 resends to b
      120ms  write 1 => confirmed by a b c
      120ms  b crashes
      120ms  write 2 to a b c: put 2 y at 2
      130ms  lost: write to b (b is down)
      130ms  lost: ack from c
      220ms  write 2 resends to b
      220ms  write 2 resends to c
      230ms  lost: write to b (b is down)
      230ms  lost: ack from c
      320ms  write 2 resends to b
      320ms  write 2 resends to c
      330ms  lost: write to b (b is down)
      330ms  lost: ack from c
      370ms  write 2 => FAILED: timed out waiting for b c
      370ms  a holds: put 1 x at 1, put 2 y at 2
      370ms  b holds: put 1 x at 1
      370ms  c holds: put 1 x at 1, put 2 y at 2
    0 pages, 1 failure, 0 extra fetches, 0 repairs, 6 resends, 8 lost messages

    """
  expect_failure(input, stdout)
}

test "an ack just at a write's resend saves it, and one just at the deadline counts"
    with scenarios {
  input = """
    replicas a b c
    delay 50ms
    put 1 x need 3 on c a b
    timeout 100ms
    put 2 x need 2 on c a b
    drop 1 ack a
    put 3 x need 3 on c a b
    timeout 0ms
    put 4 x need 1 on b
    """
  stdout = """
        0ms  write 1 to c a b: put 1 x at 1
      100ms  write 1 => confirmed by c a b
      100ms  write 2 to c a b: put 2 x at 2
      200ms  write 2 => confirmed by c a
      200ms  write 3 to c a b: put 3 x at 3
      250ms  lost: ack from a
      300ms  write 3 => FAILED: timed out waiting for a
      300ms  write 4 to b: put 4 x at 4
      300ms  write 4 => FAILED: timed out waiting for b
    0 pages, 2 failures, 0 extra fetches, 0 repairs, 0 resends, 1 lost message

    """
  expect_failure(input, stdout)
}

test "a repeated ack, or one for an earlier write, confirms nothing" with scenarios {
  input = """
    replicas a b
    duplicates 100%
    timeout 50ms
    put 1 x need 1
    drop 1 write b
    put 2 x need 2
    """
  stdout = """
        0ms  write 1 to a b: put 1 x at 1
       20ms  write 1 => confirmed by a
       20ms  write 2 to a b: put 2 x at 2
       20ms  lost: write to b
       70ms  write 2 => FAILED: timed out waiting for b
    0 pages, 1 failure, 0 extra fetches, 0 repairs, 0 resends, 1 lost message

    """
  expect_failure(input, stdout)
}

test "writes and scans with `need` get by without a replica that's down" with scenarios {
  input = """
    replicas a b c
    crash b
    put 1..5 x need 2
    delete 2 need 2
    scan by 3 need 2
    restart b
    page need 2 on b c
    show
    """
  stdout = """
        0ms  b crashes
        0ms  write 1 to a b c: put 1..5 x at 1
       10ms  lost: write to b (b is down)
       20ms  write 1 => confirmed by a c
       20ms  write 2 to a b c: delete 2 at 2
       30ms  lost: write to b (b is down)
       40ms  write 2 => confirmed by a c
       50ms  lost: fetch to b (b is down)
       60ms  scan 1 page 1 => 1=x 3=x 4=x (next key 5) from a c
       70ms  lost: fetch to b (b is down)
       80ms  scan 1 page 2 => 5=x (end) from a c
       80ms  b restarts
      100ms  scan 2 page 1 repairs b: put 1 x at 1, put 3..5 x at 1, delete 2 at 2
      120ms  scan 2 page 1 => 1=x 3=x 4=x 5=x (end) from b c
      120ms  a holds: put 1 x at 1, put 3..5 x at 1, delete 2 at 2
      120ms  b holds: put 1 x at 1, put 3..5 x at 1, delete 2 at 2
      120ms  c holds: put 1 x at 1, put 3..5 x at 1, delete 2 at 2
    3 pages, 0 failures, 0 extra fetches, 1 repair, 0 resends, 4 lost messages

    """
  expect_success(input, stdout)
}

test "too small a `need` returns stale rows, and a larger one doesn't" with scenarios {
  input = """
    replicas a b c
    put 1..4 old
    drop 1 write a
    put 1 new need 2
    drop 1 write b
    delete 3..4 need 2
    scan need 1
    scan need 1 on b a c
    scan need 2
    """
  stdout = """
        0ms  write to a b c: put 1..4 old at 1
       10ms  write 1 to a b c: put 1 new at 2
       10ms  lost: write to a
       30ms  write 1 => confirmed by b c
       30ms  write 2 to a b c: delete 3..4 at 3
       30ms  lost: write to b
       50ms  write 2 => confirmed by a c
       70ms  scan 1 page 1 => 1=old 2=old (end) from a
       90ms  scan 2 page 1 => 1=new 2=old 3=old 4=old (end) from b
      110ms  scan 3 page 1 repairs a: put 1 new at 2
      110ms  scan 3 page 1 repairs b: delete 3..4 at 3
      130ms  scan 3 page 1 => 1=new 2=old (end) from a b
    3 pages, 0 failures, 0 extra fetches, 2 repairs, 0 resends, 2 lost messages

    """
  expect_success(input, stdout)
}

test "each page chooses afresh, and one with too few answers repairs nothing" with scenarios {
  input = """
    replicas a b c
    put 1..2 x
    drop 1 answer c
    scan by 1 need 2 on c b a
    put 3 x on a
    timeout 150ms
    crash b
    crash c
    scan need 2 on c a b
    """
  stdout = """
        0ms  write to a b c: put 1..2 x at 1
       20ms  lost: answer from c
       30ms  scan 1 page 1 => 1=x (next key 2) from b a
       50ms  scan 1 page 2 => 2=x (end) from c b
       50ms  write to a: put 3 x at 2
       60ms  b crashes
       60ms  c crashes
       70ms  lost: fetch to c (c is down)
       70ms  lost: fetch to b (b is down)
      160ms  scan 2 page 1 resends its fetch to c
      160ms  scan 2 page 1 resends its fetch to b
      170ms  lost: fetch to c (c is down)
      170ms  lost: fetch to b (b is down)
      210ms  scan 2 page 1 => FAILED: timed out waiting for c b (not read: all keys)
    2 pages, 1 failure, 0 extra fetches, 0 repairs, 2 resends, 5 lost messages

    """
  expect_failure(input, stdout)
}

test "a script can't need more replicas than its step lists" with scenarios {
  input = "replicas a b c\nput 1 x need 3\nscan need 3 on a b\n"
  stderr = "pagescan: line 3: `need 3` is more than the 2 replicas listed\n"
  expect_refusal(input, stderr)
}
