// Lost messages and crashes.
import server/scenarios
import ../main { expect_failure, expect_success }

const faults: Str = embed "../../examples/faults.txt"

test "losses and crashes are printed, and a failed page exits with 1" with scenarios {
  stdout = """
        0ms  write to a b c: put 1..6 old at 1
       10ms  write to a b c: delete 2..3 at 2
       10ms  lost: write to c
       40ms  scan 1 page 1 extra fetch from a: up to 3 rows of 5..
       40ms  scan 1 page 1 extra fetch from b: up to 3 rows of 5..
       40ms  scan 1 page 1 extra fetch from c: up to 2 rows of 3..
       60ms  scan 1 page 1 repairs c: delete 2..3 at 2
       60ms  lost: repair to c
      160ms  scan 1 page 1 resends its repair to c
      180ms  scan 1 page 1 => 1=old 4=old (next key 5)
      180ms  b crashes
      190ms  lost: fetch to b (b is down)
      280ms  scan 2 page 1 resends its fetch to b
      290ms  lost: fetch to b (b is down)
      380ms  scan 2 page 1 resends its fetch to b
      390ms  lost: fetch to b (b is down)
      430ms  scan 2 page 1 => FAILED: timed out waiting for b (not read: 5..)
      450ms  scan 3 page 1 => 5=old 6=old (end)
      470ms  scan 4 page 1 => 1=old 4=old (next key 5)
      480ms  the coordinator crashes
      480ms  scan 4 page 2 => FAILED: the coordinator is down (not read: 5..)
      480ms  the coordinator restarts
      490ms  lost: fetch to b (b is down)
      530ms  b restarts
      580ms  scan 5 page 1 resends its fetch to b
      600ms  scan 5 page 1 => 5=old 6=old (end)
    4 pages, 2 failures, 3 extra fetches, 1 repair, 4 resends, 6 lost messages

    """
  expect_failure(faults, stdout)
}

test "a resent fetch is answered from what the replica holds when it arrives" with scenarios {
  input = """
    replicas a b
    put 1..5 open
    put 2 stuck
    drop 1 answer a
    after 50ms put 2 open on a
    after 50ms put 4 stuck on a
    scan where stuck
    show
    """
  stdout = """
        0ms  write to a b: put 1..5 open at 1
       10ms  write to a b: put 2 stuck at 2
       30ms  lost: answer from a
       70ms  write to a: put 2 open at 3
       70ms  write to a: put 4 stuck at 4
      120ms  scan 1 page 1 resends its fetch to a
      140ms  scan 1 page 1 repairs b: put 2 open at 3, put 4 stuck at 4
      160ms  scan 1 page 1 => 4=stuck (end)
      160ms  a holds: put 1 open at 1, put 2 open at 3, put 3 open at 1, put 4 stuck at 4, put 5 open at 1
      160ms  b holds: put 1 open at 1, put 2 open at 3, put 3 open at 1, put 4 stuck at 4, put 5 open at 1
    1 page, 0 failures, 0 extra fetches, 1 repair, 1 resend, 1 lost message

    """
  expect_success(input, stdout)
}

test "a crash of the coordinator repairs nothing" with scenarios {
  input = """
    replicas a b
    put 1..30 x
    delete 1..28 on a
    after 45ms crash coordinator
    scan by 3
    wait 2s
    show
    """
  stdout = """
        0ms  write to a b: put 1..30 x at 1
       10ms  write to a: delete 1..28 at 2
       40ms  scan 1 page 1 extra fetch from b: up to 3 rows of 4..
       60ms  scan 1 page 1 extra fetch from b: up to 6 rows of 7..
       65ms  the coordinator crashes
       65ms  scan 1 page 1 => FAILED: the coordinator is down (not read: all keys)
       80ms  lost: answer from b (the coordinator is down)
     2065ms  a holds: put 29..30 x at 1, delete 1..28 at 2
     2065ms  b holds: put 1..30 x at 1
    0 pages, 1 failure, 2 extra fetches, 0 repairs, 0 resends, 1 lost message

    """
  expect_failure(input, stdout)
}

test "a crash fails pages in the order of their scans' numbers" with scenarios {
  input = """
    replicas a
    put 1..9 x
    after 0ms scan by 1
    after 5ms scan by 1
    after 22ms crash coordinator
    """
  stdout = """
        0ms  write to a: put 1..9 x at 1
       30ms  scan 1 page 1 => 1=x (next key 2)
       32ms  the coordinator crashes
       32ms  scan 1 page 2 => FAILED: the coordinator is down (not read: 2..)
       32ms  scan 2 page 1 => FAILED: the coordinator is down (not read: all keys)
       35ms  lost: answer from a (the coordinator is down)
       50ms  lost: answer from a (the coordinator is down)
    1 page, 2 failures, 0 extra fetches, 0 repairs, 0 resends, 2 lost messages

    """
  expect_failure(input, stdout)
}

test "a crash fails writes before pages, and a write's ack counts at the deadline" with scenarios {
  input = """
    replicas a b c
    after 0ms scan need 2
    after 5ms put 1 x need 2
    after 8ms crash coordinator
    wait 50ms
    delete 1 need 1 on a
    restart coordinator
    timeout 20ms
    put 2 y need 3
    scan need 3
    """
  stdout = """
        5ms  write 1 to a b c: put 1 x at 1
        8ms  the coordinator crashes
        8ms  write 1 => FAILED: the coordinator is down
        8ms  scan 1 page 1 => FAILED: the coordinator is down (not read: all keys)
       20ms  lost: answer from a (the coordinator is down)
       20ms  lost: answer from b (the coordinator is down)
       20ms  lost: answer from c (the coordinator is down)
       25ms  lost: ack from a (the coordinator is down)
       25ms  lost: ack from b (the coordinator is down)
       25ms  lost: ack from c (the coordinator is down)
       50ms  write 2 to a: delete 1 at 2
       50ms  write 2 => FAILED: the coordinator is down
       50ms  the coordinator restarts
       50ms  write 3 to a b c: put 2 y at 3
       70ms  write 3 => confirmed by a b c
       90ms  scan 2 page 1 => 1=x 2=y (end) from a b c
    1 page, 3 failures, 0 extra fetches, 0 repairs, 0 resends, 6 lost messages

    """
  expect_failure(input, stdout)
}

test "a `drop` replaces what's left of an earlier one" with scenarios {
  input = """
    replicas a b
    put 1 x
    drop 9 answer b
    drop 1 answer b
    scan
    drop 5 fetch a
    drop 0 fetch a
    scan
    """
  stdout = """
        0ms  write to a b: put 1 x at 1
       20ms  lost: answer from b
      110ms  scan 1 page 1 resends its fetch to b
      130ms  scan 1 page 1 => 1=x (end)
      150ms  scan 2 page 1 => 1=x (end)
    2 pages, 0 failures, 0 extra fetches, 0 repairs, 1 resend, 1 lost message

    """
  expect_success(input, stdout)
}
