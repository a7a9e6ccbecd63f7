// Pages with `need` that turn to other replicas when one goes silent.
import server/scenarios
import ../main { expect_failure, expect_success }

test "a page starts over when an extra fetch has no reply, and repairs what it read"
    with scenarios {
  input = """
    replicas a b c
    put 1..9 x
    delete 1..6 on a c
    after 15ms crash b
    scan by 2 need 2
    restart b
    show
    """
  stdout = """
        0ms  write to a b c: put 1..9 x at 1
       10ms  write to a c: delete 1..6 at 2
       35ms  b crashes
       40ms  scan 1 page 1 extra fetch from b: up to 2 rows of 3..
       50ms  lost: fetch to b (b is down)
      140ms  scan 1 page 1 resends its fetch to b
      150ms  lost: fetch to b (b is down)
      240ms  scan 1 page 1 resends its fetch to b
      250ms  lost: fetch to b (b is down)
      340ms  scan 1 page 1 resends its fetch to b
      350ms  lost: fetch to b (b is down)
      440ms  scan 1 page 1 resends its fetch to b
      450ms  lost: fetch to b (b is down)
      540ms  scan 1 page 1 repairs b: delete 1..2 at 2
      540ms  scan 1 page 1 starts over: no reply from b
      550ms  lost: repair to b (b is down)
      550ms  lost: fetch to b (b is down)
      560ms  scan 1 page 1 => 7=x 8=x (next key 9) from a c
      570ms  lost: fetch to b (b is down)
      580ms  scan 1 page 2 => 9=x (end) from a c
      580ms  b restarts
      580ms  a holds: put 7..9 x at 1, delete 1..6 at 2
      580ms  b holds: put 1..9 x at 1
      580ms  c holds: put 7..9 x at 1, delete 1..6 at 2
    2 pages, 0 failures, 1 extra fetch, 1 repair, 4 resends, 8 lost messages

    """
  expect_success(input, stdout)
}

test "a page starts over when a repair has no reply, but only with a replica to spare"
    with scenarios {
  input = """
    replicas a b c
    put 1..4 x on a c
    timeout 301ms
    drop 9 repair b
    scan by 2 need 2
    scan by 2 need 2 on a b
    """
  stdout = """
        0ms  write to a c: put 1..4 x at 1
       30ms  scan 1 page 1 repairs b: put 1..2 x at 1
       30ms  lost: repair to b
      130ms  scan 1 page 1 resends its repair to b
      130ms  lost: repair to b
      181ms  scan 1 page 1 starts over: no reply from b
      201ms  scan 1 page 1 => 1=x 2=x (next key 3) from a c
      221ms  scan 1 page 2 => 3=x 4=x (end) from a c
      241ms  scan 2 page 1 repairs b: put 1..2 x at 1
      241ms  lost: repair to b
      341ms  scan 2 page 1 resends its repair to b
      341ms  lost: repair to b
      441ms  scan 2 page 1 resends its repair to b
      441ms  lost: repair to b
      522ms  scan 2 page 1 => FAILED: timed out waiting for b (not read: all keys)
    2 pages, 1 failure, 0 extra fetches, 2 repairs, 3 resends, 5 lost messages

    """
  expect_failure(input, stdout)
}

test "a page that starts over keeps its deadline" with scenarios {
  input = """
    replicas a b c
    put 1..3 x on a
    timeout 300ms
    after 25ms crash b
    crash c
    scan need 2
    wait 20ms
    show
    """
  stdout = """
        0ms  write to a: put 1..3 x at 1
       10ms  c crashes
       20ms  lost: fetch to c (c is down)
       30ms  scan 1 page 1 repairs b: put 1..3 x at 1
       35ms  b crashes
       40ms  lost: repair to b (b is down)
      130ms  scan 1 page 1 resends its repair to b
      140ms  lost: repair to b (b is down)
      180ms  scan 1 page 1 starts over: no reply from b
      190ms  lost: fetch to c (c is down)
      190ms  lost: fetch to b (b is down)
      280ms  scan 1 page 1 resends its fetch to c
      280ms  scan 1 page 1 resends its fetch to b
      290ms  lost: fetch to c (c is down)
      290ms  lost: fetch to b (b is down)
      310ms  scan 1 page 1 => FAILED: timed out waiting for c b (not read: all keys)
      330ms  a holds: put 1..3 x at 1
      330ms  b holds: nothing
      330ms  c holds: nothing
    0 pages, 1 failure, 0 extra fetches, 1 repair, 3 resends, 7 lost messages

    """
  expect_failure(input, stdout)
}

test "every reply just as a page would start over counts, and nothing is resent then"
    with scenarios {
  input = """
    replicas a b c d
    put 1 x on a
    timeout 200ms
    after 15ms delay 50ms
    scan need 3
    """
  stdout = """
        0ms  write to a: put 1 x at 1
       30ms  scan 1 page 1 repairs b: put 1 x at 1
       30ms  scan 1 page 1 repairs c: put 1 x at 1
      130ms  scan 1 page 1 => 1=x (end) from a b c
    1 page, 0 failures, 0 extra fetches, 2 repairs, 0 resends, 0 lost messages

    """
  expect_success(input, stdout)
}

test "a page fails if it would start over just at its deadline" with scenarios {
  input = """
    replicas a b c
    put 1 x on a
    timeout 40ms
    drop 1 ack b
    scan need 2
    """
  stdout = """
        0ms  write to a: put 1 x at 1
       30ms  scan 1 page 1 repairs b: put 1 x at 1
       40ms  lost: ack from b
       50ms  scan 1 page 1 => FAILED: timed out waiting for b (not read: all keys)
    0 pages, 1 failure, 0 extra fetches, 1 repair, 0 resends, 1 lost message

    """
  expect_failure(input, stdout)
}

test "an ack from before a page started over doesn't confirm a later repair" with scenarios {
  input = """
    replicas a b c
    put 1 x on a
    crash c
    timeout 140ms
    # The first repair's ack arrives at 125ms, while the page is waiting on the second.
    after 25ms delay 85ms
    after 35ms delay 10ms
    after 40ms put 2 y on a
    after 40ms drop 1 repair b
    scan need 2
    """
  stdout = """
        0ms  write to a: put 1 x at 1
       10ms  c crashes
       20ms  lost: fetch to c (c is down)
       30ms  scan 1 page 1 repairs b: put 1 x at 1
       50ms  write to a: put 2 y at 2
      100ms  scan 1 page 1 starts over: no reply from b
      110ms  lost: fetch to c (c is down)
      120ms  scan 1 page 1 repairs b: put 2 y at 2
      120ms  lost: repair to b
      150ms  scan 1 page 1 => FAILED: timed out waiting for b (not read: all keys)
    0 pages, 1 failure, 0 extra fetches, 2 repairs, 0 resends, 3 lost messages

    """
  expect_failure(input, stdout)
}
