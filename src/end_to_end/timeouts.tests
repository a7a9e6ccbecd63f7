// Pages that run out of time, and the repairs that they send as they do.
import server/scenarios
import ../main { expect_failure }

test "each retry of a page that timed out gets further, until one succeeds" with scenarios {
  input = """
    replicas a b
    put 1..100000 x
    delete 1..99990 on a
    delay 40ms
    scan
    scan
    scan
    show
    """
  stdout = """
        0ms  write to a b: put 1..100000 x at 1
       10ms  write to a: delete 1..99990 at 2
      100ms  scan 1 page 1 extra fetch from b: up to 20 rows of 21..
      180ms  scan 1 page 1 extra fetch from b: up to 40 rows of 41..
      260ms  scan 1 page 1 extra fetch from b: up to 80 rows of 81..
      340ms  scan 1 page 1 extra fetch from b: up to 160 rows of 161..
      420ms  scan 1 page 1 extra fetch from b: up to 320 rows of 321..
      500ms  scan 1 page 1 extra fetch from b: up to 640 rows of 641..
      580ms  scan 1 page 1 extra fetch from b: up to 1,280 rows of 1281..
      660ms  scan 1 page 1 extra fetch from b: up to 2,560 rows of 2561..
      740ms  scan 1 page 1 extra fetch from b: up to 5,120 rows of 5121..
      820ms  scan 1 page 1 extra fetch from b: up to 10,240 rows of 10241..
      900ms  scan 1 page 1 extra fetch from b: up to 20,480 rows of 20481..
      980ms  scan 1 page 1 extra fetch from b: up to 40,960 rows of 40961..
     1020ms  scan 1 page 1 repairs b: delete 1..40960 at 2
     1020ms  scan 1 page 1 => FAILED: timed out waiting for b (not read: all keys)
     1100ms  scan 2 page 1 extra fetch from b: up to 21 rows of 40981..
     1180ms  scan 2 page 1 extra fetch from b: up to 42 rows of 41002..
     1260ms  scan 2 page 1 extra fetch from b: up to 84 rows of 41044..
     1340ms  scan 2 page 1 extra fetch from b: up to 168 rows of 41128..
     1420ms  scan 2 page 1 extra fetch from b: up to 336 rows of 41296..
     1500ms  scan 2 page 1 extra fetch from b: up to 672 rows of 41632..
     1580ms  scan 2 page 1 extra fetch from b: up to 1,344 rows of 42304..
     1660ms  scan 2 page 1 extra fetch from b: up to 2,688 rows of 43648..
     1740ms  scan 2 page 1 extra fetch from b: up to 5,376 rows of 46336..
     1820ms  scan 2 page 1 extra fetch from b: up to 10,752 rows of 51712..
     1900ms  scan 2 page 1 extra fetch from b: up to 21,504 rows of 62464..
     1980ms  scan 2 page 1 extra fetch from b: up to 43,008 rows of 83968..
     2020ms  scan 2 page 1 repairs b: delete 1..83967 at 2
     2020ms  scan 2 page 1 => FAILED: timed out waiting for b (not read: all keys)
     2100ms  scan 3 page 1 extra fetch from b: up to 21 rows of 83988..
     2180ms  scan 3 page 1 extra fetch from b: up to 42 rows of 84009..
     2260ms  scan 3 page 1 extra fetch from b: up to 84 rows of 84051..
     2340ms  scan 3 page 1 extra fetch from b: up to 168 rows of 84135..
     2420ms  scan 3 page 1 extra fetch from b: up to 336 rows of 84303..
     2500ms  scan 3 page 1 extra fetch from b: up to 672 rows of 84639..
     2580ms  scan 3 page 1 extra fetch from b: up to 1,344 rows of 85311..
     2660ms  scan 3 page 1 extra fetch from b: up to 2,688 rows of 86655..
     2740ms  scan 3 page 1 extra fetch from b: up to 5,376 rows of 89343..
     2820ms  scan 3 page 1 extra fetch from b: up to 10,752 rows of 94719..
     2900ms  scan 3 page 1 repairs b: delete 1..99990 at 2
     2980ms  scan 3 page 1 => 99991=x 99992=x 99993=x 99994=x 99995=x 99996=x 99997=x 99998=x 99999=x 100000=x (end)
     2980ms  a holds: put 99991..100000 x at 1, delete 1..99990 at 2
     2980ms  b holds: put 99991..100000 x at 1, delete 1..99990 at 2
    1 page, 2 failures, 34 extra fetches, 3 repairs, 0 resends, 0 lost messages

    """
  expect_failure(input, stdout)
}

test "an answer just at the deadline leads to a repair, so the next scan succeeds" with scenarios {
  input = """
    replicas a b
    put 1..3 x on a
    timeout 20ms
    scan
    scan
    show
    """
  stdout = """
        0ms  write to a: put 1..3 x at 1
       30ms  scan 1 page 1 repairs b: put 1..3 x at 1
       30ms  scan 1 page 1 => FAILED: timed out waiting for b (not read: all keys)
       50ms  scan 2 page 1 => 1=x 2=x 3=x (end)
       50ms  a holds: put 1..3 x at 1
       50ms  b holds: put 1..3 x at 1
    1 page, 1 failure, 0 extra fetches, 1 repair, 0 resends, 0 lost messages

    """
  expect_failure(input, stdout)
}

test "a timeout repairs the keys that all answered for, in the scan's order, and doesn't wait"
    with scenarios {
  input = """
    replicas a b c d
    put 1..30 x
    delete 1..28 on a
    put 2 new on b
    put 20 far on a
    timeout 50ms
    page by 3 on c a b
    show
    wait 10ms
    show
    """
  stdout = """
        0ms  write to a b c d: put 1..30 x at 1
       10ms  write to a: delete 1..28 at 2
       20ms  write to b: put 2 new at 3
       30ms  write to a: put 20 far at 4
       60ms  scan 1 page 1 extra fetch from c: up to 3 rows of 4..
       60ms  scan 1 page 1 extra fetch from b: up to 3 rows of 4..
       80ms  scan 1 page 1 extra fetch from c: up to 6 rows of 7..
       80ms  scan 1 page 1 extra fetch from b: up to 6 rows of 7..
       90ms  scan 1 page 1 repairs c: put 2 new at 3, delete 1..6 at 2
       90ms  scan 1 page 1 repairs a: put 2 new at 3
       90ms  scan 1 page 1 repairs b: delete 1..6 at 2
       90ms  scan 1 page 1 => FAILED: timed out waiting for c b (not read: all keys)
       90ms  a holds: put 20 far at 4, put 29..30 x at 1, delete 1..28 at 2
       90ms  b holds: put 1 x at 1, put 2 new at 3, put 3..30 x at 1
       90ms  c holds: put 1..30 x at 1
       90ms  d holds: put 1..30 x at 1
      100ms  a holds: put 2 new at 3, put 20 far at 4, put 29..30 x at 1, delete 1..28 at 2
      100ms  b holds: put 2 new at 3, put 7..30 x at 1, delete 1..6 at 2
      100ms  c holds: put 2 new at 3, put 7..30 x at 1, delete 1..6 at 2
      100ms  d holds: put 1..30 x at 1
    0 pages, 1 failure, 4 extra fetches, 3 repairs, 0 resends, 0 lost messages

    """
  expect_failure(input, stdout)
}

test "a repair that's sent at the deadline isn't sent again if it's lost" with scenarios {
  input = """
    replicas a b
    put 1..30 x
    delete 1..28 on a
    timeout 30ms
    drop 1 repair b
    page by 3
    wait 1s
    show
    """
  stdout = """
        0ms  write to a b: put 1..30 x at 1
       10ms  write to a: delete 1..28 at 2
       40ms  scan 1 page 1 extra fetch from b: up to 3 rows of 4..
       50ms  scan 1 page 1 repairs b: delete 1..3 at 2
       50ms  lost: repair to b
       50ms  scan 1 page 1 => FAILED: timed out waiting for b (not read: all keys)
     1050ms  a holds: put 29..30 x at 1, delete 1..28 at 2
     1050ms  b holds: put 1..30 x at 1
    0 pages, 1 failure, 1 extra fetch, 1 repair, 0 resends, 1 lost message

    """
  expect_failure(input, stdout)
}

test "a timeout repairs nothing if a replica hasn't answered at all" with scenarios {
  input = """
    replicas a b c
    put 1..30 x
    delete 1..28 on a
    crash c
    timeout 90ms
    scan by 3
    wait 1s
    show
    """
  stdout = """
        0ms  write to a b c: put 1..30 x at 1
       10ms  write to a: delete 1..28 at 2
       20ms  c crashes
       30ms  lost: fetch to c (c is down)
      110ms  scan 1 page 1 => FAILED: timed out waiting for c (not read: all keys)
     1110ms  a holds: put 29..30 x at 1, delete 1..28 at 2
     1110ms  b holds: put 1..30 x at 1
     1110ms  c holds: put 1..30 x at 1
    0 pages, 1 failure, 0 extra fetches, 0 repairs, 0 resends, 1 lost message

    """
  expect_failure(input, stdout)
}

test "a timeout sends no second repair to a replica that was sent one" with scenarios {
  input = """
    replicas a b
    put 1..3 x on a
    drop 1 repair b
    timeout 90ms
    scan
    wait 1s
    show
    """
  stdout = """
        0ms  write to a: put 1..3 x at 1
       30ms  scan 1 page 1 repairs b: put 1..3 x at 1
       30ms  lost: repair to b
      100ms  scan 1 page 1 => FAILED: timed out waiting for b (not read: all keys)
     1100ms  a holds: put 1..3 x at 1
     1100ms  b holds: nothing
    0 pages, 1 failure, 0 extra fetches, 1 repair, 0 resends, 1 lost message

    """
  expect_failure(input, stdout)
}

test "a later page that times out repairs what it has read too" with scenarios {
  input = """
    replicas a b
    put 1..12 x
    delete 3..10 on a
    timeout 40ms
    scan by 2
    scan 3.. by 2
    scan 3.. by 2
    show
    """
  stdout = """
        0ms  write to a b: put 1..12 x at 1
       10ms  write to a: delete 3..10 at 2
       40ms  scan 1 page 1 => 1=x 2=x (next key 3)
       60ms  scan 1 page 2 extra fetch from b: up to 2 rows of 5..
       80ms  scan 1 page 2 repairs b: delete 3..6 at 2
       80ms  scan 1 page 2 => FAILED: timed out waiting for b (not read: 3..)
      100ms  scan 2 page 1 extra fetch from b: up to 3 rows of 9..
      120ms  scan 2 page 1 repairs b: delete 3..10 at 2
      120ms  scan 2 page 1 => FAILED: timed out waiting for b (not read: 3..)
      140ms  scan 3 page 1 => 11=x 12=x (end)
      140ms  a holds: put 1..2 x at 1, put 11..12 x at 1, delete 3..10 at 2
      140ms  b holds: put 1..2 x at 1, put 11..12 x at 1, delete 3..10 at 2
    2 pages, 2 failures, 2 extra fetches, 2 repairs, 0 resends, 0 lost messages

    """
  expect_failure(input, stdout)
}
