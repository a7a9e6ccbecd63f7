// Which replicas get an extra fetch, and when.
import server/scenarios
import ../main { expect_success }

test "replicas that have answered nearly as far get their extra fetches together" with scenarios {
  input = """
    replicas a b c
    put 1..40 x
    put 2 x on b
    put 0 x on c
    delete ..37 on a
    timeout 150ms
    scan by 3
    """
  stdout = """
        0ms  write to a b c: put 1..40 x at 1
       10ms  write to b: put 2 x at 2
       20ms  write to c: put 0 x at 3
       30ms  write to a: delete ..37 at 4
       60ms  scan 1 page 1 extra fetch from b: up to 3 rows of 4..
       60ms  scan 1 page 1 extra fetch from c: up to 3 rows of 3..
       80ms  scan 1 page 1 extra fetch from b: up to 6 rows of 7..
       80ms  scan 1 page 1 extra fetch from c: up to 6 rows of 6..
      100ms  scan 1 page 1 extra fetch from b: up to 12 rows of 13..
      100ms  scan 1 page 1 extra fetch from c: up to 12 rows of 12..
      120ms  scan 1 page 1 extra fetch from b: up to 24 rows of 25..
      120ms  scan 1 page 1 extra fetch from c: up to 24 rows of 24..
      140ms  scan 1 page 1 repairs b: delete ..37 at 4
      140ms  scan 1 page 1 repairs c: delete ..37 at 4
      160ms  scan 1 page 1 => 38=x 39=x 40=x (end)
    1 page, 0 failures, 8 extra fetches, 2 repairs, 0 resends, 0 lost messages

    """
  expect_success(input, stdout)
}

test "a page that becomes certain during a round doesn't wait for the rest of it" with scenarios {
  input = """
    replicas a b c d
    put 11..30 x
    put 1..4 x on b
    put 3..7 x on c
    put 3..4 x on d
    delete 1..10 on a
    after 45ms drop 1 answer a
    page by 4
    """
  stdout = """
        0ms  write to a b c d: put 11..30 x at 1
       10ms  write to b: put 1..4 x at 2
       20ms  write to c: put 3..7 x at 3
       30ms  write to d: put 3..4 x at 4
       40ms  write to a: delete 1..10 at 5
       70ms  scan 1 page 1 extra fetch from b: up to 4 rows of 11..
       70ms  scan 1 page 1 extra fetch from c: up to 4 rows of 7..
       90ms  scan 1 page 1 extra fetch from a: up to 5 rows of 15..
       90ms  scan 1 page 1 extra fetch from b: up to 8 rows of 15..
       90ms  scan 1 page 1 extra fetch from c: up to 8 rows of 14..
       90ms  scan 1 page 1 extra fetch from d: up to 4 rows of 13..
      100ms  lost: answer from a
      110ms  scan 1 page 1 repairs b: delete 1..10 at 5
      110ms  scan 1 page 1 repairs c: delete 1..10 at 5
      110ms  scan 1 page 1 repairs d: delete 1..10 at 5
      130ms  scan 1 page 1 => 11=x 12=x 13=x 14=x (next key 15)
    1 page, 0 failures, 6 extra fetches, 3 repairs, 0 resends, 1 lost message

    """
  expect_success(input, stdout)
}

test "a round waits until every fetch of the last one has been answered" with scenarios {
  input = """
    replicas a b c
    put 1..40 x
    put 0 x on c
    delete ..30 on a
    after 15ms drop 1 answer b
    page by 3
    """
  stdout = """
        0ms  write to a b c: put 1..40 x at 1
       10ms  write to c: put 0 x at 2
       20ms  write to a: delete ..30 at 3
       50ms  scan 1 page 1 extra fetch from b: up to 3 rows of 4..
       50ms  scan 1 page 1 extra fetch from c: up to 3 rows of 3..
       60ms  lost: answer from b
      150ms  scan 1 page 1 resends its fetch to b
      170ms  scan 1 page 1 extra fetch from b: up to 6 rows of 7..
      170ms  scan 1 page 1 extra fetch from c: up to 6 rows of 6..
      190ms  scan 1 page 1 extra fetch from b: up to 12 rows of 13..
      190ms  scan 1 page 1 extra fetch from c: up to 12 rows of 12..
      210ms  scan 1 page 1 extra fetch from b: up to 24 rows of 25..
      210ms  scan 1 page 1 extra fetch from c: up to 24 rows of 24..
      230ms  scan 1 page 1 repairs b: delete ..30 at 3
      230ms  scan 1 page 1 repairs c: delete ..30 at 3
      250ms  scan 1 page 1 => 31=x 32=x 33=x (next key 34)
    1 page, 0 failures, 8 extra fetches, 2 repairs, 1 resend, 1 lost message

    """
  expect_success(input, stdout)
}

test "deletions take a round of extra fetches, which may end in an empty last page" with scenarios {
  input = """
    replicas a b
    put 1..3 x
    delete 3 on a
    delete 5
    delete 7
    delete 9
    scan by 2
    """
  stdout = """
        0ms  write to a b: put 1..3 x at 1
       10ms  write to a: delete 3 at 2
       20ms  write to a b: delete 5 at 3
       30ms  write to a b: delete 7 at 4
       40ms  write to a b: delete 9 at 5
       70ms  scan 1 page 1 => 1=x 2=x (next key 3)
       90ms  scan 1 page 2 extra fetch from a: up to 2 rows of 7..
       90ms  scan 1 page 2 extra fetch from b: up to 3 rows of 9..
      110ms  scan 1 page 2 repairs b: delete 3 at 2
      130ms  scan 1 page 2 => no rows (end)
    2 pages, 0 failures, 2 extra fetches, 1 repair, 0 resends, 0 lost messages

    """
  expect_success(input, stdout)
}
