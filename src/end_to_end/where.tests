// Scans that find rows by value.
import server/scenarios
import ../main { expect_failure, expect_refusal, expect_success }

test "`where` lists only the rows with its value, and `by` counts only those" with scenarios {
  input = """
    replicas a b c
    put 1..20 open
    put 3 stuck
    put 8..9 stuck
    put 15 stuck
    put 18 stuck
    scan by 2 where stuck
    """
  stdout = """
        0ms  write to a b c: put 1..20 open at 1
       10ms  write to a b c: put 3 stuck at 2
       20ms  write to a b c: put 8..9 stuck at 3
       30ms  write to a b c: put 15 stuck at 4
       40ms  write to a b c: put 18 stuck at 5
       70ms  scan 1 page 1 => 3=stuck 8=stuck (next key 9)
       90ms  scan 1 page 2 => 9=stuck 15=stuck (next key 18)
      110ms  scan 1 page 3 => 18=stuck (end)
    3 pages, 0 failures, 0 extra fetches, 0 repairs, 0 resends, 0 lost messages

    """
  expect_success(input, stdout)
}

test "finding one row among many, or none, takes one round trip" with scenarios {
  input = """
    replicas a b c
    put 1..100000 open
    put 77777 stuck
    scan where stuck
    scan where Stuck
    """
  stdout = """
        0ms  write to a b c: put 1..100000 open at 1
       10ms  write to a b c: put 77777 stuck at 2
       40ms  scan 1 page 1 => 77777=stuck (end)
       60ms  scan 2 page 1 => no rows (end)
    2 pages, 0 failures, 0 extra fetches, 0 repairs, 0 resends, 0 lost messages

    """
  expect_success(input, stdout)
}

test "`where` goes with `need`, and its value can be any word" with scenarios {
  input = """
    replicas a b c
    put 1..12 x
    put 4..6 need
    put 10 need
    page 5.. by 2 where need need 2 on c b a
    scan ..5 by 2 where need on b
    """
  stdout = """
        0ms  write to a b c: put 1..12 x at 1
       10ms  write to a b c: put 4..6 need at 2
       20ms  write to a b c: put 10 need at 3
       50ms  scan 1 page 1 => 5=need 6=need (next key 10) from c b
       70ms  scan 2 page 1 => 4=need 5=need (end)
    2 pages, 0 failures, 0 extra fetches, 0 repairs, 0 resends, 0 lost messages

    """
  expect_success(input, stdout)
}

test "a replica that lacks a matching row is repaired" with scenarios {
  input = """
    replicas a b
    put 1..5 open
    put 7 stuck on a
    scan where stuck
    show
    """
  stdout = """
        0ms  write to a b: put 1..5 open at 1
       10ms  write to a: put 7 stuck at 2
       40ms  scan 1 page 1 repairs b: put 7 stuck at 2
       60ms  scan 1 page 1 => 7=stuck (end)
       60ms  a holds: put 1..5 open at 1, put 7 stuck at 2
       60ms  b holds: put 1..5 open at 1, put 7 stuck at 2
    1 page, 0 failures, 0 extra fetches, 1 repair, 0 resends, 0 lost messages

    """
  expect_success(input, stdout)
}

test "only matching rows count toward the size of an extra fetch" with scenarios {
  input = """
    replicas a b
    put 1..12 stuck
    put 2..4 open
    delete 1..6 on a
    scan by 2 where stuck
    """
  stdout = """
        0ms  write to a b: put 1..12 stuck at 1
       10ms  write to a b: put 2..4 open at 2
       20ms  write to a: delete 1..6 at 3
       50ms  scan 1 page 1 extra fetch from b: up to 2 rows of 6..
       70ms  scan 1 page 1 extra fetch from a: up to 3 rows of 9..
       70ms  scan 1 page 1 extra fetch from b: up to 4 rows of 8..
       90ms  scan 1 page 1 repairs b: delete 1..6 at 3
      110ms  scan 1 page 1 => 7=stuck 8=stuck (next key 9)
      130ms  scan 1 page 2 => 9=stuck 10=stuck (next key 11)
      150ms  scan 1 page 3 => 11=stuck 12=stuck (end)
    3 pages, 0 failures, 3 extra fetches, 1 repair, 0 resends, 0 lost messages

    """
  expect_success(input, stdout)
}

test "a page with `where` times out like any other" with scenarios {
  input = """
    replicas a b c
    put 1..9 open
    put 2 stuck
    put 7 stuck
    timeout 150ms
    after 15ms crash b
    scan by 1 where stuck
    """
  stdout = """
        0ms  write to a b c: put 1..9 open at 1
       10ms  write to a b c: put 2 stuck at 2
       20ms  write to a b c: put 7 stuck at 3
       45ms  b crashes
       50ms  scan 1 page 1 => 2=stuck (next key 7)
       60ms  lost: fetch to b (b is down)
      150ms  scan 1 page 2 resends its fetch to b
      160ms  lost: fetch to b (b is down)
      200ms  scan 1 page 2 => FAILED: timed out waiting for b (not read: 7..)
    1 page, 1 failure, 0 extra fetches, 0 repairs, 1 resend, 2 lost messages

    """
  expect_failure(input, stdout)
}

test "a script with no word after `where` is wrong" with scenarios {
  input = "replicas a b\nput 1 stuck\nscan by 2 where\n"
  stderr = "pagescan: line 3: expected a value, but found nothing\n"
  expect_refusal(input, stderr)
}

test "`where` finds the changes to a large answer that was sent before" with scenarios {
  input = """
    replicas a b
    put 1..1000 open
    put 900 stuck
    scan where stuck
    put 128..129 stuck on a
    delete 900 on b
    scan where stuck
    scan 129.. where stuck on b
    show
    """
  stdout = """
        0ms  write to a b: put 1..1000 open at 1
       10ms  write to a b: put 900 stuck at 2
       40ms  scan 1 page 1 => 900=stuck (end)
       40ms  write to a: put 128..129 stuck at 3
       50ms  write to b: delete 900 at 4
       80ms  scan 2 page 1 repairs a: delete 900 at 4
       80ms  scan 2 page 1 repairs b: put 128..129 stuck at 3
      100ms  scan 2 page 1 => 128=stuck 129=stuck (end)
      120ms  scan 3 page 1 => 129=stuck (end)
      120ms  a holds: put 1..127 open at 1, put 128..129 stuck at 3, put 130..899 open at 1, put 901..1000 open at 1, delete 900 at 4
      120ms  b holds: put 1..127 open at 1, put 128..129 stuck at 3, put 130..899 open at 1, put 901..1000 open at 1, delete 900 at 4
    3 pages, 0 failures, 0 extra fetches, 2 repairs, 0 resends, 0 lost messages

    """
  expect_success(input, stdout)
}
