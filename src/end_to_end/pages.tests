// What a page lists and repairs when its messages get through.
import server/scenarios { run_command }
import ../main { expect_success, with_tool }

test "a short page is filled by extra fetches, and both replicas are repaired" with scenarios {
  stdout = """
        0ms  write to a b c: put 1..12 old at 1
       10ms  write to a c: delete 2..8 at 2
       20ms  write to b c: put 5 new at 3
       50ms  scan 1 page 1 extra fetch from b: up to 4 rows of 5..
       70ms  scan 1 page 1 extra fetch from b: up to 8 rows of 9..
       90ms  scan 1 page 1 repairs a: put 5 new at 3
       90ms  scan 1 page 1 repairs b: delete 2..8 at 2
      110ms  scan 1 page 1 => 1=old 5=new 9=old 10=old (next key 11)
      130ms  scan 1 page 2 => 11=old 12=old (end)
      130ms  a holds: put 1 old at 1, put 5 new at 3, put 9..12 old at 1, delete 2..8 at 2
      130ms  b holds: put 1 old at 1, put 5 new at 3, put 9..12 old at 1, delete 2..8 at 2
      130ms  c holds: put 1 old at 1, put 5 new at 3, put 9..12 old at 1, delete 2..8 at 2
    2 pages, 0 failures, 2 extra fetches, 2 repairs, 0 resends, 0 lost messages

    """
  expect_success("", stdout, args: "examples/short-page.txt")
}

test "a scan reaches the first and last keys" with scenarios {
  input = "replicas a b\nput -9223372036854775808 x on a\nput 9223372036854775807 y on b\nscan by 1"
  with_tool(() => {
    stdout = run_command("", input: input).stdout
    expect stdout.contains("page 1 => -9223372036854775808=x (next key 9223372036854775807)\n")
    expect stdout.contains("page 2 => 9223372036854775807=y (end)\n")
  })
}

test "a scan consults and repairs all its replicas, however many there are" with scenarios {
  // Each replica has one row that no other has.
  keys = List.filled_by(40, key => key)
  names = keys.map(key => "r{key}").join(" ")
  writes = keys.map(key => "put {key} x at 1 on r{key}\n").join("")
  scan = each("scan by 99", "scan by 99 on {names}")
  rows = keys.map(key => "{key}=x").join(" ")
  with_tool(() => {
    stdout = run_command("", input: "replicas {names}\n{writes}{scan}\nshow").stdout
    expect stdout.contains("scan 1 page 1 => {rows} (end)\n")
    expect stdout.count("holds: put 0..39 x at 1\n") == 40
  })
}

test "each stretch that newer deletions leave of a wide one counts separately" with scenarios {
  input = """
    replicas a b
    delete 1..9
    delete 3
    delete 6
    put 12 x
    page by 4
    page by 5
    """
  stdout = """
        0ms  write to a b: delete 1..9 at 1
       10ms  write to a b: delete 3 at 2
       20ms  write to a b: delete 6 at 3
       30ms  write to a b: put 12 x at 4
       60ms  scan 1 page 1 extra fetch from a: up to 4 rows of 7..
       60ms  scan 1 page 1 extra fetch from b: up to 4 rows of 7..
       80ms  scan 1 page 1 => 12=x (end)
      100ms  scan 2 page 1 => 12=x (end)
    2 pages, 0 failures, 2 extra fetches, 0 repairs, 0 resends, 0 lost messages

    """
  expect_success(input, stdout)
}

test "when timestamps tie, a row survives a deletion, and the greater value wins" with scenarios {
  input = """
    replicas a b
    put 1..3 apple at 5 on a
    put 2 Zebra at 5 on b
    put 3 pear at 5 on b
    put 4 old at 4 on a
    delete 1..4 at 5 on b
    scan
    show
    """
  stdout = """
        0ms  write to a: put 1..3 apple at 5
       10ms  write to b: put 2 Zebra at 5
       20ms  write to b: put 3 pear at 5
       30ms  write to a: put 4 old at 4
       40ms  write to b: delete 1..4 at 5
       70ms  scan 1 page 1 repairs a: put 3 pear at 5, delete 1..4 at 5
       70ms  scan 1 page 1 repairs b: put 1..2 apple at 5
       90ms  scan 1 page 1 => 1=apple 2=apple 3=pear (end)
       90ms  a holds: put 1..2 apple at 5, put 3 pear at 5, delete 1..4 at 5
       90ms  b holds: put 1..2 apple at 5, put 3 pear at 5, delete 1..4 at 5
    1 page, 0 failures, 0 extra fetches, 2 repairs, 0 resends, 0 lost messages

    """
  expect_success(input, stdout)
}

test "a deletion that reaches the last key is repaired a page at a time" with scenarios {
  input = """
    replicas a b
    put -9223372036854775808 low on a
    put 9223372036854775807 high on b
    scan by 1
    delete 0.. on a
    scan by 1
    show
    """
  stdout = """
        0ms  write to a: put -9223372036854775808 low at 1
       10ms  write to b: put 9223372036854775807 high at 2
       40ms  scan 1 page 1 repairs a: put 9223372036854775807 high at 2
       40ms  scan 1 page 1 repairs b: put -9223372036854775808 low at 1
       60ms  scan 1 page 1 => -9223372036854775808=low (next key 9223372036854775807)
       80ms  scan 1 page 2 => 9223372036854775807=high (end)
       80ms  write to a: delete 0.. at 3
      110ms  scan 2 page 1 repairs b: delete 0..9223372036854775806 at 3
      130ms  scan 2 page 1 => -9223372036854775808=low (next key 9223372036854775807)
      150ms  scan 2 page 2 repairs b: delete 9223372036854775807 at 3
      170ms  scan 2 page 2 => no rows (end)
      170ms  a holds: put -9223372036854775808 low at 1, delete 0.. at 3
      170ms  b holds: put -9223372036854775808 low at 1, delete 0.. at 3
    4 pages, 0 failures, 0 extra fetches, 4 repairs, 0 resends, 0 lost messages

    """
  expect_success(input, stdout)
}

test "a write's timestamp follows its line, even if `after` delays it" with scenarios {
  input = """
    replicas a b
    after 1s delete 1..2
    put 1 kept
    put 2 gone at 0
    wait 2s
    scan
    show
    """
  stdout = """
        0ms  write to a b: put 1 kept at 2
       10ms  write to a b: put 2 gone at 0
     1000ms  write to a b: delete 1..2 at 1
     2040ms  scan 1 page 1 => 1=kept (end)
     2040ms  a holds: put 1 kept at 2, delete 1..2 at 1
     2040ms  b holds: put 1 kept at 2, delete 1..2 at 1
    1 page, 0 failures, 0 extra fetches, 0 repairs, 0 resends, 0 lost messages

    """
  expect_success(input, stdout)
}
