// What a page lists and repairs when its messages get through.
import server/scenarios { run_command }
import ../main { expect_success, with_tool }

test "a short page is filled by extra fetches, and both replicas are repaired" with scenarios {
  stdout = """
        0ms  write to a b c: put 1..12 old at 1
       10ms  write to a c: delete 2..8 at 2
       20ms  write to b c: put 5 new at 3
       50ms  scan 1 page 1 extra fetch from b: up to 4 rows of 5..
       70ms  scan 1 page 1 extra fetch from b: up to 8 rows of 9..
       90ms  scan 1 page 1 repairs a: put 5 new at 3
       90ms  scan 1 page 1 repairs b: delete 2..8 at 2
      110ms  scan 1 page 1 => 1=old 5=new 9=old 10=old (next key 11)
      130ms  scan 1 page 2 => 11=old 12=old (end)
      130ms  a holds: put 1 old at 1, put 5 new at 3, put 9..12 old at 1, delete 2..8 at 2
      130ms  b holds: put 1 old at 1, put 5 new at 3, put 9..12 old at 1, delete 2..8 at 2
      130ms  c holds: put 1 old at 1, put 5 new at 3, put 9..12 old at 1, delete 2..8 at 2
    2 pages, 0 failures, 2 extra fetches, 2 repairs, 0 resends, 0 lost messages

    """
  expect_success("", stdout, args: "short-page.txt")
}

test "a scan reaches the first and last keys" with scenarios {
  input = "replicas a b\nput -9223372036854775808 x on a\nput 9223372036854775807 y on b\nscan by 1"
  with_tool(() => {
    stdout = run_command("", input: input).stdout
    expect stdout.contains("page 1 => -9223372036854775808=x (next key 9223372036854775807)\n")
    expect stdout.contains("page 2 => 9223372036854775807=y (end)\n")
  })
}

test "a scan consults and repairs all its replicas, however many there are" with scenarios {
  // Each replica has one row that no other has.
  keys = List.filled_by(40, key => key)
  names = keys.map(key => "r{key}").join(" ")
  writes = keys.map(key => "put {key} x at 1 on r{key}\n").join("")
  scan = each("scan by 99", "scan by 99 on {names}")
  rows = keys.map(key => "{key}=x").join(" ")
  with_tool(() => {
    stdout = run_command("", input: "replicas {names}\n{writes}{scan}\nshow").stdout
    expect stdout.contains("scan 1 page 1 => {rows} (end)\n")
    expect stdout.count("holds: put 0..39 x at 1\n") == 40
  })
}

test "each stretch that newer deletions leave of a wide one counts separately" with scenarios {
  input = """
    replicas a b
    delete 1..9
    delete 3
    delete 6
    put 12 x
    page by 4
    page by 5
    """
  stdout = """
        0ms  write to a b: delete 1..9 at 1
       10ms  write to a b: delete 3 at 2
       20ms  write to a b: delete 6 at 3
       30ms  write to a b: put 12 x at 4
       60ms  scan 1 page 1 extra fetch from a: up to 4 rows of 7..
       60ms  scan 1 page 1 extra fetch from b: up to 4 rows of 7..
       80ms  scan 1 page 1 => 12=x (end)
      100ms  scan 2 page 1 => 12=x (end)
    2 pages, 0 failures, 2 extra fetches, 0 repairs, 0 resends, 0 lost messages

    """
  expect_success(input, stdout)
}
