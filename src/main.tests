// These tests run the real main on a simulated machine.
import server/scenarios { CommandResult, run_command, write_file }

const short_page: Str = embed "../examples/short-page.txt"
const faults: Str = embed "../examples/faults.txt"
const storm: Str = embed "../examples/storm.txt"

fn with_tool(scene: fn()) {
  scenarios.run(main, autostart: false, files: [("short-page.txt", short_page)], scene)
}

test "a short page is filled by extra fetches, and both replicas are repaired" with scenarios {
  stdout = """
        0ms  write to a b c: put 1..12 old at 1
       10ms  write to a c: delete 2..8 at 2
       20ms  write to b c: put 5 new at 3
       50ms  scan 1 page 1 extra fetch from b: up to 4 rows of 5..
       70ms  scan 1 page 1 extra fetch from b: up to 8 rows of 9..
       90ms  scan 1 page 1 repairs a: put 5 new at 3
       90ms  scan 1 page 1 repairs b: delete 2..8 at 2
      110ms  scan 1 page 1 => 1=old 5=new 9=old 10=old (next key 11)
      130ms  scan 1 page 2 => 11=old 12=old (end)
      130ms  a holds: put 1 old at 1, put 5 new at 3, put 9..12 old at 1, delete 2..8 at 2
      130ms  b holds: put 1 old at 1, put 5 new at 3, put 9..12 old at 1, delete 2..8 at 2
      130ms  c holds: put 1 old at 1, put 5 new at 3, put 9..12 old at 1, delete 2..8 at 2
    2 pages, 0 failures, 2 extra fetches, 2 repairs, 0 resends, 0 lost messages

    """
  with_tool(() => {
    expect run_command("short-page.txt") == CommandResult { stdout }
  })
}

test "losses and crashes are printed, and a failed page exits with 1" with scenarios {
  stdout = """
        0ms  write to a b c: put 1..6 old at 1
       10ms  write to a b c: delete 2..3 at 2
       10ms  lost: write to c
       40ms  scan 1 page 1 extra fetch from c: up to 2 rows of 3..
       60ms  scan 1 page 1 repairs c: delete 2..3 at 2
       60ms  lost: repair to c
      160ms  scan 1 page 1 resends its repair to c
      180ms  scan 1 page 1 => 1=old 4=old (next key 5)
      180ms  b crashes
      190ms  lost: fetch to b (b is down)
      280ms  scan 2 page 1 resends its fetch to b
      290ms  lost: fetch to b (b is down)
      380ms  scan 2 page 1 resends its fetch to b
      390ms  lost: fetch to b (b is down)
      430ms  scan 2 page 1 => FAILED: timed out waiting for b (not read: 5..)
      450ms  scan 3 page 1 => 5=old 6=old (end)
      470ms  scan 4 page 1 => 1=old 4=old (next key 5)
      480ms  the coordinator crashes
      480ms  scan 4 page 2 => FAILED: the coordinator is down (not read: 5..)
      480ms  the coordinator restarts
      490ms  lost: fetch to b (b is down)
      530ms  b restarts
      580ms  scan 5 page 1 resends its fetch to b
      600ms  scan 5 page 1 => 5=old 6=old (end)
    4 pages, 2 failures, 1 extra fetch, 1 repair, 4 resends, 6 lost messages

    """
  with_tool(() => {
    expect run_command("", input: faults) == CommandResult { exit_code: 1, stdout }
  })
}

test "--verbose prints the routine messages too" with scenarios {
  stdout = """
        0ms  write to b: delete all keys at 1
       10ms  b stores: delete all keys at 1
       10ms  scan 1 page 1 fetch from b: up to 1 row of ..7
       10ms  scan 1 page 1 fetch from a: up to 1 row of ..7
       30ms  scan 1 page 1 hears from b on ..7: delete ..7 at 1
       30ms  scan 1 page 1 hears from a on ..7: nothing
       30ms  scan 1 page 1 repairs a: delete ..7 at 1
       40ms  a stores: delete ..7 at 1
       50ms  scan 1 page 1 hears that a is repaired
       50ms  scan 1 page 1 => no rows (end)
    1 page, 0 failures, 0 extra fetches, 1 repair, 0 resends, 0 lost messages

    """
  input = "replicas a b\ndelete .. on b\nscan ..7 by 1 on b a"
  with_tool(() => {
    expect run_command("-v -", input: input) == CommandResult { stdout }
  })
}

test "a scan reaches the first and last keys" with scenarios {
  input = "replicas a b\nput -9223372036854775808 x on a\nput 9223372036854775807 y on b\nscan by 1"
  with_tool(() => {
    stdout = run_command("", input: input).stdout
    expect stdout.contains("page 1 => -9223372036854775808=x (next key 9223372036854775807)\n")
    expect stdout.contains("page 2 => 9223372036854775807=y (end)\n")
  })
}

test "a seed repeats its run" with scenarios {
  with_tool(() => {
    first = run_command("--seed 7", input: storm)
    expect run_command("--seed 7", input: storm) == first
    expect run_command("--seed 8", input: storm) != first
  })
}

test "a script that can't be read runs nothing, and exits with 2" with scenarios {
  with_tool(() => {
    stderr = "pagescan: line 3: expected the name of a replica, but found `b`\n"
    expect run_command("", input: "replicas a\nscan\ncrash b")
      == CommandResult { exit_code: 2, stderr }
    expect run_command("x")
      == CommandResult { exit_code: 2, stderr: "pagescan: \"x\": no such file or folder\n" }

    write_file("latin-1.txt", concat(["replicas caf", [0xe9]]))
    expect run_command("latin-1.txt")
      == CommandResult { exit_code: 2, stderr: "pagescan: the script isn't UTF-8\n" }
    expect run_command("--seed many short-page.txt")
      is CommandResult { exit_code: 2, stdout: "", .. }
  })
}

test "a scan consults and repairs all its replicas, however many there are" with scenarios {
  // Each replica has one row that no other has.
  keys = List.filled_by(40, key => key)
  names = keys.map(key => "r{key}").join(" ")
  writes = keys.map(key => "put {key} x at 1 on r{key}\n").join("")
  scan = each("scan by 99", "scan by 99 on {names}")
  rows = keys.map(key => "{key}=x").join(" ")
  with_tool(() => {
    stdout = run_command("", input: "replicas {names}\n{writes}{scan}\nshow").stdout
    expect stdout.contains("scan 1 page 1 => {rows} (end)\n")
    expect stdout.count("holds: put 0..39 x at 1\n") == 40
  })
}
