// These tests run the real main on a simulated machine.
import server/scenarios { CommandResult, run_command, write_file }

const short_page: Str = embed "../examples/short-page.txt"
const faults: Str = embed "../examples/faults.txt"
const quorum: Str = embed "../examples/quorum.txt"
const readme: Str = embed "../README.md"
const storm: Str = embed "../examples/storm.txt"
const where_example: Str = embed "../examples/where.txt"

fn with_tool(scene: fn()) {
  scenarios.run(main, autostart: false, files: [("short-page.txt", short_page)], scene)
}

fn expect_result(input: Str, args: Str, expected: CommandResult) {
  with_tool(() => { expect run_command(args, input: input) == expected })
}

fn expect_success(input: Str, stdout: Str, args: Str = "") {
  expect_result(input, args, CommandResult { stdout })
}

// A page or a write fails, and the script goes on to its end.
fn expect_failure(input: Str, stdout: Str) {
  expect_result(input, "", CommandResult { exit_code: 1, stdout })
}

// None of the script runs.
fn expect_refusal(input: Str, stderr: Str) {
  expect_result(input, "", CommandResult { exit_code: 2, stderr })
}

test "a short page is filled by extra fetches, and both replicas are repaired" with scenarios {
  stdout = """
        0ms  write to a b c: put 1..12 old at 1
       10ms  write to a c: delete 2..8 at 2
       20ms  write to b c: put 5 new at 3
       50ms  scan 1 page 1 extra fetch from b: up to 4 rows of 5..
       70ms  scan 1 page 1 extra fetch from b: up to 8 rows of 9..
       90ms  scan 1 page 1 repairs a: put 5 new at 3
       90ms  scan 1 page 1 repairs b: delete 2..8 at 2
      110ms  scan 1 page 1 => 1=old 5=new 9=old 10=old (next key 11)
      130ms  scan 1 page 2 => 11=old 12=old (end)
      130ms  a holds: put 1 old at 1, put 5 new at 3, put 9..12 old at 1, delete 2..8 at 2
      130ms  b holds: put 1 old at 1, put 5 new at 3, put 9..12 old at 1, delete 2..8 at 2
      130ms  c holds: put 1 old at 1, put 5 new at 3, put 9..12 old at 1, delete 2..8 at 2
    2 pages, 0 failures, 2 extra fetches, 2 repairs, 0 resends, 0 lost messages

    """
  expect_success("", stdout, args: "short-page.txt")
}

test "losses and crashes are printed, and a failed page exits with 1" with scenarios {
  stdout = """
        0ms  write to a b c: put 1..6 old at 1
       10ms  write to a b c: delete 2..3 at 2
       10ms  lost: write to c
       40ms  scan 1 page 1 extra fetch from a: up to 3 rows of 5..
       40ms  scan 1 page 1 extra fetch from b: up to 3 rows of 5..
       40ms  scan 1 page 1 extra fetch from c: up to 2 rows of 3..
       60ms  scan 1 page 1 repairs c: delete 2..3 at 2
       60ms  lost: repair to c
      160ms  scan 1 page 1 resends its repair to c
      180ms  scan 1 page 1 => 1=old 4=old (next key 5)
      180ms  b crashes
      190ms  lost: fetch to b (b is down)
      280ms  scan 2 page 1 resends its fetch to b
      290ms  lost: fetch to b (b is down)
      380ms  scan 2 page 1 resends its fetch to b
      390ms  lost: fetch to b (b is down)
      430ms  scan 2 page 1 => FAILED: timed out waiting for b (not read: 5..)
      450ms  scan 3 page 1 => 5=old 6=old (end)
      470ms  scan 4 page 1 => 1=old 4=old (next key 5)
      480ms  the coordinator crashes
      480ms  scan 4 page 2 => FAILED: the coordinator is down (not read: 5..)
      480ms  the coordinator restarts
      490ms  lost: fetch to b (b is down)
      530ms  b restarts
      580ms  scan 5 page 1 resends its fetch to b
      600ms  scan 5 page 1 => 5=old 6=old (end)
    4 pages, 2 failures, 3 extra fetches, 1 repair, 4 resends, 6 lost messages

    """
  expect_failure(faults, stdout)
}

test "--verbose prints the routine messages too" with scenarios {
  stdout = """
        0ms  write to b: delete all keys at 1
       10ms  b stores: delete all keys at 1
       10ms  scan 1 page 1 fetch from b: up to 1 row of ..7
       10ms  scan 1 page 1 fetch from a: up to 1 row of ..7
       30ms  scan 1 page 1 hears from b on ..7: delete ..7 at 1
       30ms  scan 1 page 1 hears from a on ..7: nothing
       30ms  scan 1 page 1 repairs a: delete ..7 at 1
       40ms  a stores: delete ..7 at 1
       50ms  scan 1 page 1 hears that a is repaired
       50ms  scan 1 page 1 => no rows (end)
    1 page, 0 failures, 0 extra fetches, 1 repair, 0 resends, 0 lost messages

    """
  input = "replicas a b\ndelete .. on b\nscan ..7 by 1 on b a"
  expect_success(input, stdout, args: "-v -")
}

test "a scan reaches the first and last keys" with scenarios {
  input = "replicas a b\nput -9223372036854775808 x on a\nput 9223372036854775807 y on b\nscan by 1"
  with_tool(() => {
    stdout = run_command("", input: input).stdout
    expect stdout.contains("page 1 => -9223372036854775808=x (next key 9223372036854775807)\n")
    expect stdout.contains("page 2 => 9223372036854775807=y (end)\n")
  })
}

test "a seed repeats its run" with scenarios {
  with_tool(() => {
    first = run_command("--seed 7", input: storm)
    expect run_command("--seed 7", input: storm) == first
    expect run_command("--seed 8", input: storm) != first
  })
}

test "a script with a wrong line runs nothing, and exits with 2" with scenarios {
  input = "replicas a\nscan\ncrash b"
  stderr = "pagescan: line 3: expected the name of a replica, but found `b`\n"
  expect_refusal(input, stderr)
}

test "a script that can't be read runs nothing, and exits with 2" with scenarios {
  with_tool(() => {
    expect run_command("x")
      == CommandResult { exit_code: 2, stderr: "pagescan: \"x\": no such file or folder\n" }

    write_file("latin-1.txt", concat(["replicas caf", [0xe9]]))
    expect run_command("latin-1.txt")
      == CommandResult { exit_code: 2, stderr: "pagescan: the script isn't UTF-8\n" }
    expect run_command("--seed many short-page.txt")
      is CommandResult { exit_code: 2, stdout: "", .. }
  })
}

test "a scan consults and repairs all its replicas, however many there are" with scenarios {
  // Each replica has one row that no other has.
  keys = List.filled_by(40, key => key)
  names = keys.map(key => "r{key}").join(" ")
  writes = keys.map(key => "put {key} x at 1 on r{key}\n").join("")
  scan = each("scan by 99", "scan by 99 on {names}")
  rows = keys.map(key => "{key}=x").join(" ")
  with_tool(() => {
    stdout = run_command("", input: "replicas {names}\n{writes}{scan}\nshow").stdout
    expect stdout.contains("scan 1 page 1 => {rows} (end)\n")
    expect stdout.count("holds: put 0..39 x at 1\n") == 40
  })
}

test "each retry of a page that timed out gets further, until one succeeds" with scenarios {
  input = """
    replicas a b
    put 1..100000 x
    delete 1..99990 on a
    delay 40ms
    scan
    scan
    scan
    show
    """
  stdout = """
        0ms  write to a b: put 1..100000 x at 1
       10ms  write to a: delete 1..99990 at 2
      100ms  scan 1 page 1 extra fetch from b: up to 20 rows of 21..
      180ms  scan 1 page 1 extra fetch from b: up to 40 rows of 41..
      260ms  scan 1 page 1 extra fetch from b: up to 80 rows of 81..
      340ms  scan 1 page 1 extra fetch from b: up to 160 rows of 161..
      420ms  scan 1 page 1 extra fetch from b: up to 320 rows of 321..
      500ms  scan 1 page 1 extra fetch from b: up to 640 rows of 641..
      580ms  scan 1 page 1 extra fetch from b: up to 1,280 rows of 1281..
      660ms  scan 1 page 1 extra fetch from b: up to 2,560 rows of 2561..
      740ms  scan 1 page 1 extra fetch from b: up to 5,120 rows of 5121..
      820ms  scan 1 page 1 extra fetch from b: up to 10,240 rows of 10241..
      900ms  scan 1 page 1 extra fetch from b: up to 20,480 rows of 20481..
      980ms  scan 1 page 1 extra fetch from b: up to 40,960 rows of 40961..
     1020ms  scan 1 page 1 repairs b: delete 1..40960 at 2
     1020ms  scan 1 page 1 => FAILED: timed out waiting for b (not read: all keys)
     1100ms  scan 2 page 1 extra fetch from b: up to 21 rows of 40981..
     1180ms  scan 2 page 1 extra fetch from b: up to 42 rows of 41002..
     1260ms  scan 2 page 1 extra fetch from b: up to 84 rows of 41044..
     1340ms  scan 2 page 1 extra fetch from b: up to 168 rows of 41128..
     1420ms  scan 2 page 1 extra fetch from b: up to 336 rows of 41296..
     1500ms  scan 2 page 1 extra fetch from b: up to 672 rows of 41632..
     1580ms  scan 2 page 1 extra fetch from b: up to 1,344 rows of 42304..
     1660ms  scan 2 page 1 extra fetch from b: up to 2,688 rows of 43648..
     1740ms  scan 2 page 1 extra fetch from b: up to 5,376 rows of 46336..
     1820ms  scan 2 page 1 extra fetch from b: up to 10,752 rows of 51712..
     1900ms  scan 2 page 1 extra fetch from b: up to 21,504 rows of 62464..
     1980ms  scan 2 page 1 extra fetch from b: up to 43,008 rows of 83968..
     2020ms  scan 2 page 1 repairs b: delete 1..83967 at 2
     2020ms  scan 2 page 1 => FAILED: timed out waiting for b (not read: all keys)
     2100ms  scan 3 page 1 extra fetch from b: up to 21 rows of 83988..
     2180ms  scan 3 page 1 extra fetch from b: up to 42 rows of 84009..
     2260ms  scan 3 page 1 extra fetch from b: up to 84 rows of 84051..
     2340ms  scan 3 page 1 extra fetch from b: up to 168 rows of 84135..
     2420ms  scan 3 page 1 extra fetch from b: up to 336 rows of 84303..
     2500ms  scan 3 page 1 extra fetch from b: up to 672 rows of 84639..
     2580ms  scan 3 page 1 extra fetch from b: up to 1,344 rows of 85311..
     2660ms  scan 3 page 1 extra fetch from b: up to 2,688 rows of 86655..
     2740ms  scan 3 page 1 extra fetch from b: up to 5,376 rows of 89343..
     2820ms  scan 3 page 1 extra fetch from b: up to 10,752 rows of 94719..
     2900ms  scan 3 page 1 repairs b: delete 1..99990 at 2
     2980ms  scan 3 page 1 => 99991=x 99992=x 99993=x 99994=x 99995=x 99996=x 99997=x 99998=x 99999=x 100000=x (end)
     2980ms  a holds: put 99991..100000 x at 1, delete 1..99990 at 2
     2980ms  b holds: put 99991..100000 x at 1, delete 1..99990 at 2
    1 page, 2 failures, 34 extra fetches, 3 repairs, 0 resends, 0 lost messages

    """
  expect_failure(input, stdout)
}

test "an answer just at the deadline leads to a repair, so the next scan succeeds" with scenarios {
  input = """
    replicas a b
    put 1..3 x on a
    timeout 20ms
    scan
    scan
    show
    """
  stdout = """
        0ms  write to a: put 1..3 x at 1
       30ms  scan 1 page 1 repairs b: put 1..3 x at 1
       30ms  scan 1 page 1 => FAILED: timed out waiting for b (not read: all keys)
       50ms  scan 2 page 1 => 1=x 2=x 3=x (end)
       50ms  a holds: put 1..3 x at 1
       50ms  b holds: put 1..3 x at 1
    1 page, 1 failure, 0 extra fetches, 1 repair, 0 resends, 0 lost messages

    """
  expect_failure(input, stdout)
}

test "a timeout repairs the keys that all answered for, in the scan's order, and doesn't wait"
    with scenarios {
  input = """
    replicas a b c d
    put 1..30 x
    delete 1..28 on a
    put 2 new on b
    put 20 far on a
    timeout 50ms
    page by 3 on c a b
    show
    wait 10ms
    show
    """
  stdout = """
        0ms  write to a b c d: put 1..30 x at 1
       10ms  write to a: delete 1..28 at 2
       20ms  write to b: put 2 new at 3
       30ms  write to a: put 20 far at 4
       60ms  scan 1 page 1 extra fetch from c: up to 3 rows of 4..
       60ms  scan 1 page 1 extra fetch from b: up to 3 rows of 4..
       80ms  scan 1 page 1 extra fetch from c: up to 6 rows of 7..
       80ms  scan 1 page 1 extra fetch from b: up to 6 rows of 7..
       90ms  scan 1 page 1 repairs c: put 2 new at 3, delete 1..6 at 2
       90ms  scan 1 page 1 repairs a: put 2 new at 3
       90ms  scan 1 page 1 repairs b: delete 1..6 at 2
       90ms  scan 1 page 1 => FAILED: timed out waiting for c b (not read: all keys)
       90ms  a holds: put 20 far at 4, put 29..30 x at 1, delete 1..28 at 2
       90ms  b holds: put 1 x at 1, put 2 new at 3, put 3..30 x at 1
       90ms  c holds: put 1..30 x at 1
       90ms  d holds: put 1..30 x at 1
      100ms  a holds: put 2 new at 3, put 20 far at 4, put 29..30 x at 1, delete 1..28 at 2
      100ms  b holds: put 2 new at 3, put 7..30 x at 1, delete 1..6 at 2
      100ms  c holds: put 2 new at 3, put 7..30 x at 1, delete 1..6 at 2
      100ms  d holds: put 1..30 x at 1
    0 pages, 1 failure, 4 extra fetches, 3 repairs, 0 resends, 0 lost messages

    """
  expect_failure(input, stdout)
}

test "a repair that's sent at the deadline isn't sent again if it's lost" with scenarios {
  input = """
    replicas a b
    put 1..30 x
    delete 1..28 on a
    timeout 30ms
    drop 1 repair b
    page by 3
    wait 1s
    show
    """
  stdout = """
        0ms  write to a b: put 1..30 x at 1
       10ms  write to a: delete 1..28 at 2
       40ms  scan 1 page 1 extra fetch from b: up to 3 rows of 4..
       50ms  scan 1 page 1 repairs b: delete 1..3 at 2
       50ms  lost: repair to b
       50ms  scan 1 page 1 => FAILED: timed out waiting for b (not read: all keys)
     1050ms  a holds: put 29..30 x at 1, delete 1..28 at 2
     1050ms  b holds: put 1..30 x at 1
    0 pages, 1 failure, 1 extra fetch, 1 repair, 0 resends, 1 lost message

    """
  expect_failure(input, stdout)
}

test "a timeout repairs nothing if a replica hasn't answered at all" with scenarios {
  input = """
    replicas a b c
    put 1..30 x
    delete 1..28 on a
    crash c
    timeout 90ms
    scan by 3
    wait 1s
    show
    """
  stdout = """
        0ms  write to a b c: put 1..30 x at 1
       10ms  write to a: delete 1..28 at 2
       20ms  c crashes
       30ms  lost: fetch to c (c is down)
      110ms  scan 1 page 1 => FAILED: timed out waiting for c (not read: all keys)
     1110ms  a holds: put 29..30 x at 1, delete 1..28 at 2
     1110ms  b holds: put 1..30 x at 1
     1110ms  c holds: put 1..30 x at 1
    0 pages, 1 failure, 0 extra fetches, 0 repairs, 0 resends, 1 lost message

    """
  expect_failure(input, stdout)
}

test "a timeout sends no second repair to a replica that was sent one" with scenarios {
  input = """
    replicas a b
    put 1..3 x on a
    drop 1 repair b
    timeout 90ms
    scan
    wait 1s
    show
    """
  stdout = """
        0ms  write to a: put 1..3 x at 1
       30ms  scan 1 page 1 repairs b: put 1..3 x at 1
       30ms  lost: repair to b
      100ms  scan 1 page 1 => FAILED: timed out waiting for b (not read: all keys)
     1100ms  a holds: put 1..3 x at 1
     1100ms  b holds: nothing
    0 pages, 1 failure, 0 extra fetches, 1 repair, 0 resends, 1 lost message

    """
  expect_failure(input, stdout)
}

test "a crash of the coordinator repairs nothing" with scenarios {
  input = """
    replicas a b
    put 1..30 x
    delete 1..28 on a
    after 45ms crash coordinator
    scan by 3
    wait 2s
    show
    """
  stdout = """
        0ms  write to a b: put 1..30 x at 1
       10ms  write to a: delete 1..28 at 2
       40ms  scan 1 page 1 extra fetch from b: up to 3 rows of 4..
       60ms  scan 1 page 1 extra fetch from b: up to 6 rows of 7..
       65ms  the coordinator crashes
       65ms  scan 1 page 1 => FAILED: the coordinator is down (not read: all keys)
       80ms  lost: answer from b (the coordinator is down)
     2065ms  a holds: put 29..30 x at 1, delete 1..28 at 2
     2065ms  b holds: put 1..30 x at 1
    0 pages, 1 failure, 2 extra fetches, 0 repairs, 0 resends, 1 lost message

    """
  expect_failure(input, stdout)
}

test "a later page that times out repairs what it has read too" with scenarios {
  input = """
    replicas a b
    put 1..12 x
    delete 3..10 on a
    timeout 40ms
    scan by 2
    scan 3.. by 2
    scan 3.. by 2
    show
    """
  stdout = """
        0ms  write to a b: put 1..12 x at 1
       10ms  write to a: delete 3..10 at 2
       40ms  scan 1 page 1 => 1=x 2=x (next key 3)
       60ms  scan 1 page 2 extra fetch from b: up to 2 rows of 5..
       80ms  scan 1 page 2 repairs b: delete 3..6 at 2
       80ms  scan 1 page 2 => FAILED: timed out waiting for b (not read: 3..)
      100ms  scan 2 page 1 extra fetch from b: up to 3 rows of 9..
      120ms  scan 2 page 1 repairs b: delete 3..10 at 2
      120ms  scan 2 page 1 => FAILED: timed out waiting for b (not read: 3..)
      140ms  scan 3 page 1 => 11=x 12=x (end)
      140ms  a holds: put 1..2 x at 1, put 11..12 x at 1, delete 3..10 at 2
      140ms  b holds: put 1..2 x at 1, put 11..12 x at 1, delete 3..10 at 2
    2 pages, 2 failures, 2 extra fetches, 2 repairs, 0 resends, 0 lost messages

    """
  expect_failure(input, stdout)
}

test "a write is resent until it's confirmed or times out, and isn't undone" with scenarios {
  input = """
    replicas a b c
    timeout 250ms
    drop 1 write a
    drop 1 ack b
    put 1 x need 3
    crash b
    drop 9 ack c
    put 2 y need 2
    show
    """
  stdout = """
        0ms  write 1 to a b c: put 1 x at 1
        0ms  lost: write to a
       10ms  lost: ack from b
      100ms  write 1 resends to a
      100ms  write 1 resends to b
      120ms  write 1 => confirmed by a b c
      120ms  b crashes
      120ms  write 2 to a b c: put 2 y at 2
      130ms  lost: write to b (b is down)
      130ms  lost: ack from c
      220ms  write 2 resends to b
      220ms  write 2 resends to c
      230ms  lost: write to b (b is down)
      230ms  lost: ack from c
      320ms  write 2 resends to b
      320ms  write 2 resends to c
      330ms  lost: write to b (b is down)
      330ms  lost: ack from c
      370ms  write 2 => FAILED: timed out waiting for b c
      370ms  a holds: put 1 x at 1, put 2 y at 2
      370ms  b holds: put 1 x at 1
      370ms  c holds: put 1 x at 1, put 2 y at 2
    0 pages, 1 failure, 0 extra fetches, 0 repairs, 6 resends, 8 lost messages

    """
  expect_failure(input, stdout)
}

test "an ack just at a write's resend saves it, and one just at the deadline counts"
    with scenarios {
  input = """
    replicas a b c
    delay 50ms
    put 1 x need 3 on c a b
    timeout 100ms
    put 2 x need 2 on c a b
    drop 1 ack a
    put 3 x need 3 on c a b
    timeout 0ms
    put 4 x need 1 on b
    """
  stdout = """
        0ms  write 1 to c a b: put 1 x at 1
      100ms  write 1 => confirmed by c a b
      100ms  write 2 to c a b: put 2 x at 2
      200ms  write 2 => confirmed by c a
      200ms  write 3 to c a b: put 3 x at 3
      250ms  lost: ack from a
      300ms  write 3 => FAILED: timed out waiting for a
      300ms  write 4 to b: put 4 x at 4
      300ms  write 4 => FAILED: timed out waiting for b
    0 pages, 2 failures, 0 extra fetches, 0 repairs, 0 resends, 1 lost message

    """
  expect_failure(input, stdout)
}

test "a repeated ack, or one for an earlier write, confirms nothing" with scenarios {
  input = """
    replicas a b
    duplicates 100%
    timeout 50ms
    put 1 x need 1
    drop 1 write b
    put 2 x need 2
    """
  stdout = """
        0ms  write 1 to a b: put 1 x at 1
       20ms  write 1 => confirmed by a
       20ms  write 2 to a b: put 2 x at 2
       20ms  lost: write to b
       70ms  write 2 => FAILED: timed out waiting for b
    0 pages, 1 failure, 0 extra fetches, 0 repairs, 0 resends, 1 lost message

    """
  expect_failure(input, stdout)
}

test "writes and scans with `need` get by without a replica that's down" with scenarios {
  input = """
    replicas a b c
    crash b
    put 1..5 x need 2
    delete 2 need 2
    scan by 3 need 2
    restart b
    page need 2 on b c
    show
    """
  stdout = """
        0ms  b crashes
        0ms  write 1 to a b c: put 1..5 x at 1
       10ms  lost: write to b (b is down)
       20ms  write 1 => confirmed by a c
       20ms  write 2 to a b c: delete 2 at 2
       30ms  lost: write to b (b is down)
       40ms  write 2 => confirmed by a c
       50ms  lost: fetch to b (b is down)
       60ms  scan 1 page 1 => 1=x 3=x 4=x (next key 5) from a c
       70ms  lost: fetch to b (b is down)
       80ms  scan 1 page 2 => 5=x (end) from a c
       80ms  b restarts
      100ms  scan 2 page 1 repairs b: put 1 x at 1, put 3..5 x at 1, delete 2 at 2
      120ms  scan 2 page 1 => 1=x 3=x 4=x 5=x (end) from b c
      120ms  a holds: put 1 x at 1, put 3..5 x at 1, delete 2 at 2
      120ms  b holds: put 1 x at 1, put 3..5 x at 1, delete 2 at 2
      120ms  c holds: put 1 x at 1, put 3..5 x at 1, delete 2 at 2
    3 pages, 0 failures, 0 extra fetches, 1 repair, 0 resends, 4 lost messages

    """
  expect_success(input, stdout)
}

test "too small a `need` returns stale rows, and a larger one doesn't" with scenarios {
  input = """
    replicas a b c
    put 1..4 old
    drop 1 write a
    put 1 new need 2
    drop 1 write b
    delete 3..4 need 2
    scan need 1
    scan need 1 on b a c
    scan need 2
    """
  stdout = """
        0ms  write to a b c: put 1..4 old at 1
       10ms  write 1 to a b c: put 1 new at 2
       10ms  lost: write to a
       30ms  write 1 => confirmed by b c
       30ms  write 2 to a b c: delete 3..4 at 3
       30ms  lost: write to b
       50ms  write 2 => confirmed by a c
       70ms  scan 1 page 1 => 1=old 2=old (end) from a
       90ms  scan 2 page 1 => 1=new 2=old 3=old 4=old (end) from b
      110ms  scan 3 page 1 repairs a: put 1 new at 2
      110ms  scan 3 page 1 repairs b: delete 3..4 at 3
      130ms  scan 3 page 1 => 1=new 2=old (end) from a b
    3 pages, 0 failures, 0 extra fetches, 2 repairs, 0 resends, 2 lost messages

    """
  expect_success(input, stdout)
}

test "a crash fails writes before pages, and a write's ack counts at the deadline" with scenarios {
  input = """
    replicas a b c
    after 0ms scan need 2
    after 5ms put 1 x need 2
    after 8ms crash coordinator
    wait 50ms
    delete 1 need 1 on a
    restart coordinator
    timeout 20ms
    put 2 y need 3
    scan need 3
    """
  stdout = """
        5ms  write 1 to a b c: put 1 x at 1
        8ms  the coordinator crashes
        8ms  write 1 => FAILED: the coordinator is down
        8ms  scan 1 page 1 => FAILED: the coordinator is down (not read: all keys)
       20ms  lost: answer from a (the coordinator is down)
       20ms  lost: answer from b (the coordinator is down)
       20ms  lost: answer from c (the coordinator is down)
       25ms  lost: ack from a (the coordinator is down)
       25ms  lost: ack from b (the coordinator is down)
       25ms  lost: ack from c (the coordinator is down)
       50ms  write 2 to a: delete 1 at 2
       50ms  write 2 => FAILED: the coordinator is down
       50ms  the coordinator restarts
       50ms  write 3 to a b c: put 2 y at 3
       70ms  write 3 => confirmed by a b c
       90ms  scan 2 page 1 => 1=x 2=y (end) from a b c
    1 page, 3 failures, 0 extra fetches, 0 repairs, 0 resends, 6 lost messages

    """
  expect_failure(input, stdout)
}

test "each page chooses afresh, and one with too few answers repairs nothing" with scenarios {
  input = """
    replicas a b c
    put 1..2 x
    drop 1 answer c
    scan by 1 need 2 on c b a
    put 3 x on a
    timeout 150ms
    crash b
    crash c
    scan need 2 on c a b
    """
  stdout = """
        0ms  write to a b c: put 1..2 x at 1
       20ms  lost: answer from c
       30ms  scan 1 page 1 => 1=x (next key 2) from b a
       50ms  scan 1 page 2 => 2=x (end) from c b
       50ms  write to a: put 3 x at 2
       60ms  b crashes
       60ms  c crashes
       70ms  lost: fetch to c (c is down)
       70ms  lost: fetch to b (b is down)
      160ms  scan 2 page 1 resends its fetch to c
      160ms  scan 2 page 1 resends its fetch to b
      170ms  lost: fetch to c (c is down)
      170ms  lost: fetch to b (b is down)
      210ms  scan 2 page 1 => FAILED: timed out waiting for c b (not read: all keys)
    2 pages, 1 failure, 0 extra fetches, 0 repairs, 2 resends, 5 lost messages

    """
  expect_failure(input, stdout)
}

test "a script can't need more replicas than its step lists" with scenarios {
  input = "replicas a b c\nput 1 x need 3\nscan need 3 on a b\n"
  stderr = "pagescan: line 3: `need 3` is more than the 2 replicas listed\n"
  expect_refusal(input, stderr)
}

test "a page starts over when an extra fetch has no reply, and repairs what it read"
    with scenarios {
  input = """
    replicas a b c
    put 1..9 x
    delete 1..6 on a c
    after 15ms crash b
    scan by 2 need 2
    restart b
    show
    """
  stdout = """
        0ms  write to a b c: put 1..9 x at 1
       10ms  write to a c: delete 1..6 at 2
       35ms  b crashes
       40ms  scan 1 page 1 extra fetch from b: up to 2 rows of 3..
       50ms  lost: fetch to b (b is down)
      140ms  scan 1 page 1 resends its fetch to b
      150ms  lost: fetch to b (b is down)
      240ms  scan 1 page 1 resends its fetch to b
      250ms  lost: fetch to b (b is down)
      340ms  scan 1 page 1 resends its fetch to b
      350ms  lost: fetch to b (b is down)
      440ms  scan 1 page 1 resends its fetch to b
      450ms  lost: fetch to b (b is down)
      540ms  scan 1 page 1 repairs b: delete 1..2 at 2
      540ms  scan 1 page 1 starts over: no reply from b
      550ms  lost: repair to b (b is down)
      550ms  lost: fetch to b (b is down)
      560ms  scan 1 page 1 => 7=x 8=x (next key 9) from a c
      570ms  lost: fetch to b (b is down)
      580ms  scan 1 page 2 => 9=x (end) from a c
      580ms  b restarts
      580ms  a holds: put 7..9 x at 1, delete 1..6 at 2
      580ms  b holds: put 1..9 x at 1
      580ms  c holds: put 7..9 x at 1, delete 1..6 at 2
    2 pages, 0 failures, 1 extra fetch, 1 repair, 4 resends, 8 lost messages

    """
  expect_success(input, stdout)
}

test "a page starts over when a repair has no reply, but only with a replica to spare"
    with scenarios {
  input = """
    replicas a b c
    put 1..4 x on a c
    timeout 301ms
    drop 9 repair b
    scan by 2 need 2
    scan by 2 need 2 on a b
    """
  stdout = """
        0ms  write to a c: put 1..4 x at 1
       30ms  scan 1 page 1 repairs b: put 1..2 x at 1
       30ms  lost: repair to b
      130ms  scan 1 page 1 resends its repair to b
      130ms  lost: repair to b
      181ms  scan 1 page 1 starts over: no reply from b
      201ms  scan 1 page 1 => 1=x 2=x (next key 3) from a c
      221ms  scan 1 page 2 => 3=x 4=x (end) from a c
      241ms  scan 2 page 1 repairs b: put 1..2 x at 1
      241ms  lost: repair to b
      341ms  scan 2 page 1 resends its repair to b
      341ms  lost: repair to b
      441ms  scan 2 page 1 resends its repair to b
      441ms  lost: repair to b
      522ms  scan 2 page 1 => FAILED: timed out waiting for b (not read: all keys)
    2 pages, 1 failure, 0 extra fetches, 2 repairs, 3 resends, 5 lost messages

    """
  expect_failure(input, stdout)
}

test "a page that starts over keeps its deadline" with scenarios {
  input = """
    replicas a b c
    put 1..3 x on a
    timeout 300ms
    after 25ms crash b
    crash c
    scan need 2
    wait 20ms
    show
    """
  stdout = """
        0ms  write to a: put 1..3 x at 1
       10ms  c crashes
       20ms  lost: fetch to c (c is down)
       30ms  scan 1 page 1 repairs b: put 1..3 x at 1
       35ms  b crashes
       40ms  lost: repair to b (b is down)
      130ms  scan 1 page 1 resends its repair to b
      140ms  lost: repair to b (b is down)
      180ms  scan 1 page 1 starts over: no reply from b
      190ms  lost: fetch to c (c is down)
      190ms  lost: fetch to b (b is down)
      280ms  scan 1 page 1 resends its fetch to c
      280ms  scan 1 page 1 resends its fetch to b
      290ms  lost: fetch to c (c is down)
      290ms  lost: fetch to b (b is down)
      310ms  scan 1 page 1 => FAILED: timed out waiting for c b (not read: all keys)
      330ms  a holds: put 1..3 x at 1
      330ms  b holds: nothing
      330ms  c holds: nothing
    0 pages, 1 failure, 0 extra fetches, 1 repair, 3 resends, 7 lost messages

    """
  expect_failure(input, stdout)
}

test "every reply just as a page would start over counts, and nothing is resent then"
    with scenarios {
  input = """
    replicas a b c d
    put 1 x on a
    timeout 200ms
    after 15ms delay 50ms
    scan need 3
    """
  stdout = """
        0ms  write to a: put 1 x at 1
       30ms  scan 1 page 1 repairs b: put 1 x at 1
       30ms  scan 1 page 1 repairs c: put 1 x at 1
      130ms  scan 1 page 1 => 1=x (end) from a b c
    1 page, 0 failures, 0 extra fetches, 2 repairs, 0 resends, 0 lost messages

    """
  expect_success(input, stdout)
}

test "a page fails if it would start over just at its deadline" with scenarios {
  input = """
    replicas a b c
    put 1 x on a
    timeout 40ms
    drop 1 ack b
    scan need 2
    """
  stdout = """
        0ms  write to a: put 1 x at 1
       30ms  scan 1 page 1 repairs b: put 1 x at 1
       40ms  lost: ack from b
       50ms  scan 1 page 1 => FAILED: timed out waiting for b (not read: all keys)
    0 pages, 1 failure, 0 extra fetches, 1 repair, 0 resends, 1 lost message

    """
  expect_failure(input, stdout)
}

test "an ack from before a page started over doesn't confirm a later repair" with scenarios {
  input = """
    replicas a b c
    put 1 x on a
    crash c
    timeout 140ms
    # The first repair's ack arrives at 125ms, while the page is waiting on the second.
    after 25ms delay 85ms
    after 35ms delay 10ms
    after 40ms put 2 y on a
    after 40ms drop 1 repair b
    scan need 2
    """
  stdout = """
        0ms  write to a: put 1 x at 1
       10ms  c crashes
       20ms  lost: fetch to c (c is down)
       30ms  scan 1 page 1 repairs b: put 1 x at 1
       50ms  write to a: put 2 y at 2
      100ms  scan 1 page 1 starts over: no reply from b
      110ms  lost: fetch to c (c is down)
      120ms  scan 1 page 1 repairs b: put 2 y at 2
      120ms  lost: repair to b
      150ms  scan 1 page 1 => FAILED: timed out waiting for b (not read: all keys)
    0 pages, 1 failure, 0 extra fetches, 2 repairs, 0 resends, 3 lost messages

    """
  expect_failure(input, stdout)
}

fn indented(text: Str) -> Text { text.lines().map(line => "    {line}\n").join("") }

test "README.md's example of quorums runs as shown" with scenarios {
  with_tool(() => {
    result = run_command("", input: quorum)
    expect result.exit_code == 0
    expect result.stdout.contains("scan 1 page 1 => 1=old (end)")
    expect result.stdout.contains("scan 2 page 1 => 1=new (end)")
    expect readme.contains(indented(quorum)) and readme.contains(indented(result.stdout))
  })
}

test "README.md's example of `where` runs as shown" with scenarios {
  with_tool(() => {
    result = run_command("", input: where_example)
    expect result.exit_code == 0
    expect result.stdout.contains("scan 1 page 1 => 500=stuck 777=stuck (end)")
    expect result.stdout.contains("scan 2 page 1 => 777=stuck (end)")
    expect readme.contains(indented(where_example)) and readme.contains(indented(result.stdout))
  })
}

test "--verbose prints a write's acks, and just the answers that a page takes" with scenarios {
  stdout = """
        0ms  write 1 to a b: put 1 x at 1
       10ms  a stores: put 1 x at 1
       10ms  b stores: put 1 x at 1
       20ms  write 1 hears from a
       20ms  write 1 => confirmed by a
       20ms  scan 1 page 1 fetch from b: up to 20 rows of all keys
       20ms  scan 1 page 1 fetch from a: up to 20 rows of all keys
       40ms  scan 1 page 1 hears from b on all keys: put 1 x at 1
       40ms  scan 1 page 1 => 1=x (end) from b
    1 page, 0 failures, 0 extra fetches, 0 repairs, 0 resends, 0 lost messages

    """
  input = "replicas a b\nput 1 x need 1\nscan need 1 on b a"
  expect_success(input, stdout, args: "-v")
}

test "a crash fails pages in the order of their scans' numbers" with scenarios {
  input = """
    replicas a
    put 1..9 x
    after 0ms scan by 1
    after 5ms scan by 1
    after 22ms crash coordinator
    """
  stdout = """
        0ms  write to a: put 1..9 x at 1
       30ms  scan 1 page 1 => 1=x (next key 2)
       32ms  the coordinator crashes
       32ms  scan 1 page 2 => FAILED: the coordinator is down (not read: 2..)
       32ms  scan 2 page 1 => FAILED: the coordinator is down (not read: all keys)
       35ms  lost: answer from a (the coordinator is down)
       50ms  lost: answer from a (the coordinator is down)
    1 page, 2 failures, 0 extra fetches, 0 repairs, 0 resends, 2 lost messages

    """
  expect_failure(input, stdout)
}

test "`where` lists only the rows with its value, and `by` counts only those" with scenarios {
  input = """
    replicas a b c
    put 1..20 open
    put 3 stuck
    put 8..9 stuck
    put 15 stuck
    put 18 stuck
    scan by 2 where stuck
    """
  stdout = """
        0ms  write to a b c: put 1..20 open at 1
       10ms  write to a b c: put 3 stuck at 2
       20ms  write to a b c: put 8..9 stuck at 3
       30ms  write to a b c: put 15 stuck at 4
       40ms  write to a b c: put 18 stuck at 5
       70ms  scan 1 page 1 => 3=stuck 8=stuck (next key 9)
       90ms  scan 1 page 2 => 9=stuck 15=stuck (next key 18)
      110ms  scan 1 page 3 => 18=stuck (end)
    3 pages, 0 failures, 0 extra fetches, 0 repairs, 0 resends, 0 lost messages

    """
  expect_success(input, stdout)
}

test "finding one row among many, or none, takes one round trip" with scenarios {
  input = """
    replicas a b c
    put 1..100000 open
    put 77777 stuck
    scan where stuck
    scan where Stuck
    """
  stdout = """
        0ms  write to a b c: put 1..100000 open at 1
       10ms  write to a b c: put 77777 stuck at 2
       40ms  scan 1 page 1 => 77777=stuck (end)
       60ms  scan 2 page 1 => no rows (end)
    2 pages, 0 failures, 0 extra fetches, 0 repairs, 0 resends, 0 lost messages

    """
  expect_success(input, stdout)
}

test "`where` goes with `need`, and its value can be any word" with scenarios {
  input = """
    replicas a b c
    put 1..12 x
    put 4..6 need
    put 10 need
    page 5.. by 2 where need need 2 on c b a
    scan ..5 by 2 where need on b
    """
  stdout = """
        0ms  write to a b c: put 1..12 x at 1
       10ms  write to a b c: put 4..6 need at 2
       20ms  write to a b c: put 10 need at 3
       50ms  scan 1 page 1 => 5=need 6=need (next key 10) from c b
       70ms  scan 2 page 1 => 4=need 5=need (end)
    2 pages, 0 failures, 0 extra fetches, 0 repairs, 0 resends, 0 lost messages

    """
  expect_success(input, stdout)
}

test "a replica that lacks a matching row is repaired" with scenarios {
  input = """
    replicas a b
    put 1..5 open
    put 7 stuck on a
    scan where stuck
    show
    """
  stdout = """
        0ms  write to a b: put 1..5 open at 1
       10ms  write to a: put 7 stuck at 2
       40ms  scan 1 page 1 repairs b: put 7 stuck at 2
       60ms  scan 1 page 1 => 7=stuck (end)
       60ms  a holds: put 1..5 open at 1, put 7 stuck at 2
       60ms  b holds: put 1..5 open at 1, put 7 stuck at 2
    1 page, 0 failures, 0 extra fetches, 1 repair, 0 resends, 0 lost messages

    """
  expect_success(input, stdout)
}

test "only matching rows count toward the size of an extra fetch" with scenarios {
  input = """
    replicas a b
    put 1..12 stuck
    put 2..4 open
    delete 1..6 on a
    scan by 2 where stuck
    """
  stdout = """
        0ms  write to a b: put 1..12 stuck at 1
       10ms  write to a b: put 2..4 open at 2
       20ms  write to a: delete 1..6 at 3
       50ms  scan 1 page 1 extra fetch from b: up to 2 rows of 6..
       70ms  scan 1 page 1 extra fetch from a: up to 3 rows of 9..
       70ms  scan 1 page 1 extra fetch from b: up to 4 rows of 8..
       90ms  scan 1 page 1 repairs b: delete 1..6 at 3
      110ms  scan 1 page 1 => 7=stuck 8=stuck (next key 9)
      130ms  scan 1 page 2 => 9=stuck 10=stuck (next key 11)
      150ms  scan 1 page 3 => 11=stuck 12=stuck (end)
    3 pages, 0 failures, 3 extra fetches, 1 repair, 0 resends, 0 lost messages

    """
  expect_success(input, stdout)
}

test "a page with `where` times out like any other" with scenarios {
  input = """
    replicas a b c
    put 1..9 open
    put 2 stuck
    put 7 stuck
    timeout 150ms
    after 15ms crash b
    scan by 1 where stuck
    """
  stdout = """
        0ms  write to a b c: put 1..9 open at 1
       10ms  write to a b c: put 2 stuck at 2
       20ms  write to a b c: put 7 stuck at 3
       45ms  b crashes
       50ms  scan 1 page 1 => 2=stuck (next key 7)
       60ms  lost: fetch to b (b is down)
      150ms  scan 1 page 2 resends its fetch to b
      160ms  lost: fetch to b (b is down)
      200ms  scan 1 page 2 => FAILED: timed out waiting for b (not read: 7..)
    1 page, 1 failure, 0 extra fetches, 0 repairs, 1 resend, 2 lost messages

    """
  expect_failure(input, stdout)
}

test "a script with no word after `where` is wrong" with scenarios {
  input = "replicas a b\nput 1 stuck\nscan by 2 where\n"
  stderr = "pagescan: line 3: expected a value, but found nothing\n"
  expect_refusal(input, stderr)
}

test "replicas that have answered nearly as far get their extra fetches together" with scenarios {
  input = """
    replicas a b c
    put 1..40 x
    put 2 x on b
    put 0 x on c
    delete ..37 on a
    timeout 150ms
    scan by 3
    """
  stdout = """
        0ms  write to a b c: put 1..40 x at 1
       10ms  write to b: put 2 x at 2
       20ms  write to c: put 0 x at 3
       30ms  write to a: delete ..37 at 4
       60ms  scan 1 page 1 extra fetch from b: up to 3 rows of 4..
       60ms  scan 1 page 1 extra fetch from c: up to 3 rows of 3..
       80ms  scan 1 page 1 extra fetch from b: up to 6 rows of 7..
       80ms  scan 1 page 1 extra fetch from c: up to 6 rows of 6..
      100ms  scan 1 page 1 extra fetch from b: up to 12 rows of 13..
      100ms  scan 1 page 1 extra fetch from c: up to 12 rows of 12..
      120ms  scan 1 page 1 extra fetch from b: up to 24 rows of 25..
      120ms  scan 1 page 1 extra fetch from c: up to 24 rows of 24..
      140ms  scan 1 page 1 repairs b: delete ..37 at 4
      140ms  scan 1 page 1 repairs c: delete ..37 at 4
      160ms  scan 1 page 1 => 38=x 39=x 40=x (end)
    1 page, 0 failures, 8 extra fetches, 2 repairs, 0 resends, 0 lost messages

    """
  expect_success(input, stdout)
}

test "a page that becomes certain during a round doesn't wait for the rest of it" with scenarios {
  input = """
    replicas a b c d
    put 11..30 x
    put 1..4 x on b
    put 3..7 x on c
    put 3..4 x on d
    delete 1..10 on a
    after 45ms drop 1 answer a
    page by 4
    """
  stdout = """
        0ms  write to a b c d: put 11..30 x at 1
       10ms  write to b: put 1..4 x at 2
       20ms  write to c: put 3..7 x at 3
       30ms  write to d: put 3..4 x at 4
       40ms  write to a: delete 1..10 at 5
       70ms  scan 1 page 1 extra fetch from b: up to 4 rows of 11..
       70ms  scan 1 page 1 extra fetch from c: up to 4 rows of 7..
       90ms  scan 1 page 1 extra fetch from a: up to 5 rows of 15..
       90ms  scan 1 page 1 extra fetch from b: up to 8 rows of 15..
       90ms  scan 1 page 1 extra fetch from c: up to 8 rows of 14..
       90ms  scan 1 page 1 extra fetch from d: up to 4 rows of 13..
      100ms  lost: answer from a
      110ms  scan 1 page 1 repairs b: delete 1..10 at 5
      110ms  scan 1 page 1 repairs c: delete 1..10 at 5
      110ms  scan 1 page 1 repairs d: delete 1..10 at 5
      130ms  scan 1 page 1 => 11=x 12=x 13=x 14=x (next key 15)
    1 page, 0 failures, 6 extra fetches, 3 repairs, 0 resends, 1 lost message

    """
  expect_success(input, stdout)
}

test "a round waits until every fetch of the last one has been answered" with scenarios {
  input = """
    replicas a b c
    put 1..40 x
    put 0 x on c
    delete ..30 on a
    after 15ms drop 1 answer b
    page by 3
    """
  stdout = """
        0ms  write to a b c: put 1..40 x at 1
       10ms  write to c: put 0 x at 2
       20ms  write to a: delete ..30 at 3
       50ms  scan 1 page 1 extra fetch from b: up to 3 rows of 4..
       50ms  scan 1 page 1 extra fetch from c: up to 3 rows of 3..
       60ms  lost: answer from b
      150ms  scan 1 page 1 resends its fetch to b
      170ms  scan 1 page 1 extra fetch from b: up to 6 rows of 7..
      170ms  scan 1 page 1 extra fetch from c: up to 6 rows of 6..
      190ms  scan 1 page 1 extra fetch from b: up to 12 rows of 13..
      190ms  scan 1 page 1 extra fetch from c: up to 12 rows of 12..
      210ms  scan 1 page 1 extra fetch from b: up to 24 rows of 25..
      210ms  scan 1 page 1 extra fetch from c: up to 24 rows of 24..
      230ms  scan 1 page 1 repairs b: delete ..30 at 3
      230ms  scan 1 page 1 repairs c: delete ..30 at 3
      250ms  scan 1 page 1 => 31=x 32=x 33=x (next key 34)
    1 page, 0 failures, 8 extra fetches, 2 repairs, 1 resend, 1 lost message

    """
  expect_success(input, stdout)
}

test "a resent fetch is answered from what the replica holds when it arrives" with scenarios {
  input = """
    replicas a b
    put 1..5 open
    put 2 stuck
    drop 1 answer a
    after 50ms put 2 open on a
    after 50ms put 4 stuck on a
    scan where stuck
    show
    """
  stdout = """
        0ms  write to a b: put 1..5 open at 1
       10ms  write to a b: put 2 stuck at 2
       30ms  lost: answer from a
       70ms  write to a: put 2 open at 3
       70ms  write to a: put 4 stuck at 4
      120ms  scan 1 page 1 resends its fetch to a
      140ms  scan 1 page 1 repairs b: put 2 open at 3, put 4 stuck at 4
      160ms  scan 1 page 1 => 4=stuck (end)
      160ms  a holds: put 1 open at 1, put 2 open at 3, put 3 open at 1, put 4 stuck at 4, put 5 open at 1
      160ms  b holds: put 1 open at 1, put 2 open at 3, put 3 open at 1, put 4 stuck at 4, put 5 open at 1
    1 page, 0 failures, 0 extra fetches, 1 repair, 1 resend, 1 lost message

    """
  expect_success(input, stdout)
}

test "each stretch that newer deletions leave of a wide one counts separately" with scenarios {
  input = """
    replicas a b
    delete 1..9
    delete 3
    delete 6
    put 12 x
    page by 4
    page by 5
    """
  stdout = """
        0ms  write to a b: delete 1..9 at 1
       10ms  write to a b: delete 3 at 2
       20ms  write to a b: delete 6 at 3
       30ms  write to a b: put 12 x at 4
       60ms  scan 1 page 1 extra fetch from a: up to 4 rows of 7..
       60ms  scan 1 page 1 extra fetch from b: up to 4 rows of 7..
       80ms  scan 1 page 1 => 12=x (end)
      100ms  scan 2 page 1 => 12=x (end)
    2 pages, 0 failures, 2 extra fetches, 0 repairs, 0 resends, 0 lost messages

    """
  expect_success(input, stdout)
}
