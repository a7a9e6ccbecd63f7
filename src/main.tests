// Runs the real main on a simulated machine. The tests here are of the command line, and those in
// end_to_end/ use the same helpers for what scripts do, with a file for each subject.
import server/scenarios { CommandResult, run_command, write_file }

const short_page: Str = embed "../examples/short-page.txt"
const storm: Str = embed "../examples/storm.txt"

pub fn with_tool(scene: fn()) {
  scenarios.run(main, autostart: false, files: [("examples/short-page.txt", short_page)], scene)
}

fn expect_result(input: Str, args: Str, expected: CommandResult) {
  with_tool(() => { expect run_command(args, input: input) == expected })
}

pub fn expect_success(input: Str, stdout: Str, args: Str = "") {
  expect_result(input, args, CommandResult { stdout })
}

// A page or a write fails, and the script goes on to its end.
pub fn expect_failure(input: Str, stdout: Str) {
  expect_result(input, "", CommandResult { exit_code: 1, stdout })
}

// None of the script runs.
pub fn expect_refusal(input: Str, stderr: Str) {
  expect_result(input, "", CommandResult { exit_code: 2, stderr })
}

test "--verbose prints the routine messages too" with scenarios {
  stdout = """
        0ms  write to b: delete all keys at 1
       10ms  b stores: delete all keys at 1
       10ms  scan 1 page 1 fetch from b: up to 1 row of ..7
       10ms  scan 1 page 1 fetch from a: up to 1 row of ..7
       30ms  scan 1 page 1 hears from b on ..7: delete ..7 at 1
       30ms  scan 1 page 1 hears from a on ..7: nothing
       30ms  scan 1 page 1 repairs a: delete ..7 at 1
       40ms  a stores: delete ..7 at 1
       50ms  scan 1 page 1 hears that a is repaired
       50ms  scan 1 page 1 => no rows (end)
    1 page, 0 failures, 0 extra fetches, 1 repair, 0 resends, 0 lost messages

    """
  input = "replicas a b\ndelete .. on b\nscan ..7 by 1 on b a"
  expect_success(input, stdout, args: "-v -")
}

test "--verbose prints a write's acks, and just the answers that a page takes" with scenarios {
  stdout = """
        0ms  write 1 to a b: put 1 x at 1
       10ms  a stores: put 1 x at 1
       10ms  b stores: put 1 x at 1
       20ms  write 1 hears from a
       20ms  write 1 => confirmed by a
       20ms  scan 1 page 1 fetch from b: up to 20 rows of all keys
       20ms  scan 1 page 1 fetch from a: up to 20 rows of all keys
       40ms  scan 1 page 1 hears from b on all keys: put 1 x at 1
       40ms  scan 1 page 1 => 1=x (end) from b
    1 page, 0 failures, 0 extra fetches, 0 repairs, 0 resends, 0 lost messages

    """
  input = "replicas a b\nput 1 x need 1\nscan need 1 on b a"
  expect_success(input, stdout, args: "-v")
}

test "a file may have comments, blank lines and CRLF" with scenarios {
  lines = [
    "# b misses a change.",
    "replicas a b",
    "",
    "put 1..3 job#1  # not a value",
    "put 2 done on a",
    "scan where job#1",
  ]
  stdout = """
        0ms  write to a b: put 1..3 job#1 at 1
       10ms  a stores: put 1..3 job#1 at 1
       10ms  b stores: put 1..3 job#1 at 1
       10ms  write to a: put 2 done at 2
       20ms  a stores: put 2 done at 2
       20ms  scan 1 page 1 fetch from a: up to 20 rows of all keys
       20ms  scan 1 page 1 fetch from b: up to 20 rows of all keys
       40ms  scan 1 page 1 hears from a on all keys: put 1 job#1 at 1, put 2 done at 2, put 3 job#1 at 1
       40ms  scan 1 page 1 hears from b on all keys: put 1..3 job#1 at 1
       40ms  scan 1 page 1 repairs b: put 2 done at 2
       50ms  b stores: put 2 done at 2
       60ms  scan 1 page 1 hears that b is repaired
       60ms  scan 1 page 1 => 1=job#1 3=job#1 (end)
    1 page, 0 failures, 0 extra fetches, 1 repair, 0 resends, 0 lost messages

    """
  with_tool(() => {
    write_file("jobs.txt", lines.map(line => "{line}\r\n").join(""))
    expect run_command("jobs.txt --verbose") == CommandResult { stdout }
  })
}

test "a seed repeats its run" with scenarios {
  with_tool(() => {
    first = run_command("--seed 7", input: storm)
    expect run_command("--seed 7", input: storm) == first
    expect run_command("--seed 8", input: storm) != first
  })
}

test "a script with a wrong line runs nothing, and exits with 2" with scenarios {
  input = "replicas a\nscan\ncrash b"
  stderr = "pagescan: line 3: expected the name of a replica, but found `b`\n"
  expect_refusal(input, stderr)
}

test "a step can't name a replica twice" with scenarios {
  expect_refusal("replicas a b\nput 1 x\nscan on a b a\n", "pagescan: line 3: a is named twice\n")
}

test "a script that can't be read runs nothing, and exits with 2" with scenarios {
  with_tool(() => {
    expect run_command("x")
      == CommandResult { exit_code: 2, stderr: "pagescan: \"x\": no such file or folder\n" }

    write_file("latin-1.txt", concat(["replicas caf", [0xe9]]))
    expect run_command("latin-1.txt")
      == CommandResult { exit_code: 2, stderr: "pagescan: the script isn't UTF-8\n" }
    expect run_command("--seed many examples/short-page.txt")
      is CommandResult { exit_code: 2, stdout: "", .. }
  })
}
