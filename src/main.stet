// pagescan [SCRIPT] [--seed N] [--verbose]
import cli
import io
import system
import ./cluster { Cluster }
import ./report { Report }
import ./script { Script }

// Runs a script of writes, scans and faults on simulated replicas, and prints the pages, extra
// fetches and repairs. It reads standard input if no script is named.
data Options {
  script: cli.FileOrDash?,
  seed: Int = 1,  // decides the random losses, duplicates and delays
  verbose: Bool,  // also print each first fetch, reply and stored change
}

Options is cli.Cli { script as "SCRIPT", verbose as "-v --verbose" }

type NotText {}

fn read_script(file: cli.FileOrDash?) -> Script {
  bytes = io.reader_or_stdin(file?.path()).read_all()
  script.parse(bytes.utf8() else fail NotText {})
}

// Returns whether every page, and every write with `need`, succeeded.
fn run(plan: Script, options: Options) -> Bool {
  var cluster = Cluster.new(plan.replicas.size, options.seed)
  var report = Report.new(plan.replicas, options.verbose)
  io.with_stdout(print => {
    cluster.run(plan.steps, entry => if report.add(entry) is some(line) { print(line) })
    print(report.summary())
  })

  report.failures == 0
}

fn complain(exit_code: u8, message: Str) -> u8 {
  io.report(exit_code, "pagescan: {system.unquoted_line(message)}")
}

fn main() -> u8 {
  options = cli.read<Options>("pagescan") catch e { return cli.report(e) }
  plan = read_script(options.script) catch e {
    return match e {
      script.BadLine(bad) => complain(2, "line {bad.number}: {bad.problem}")
      NotText(_) => complain(2, "the script isn't UTF-8")
      io.Error(error) => complain(2, "{error}")
    }
  }

  all_succeeded = run(plan, options) catch e { return complain(3, "output was lost: {e}") }
  if all_succeeded { 0 } else { 1 }
}
