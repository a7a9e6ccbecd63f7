// README.md's examples.
import server/scenarios { run_command }
import ../main { with_tool }

const readme: Str = embed "../../README.md"
const short_page: Str = embed "../../examples/short-page.txt"
const quorum: Str = embed "../../examples/quorum.txt"
const where_example: Str = embed "../../examples/where.txt"

// Whether README.md has a block with just these lines.
fn is_shown(text: Str) -> Bool {
  block = text.lines().map(line => "    {line}\n").join("")
  readme.contains("\n\n{block}\n")
}

test "README.md's first example runs as shown" with scenarios {
  args = "examples/short-page.txt"
  with_tool(() => {
    result = run_command(args)
    expect result.exit_code == 0
    expect is_shown("stet build\ntmp/main {args}")
    expect is_shown(short_page) and is_shown(result.stdout)
  })
}

test "README.md's example of quorums runs as shown" with scenarios {
  with_tool(() => {
    result = run_command("", input: quorum)
    expect result.exit_code == 0
    expect result.stdout.contains("scan 1 page 1 => 1=old (end)")
    expect result.stdout.contains("scan 2 page 1 => 1=new (end)")
    expect is_shown(quorum) and is_shown(result.stdout)
  })
}

test "README.md's example of `where` runs as shown" with scenarios {
  with_tool(() => {
    result = run_command("", input: where_example)
    expect result.exit_code == 0
    expect result.stdout.contains("scan 1 page 1 => 500=stuck 777=stuck (end)")
    expect result.stdout.contains("scan 2 page 1 => 777=stuck (end)")
    expect is_shown(where_example) and is_shown(result.stdout)
  })
}
