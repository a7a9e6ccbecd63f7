// README.md's examples.
import server/scenarios { run_command }
import ../main { with_tool }

const readme: Str = embed "../../README.md"
const quorum: Str = embed "../../examples/quorum.txt"
const where_example: Str = embed "../../examples/where.txt"

fn indented(text: Str) -> Text { text.lines().map(line => "    {line}\n").join("") }

test "README.md's example of quorums runs as shown" with scenarios {
  with_tool(() => {
    result = run_command("", input: quorum)
    expect result.exit_code == 0
    expect result.stdout.contains("scan 1 page 1 => 1=old (end)")
    expect result.stdout.contains("scan 2 page 1 => 1=new (end)")
    expect readme.contains(indented(quorum)) and readme.contains(indented(result.stdout))
  })
}

test "README.md's example of `where` runs as shown" with scenarios {
  with_tool(() => {
    result = run_command("", input: where_example)
    expect result.exit_code == 0
    expect result.stdout.contains("scan 1 page 1 => 500=stuck 777=stuck (end)")
    expect result.stdout.contains("scan 2 page 1 => 777=stuck (end)")
    expect readme.contains(indented(where_example)) and readme.contains(indented(result.stdout))
  })
}
