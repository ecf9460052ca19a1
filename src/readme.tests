// Runs the commands in README.md in order, as a newcomer would.
import server/scenarios { run_command, write_file }
import ./machine { with_tool }

const readme: [u8] = embed "../README.md"
const examples = embed "../examples/"

test "README's commands print what it shows" with scenarios {
  sessions = readme.utf8_lossy().split_text("\n    $ tmp/main ").map(text => copy text)[1..]
  expect sessions.size > 0
  with_tool(() => {
    for (name, contents) in examples { write_file("examples/{name}", contents) }
    for session in sessions {
      lines = session.cut_text("\n\n").0.lines().map(line => line.trim_prefix("    "))
      answer = run_command(lines[0])
      expect answer.stdout.lines() == lines[1..].filter(line => not is_message(line))
      expect answer.stderr.lines() == lines[1..].filter(line => is_message(line))
    }
  })
}

// Whether the line goes to standard error.
fn is_message(line: Str) -> Bool { line.starts_with("chop: ") or line.starts_with("journal: ") }
