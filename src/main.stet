// The command line. README.md describes the commands.
import cli
import io
import system
import ./batch_syntax { SyntaxError, parse_batch }
import ./jobs { Batch }
import ./plan { describe_plan }

// Cuts long batch jobs into separately committed pieces, where other jobs can't tell.
data Options { command: Command }

type Command =
  | plan(jobs: cli.File)  // show the pieces, and explain each rejected cut

Options is cli.Cli { command as "COMMAND" }

table Trouble | exit_code: u8 {
  refused     | 1
  unreadable  | 2
  lost_output | 3
}

type Failure { trouble: Trouble, message: Text }

fn main() -> u8 {
  options = cli.read<Options>("chop") catch e { return cli.report(e) }
  carry_out(options.command) catch failure {
    return io.report(failure.trouble.exit_code, "chop: {system.unquoted_line(failure.message)}")
  }

  0
}

fn carry_out(command: Command) {
  match command {
    :plan(file) => print_plan(parse(file, read_source(file)))
  }
}

fn read_source(file: cli.File) -> Text {
  io.read_text(file.path()) catch e { fail Failure { trouble: :unreadable, message: e.unquoted() } }
}

fn parse(file: cli.File, source: Str) -> Batch {
  parse_batch(source) catch SyntaxError(e) {
    fail Failure { trouble: :refused, message: "{file.text()}: line {e.line}: {e.message}" }
  }
}

fn print_plan(batch: Batch) {
  io.with_stdout(add => describe_plan(batch.jobs, text => add(text))) catch e {
    fail Failure { trouble: :lost_output, message: "the output is incomplete: {e}" }
  }
}
