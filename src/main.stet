// The command line. README.md describes the commands.
import cli
import error
import io
import sha256
import system
import ./admission { Inadmissible }
import ./batch_syntax { SyntaxError, parse_batch }
import ./ledger { BatchId, Ledger }
import ./plan { describe_plan }
import ./receipts { Loss }
import ./replay { has_store, read_ledger }
import ./reports { describe_record, describe_status, describe_summary }
import ./runner { Refusal, RunOptions, drive, submit }
import ./store { Store }

// Cuts long batch jobs into separately committed pieces, where other jobs can't tell.
data Options { command: Command }

type Command =
  | plan(jobs: cli.File, Plan)  // show the pieces, and explain each rejected cut
  | run(store: cli.File, jobs: cli.File, RunOptions)  // run a batch, or what's left of it
  | resume(store: cli.File, RunOptions)  // finish the batch that was interrupted
  | status(store: cli.File)  // show how far each batch has got
  | show(store: cli.File, Show)  // print the records, or one record's value

data Plan {
  job: Text?,  // describe only this job
}

data Show {
  record: Text?,
  partial: Bool,  // print them even in the middle of a batch
}

Options is cli.Cli { command as "COMMAND" }
Plan is cli.Cli { job as "--job NAME" }
Show is cli.Cli { record as "RECORD" }

table Trouble  | exit_code: u8 {
  refused      | 1
  unreadable   | 2
  store_failed | 3
  lost_output  | 3
  stopped      | 4
}

type Failure { trouble: Trouble, message: Text }

fn main() -> u8 {
  options = cli.read<Options>("chop") catch e { return cli.report(e) }
  carry_out(options.command) catch e {
    return match e {
      Failure(failure) => report(failure.trouble, failure.message)
      Refusal(refusal) => report(:refused, refusal.message())
      SyntaxError(mistake) => report(:refused, "line {mistake.line}: {mistake.message}")
      Inadmissible(step) => report(:refused, "line {step.line}: {step.problem.message()}")
      Loss(loss) => report(:store_failed, loss.message())
      error.Error(cause) => report(:store_failed, describe_store_error(cause))
      io.Error(cause) => report(:store_failed, cause.unquoted())
    }
  }

  0
}

fn report(trouble: Trouble, message: Str) -> u8 {
  io.report(trouble.exit_code, "chop: {system.unquoted_line(message)}")
}

fn describe_store_error(failure: error.Error) -> Text {
  match failure.cause {
    :missing => "one of the store's two files is missing"
    :busy => "the store is in use by another run"
    else => failure.operator_message()
  }
}

fn carry_out(command: Command) {
  match command {
    :plan(jobs, options) => print_plan(read_source(jobs), options)
    :run(store, jobs, options) => run(store.path(), read_source(jobs), options)
    :resume(store, options) => resume(existing(store), options)
    :status(store) => print(describe_status(read_ledger(existing(store))))
    :show(store, options) => show(existing(store), options)
  }
}

// Only `run` creates a store.
fn existing(store: cli.File) -> Path {
  if not has_store(store.path()) {
    fail Failure { trouble: :store_failed, message: "there's no store there" }
  }

  store.path()
}

fn print_plan(source: Str, options: Plan) {
  batch = parse_batch(source)
  if options.job is some(name) and not batch.jobs.any(job => job.name == name) {
    fail Failure { trouble: :refused, message: "there's no job {name}" }
  }

  print_with(add => describe_plan(batch.jobs, options.job, text => add(text)))
}

fn run(folder: Path, source: Str, options: RunOptions) {
  // A batch is known by the hash of its whole file.
  claim before submit(_, id, _) { id.digest == sha256.sha256(source) }

  batch = parse_batch(source)
  id = BatchId { name: batch.name, digest: sha256.sha256(source) }
  var store = Store.open(folder)
  match submit(edit store, id, batch.jobs) {
    :open => drive(edit store, options, text => print(text))
    :finished => Log.line("chop: this batch had already finished, so nothing was run")
  }

  report_batch(store.ledger, id.name)
}

fn resume(folder: Path, options: RunOptions) {
  var store = Store.open(folder)
  name: Text = store.ledger.open?.id.name else return print("no batch is unfinished\n")
  drive(edit store, options, text => print(text))
  report_batch(store.ledger, name)
}

fn report_batch(ledger: Ledger, name: Str) {
  if ledger.finished.get(name) is some(summary) {
    return print(describe_summary(summary, is_finished: true))
  }

  batch = ledger.open else panic("a batch that has begun is open or finished")
  print(describe_summary(batch.summary(), is_finished: false))
  fail Failure { trouble: :stopped, message: "stopped early, so resume this batch later" }
}

fn show(folder: Path, options: Show) {
  // Nothing is printed from the middle of a batch, unless that was asked for.
  claim before io.with_stdout(_) {
    options.partial or (last read_ledger returned ledger and ledger.open is none)
  }

  claim never uses Stdout except [io.with_stdout]

  ledger = read_ledger(folder)
  if ledger.open is some(batch) and not options.partial {
    message = "batch {batch.id.name} is unfinished, and --partial would show jobs half done"
    fail Failure { trouble: :refused, message }
  }

  if options.record is some(name) {
    value = ledger.records.get(name)
      else fail Failure { trouble: :refused, message: "there's no record {name}" }
    return print(value.plain_text() + "\n")
  }

  print_with(
    add => for name in ledger.records.keys().sorted() {
      add(describe_record(name, ledger.records[name]))
    }
  )
}

fn read_source(file: cli.File) -> Text {
  io.read_text(file.path()) catch e { fail Failure { trouble: :unreadable, message: e.unquoted() } }
}

fn print(text: Str) { print_with(add => add(text)) }

fn print_with(write: fn(fn([u8]) fails io.Error) fails io.Error) {
  io.with_stdout(write) catch e {
    fail Failure { trouble: :lost_output, message: "the output is incomplete: {e}" }
  }
}
