// The wording of what the commands print about a store.
import ./ledger { Ledger, Summary }
import ./scheduler { Turn }
import ./values { Value }

// Every batch, oldest first, and where each unfinished job will resume.
pub fn describe_status(ledger: Ledger) -> Text {
  var text = ""
  for _, summary in ledger.finished { text.add(describe_summary(summary, is_finished: true)) }
  if ledger.open is some(batch) {
    text.add(describe_summary(batch.summary(), is_finished: false))
  }

  for progress in ledger.open_jobs() {
    if progress.is_over() { continue }
    pieces = progress.job.pieces.size.with_noun("piece", "pieces")
    text.add(
      "  job {progress.job.name} has committed {progress.pieces_done.with_commas()} of {pieces}\n"
    )
  }

  text
}

pub fn describe_summary(summary: Summary, is_finished: Bool) -> Text {
  state = if is_finished { "finished" } else { "is unfinished" }
  var text = "batch {summary.id.name} {state}: {summary.jobs_done.with_noun("job", "jobs")} done, "
  text.add("{summary.give_ups.size.with_commas()} gave up, ")
  if not is_finished { text.add("{summary.jobs_left.with_commas()} left, ") }
  text.add("{summary.pieces_done.with_noun("piece", "pieces")} committed\n")
  for give_up in summary.give_ups {
    text.add("  job {give_up.job} gave up at line {give_up.line}\n")
  }

  text
}

pub fn describe_turn(turn: Turn, job_name: Str) -> Text {
  what = match turn.event {
    :asked_for_locks([]) => "begins"
    :asked_for_locks(records) => "waits for {records.join(", ")}"
    :ran(line, none) => "runs line {line}"
    :ran(line, some(end)) => match end.ending {
      :committed(_) => "runs line {line} and commits"
      :gave_up(_) => "gives up at line {line}"
    }
  }

  "{job_name} piece {turn.piece + 1} {what}\n"
}

// A value is written as it would be in a job, so that each record takes one line.
pub fn describe_record(name: Str, value: Value) -> Text {
  match value {
    :number(number) => "{name} = {number.decimal()}\n"
    :text(passage) => "{name} = \"{escape(passage.text())}\"\n"
  }
}

fn escape(text: Str) -> Text {
  text.replace(`\`, `\\`).replace(`"`, `\"`).replace(`{`, `\{`).replace("\n", `\n`)
}
