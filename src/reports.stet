// The wording of what the commands print about a store.
import ./ledger { Summary }
import ./values { Value }

pub fn describe_summary(summary: Summary) -> Text {
  jobs = summary.jobs_done.with_noun("job", "jobs")
  pieces = summary.pieces_done.with_noun("piece", "pieces")
  var text = "batch {summary.id.name} finished: {jobs} done, {summary.give_ups.size} gave up"
  text.add(", {pieces} committed\n")
  for give_up in summary.give_ups {
    text.add("  job {give_up.job} gave up at line {give_up.line}\n")
  }

  text
}

// A value is written as it would be in a job, so that each record takes one line.
pub fn describe_record(name: Str, value: Value) -> Text {
  match value {
    :number(number) => "{name} = {number.decimal()}\n"
    :text(text) => "{name} = \"{escape(text)}\"\n"
  }
}

fn escape(text: Str) -> Text {
  text.replace(`\`, `\\`).replace(`"`, `\"`).replace(`{`, `\{`).replace("\n", `\n`)
}
