// Helpers for the tests that run batches on a ledger alone, with no store.
import ./batch_syntax { parse_batch }
import ./chopping { ChoppedJob, chop_all }
import ./ledger { BatchId, Ledger }
import ./scheduler { Scheduler, Turn }
import ./stories { Story }

pub fn begin_jobs(edit ledger: Ledger, name: Str, take jobs: List<ChoppedJob>) {
  ledger.begin(BatchId { name, digest: [0; 32] }, jobs)
}

fn begin(edit ledger: Ledger, source: Str) {
  batch = parse_batch(source)
  begin_jobs(edit ledger, batch.name, chop_all(batch.jobs))
}

// Gives the open batch's jobs their turns, in the scheduler's own order, until all are over.
pub fn take_all_turns(edit ledger: Ledger) -> List<Turn> {
  var scheduler = Scheduler(ledger), turns = List<Turn>()
  while not scheduler.is_done() { turns.push(scheduler.take_turn(edit ledger)) }
  turns
}

pub fn run(edit ledger: Ledger, source: Str) -> List<Turn> {
  begin(edit ledger, source)
  turns = take_all_turns(edit ledger)
  ledger.finish()
  turns
}

// A new ledger that has run this batch.
pub fn ledger_after(source: Str) -> Ledger {
  var ledger = Ledger()
  _ = run(edit ledger, source)
  ledger
}

// A ledger that has the story's records, and has just begun its batch.
pub fn begin_story(story: Story) -> Ledger {
  var ledger = ledger_after(story.opening_source())
  begin(edit ledger, story.source())
  ledger
}
