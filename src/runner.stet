// Takes a batch into a store, and drives it to its end.
import cli
import ./admission { admit }
import ./chopping { chop_all }
import ./jobs { Job }
import ./ledger { BatchId }
import ./reports { describe_turn }
import ./scheduler { Scheduler }
import ./store { Store }

pub type Refusal = name_reused(Text) | other_batch_open(Text)

pub fn Refusal.message(self) -> Text {
  match self {
    :name_reused(name) => "the store has a batch {name} from a different file, so rename this one"
    :other_batch_open(name) => "batch {name} is unfinished, so resume it first"
  }
}

pub type Standing = open | finished

// Begins the batch, unless the store already has it. So the same command can always be repeated by
// someone who doesn't know how far it got.
pub fn submit(edit store: Store, id: BatchId, jobs: [Job]) -> Standing {
  if store.ledger.finished.get(id.name) is some(summary) {
    if summary.id != id { fail Refusal.name_reused(id.name) }
    return :finished
  }

  if store.ledger.open is some(batch) {
    // Its cuts were only judged among its own jobs, so no others may run until it has finished.
    if batch.id.name != id.name { fail Refusal.other_batch_open(batch.id.name) }
    if batch.id != id { fail Refusal.name_reused(id.name) }
    return :open
  }

  admit(jobs, store.ledger.records)
  store.begin(id, chop_all(jobs))
  :open
}

pub type PieceCount = Int where 1 <= it, "has to be at least 1"

pub data RunOptions {
  sync_every: PieceCount = 1000,   // sync the disk after every N pieces
  stop_after: PieceCount? = none,  // stop after N pieces, to resume later
  trace: Bool,                     // print each step, wait and commit
}

pub RunOptions is cli.Cli

// Runs the open batch from where it had got to. If it stops early, the pieces that were under way
// are dropped, as they would be by a kill. The trace is held back until what it tells of is saved.
pub fn drive<E>(edit store: Store, options: RunOptions, print: fn(Str) fails E) {
  proved require store.unsaved_count() == 0

  // Fewer than `sync_every` pieces are unsaved as any turn begins, and none is at the end.
  claim before Store.take_turn(running, _) { running.unsaved_count() < options.sync_every }
  claim if succeeds { store.unsaved_count() == 0 }

  var scheduler = Scheduler(store.ledger), ended = 0, trace = ""
  while not scheduler.is_done() and ended != options.stop_after {
    turn = store.take_turn(edit scheduler)
    if turn.event is :ran(_, some(_)) { ended += 1 }
    if options.trace {
      trace.add(describe_turn(turn, store.ledger.open_jobs()[turn.job].job.name))
    }

    if store.unsaved_count() >= options.sync_every {
      store.save()
      if options.trace { print(replace(edit trace, "")) }
    }
  }

  if scheduler.is_done() { store.finish() } else { store.save() }
  if options.trace { print(trace) }
}
