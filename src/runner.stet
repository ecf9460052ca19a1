// Takes a batch into a store, and drives it to its end.
import cli
import ./admission { admit }
import ./chopping { chop_all, keeps_detours }
import ./jobs { Job }
import ./ledger { BatchId }
import ./reports { describe_turn }
import ./scheduler { Scheduler, can_go_on }
import ./store { Store }
import ./typing { Typing }

pub type Refusal = name_reused(Text) | other_batch_open(Text)

pub fn Refusal.message(self) -> Text {
  match self {
    :name_reused(name) => "the store has a batch {name} from a different file, so rename this one"
    :other_batch_open(name) => "batch {name} is unfinished, so resume it first"
  }
}

pub type Standing = open | finished

// Begins the batch, unless the store already has it. So the same command can always be repeated by
// someone who doesn't know how far it got.
pub fn submit(edit store: Store, id: BatchId, jobs: [Job]) -> Standing {
  spec is_new = old store.ledger.open is none and not (old store.ledger.finished).has(id.name)

  // A batch that the store has already is only recognized by its whole id, and isn't begun again.
  claim if succeeds and result is :finished { store.ledger.finished.get(id.name)?.id == id }
  claim if succeeds and result is :open { store.ledger.open?.id == id }
  claim if not is_new { identical(store.ledger, old store.ledger) }

  // A new batch is begun with the jobs' own steps, cut safely, and none of them can get stuck.
  claim if succeeds and is_new {
    begun = store.ledger.open_jobs().map(progress => progress.job)
    keeps_detours(jobs, begun) and every number, job in jobs { begun[number].steps() == job.steps }
  }

  claim if succeeds and is_new {
    any typing: Typing { can_go_on(store.ledger, typing) }
  }

  if store.ledger.finished.get(id.name) is some(summary) {
    if summary.id != id { fail Refusal.name_reused(id.name) }
    return :finished
  }

  if store.ledger.open is some(batch) {
    // Its cuts were only judged among its own jobs, so no others may run until it has finished.
    if batch.id.name != id.name { fail Refusal.other_batch_open(batch.id.name) }
    if batch.id != id { fail Refusal.name_reused(id.name) }
    return :open
  }

  admit(jobs, store.ledger.records)
  store.begin(id, chop_all(jobs))
  :open
}

pub type PieceCount = Int where 1 <= it, "has to be at least 1"

pub data RunOptions {
  sync_every: PieceCount = 1000,   // sync the disk after every N pieces
  stop_after: PieceCount? = none,  // stop after N pieces, to resume later
  trace: Bool,                     // print each step, wait and commit
}

pub RunOptions is cli.Cli

// Runs the open batch from where it had got to. If it stops early, the pieces that were under way
// are dropped, as they would be by a kill. The trace is held back until its commits are saved.
pub fn drive<E>(edit store: Store, options: RunOptions, print: fn(Str) fails E) {
  proved require store.unsaved_count() == 0

  // Fewer than `sync_every` pieces are unsaved as any turn begins, and none is at the end.
  claim before Store.take_turn(running, _) { running.unsaved_count() < options.sync_every }
  claim if succeeds { store.unsaved_count() == 0 }

  // No step of a batch that was admitted gets stuck.
  claim every typing: Typing {
    if can_go_on(old store.ledger, typing) { Scheduler.take_turn never failed }
  }

  var scheduler = Scheduler(store.ledger), ended = 0, trace = ""
  while not scheduler.is_done() and ended != options.stop_after {
    invariant store.unsaved_count() < options.sync_every
    invariant every typing: Typing {
      if can_go_on(old store.ledger, typing) {
        scheduler.is_typed(store.ledger, typing) and Scheduler.take_turn never failed
      }
    }

    turn = store.take_turn(edit scheduler)
    if turn.event is :ran(_, some(_)) { ended += 1 }
    if options.trace {
      trace.add(describe_turn(turn, store.ledger.open_jobs()[turn.job].job.name))
    }

    if store.unsaved_count() >= options.sync_every {
      store.save()
      if options.trace { print(replace(edit trace, "")) }
    }
  }

  if scheduler.is_done() { store.finish() } else { store.save() }
  if options.trace { print(trace) }
}
