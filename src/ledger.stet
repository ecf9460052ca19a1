// All that a store knows: its records, how far each job of the current batch has got, and which
// batches have finished. A running batch and a replayed log both change it through these methods.
import bytes { Bytes }
import ./chopping { ChoppedJob }
import ./last_uses { LastUses, are_last_uses_of, forget }
import ./values { Value }

// `digest` is a hash of the batch's file, to tell a repeated command from a reused name.
pub data BatchId { name: Text, digest: [u8; 32] }

// What a piece has set. Nobody else sees it until the piece commits, and by then it only has the
// variables that later pieces read.
pub data Changes { records: Map<Text, Value> = Map(), variables: Map<Text, Value> = Map() }

pub type Ending = committed(Changes) | gave_up(line: Int)

pub data PieceEnd { job: Size, piece: Size, ending: Ending }

pub data Progress {
  job: ChoppedJob,
  pieces_done: Size = 0,
  gave_up_at: Int? = none,
  variables: Map<Text, Value> = Map(),
  last_uses: LastUses = LastUses {},
}

pub Progress is Bytes { last_uses as "scratch" }  // Stores have the field under its first name.

// The variables whose earlier values are no use once this piece has committed.
pub fn Progress.forgotten_by(self, piece: Size) -> List<Text> {
  @last_uses.in_steps(piece, @job.pieces[piece].size)
}

pub fn Progress.is_over(self) -> Bool {
  @gave_up_at is not none or @pieces_done >= @job.pieces.size
}

pub data OpenBatch { id: BatchId, jobs: List<Progress> }

pub data GiveUp { job: Text, line: Int }

pub data Summary {
  id: BatchId,
  jobs_done: Int,
  jobs_left: Int,
  pieces_done: Int,
  give_ups: List<GiveUp>,
}

pub fn OpenBatch.summary(self) -> Summary {
  Summary {
    id: @id,
    jobs_done: @jobs.count(each => each.pieces_done == each.job.pieces.size),
    jobs_left: @jobs.count(each => not each.is_over()),
    pieces_done: @jobs.sum(each => each.pieces_done),
    give_ups: @jobs.filter_map(each => GiveUp { job: each.job.name, line: try each.gave_up_at }),
  }
}

pub type Ledger {
  pub readonly records: Map<Text, Value> = Map(),
  pub readonly open: OpenBatch? = none,
  pub readonly finished: Map<Text, Summary> = Map(),
}
  // A job that gave up has committed nothing.
  claim if @open is some(batch) {
    every each in batch.jobs { each.gave_up_at is none or each.pieces_done == 0 }
  }

  // A finished batch is never forgotten, so it can't begin again.
  claim every method {
    every name, _ in old @finished { @finished.has(name) }
  }

pub Ledger is Bytes

// A change that doesn't follow from the ledger's state, and so was refused.
pub data OutOfTurn {}

pub fn Ledger.new() -> Ledger { Ledger {} }

pub fn Ledger.open_jobs(self) -> [Progress] {
  if @open is some(batch) { batch.jobs } else { [] }
}

pub fn Ledger.begin(edit self, id: BatchId, take jobs: List<ChoppedJob>) {
  claim succeeds == (old @open is none and not (old @finished).has(id.name))
  claim if fails { identical(self, old self) }
  claim identical(@records, old @records)
  claim if succeeds {
    @open is some(batch)
      and batch.id == id
      and batch.jobs.size == (old jobs).size
      and every number, each in batch.jobs {
        each.job == (old jobs)[number]
          and each.pieces_done == 0
          and each.gave_up_at is none
          and are_last_uses_of(each.last_uses, each.job)
      }
  }

  if @open is not none or @finished.has(id.name) { fail OutOfTurn {} }
  var progress = List<Progress>()
  for job in take jobs { progress.push(Progress { last_uses: LastUses(job), job }) }
  @open = OpenBatch { id, jobs: progress }
}

// A piece may end when all of its job's earlier ones have committed and it hasn't ended before.
// Only a first piece may give up.
pub spec fn Ledger.is_due(self, end: PieceEnd) -> Bool {
  @open is some(batch)
    and batch.jobs.get(end.job) is some(each)
    and each.gave_up_at is none
    and end.piece == each.pieces_done
    and end.piece < each.job.pieces.size
    and (end.ending is :committed(_) or end.piece == 0)
}

pub fn Ledger.end_piece(edit self, end: PieceEnd) {
  claim succeeds == (old self).is_due(end)
  claim if fails { identical(self, old self) }

  // No piece takes effect twice, whatever it's said to have done the second time.
  claim if succeeds {
    every ending: Ending { not @is_due(PieceEnd { ..end, ending }) }
  }

  // A piece that commits sets just the records that it wrote, and one that gives up sets none.
  claim if succeeds and end.ending is :committed(changes) {
    is_overlay(@records, changes.records, old @records)
  }

  claim if end.ending is :gave_up(_) { identical(@records, old @records) }

  // Its job moves on by that one piece, and the other jobs stay where they were.
  claim if succeeds {
    old @open is some(was)
      and @open is some(now)
      and now.id == was.id
      and now.jobs.size == was.jobs.size
      and has_advanced(was.jobs[end.job], now.jobs[end.job], end.ending)
      and every other in 0..was.jobs.size {
        other == end.job or identical(now.jobs[other], was.jobs[other])
      }
  }

  edit batch = @open else fail OutOfTurn {}
  edit progress = batch.jobs.get(end.job) else fail OutOfTurn {}
  if progress.is_over() or end.piece != progress.pieces_done { fail OutOfTurn {} }
  match end.ending {
    :gave_up(line) => {
      if end.piece != 0 { fail OutOfTurn {} }
      progress.gave_up_at = line
    }
    :committed(changes) => {
      overlay(edit @records, changes.records)
      forget(edit progress.variables, progress.forgotten_by(end.piece))
      overlay(edit progress.variables, changes.variables)
      progress.pieces_done += 1
    }
  }
}

pub spec fn has_advanced(was: Progress, now: Progress, ending: Ending) -> Bool {
  identical(now.job, was.job) and identical(now.last_uses, was.last_uses) and match ending {
    :gave_up(line) =>
      now.gave_up_at == line and now.pieces_done == 0 and identical(now.variables, was.variables)
    :committed(changes) => now.gave_up_at is none
      and now.pieces_done == was.pieces_done + 1
      and every name: Text {
        is_forgotten =
          was.last_uses.has(was.pieces_done, was.job.pieces[was.pieces_done].size, name)
        now.variables.get(name)
          == (changes.variables.get(name)
            else if is_forgotten { none } else { was.variables.get(name) })
      }
  }
}

pub spec fn is_overlay(
  all: Map<Text, Value>,
  top: Map<Text, Value>,
  base: Map<Text, Value>,
) -> Bool {
  every name: Text { all.get(name) == (top.get(name) else base.get(name)) }
}

fn overlay(edit values: Map<Text, Value>, changes: Map<Text, Value>) {
  claim is_overlay(values, changes, old values)

  for name, value in changes { values[name] = value }
}

// No piece is left out: a batch only finishes when each job has given up or done all of its pieces.
pub fn Ledger.finish(edit self) {
  claim succeeds
    == (old @open is some(batch) and every each in batch.jobs {
      each.gave_up_at is not none or each.pieces_done >= each.job.pieces.size
    })

  claim if fails { identical(self, old self) }
  claim if succeeds {
    @open is none and old @open is some(batch) and @finished.get(batch.id.name)?.id == batch.id
  }

  claim identical(@records, old @records)

  batch = @open else fail OutOfTurn {}
  if not batch.jobs.all(each => each.is_over()) { fail OutOfTurn {} }
  @finished[batch.id.name] = batch.summary()
  @open = none
}
