import ./batch_syntax { parse_batch }
import ./chopping { chop_all }
import ./passages { Passage }

fn id(name: Str) -> BatchId { BatchId { name, digest: [0; 32] } }

// The batch has a job of two pieces, and one of a single piece.
fn begun() -> Ledger {
  batch = parse_batch("batch b\njob j\nset a = 1\nset b = 2\njob k\ngive up if 1 == 1")
  var ledger = Ledger()
  ledger.begin(id("b"), chop_all(batch.jobs))
  ledger
}

fn commit(job: Size, piece: Size, text: Str) -> PieceEnd {
  var changes = Changes {}
  changes.records["a"] = :text(Passage(text))
  PieceEnd { job, piece, ending: :committed(changes) }
}

test "pieces take effect in order, and once each" {
  var ledger = begun()
  expect ledger.end_piece(commit(0, 1, "early")) fails OutOfTurn {}
  ledger.end_piece(commit(0, 0, "first"))
  expect ledger.end_piece(commit(0, 0, "again")) fails OutOfTurn {}
  expect ledger.records["a"] == :text(Passage("first"))

  ledger.end_piece(commit(0, 1, "second"))
  expect ledger.end_piece(commit(0, 2, "extra")) fails OutOfTurn {}
  expect ledger.end_piece(commit(2, 0, "stranger")) fails OutOfTurn {}
  expect ledger.records["a"] == :text(Passage("second"))
}

test "a job can't give up once it has committed, or commit once it has given up" {
  var ledger = begun()
  ledger.end_piece(commit(0, 0, "first"))
  expect ledger.end_piece(PieceEnd { job: 0, piece: 1, ending: :gave_up(4) }) fails OutOfTurn {}
  ledger.end_piece(PieceEnd { job: 1, piece: 0, ending: :gave_up(6) })
  expect ledger.end_piece(commit(1, 0, "late")) fails OutOfTurn {}
}

test "a batch finishes after all of its jobs, and only then may another begin" {
  var ledger = begun()
  ledger.end_piece(PieceEnd { job: 1, piece: 0, ending: :gave_up(6) })
  ledger.end_piece(commit(0, 0, "first"))
  expect ledger.finish() fails OutOfTurn {}
  expect ledger.begin(id("c"), []) fails OutOfTurn {}

  ledger.end_piece(commit(0, 1, "second"))
  ledger.finish()
  give_ups: List<GiveUp> = [GiveUp { job: "k", line: 6 }]
  expect ledger.finished["b"]
    == Summary { id: id("b"), jobs_done: 1, jobs_left: 0, pieces_done: 2, give_ups }
  expect ledger.begin(id("b"), []) fails OutOfTurn {}
  ledger.begin(id("c"), [])
}
