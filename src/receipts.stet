// A list of a store's finished batches, in a file of its own. A log that has lost its end looks
// like one whose last write was interrupted, so only something outside it can tell them apart.
//
// A receipt is only written for what the log has synced. So the log of a sound store has all that
// the receipts did, if it's read after them.
import bytes { Bytes }
import io
import ./ledger { BatchId, Ledger }

// `ended` is a batch that has no pieces left to run, and is about to be finished.
pub data Receipts { finished: List<BatchId>, ended: BatchId? }

Receipts is Bytes { is_saved = true }

pub type Loss = batches(names: List<Text>) | log(damage: Text) | receipts

pub fn Loss.message(self) -> Text {
  problem = match self {
    :batches(names) => "finished work is missing: the store's log has lost {names.join(", ")}"
    :receipts => "the store's receipts are damaged, so it can't tell if finished work is missing"

    // Removing the receipts wouldn't help here.
    :log(damage) => return "{damage}. Until the store is restored, finished work is missing"
  }

  "{problem}. Restore the whole store, or remove its file `receipts` to go on with what's left"
}

pub fn receipts_file(folder: Path) -> Path { "{folder}/receipts" }

// A store that has no such file has promised nothing.
pub fn Receipts.read(folder: Path) -> Receipts {
  saved = io.read(receipts_file(folder)) catch io.Error { reason: :missing, .. } {
    return Receipts { finished: [], ended: none }
  }

  bytes.try_decode<Receipts>(saved) else fail Loss.receipts
}

pub fn Receipts.save(self, folder: Path) {
  io.save_private(receipts_file(folder), bytes.encode(self))
}

pub fn Receipts.of(ledger: Ledger) -> Receipts {
  Receipts { finished: ledger.finished.map((_, summary) => summary.id), ended: ended_batch(ledger) }
}

fn ended_batch(ledger: Ledger) -> BatchId? {
  batch = try ledger.open
  if batch.jobs.all(each => each.is_over()) { batch.id } else { none }
}

// Fails if the ledger is from before any of these batches.
pub fn Receipts.check(self, ledger: Ledger) {
  claim succeeds
    == ((every id in @finished { ledger.finished.get(id.name)?.id == id })
      and if @ended is some(id) {
        ledger.finished.get(id.name)?.id == id
          or (ledger.open?.id == id and every each in ledger.open_jobs() { each.is_over() })
      })

  var lost = @finished.filter(id => not has_finished(ledger, id))
  if @ended is some(id) and not has_finished(ledger, id) and ended_batch(ledger) != id {
    lost.push(id)
  }

  if not lost.is_empty() { fail Loss.batches(lost.map(id => id.name)) }
}

fn has_finished(ledger: Ledger, id: BatchId) -> Bool { ledger.finished.get(id.name)?.id == id }
