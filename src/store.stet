// Keeps a ledger in a folder, as a write-ahead log of its changes. A piece's writes and the fact
// that it has ended are in one entry, so a crash keeps both or neither.
import bytes
import io
import server/wal { BlockingLog }
import ./checkpoints { Checkpoints }
import ./chopping { ChoppedJob }
import ./entries { Entry, apply }
import ./ledger { BatchId, Ledger }
import ./receipts { Receipts }
import ./replay { Replay, open_log }
import ./scheduler { Scheduler, Turn }
import ./typing { Typing }
import ./unsaved { Unsaved }

// The ledger runs ahead of the log by the pieces in `unsaved`. That's safe because they're saved in
// the order that they ended: a crash never keeps a piece and loses one whose writes it read.
// After any failure the two may differ in other ways, so drop the Store.
pub unique type Store {
  folder: Path,
  log: BlockingLog,
  pub readonly ledger: Ledger,
  unsaved: Unsaved = Unsaved(),
  checkpoints: Checkpoints,
}

// Creates the store if it's missing, and keeps other writers out.
pub fn Store.open(folder: Path) -> Store {
  (log, replay) = open_log(folder)
  Replay { ledger, checkpoints } = take replay
  store = Store { folder, log, ledger, checkpoints }
  store.update_receipts()
  store
}

pub fn Store.begin(edit self, id: BatchId, take jobs: List<ChoppedJob>) {
  @record(:begun(id, jobs))
}

pub fn Store.take_turn(edit self, edit scheduler: Scheduler) -> Turn {
  claim every typing: Typing {
    if (old scheduler).is_typed(old @ledger, typing) {
      Scheduler.take_turn never failed and scheduler.is_typed(@ledger, typing)
    }
  }

  // The ledger only changes by a piece that then waits to be saved.
  claim if result.event is :ran(_, some(_)) {
    @unsaved_count() == (old self).unsaved_count() + 1
  } else {
    @unsaved_count() == (old self).unsaved_count() and identical(@ledger, old @ledger)
  }

  turn = scheduler.take_turn(edit @ledger) catch _ { panic("an admitted step never gets stuck") }
  if turn.event is :ran(_, some(end)) {
    @unsaved.add(end, @ledger.open_jobs()[end.job].forgotten_by(end.piece))
  }

  turn
}

pub fn Store.unsaved_count(self) -> Size { @unsaved.ends.size }

// Makes every piece that has ended durable, with one sync.
pub fn Store.save(edit self) {
  claim if succeeds { @unsaved_count() == 0 }

  // No piece stops waiting unless the log has taken an entry.
  claim if @unsaved_count() != (old self).unsaved_count() { BlockingLog.append returned _ }

  @append_unsaved()
  @checkpoints.after_save(edit @log, @ledger)
}

fn Store.append_unsaved(edit self) {
  if @unsaved.ends.is_empty() { return }
  @log.append(bytes.encode(Entry.pieces_ended(@unsaved.ends)))
  @unsaved = Unsaved()
}

pub fn Store.finish(edit self) {
  claim if succeeds { @unsaved_count() == 0 }

  @append_unsaved()
  @save_receipts()  // A reader may report the batch as soon as the log says that it's finished.
  @record(:finished)
  @save_receipts()
  @checkpoints.after_batch(edit @log, @ledger)
}

// Another run may have added receipts before the log was ours, or been killed before it could. Any
// that show a loss mustn't be written over.
fn Store.update_receipts(self) {
  receipts = Receipts.read(@folder)
  if receipts == Receipts.of(@ledger) { return }
  receipts.check(@ledger)
  @save_receipts()
}

fn Store.save_receipts(self) {
  // On a full disk, the log may have replayed entries that it couldn't make durable.
  if not @log.is_ok() { fail io.error(@folder, :full) }
  Receipts.of(@ledger).save(@folder)
}

// The entry is applied first, so that the log never gets one that a replay would refuse.
fn Store.record(edit self, take entry: Entry) {
  record = bytes.encode(entry)
  @checkpoints.note(entry, record.size)
  apply(edit @ledger, entry) catch _ { panic("the caller has checked the ledger's state") }
  @log.append(record)
}
