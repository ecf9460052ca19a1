// Keeps a ledger in a folder, as a write-ahead log of its changes. A piece's writes and the fact
// that it has ended are in one entry, so a crash keeps both or neither.
import bytes
import error
import io
import server/wal { BlockingLog }
import ./checkpoints { Checkpoints }
import ./chopping { ChoppedJob }
import ./entries { Entry, apply }
import ./ledger { BatchId, Ledger }
import ./receipts { Loss, Receipts, receipts_file }
import ./scheduler { Scheduler, Turn }
import ./typing { Typing }
import ./unsaved { Unsaved }

const log_name = "log"
const read_attempts = 10

// The ledger runs ahead of the log by the pieces in `unsaved`. That's safe because they're saved in
// the order that they ended: a crash never keeps a piece and loses one whose writes it read.
// After any failure the two may differ in other ways, so drop the Store.
pub unique type Store {
  folder: Path,
  log: BlockingLog,
  pub readonly ledger: Ledger,
  unsaved: Unsaved = Unsaved(),
  checkpoints: Checkpoints,
}

// Creates the store if it's missing, and keeps other writers out.
pub fn Store.open(folder: Path) -> Store {
  // A store that has lost its whole log mustn't be given a new one.
  earlier_receipts = read_receipts(folder)
  var replay = Replay {}
  log = wal.open_blocking(folder, log_name, record => replay.add(record)) catch e {
    replay.check_for_loss(e, earlier_receipts)
    fail e
  }

  Replay { ledger, checkpoints, .. } = take replay

  // Another run may have added receipts before the log was ours, or been killed before it could.
  receipts = read_receipts(folder)
  receipts.check(ledger)
  store = Store { folder, log, ledger, checkpoints }
  if receipts != Receipts.of(store.ledger) { store.save_receipts() }
  store
}

fn read_receipts(folder: Path) -> Receipts {
  receipts = Receipts.read(folder)
  if not has_log(folder) { receipts.check(Ledger()) }
  receipts
}

// The log takes turns between two files, so either may have all of the records.
fn log_files(folder: Path) -> [Path; 2] { ["{folder}/{log_name}.0", "{folder}/{log_name}.1"] }

fn has_log(folder: Path) -> Bool { log_files(folder).any(file => io.exists(file)) }

// Whether there's a store there, even a damaged one.
pub fn has_store(folder: Path) -> Bool { has_log(folder) or io.exists(receipts_file(folder)) }

// What has been read of a log so far.
type Replay {
  ledger: Ledger = Ledger(),
  checkpoints: Checkpoints = Checkpoints(),
  is_understood: Bool = true,
}

fn Replay.add(edit self, record: [u8]) -> Bool {
  @is_understood = false
  entry = bytes.try_decode<Entry>(record) else return false
  @checkpoints.note(entry, record.size)
  apply(edit @ledger, entry) catch _ { return false }
  @is_understood = true
  true
}

// A log that's too damaged to read has lost its batches. But one with a sound entry that wasn't
// understood may only need a later version.
fn Replay.check_for_loss(self, failure: error.Error, receipts: Receipts) {
  if failure.cause is :damaged and @is_understood and not receipts.finished.is_empty() {
    fail Loss.log(failure.operator_message())
  }
}

pub fn Store.begin(edit self, id: BatchId, take jobs: List<ChoppedJob>) {
  @record(:begun(id, jobs))
}

pub fn Store.take_turn(edit self, edit scheduler: Scheduler) -> Turn {
  claim every typing: Typing {
    if (old scheduler).is_typed(old @ledger, typing) {
      Scheduler.take_turn never failed and scheduler.is_typed(@ledger, typing)
    }
  }

  // The ledger only changes by a piece that then waits to be saved.
  claim if result.event is :ran(_, some(_)) {
    @unsaved_count() == (old self).unsaved_count() + 1
  } else {
    @unsaved_count() == (old self).unsaved_count() and identical(@ledger, old @ledger)
  }

  turn = scheduler.take_turn(edit @ledger) catch _ { panic("an admitted step never gets stuck") }
  if turn.event is :ran(_, some(end)) {
    @unsaved.add(end, @ledger.open_jobs()[end.job].spent_by(end.piece))
  }

  turn
}

pub fn Store.unsaved_count(self) -> Size { @unsaved.ends.size }

// Makes every piece that has ended durable, with one sync.
pub fn Store.save(edit self) {
  // No piece stops waiting unless the log has taken an entry.
  claim if @unsaved_count() != (old self).unsaved_count() { BlockingLog.append returned _ }

  @append_unsaved()
  @checkpoints.after_save(edit @log, @ledger)
}

fn Store.append_unsaved(edit self) {
  if @unsaved.ends.is_empty() { return }
  @log.append(bytes.encode(Entry.pieces_ended(@unsaved.ends)))
  @unsaved = Unsaved()
}

pub fn Store.finish(edit self) {
  @append_unsaved()
  @save_receipts()  // A reader may report the batch as soon as the log says that it's finished.
  @record(:finished)
  @save_receipts()
  @checkpoints.after_batch(edit @log, @ledger)
}

fn Store.save_receipts(self) {
  // On a full disk, the log may have replayed entries that it couldn't make durable.
  if not @log.is_ok() { fail io.error(@folder, :full) }
  Receipts.of(@ledger).save(@folder)
}

// The entry is applied first, so that the log never gets one that a replay would refuse.
fn Store.record(edit self, take entry: Entry) {
  record = bytes.encode(entry)
  @checkpoints.note(entry, record.size)
  apply(edit @ledger, entry) catch _ { panic("the caller has checked the ledger's state") }
  @log.append(record)
}

// Reads a store without changing it, even while a batch is running. A checkpoint spoils a read, but
// the next one then starts when the log is at its shortest.
pub fn read_ledger(folder: Path) -> Ledger {
  for _ in 1..read_attempts {
    return read_once(folder) catch error.Error { cause: :busy, .. } { continue }
  }

  read_once(folder)
}

fn read_once(folder: Path) -> Ledger {
  receipts = read_receipts(folder)  // They come first, since a run may finish a batch meanwhile.
  var replay = Replay {}
  wal.read(folder, log_name, record => replay.add(record)) catch e {
    replay.check_for_loss(e, receipts)
    fail e
  }

  ledger = take replay.ledger
  receipts.check(ledger)

  // A writer may have been killed before its sync. What we show has to survive a power cut.
  for file in log_files(folder) { io.sync(file) }

  ledger
}
