// Rebuilds a store's ledger from its log, and refuses a log that has lost finished work.
import bytes
import error
import io
import server/wal { BlockingLog }
import ./checkpoints { Checkpoints }
import ./entries { Entry, apply }
import ./ledger { Ledger }
import ./receipts { Loss, Receipts, receipts_file }

const log_name = "log"
const read_attempts = 10

// What a log's entries add up to.
pub data Replay { ledger: Ledger = Ledger(), checkpoints: Checkpoints = Checkpoints() }

// The log takes turns between two files, so either may have all of the records.
fn log_files(folder: Path) -> [Path; 2] { ["{folder}/{log_name}.0", "{folder}/{log_name}.1"] }

fn has_log(folder: Path) -> Bool { log_files(folder).any(file => io.exists(file)) }

// Whether there's a store there, even a damaged one.
pub fn has_store(folder: Path) -> Bool { has_log(folder) or io.exists(receipts_file(folder)) }

// Creates the log if the store is new, and keeps other writers out.
pub fn open_log(folder: Path) -> (BlockingLog, Replay) {
  checked_replay(folder, add => wal.open_blocking(folder, log_name, add))
}

// Reads a store without changing it, even while a batch is running. A checkpoint spoils a read, but
// the next one then starts when the log is at its shortest.
pub fn read_ledger(folder: Path) -> Ledger {
  for _ in 1..read_attempts {
    return read_once(folder) catch error.Error { cause: :busy, .. } { continue }
  }

  read_once(folder)
}

fn read_once(folder: Path) -> Ledger {
  (_, replay) = checked_replay(folder, add => wal.read(folder, log_name, add))

  // A writer may have been killed before its sync. What we show has to survive a power cut.
  for file in log_files(folder) { io.sync(file) }

  take replay.ledger
}

// `read_log` passes each of the log's records to the function that it's given, until that returns
// false. Its own result is passed on.
fn checked_replay<T>(
  folder: Path,
  read_log: fn(fn([u8]) -> Bool) -> T fails error.Error,
) -> (T, Replay) {
  receipts = Receipts.read(folder)  // They come first, since a run may finish a batch meanwhile.

  // A store that has lost its whole log mustn't be given a new one.
  if not has_log(folder) { receipts.check(Ledger()) }

  var replay = Replay {}, has_refused_entry = false
  log = read_log(record => {
    if not replay.add(record) { has_refused_entry = true }
    not has_refused_entry
  }) catch e {
    // A log that's too damaged to read has lost its batches. But one with a sound entry that we
    // refused may only need a later version.
    is_unreadable = e.cause is :damaged and not has_refused_entry
    if is_unreadable and not receipts.finished.is_empty() { fail Loss.log(e.operator_message()) }
    fail e
  }

  receipts.check(replay.ledger)
  (log, replay)
}

// Returns false if the record isn't an entry, or doesn't follow from those before it.
fn Replay.add(edit self, record: [u8]) -> Bool {
  entry = bytes.try_decode<Entry>(record) else return false
  @checkpoints.note(entry, record.size)
  apply(edit @ledger, entry) catch _ { return false }
  true
}
