// Decides when a store's log is replaced by a checkpoint, which is one snapshot of the ledger.
//
// That depends on the size of the batch's steps, which a checkpoint has to hold for as long as the
// batch is open. The log's library also waits until the log has grown by the size of the last one.
import bytes
import server/wal { BlockingLog }
import ./entries { Entry }
import ./ledger { Ledger }

pub type Checkpoints {
  pub least_growth: Size = 4 * 1024 * 1024,  // How far the log grows before any checkpoint.
  batch_entry: BatchEntry = BatchEntry {},
}

// The size of the latest entry that had a batch's steps, and whether that's the log's checkpoint.
type BatchEntry { bytes: Size = 0, is_checkpoint: Bool = false }

pub fn Checkpoints.new() -> Checkpoints { Checkpoints {} }

// Call this for each entry that may have a batch's steps, whether it's being written or replayed.
pub fn Checkpoints.note(edit self, entry: Entry, size: Size) {
  match entry {
    :begun(_, _) => @batch_entry = BatchEntry { bytes: size }
    :snapshot(ledger) if ledger.open is not none => {
      @batch_entry = BatchEntry { bytes: size, is_checkpoint: true }
    }
    else => {}
  }
}

// Each entry may have the whole of a long report, so the log can't wait for the batch to end. But
// this checkpoint has all of the steps, so it's only worth making for a log that's grown by more.
pub fn Checkpoints.after_save(edit self, edit log: BlockingLog, ledger: Ledger) {
  @make_if_grown_by(2 * max(@batch_entry.bytes, @least_growth), edit log, ledger)
}

// If the last checkpoint was mostly the finished batch, every command would go on reading it for
// many nights before the next was due. So the log is padded by as much, which makes that due now.
pub fn Checkpoints.after_batch(edit self, edit log: BlockingLog, ledger: Ledger) {
  stale_bytes = if @batch_entry.is_checkpoint { @batch_entry.bytes } else { 0 }
  if stale_bytes > @least_growth and stale_bytes > 2 * bytes.encode(Entry.snapshot(ledger)).size {
    padding = bytes.encode(Entry.padding(List.filled(stale_bytes, u8(0))))
    log.append(padding) catch _ { return }  // The batch is safe, as when a checkpoint fails.
  }

  @make_if_grown_by(@least_growth, edit log, ledger)
}

fn Checkpoints.make_if_grown_by(edit self, growth: Int, edit log: BlockingLog, ledger: Ledger) {
  log.set_checkpoint_size(growth)
  log.checkpoint_if_due(put => {
    snapshot = Entry.snapshot(ledger)
    record = bytes.encode(snapshot)
    @note(snapshot, record.size)
    put(record)
  })
}
