// The entries of a store's log, and what each does to the ledger.
import bytes { Bytes }
import ./chopping { ChoppedJob }
import ./ledger { BatchId, Ledger, PieceEnd }

// A batch is saved as it was cut, so that a later version resumes it with the same pieces.
pub type Entry =
  | snapshot(Ledger)
  | begun(id: BatchId, jobs: List<ChoppedJob>)
  | pieces_ended(List<PieceEnd>)
  | finished
  | padding(List<u8>)  // Changes nothing, but makes a checkpoint due.

pub Entry is Bytes { is_saved = true }

pub fn apply(edit ledger: Ledger, take entry: Entry) {
  match take entry {
    :snapshot(saved) => ledger = saved
    :begun(id, jobs) => ledger.begin(id, jobs)
    :pieces_ended(ends) => for end in ends { ledger.end_piece(end) }
    :finished => ledger.finish()
    :padding(_) => {}
  }
}
