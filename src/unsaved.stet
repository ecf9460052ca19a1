// Pieces that have ended, and will be saved together in one entry of the log.
//
// An entry is replayed whole or not at all, so it only needs the last value of each record and
// variable. Otherwise a report that grows by a line in each piece would be saved once per line.
// Nor does it need a value that one of its own pieces was the last to read.
import ./ledger { Changes, PieceEnd }

// The maps say which of `ends` has the latest value of each record, and of each job's variables.
pub type Unsaved {
  pub readonly ends: List<PieceEnd> = [],
  record_setters: Map<Text, Size> = Map(),
  variable_setters: Map<(Size, Text), Size> = Map(),
}

pub fn Unsaved.new() -> Unsaved { Unsaved {} }

// `forgotten` has the variables that the ledger forgets if the piece commits.
pub fn Unsaved.add(edit self, end: PieceEnd, forgotten: [Text]) {
  if end.ending is :committed(changes) {
    for record, _ in changes.records {
      if @record_setters.get(record) is some(setter) {
        _ = changes_of(edit @ends[setter]).records.swap_remove(record)
      }

      @record_setters[record] = @ends.size
    }

    for variable in forgotten { @forget(end.job, variable) }
    for variable, _ in changes.variables {
      @forget(end.job, variable)
      @variable_setters[(end.job, copy variable)] = @ends.size
    }
  }

  @ends.push(end)
}

fn Unsaved.forget(edit self, job: Size, variable: Text) {
  setter = @variable_setters.get((job, copy variable)) else return
  _ = changes_of(edit @ends[setter]).variables.swap_remove(variable)
}

fn changes_of(edit end: PieceEnd) -> edit Changes {
  :committed(changes) = edit end.ending else panic("a piece that set something has committed")
  changes
}
