// Builds the Typing that `admit` claims to exist, from the maps that it keeps.
part of admission

spec fn record_kinds(records: Map<Text, Value>) -> Kinds {
  opaque

  claim every name: Name {
    result.of.get(name) == if name is :record(record) { records.get(record)?.kind() } else { none }
  }

  var kinds = SpecMap<Name, Kind>()
  for record, value in records {
    invariant every name: Name {
      kinds.get(name)
        == if name is :record(done) and not _rest.has(done) {
          records.get(done)?.kind()
        } else {
          none
        }
    }

    kinds = kinds.with_entry(:record(record), value.kind())
  }

  Kinds { of: kinds }
}

spec fn typing_of(stored: Map<Text, Value>, new_kinds: Map<Text, Kind>) -> Typing {
  opaque

  claim identical(result.stored, record_kinds(stored))
  claim every record: Text {
    result.settled.get(record) == (stored.get(record)?.kind() else new_kinds.get(record))
  }

  var settled = SpecMap.of(new_kinds)
  for record, value in stored { settled = settled.with_entry(record, value.kind()) }
  Typing { stored: record_kinds(stored), settled }
}

spec fn Scope.matches(self, kinds: Kinds) -> Bool {
  every name: Name {
    kinds.of.get(name)
      == (@own.get(name)
        else if name is :record(record) { @stored.get(record)?.kind() } else { none })
  }
}

// A record's kind never changes once it's settled.
spec fn extends(was: Typing, now: Typing) -> Bool {
  identical(was.stored, now.stored)
    and every record, kind in was.settled { now.settled.get(record) == kind }
}

proof fn stays_admitted(was: Typing, now: Typing, steps: [Step], count: Int) {
  require extends(was, now), was.admits(steps, count)
  claim now.admits(steps, count)
}
