// The conflict graph of SPEC.md, as the claims about cycles and cuts describe it. None of this
// runs.
import ./jobs { Job, Step }

// A step, by the position of its job in the batch and its own position in that job.
pub spec data Place { job: Int, step: Int }

pub spec fn is_place(jobs: [Job], place: Place) -> Bool {
  0 <= place.job < jobs.size and 0 <= place.step < jobs[place.job].steps.size
}

pub spec fn clash_on(a: Step, b: Step, record: Text) -> Bool {
  match (a.use_of(record), b.use_of(record)) {
    (none, _) | (_, none) => false
    (some(:read), some(:read)) => false
    (some(:contribute(first)), some(:contribute(second))) => first != second
    else => true
  }
}

// Two steps of different jobs use one record, and don't both read, add to, raise or lower it.
pub spec fn in_conflict(jobs: [Job], a: Place, b: Place) -> Bool {
  is_place(jobs, a) and is_place(jobs, b) and a.job != b.job and any record: Text {
    clash_on(jobs[a.job].steps[a.step], jobs[b.job].steps[b.step], record)
  }
}

// A path of any length, where a plain list in a claim would have to fit in memory.
pub spec data Route { places: List<Place> }

// A path that leaves a job and comes back to it, by conflicts and by the links of other jobs. If
// its ends were in different pieces, the link between those would close a cycle of both kinds.
pub spec fn is_detour(jobs: [Job], path: [Place]) -> Bool {
  path.size > 1
    and path[0].job == path[path.size - 1].job
    and (every place in path { is_place(jobs, place) })
    and every at in 1..path.size {
      in_conflict(jobs, path[at - 1], path[at])
        or (path[at - 1].job == path[at].job and path[at].job != path[0].job)
    }
}

pub spec fn time_of(times: [List<Int>], place: Place) -> Int {
  if times.get(place.job) is some(job) { job.get(place.step) else 0 } else { 0 }
}

// Two steps in conflict, in the order that they took effect. A one-at-a-time run that does the same
// has to have their jobs in that order too.
pub spec data Precedence { earlier: Place, later: Place }

// Each of several jobs has to go before the next, and the last before the first.
pub spec fn is_ring(jobs: [Job], times: [List<Int>], ring: [Precedence]) -> Bool {
  ring.size > 0 and every at, link in ring {
    in_conflict(jobs, link.earlier, link.later)
      and time_of(times, link.earlier) < time_of(times, link.later)
      and link.later.job == ring[if at + 1 < ring.size { at + 1 } else { 0 }].earlier.job
      and every other in 0..at { ring[other].earlier.job != link.earlier.job }
  }
}
