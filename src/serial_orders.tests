// Finds the one-at-a-time order that a run should equal, for batches that have too many to try.
// It only proposes one for the model to run, so it may use the program's code.
import ./chopping { ChoppedJob }
import ./jobs { footprint }

// `ended` has the job of each piece, in the order that the pieces ended. A job has to come before
// another if one of its pieces ended before a conflicting piece of that one.
pub fn serial_order(jobs: [ChoppedJob], ended: [Int]) -> List<Int> {
  uses = List.filled_by(
    ended.size,
    at => footprint(jobs[ended[at]].pieces[ended[..at].count(job => job == ended[at])]),
  )
  var earlier_jobs = List.filled(jobs.size, Set<Int>())
  for later in 0..ended.size {
    for earlier in 0..later {
      has_conflict = uses[later].any(
        (record, mode) => uses[earlier].get(record) is some(other) and not mode.commutes_with(other)
      )
      if has_conflict and ended[earlier] != ended[later] {
        earlier_jobs[ended[later]].add(ended[earlier])
      }
    }
  }

  var order = List<Int>()
  while order.size < jobs.size {
    next = List
      .filled_by(jobs.size, job => job)
      .find_where(job => not order.has(job) and earlier_jobs[job].all(other => order.has(other)))
    order.push(next else panic("some jobs each have to come before the other"))
  }

  order
}
