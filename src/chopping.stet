// Decides where each job may be cut, and cuts it there.
part proofs/pieces, proofs/rings

import bytes { Bytes }
import ./conflict_graph {
  Place, Precedence, Route, in_conflict, is_detour, is_place, is_ring, time_of,
}
import ./conflicts { Conflicts }
import ./cycles { cycle_groups }
import ./jobs { Job, Step }

// Whether a job may be cut after some step. The numbers are positions among the job's steps.
pub type Verdict = cut | may_give_up(step: Size) | on_a_cycle(first: Size, last: Size)

pub type ChoppedJob { pub readonly name: Text, pub readonly pieces: List<List<Step>> }
  claim @pieces.size > 0 and every piece in @pieces { piece.size > 0 }

  // Only the first piece can give up.
  claim every number in 1..@pieces.size {
    every step in @pieces[number] { not step.may_give_up() }
  }

// The format identifies fields by a short hash, which is the same for `name` and `pieces`.
pub ChoppedJob is Bytes { name as "job_name" }

pub spec fn ChoppedJob.steps(self) -> [Step] { @pieces.flat_map(piece => piece) }

// How many steps come before this piece.
pub spec fn ChoppedJob.start_of(self, piece: Int) -> Int {
  step_count(@pieces[..piece.clamp(0, @pieces.size)])
}

// No cut falls between the steps at these two positions.
pub spec fn ChoppedJob.keeps_together(self, a: Int, b: Int) -> Bool {
  every count in 1..@pieces.size {
    (a < step_count(@pieces[..count])) == (b < step_count(@pieces[..count]))
  }
}

pub spec fn keeps_detours(jobs: [Job], chopped: [ChoppedJob]) -> Bool {
  chopped.size == jobs.size and every route: Route {
    path = route.places
    if is_detour(jobs, path) {
      chopped[path[0].job].keeps_together(path[0].step, path[path.size - 1].step)
    }
  }
}

// `times` says when each step of each job takes effect, and a piece's steps all do at once.
pub spec fn runs_pieces_whole(jobs: [Job], chopped: [ChoppedJob], times: [List<Int>]) -> Bool {
  chopped.size == jobs.size and every a: Place, b: Place {
    if is_place(jobs, a)
        and is_place(jobs, b)
        and a.job == b.job
        and chopped[a.job].keeps_together(a.step, b.step) {
      time_of(times, a) == time_of(times, b)
    }
  }
}

pub fn chop_all(jobs: [Job]) -> List<ChoppedJob> {
  // Each job's pieces are its steps, each once and in order.
  claim result.size == jobs.size and every number, job in jobs {
    result[number].name == job.name and result[number].pieces.flat_map(piece => piece) == job.steps
  }

  // No cycle has both a conflict and a link between two pieces of one job.
  claim keeps_detours(jobs, result)

  // So in whatever order the pieces take effect, the jobs can't each have to go before the next in
  // a ring. Such a ring is what would leave them no one-at-a-time order.
  claim every times: List<List<Int>>, ring: List<Precedence> {
    if runs_pieces_whole(jobs, result, times) { not is_ring(jobs, times, ring) }
  }

  groups = cycle_groups(Conflicts(jobs))
  chopped = List.filled_by(jobs.size, number => chop(jobs[number], groups[number]))
  prove every times: List<List<Int>>, ring: List<Precedence> {
    if runs_pieces_whole(jobs, chopped, times) { not is_ring(jobs, times, ring) }
  } by {
    has_no_ring(jobs, chopped, times, ring)
  }

  chopped
}

// `groups` has a number for each step, which is the same for steps that are on a cycle together.
pub fn chop(job: Job, groups: [Int]) -> ChoppedJob {
  require groups.size == job.steps.size

  // The pieces are the job's steps, each once and in order.
  claim result.name == job.name and result.pieces.flat_map(piece => piece) == job.steps

  // No piece ends between two steps that are on a cycle together.
  claim every count in 1..result.pieces.size {
    is_justified(:cut, step_count(result.pieces[..count]) - 1, job.steps, groups)
  }

  // And every cut that was judged safe is made.
  claim result.pieces.size == judge_cuts(job.steps, groups).count(verdict => verdict is :cut) + 1

  var pieces = List<List<Step>>(), start = 0
  for after, verdict in judge_cuts(job.steps, groups) {
    if verdict is :cut {
      pieces.push(copy job.steps[start..after + 1])
      start = after + 1
    }
  }

  pieces.push(copy job.steps[start..])
  ChoppedJob { name: job.name, pieces }
}

spec fn step_count(pieces: [List<Step>]) -> Int { pieces.sum(piece => piece.size) }

// Returns a verdict on the cut after each step but the last. A cycle rejects every cut between its
// two steps, so that a job's steps still run in their order.
pub fn judge_cuts(steps: [Step], groups: [Int]) -> List<Verdict> {
  require steps.size > 0, groups.size == steps.size
  claim result.size == steps.size - 1
  claim every after, verdict in result { is_justified(verdict, after, steps, groups) }

  last_risk = steps.find_last_where(step => step.may_give_up())
  group_ends = last_positions(groups)
  var verdicts = List<Verdict>(), widest = 0  // The step so far whose group goes on the longest.
  for after in 0..steps.size - 1 {
    if group_ends[after] > group_ends[widest] { widest = after }
    verdicts.push(
      if last_risk is some(risk) and risk > after {
        :may_give_up(risk)
      } else if group_ends[widest] > after {
        :on_a_cycle(widest, group_ends[widest])
      } else {
        :cut
      }
    )
  }

  verdicts
}

// A cut is made when nothing stands against it, and a rejection names something that does.
pub spec fn is_justified(verdict: Verdict, after: Int, steps: [Step], groups: [Int]) -> Bool {
  match verdict {
    :cut => every later in 0..min(steps.size, groups.size) {
      if later > after {
        not steps[later].may_give_up()
          and every earlier in 0..after + 1 { groups[earlier] != groups[later] }
      }
    }
    :may_give_up(step) => after < step < steps.size and steps[step].may_give_up()
    :on_a_cycle(first, last) =>
      first <= after < last < groups.size and groups[first] == groups[last]
  }
}

// For each item, where the last one that equals it is.
fn last_positions(groups: [Int]) -> List<Size> {
  claim result.size == groups.size
  claim every at, last in result { at <= last < groups.size and groups[last] == groups[at] }
  claim every at, last in result {
    every later in last + 1..groups.size { groups[later] != groups[at] }
  }

  var lasts = Map<Int, Size>()
  for at, group in groups { lasts[group] = at }
  groups.map(group => lasts[group])
}
