// Finds the variables whose values are only used in the piece that sets them. They aren't
// committed, since each may be a copy of a whole report.
import ./chopping { ChoppedJob, piece_is_in_place }
import ./jobs { Step }

// Whether a step from `at` on reads the value that the variable has there.
pub spec fn is_needed(steps: [Step], at: Int, variable: Text) -> Bool {
  decreases steps.size - at

  if at < 0 or at >= steps.size { return false }
  steps[at].loads(:variable(variable))
    or (not steps[at].assigns(variable) and is_needed(steps, at + 1, variable))
}

// Variables, each with the number of a piece after which its value isn't read.
pub type Scratch = Set<(Size, Text)>

pub spec fn is_scratch_of(scratch: Scratch, job: ChoppedJob) -> Bool {
  every piece: Size, variable: Text {
    if scratch.has((piece, variable)) {
      not is_needed(job.steps(), job.start_of(piece + 1), variable)
    }
  }
}

pub fn scratch_variables(job: ChoppedJob) -> Scratch {
  claim is_scratch_of(result, job)

  var scratch = Scratch(), needed = Set<Text>()
  for piece, steps in reverse job.pieces {
    invariant is_scratch_of(scratch, job)
    invariant every variable: Text {
      if is_needed(job.steps(), job.start_of(piece), variable) { needed.has(variable) }
    }

    for step in steps {
      if step.action is :set_variable(variable, _) and not needed.has(variable) {
        scratch.add((piece, copy variable))
      }
    }

    proof piece_is_in_place(job, piece, 0)
    for index, step in reverse steps {
      invariant every variable: Text {
        if is_needed(job.steps(), job.start_of(piece) + index, variable) { needed.has(variable) }
      }

      proof piece_is_in_place(job, piece, index)
      if step.action is :set_variable(variable, _) { _ = needed.swap_remove(variable) }
      needed.extend(step.variables_read())
    }
  }

  scratch
}
