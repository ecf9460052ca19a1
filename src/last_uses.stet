// Finds the last step that uses each value of a variable. The value is forgotten there, since it
// may be a copy of a whole report.
import bytes { Bytes }
import ./chopping { ChoppedJob, piece_is_in_place }
import ./jobs { Step }
import ./values { Value }

// Whether a step from `at` on reads the value that the variable has there.
pub spec fn is_needed(steps: [Step], at: Int, variable: Text) -> Bool {
  decreases steps.size - at

  if at < 0 or at >= steps.size { return false }
  steps[at].loads(:variable(variable))
    or (not steps[at].assigns(variable) and is_needed(steps, at + 1, variable))
}

// The variables whose values a step is the last to use, by its piece and its place in that piece.
pub data LastUses { by_step: Map<(Size, Size), List<Text>> = Map() }

pub LastUses is Bytes { by_step as "spent" }  // Stores have the field under its first name.

pub fn LastUses.at_step(self, piece: Size, index: Size) -> [Text] {
  if @by_step.get((piece, index)) is some(variables) { variables } else { [] }
}

// Whether one of the piece's first `count` steps is the last to use a value of the variable.
pub spec fn LastUses.has(self, piece: Size, count: Int, variable: Text) -> Bool {
  any index in 0..count { @at_step(piece, index).has(variable) }
}

// The variables whose values one of the piece's first `count` steps is the last to use.
pub fn LastUses.in_steps(self, piece: Size, count: Size) -> List<Text> {
  claim every variable: Text { result.has(variable) == @has(piece, count, variable) }

  var variables = List<Text>()
  for index in 0..count { variables.extend(@at_step(piece, index)) }

  variables
}

// No step after one of these last uses reads that value.
pub spec fn are_last_uses_of(last_uses: LastUses, job: ChoppedJob) -> Bool {
  every piece: Size, index: Size, variable: Text {
    if last_uses.at_step(piece, index).has(variable) {
      not is_needed(job.steps(), job.start_of(piece) + index + 1, variable)
    }
  }
}

pub fn LastUses.new(job: ChoppedJob) -> LastUses {
  claim are_last_uses_of(result, job)

  var last_uses = LastUses {}, needed = Set<Text>()
  for piece, steps in reverse job.pieces {
    invariant are_last_uses_of(last_uses, job)
    invariant every variable: Text {
      if is_needed(job.steps(), job.start_of(piece), variable) { needed.has(variable) }
    }

    proof piece_is_in_place(job, piece, 0)
    for index, step in reverse steps {
      invariant are_last_uses_of(last_uses, job)
      invariant every variable: Text {
        if is_needed(job.steps(), job.start_of(piece) + index, variable) { needed.has(variable) }
      }

      proof piece_is_in_place(job, piece, index)
      reads = step.names_read(:variables)
      var forgotten = reads.filter(variable => not needed.has(variable))
      if step.action is :set_variable(variable, _) {
        if not needed.has(variable) { forgotten.push(variable) }
        _ = needed.swap_remove(variable)
      }

      needed.extend(reads)
      if not forgotten.is_empty() { last_uses.by_step[(piece, index)] = forgotten }
    }
  }

  last_uses
}

pub fn forget(edit values: Map<Text, Value>, variables: [Text]) {
  claim every name: Text {
    values.get(name) == if variables.has(name) { none } else { (old values).get(name) }
  }

  for variable in variables { _ = values.swap_remove(variable) }
}
