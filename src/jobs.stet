// A batch of jobs, as the operator wrote it.
import ./contributions { Contribution }
import ./expressions { Expression, Name }

pub data Batch { name: Text, jobs: List<Job> }

pub data Job { name: Text, steps: List<Step> } where steps.size > 0

// A step is never cut in two. `line` is its line in the batch's file.
pub data Step { line: Int, action: Action }

pub type Action =
  | set_record(record: Text, value: Expression)
  | set_variable(variable: Text, value: Expression)
  | give_up_if(left: Expression, comparison: Comparison, right: Expression)
  | contribute(record: Text, contribution: Contribution, value: Expression)

// A symbol comes before any that it starts with, so that the first match is the right one.
pub table Comparison | symbol: Str {
  equal              | "=="
  unequal            | "!="
  at_most            | "<="
  at_least           | ">="
  less               | "<"
  greater            | ">"
}

// `order` is negative, 0 or positive, as the left side is less than, equal to or above the right.
pub fn Comparison.holds(self, order: Int) -> Bool {
  match self {
    :equal => order == 0
    :unequal => order != 0
    :at_most => order <= 0
    :at_least => order >= 0
    :less => order < 0
    :greater => order > 0
  }
}

// A write may read the record too.
pub table Mode | verb: Str {
  read         | "reads"
  write        | "writes"
}

pub fn Step.may_give_up(self) -> Bool { @action is :give_up_if(_, _, _) }

pub spec fn Step.writes(self, record: Text) -> Bool {
  @action is :set_record(written, _) | :contribute(written, _, _) and written == record
}

pub spec fn Step.assigns(self, variable: Text) -> Bool {
  @action is :set_variable(assigned, _) and assigned == variable
}

pub spec fn Step.loads(self, name: Name) -> Bool {
  match @action {
    :set_record(_, value) | :set_variable(_, value) | :contribute(_, _, value) => value.loads(name)
    :give_up_if(left, _, right) => left.loads(name) or right.loads(name)
  }
}

pub spec fn Step.reads(self, record: Text) -> Bool { @loads(:record(record)) }

pub spec fn Step.touches(self, record: Text) -> Bool { @reads(record) or @writes(record) }

// Returns each record that these steps use, and whether any of them writes it.
pub fn footprint(steps: [Step]) -> Map<Text, Mode> {
  claim every record: Text {
    result.has(record) == any step in steps { step.touches(record) }
  }

  claim every record: Text {
    (result.get(record) == :write) == any step in steps { step.writes(record) }
  }

  var modes = Map<Text, Mode>()
  for step in steps {
    for record in step.records_read() {
      if not modes.has(record) { modes[record] = :read }
    }

    if step.action is :set_record(record, _) | :contribute(record, _, _) { modes[record] = :write }
  }

  modes
}

fn Step.records_read(self) -> List<Text> {
  claim every record: Text { result.has(record) == @reads(record) }

  match @action {
    :set_record(_, value) | :set_variable(_, value) | :contribute(_, _, value) => value.records()
    :give_up_if(left, _, right) => left.records() + right.records()
  }
}

pub fn Step.variables_read(self) -> List<Text> {
  claim every variable: Text { result.has(variable) == @loads(:variable(variable)) }

  match @action {
    :set_record(_, value) | :set_variable(_, value) | :contribute(_, _, value) => value.variables()
    :give_up_if(left, _, right) => left.variables() + right.variables()
  }
}
