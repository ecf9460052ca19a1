// A batch of jobs, as the operator wrote it.
import ./contributions { Contribution }
import ./expressions { Expression, Name, Namespace }

pub data Batch { name: Text, jobs: List<Job> }

pub data Job { name: Text, steps: List<Step> } where steps.size > 0

// A step is never cut in two. `line` is its line in the batch's file.
pub data Step { line: Int, action: Action }

pub type Action =
  | set_record(record: Text, value: Expression)
  | set_variable(variable: Text, value: Expression)
  | give_up_if(left: Expression, comparison: Comparison, right: Expression)
  | contribute(record: Text, contribution: Contribution, value: Expression)

// A symbol comes before any that it starts with, so that the first match is the right one.
pub table Comparison | symbol: Str {
  equal              | "=="
  unequal            | "!="
  at_most            | "<="
  at_least           | ">="
  less               | "<"
  greater            | ">"
}

// `order` is negative, 0 or positive, as the left side is less than, equal to or above the right.
pub fn Comparison.holds(self, order: Int) -> Bool {
  match self {
    :equal => order == 0
    :unequal => order != 0
    :at_most => order <= 0
    :at_least => order >= 0
    :less => order < 0
    :greater => order > 0
  }
}

// The way that a step or a piece uses a record. A write covers every other way.
pub type Mode = read | contribute(Contribution) | write

pub fn Mode.verb(self) -> Str {
  match self {
    :read => "reads"
    :contribute(:add) => "adds"
    :contribute(:raise) => "raises"
    :contribute(:lower) => "lowers"
    :write => "writes"
  }
}

// Whether two uses of a record do the same in either order.
pub fn Mode.commutes_with(self, other: Mode) -> Bool { self == other and self is not :write }

pub fn Step.may_give_up(self) -> Bool {
  match @action {
    :set_record(_, value) | :set_variable(_, value) | :contribute(_, _, value) =>
      value.may_divide_by_zero()
    :give_up_if(_, _, _) => true
  }
}

pub spec fn Step.assigns(self, variable: Text) -> Bool {
  @action is :set_variable(assigned, _) and assigned == variable
}

pub spec fn Step.loads(self, name: Name) -> Bool {
  match @action {
    :set_record(_, value) | :set_variable(_, value) | :contribute(_, _, value) => value.loads(name)
    :give_up_if(left, _, right) => left.loads(name) or right.loads(name)
  }
}

pub spec fn Step.reads(self, record: Text) -> Bool { @loads(:record(record)) }

// The one way that the step uses the record, or none if it doesn't name it.
pub spec fn Step.use_of(self, record: Text) -> Mode? {
  match @action {
    :set_record(changed, _) if changed == record => Mode.write
    :contribute(changed, contribution, _) if changed == record => if @reads(record) {
      Mode.write
    } else {
      Mode.contribute(contribution)
    }
    else => if @reads(record) { Mode.read } else { none }
  }
}

pub spec fn Step.touches(self, record: Text) -> Bool { @use_of(record) is not none }

// Returns each record that these steps use, and how. One that they use in two ways is written.
pub fn footprint(steps: [Step]) -> Map<Text, Mode> {
  claim every record: Text {
    result.has(record) == any step in steps { step.touches(record) }
  }

  claim every record: Text, mode: Mode {
    if result.has(record) and mode is not :write {
      (result.get(record) == mode)
        == every step in steps { not step.touches(record) or step.use_of(record) == mode }
    }
  }

  var modes = Map<Text, Mode>()
  for done, step in steps {
    invariant every record: Text {
      modes.has(record) == any earlier in 0..done { steps[earlier].touches(record) }
    }

    invariant every record: Text, mode: Mode {
      if modes.has(record) and mode is not :write {
        (modes.get(record) == mode) == every earlier in 0..done {
          not steps[earlier].touches(record) or steps[earlier].use_of(record) == mode
        }
      }
    }

    add_uses(edit modes, step)
  }

  modes
}

spec fn merged(so_far: Mode?, next: Mode?) -> Mode? {
  if so_far is none { next } else if next is none or next == so_far { so_far } else { Mode.write }
}

fn add_uses(edit modes: Map<Text, Mode>, step: Step) {
  claim every record: Text {
    modes.get(record) == merged((old modes).get(record), step.use_of(record))
  }

  reads = step.names_read(:records)
  for done, name in reads {
    invariant every record: Text {
      modes.get(record)
        == if reads[..done].has(record) {
          merged((old modes).get(record), Mode.read)
        } else {
          (old modes).get(record)
        }
    }

    add_use(edit modes, name, :read)
  }

  match step.action {
    :set_record(record, _) => add_use(edit modes, record, :write)
    :contribute(record, contribution, _) => add_use(edit modes, record, :contribute(contribution))
    :set_variable(_, _) | :give_up_if(_, _, _) => {}
  }
}

fn add_use(edit modes: Map<Text, Mode>, record: Text, mode: Mode) {
  edit so_far = modes.get_or_insert(record, mode)
  if so_far != mode { so_far = :write }
}

pub fn Step.names_read(self, namespace: Namespace) -> List<Text> {
  claim every name: Text { result.has(name) == @loads(namespace.name_of(name)) }

  match @action {
    :set_record(_, value) | :set_variable(_, value) | :contribute(_, _, value) =>
      value.names_read(namespace)
    :give_up_if(left, _, right) => left.names_read(namespace) + right.names_read(namespace)
  }
}
