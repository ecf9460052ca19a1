// The expressions in a job's steps. Once `Expression.kind` has accepted one, only a zero divisor
// can leave it without a value. A job can promise to finish the pieces that can't have one.
part proofs/kinds

import big
import ./passages { Passage }
import ./values { Kind, Value }

// A record is shared with other jobs, and a variable belongs to one job.
pub type Name = record(Text) | variable(Text)

pub type Namespace = records | variables

pub spec fn Namespace.name_of(self, text: Text) -> Name {
  match self {
    :records => :record(text)
    :variables => :variable(text)
  }
}

pub type Divisor = big.Integer where not it.is_zero()

pub type Term =
  | constant(Value)
  | load(Name)
  | add
  | subtract
  | multiply
  | negate
  | divide  // Takes its divisor from the stack, so that may be zero.
  | divide_by(Divisor)
  | join(count: Size)  // Makes one text of the last `count` values.

// The terms are in postfix order, so that nothing recurses however long the expression is.
pub data Expression { terms: List<Term> }

pub type KindError = unknown(Name) | arithmetic_on_text

// A name has no value, an operand is missing, or a value is of the wrong kind.
pub data Stuck {}

// The kind of each name that an expression can count on.
pub spec data Kinds { of: SpecMap<Name, Kind> }

// The kind of the expression's value, unless its terms don't fit together.
pub spec fn Expression.kind_in(self, kinds: Kinds) -> Kind? {
  (try stack_after(@terms, @terms.size, kinds)).last()
}

pub spec fn Expression.loads(self, name: Name) -> Bool {
  any term in @terms { term is :load(loaded) and loaded == name }
}

pub fn Expression.may_divide_by_zero(self) -> Bool { @terms.any(term => term is :divide) }

pub fn Expression.names_read(self, namespace: Namespace) -> List<Text> {
  claim every name: Text { result.has(name) == @loads(namespace.name_of(name)) }

  @terms.filter_map(term => match term {
    :load(:record(name)) if namespace is :records => name
    :load(:variable(name)) if namespace is :variables => name
    else => none
  })
}

// Returns the kind of the expression's value, given the kind of each name that exists.
pub fn Expression.kind(self, kind_of: fn(Name) -> Kind?) -> Kind {
  claim every kinds: Kinds {
    if succeeds and every name: Name { kind_of(name) == kinds.of.get(name) } {
      @kind_in(kinds) == result
    }
  }

  var stack = List<Kind>()
  for done, term in @terms {
    invariant every kinds: Kinds {
      if every name: Name { kind_of(name) == kinds.of.get(name) } {
        stack_after(@terms, done, kinds) is some(expected) and expected == stack
      }
    }

    match term {
      :constant(value) => stack.push(value.kind())
      :load(name) => stack.push(kind_of(name) else fail KindError.unknown(name))
      :add | :subtract | :multiply | :divide => replace_numbers(edit stack, 2)
      :negate | :divide_by(_) => replace_numbers(edit stack, 1)
      :join(count) => {
        stack.truncate(stack.size - count)
        stack.push(:text)
      }
    }
  }

  pop(edit stack)
}

fn replace_numbers(edit stack: List<Kind>, count: Size) {
  claim if succeeds {
    after_arithmetic(old stack, count) is some(expected) and expected == stack
  }

  for done in 0..count {
    invariant done <= old stack.size and stack == (old stack)[..old stack.size - done]

    if pop(edit stack) is not :number { fail KindError.arithmetic_on_text }
  }

  stack.push(:number)
}

// Returns none if a divisor comes to zero.
pub fn Expression.evaluate(self, value_of: fn(Name) -> Value?) -> Value? {
  claim if succeeds and result is none { @may_divide_by_zero() }

  // It never gets stuck if it has a kind, whatever values of their kinds its names have.
  claim every kinds: Kinds {
    if every name, kind in kinds.of { not @loads(name) or value_of(name)?.kind() == kind } {
      if @kind_in(kinds) is some(kind) { succeeds and (result is none or result?.kind() == kind) }
    }
  }

  var stack = List<Value>()
  for done, term in @terms {
    invariant every kinds: Kinds {
      if (every name, kind in kinds.of { not @loads(name) or value_of(name)?.kind() == kind })
          and @kind_in(kinds) is not none {
        stack_after(@terms, done, kinds) is some(expected) and have_kinds(stack, expected)
      }
    }

    prove every kinds: Kinds {
      if @kind_in(kinds) is not none { stack_after(@terms, done + 1, kinds) is not none }
    } by {
      earlier_terms_fit(@terms, done + 1, @terms.size, kinds)
    }

    value: Value = match term {
      :constant(constant) => constant
      :load(name) => value_of(name) else fail Stuck {}
      :add => :number(pop_number(edit stack).add(pop_number(edit stack)))
      :subtract => :number(pop_number(edit stack).neg().add(pop_number(edit stack)))
      :multiply => :number(pop_number(edit stack).mul(pop_number(edit stack)))
      :negate => :number(pop_number(edit stack).neg())
      :divide => {
        divisor = pop_number(edit stack)
        :number(try divide(pop_number(edit stack), divisor))
      }
      :divide_by(divisor) => :number(try divide(pop_number(edit stack), divisor))
      :join(count) => :text(pop_joined(edit stack, count))
    }

    stack.push(value)
  }

  some(stack.pop() else fail Stuck {})
}

// Rounds toward zero. Returns none if the divisor is zero.
fn divide(dividend: big.Integer, divisor: big.Integer) -> big.Integer? {
  claim (result is none) == (divisor.value() == 0)
  claim if result is some(quotient) { quotient.value() == dividend.value() / divisor.value() }

  // Equal shares never hand out more than there is, and what they leave is too little for one more.
  claim if result is some(share) {
    left = dividend.value() - share.value() * divisor.value()
    left.abs() < divisor.value().abs()
      and (0 <= left <= dividend.value() or dividend.value() <= left <= 0)
  }

  division = try dividend.div_rem_truncated(divisor)
  division.quotient
}

fn pop(edit stack: List<Kind>) -> Kind {
  stack.pop() else panic("an operator follows its operands")
}

fn pop_number(edit stack: List<Value>) -> big.Integer {
  some(:number(number)) = stack.pop() else fail Stuck {}
  number
}

fn pop_joined(edit stack: List<Value>, count: Size) -> Passage {
  if count > stack.size { fail Stuck {} }
  var joined = Passage("")
  for value in stack.split_off(stack.size - count) { joined.add(value.passage()) }
  joined
}
