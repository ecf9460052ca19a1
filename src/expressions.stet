// The expressions in a job's steps. Once `Expression.kind` has accepted one, evaluating it can't
// fail, which is what lets a job promise to finish its later pieces.
import big
import ./values { Kind, Value }

// A record is shared with other jobs, and a variable belongs to one job.
pub type Name = record(Text) | variable(Text)

pub type Divisor = big.Integer where not it.is_zero()

pub type Term =
  | constant(Value)
  | load(Name)
  | add
  | subtract
  | multiply
  | negate
  | divide_by(Divisor)
  | join(count: Size)  // Makes one text of the last `count` values.

// The terms are in postfix order, so that nothing recurses however long the expression is.
pub data Expression { terms: List<Term> }

pub type KindError = unknown(Name) | arithmetic_on_text

pub spec fn Expression.loads(self, name: Name) -> Bool {
  any term in @terms { term is :load(loaded) and loaded == name }
}

pub fn Expression.records(self) -> List<Text> {
  claim every record: Text { result.has(record) == @loads(:record(record)) }

  @terms.filter_map(term => if term is :load(:record(record)) { record } else { none })
}

// Returns the kind of the expression's value, given the kind of each name that exists.
pub fn Expression.kind(self, kind_of: fn(Name) -> Kind?) -> Kind {
  var stack = List<Kind>()
  for term in @terms {
    match term {
      :constant(value) => stack.push(value.kind())
      :load(name) => stack.push(kind_of(name) else fail KindError.unknown(name))
      :add | :subtract | :multiply => replace_numbers(edit stack, 2)
      :negate | :divide_by(_) => replace_numbers(edit stack, 1)
      :join(count) => {
        stack.truncate(stack.size - count)
        stack.push(:text)
      }
    }
  }

  pop(edit stack)
}

fn replace_numbers(edit stack: List<Kind>, count: Int) {
  for _ in 0..count {
    if pop(edit stack) is not :number { fail KindError.arithmetic_on_text }
  }

  stack.push(:number)
}

pub fn Expression.evaluate(self, value_of: fn(Name) -> Value) -> Value {
  var stack = List<Value>()
  for term in @terms {
    value: Value = match term {
      :constant(constant) => constant
      :load(name) => value_of(name)
      :add => :number(pop_number(edit stack).add(pop_number(edit stack)))
      :subtract => :number(pop_number(edit stack).neg().add(pop_number(edit stack)))
      :multiply => :number(pop_number(edit stack).mul(pop_number(edit stack)))
      :negate => :number(pop_number(edit stack).neg())
      :divide_by(divisor) => :number(divide(pop_number(edit stack), divisor))
      :join(count) => :text(stack.split_off(stack.size - count).map(v => v.plain_text()).join(""))
    }

    stack.push(value)
  }

  pop(edit stack)
}

// Rounds toward zero.
fn divide(dividend: big.Integer, divisor: Divisor) -> big.Integer {
  division = dividend.div_rem_truncated(divisor) else panic("a Divisor isn't zero")
  division.quotient
}

fn pop<T>(edit stack: List<T>) -> T { stack.pop() else panic("an operator follows its operands") }

fn pop_number(edit stack: List<Value>) -> big.Integer {
  :number(number) = pop(edit stack) else panic("kinds are checked before a job runs")
  number
}
