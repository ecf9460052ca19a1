// What `add`, `raise` and `lower` do to a record. Among contributions of one kind, the order makes
// no difference, which is why they needn't conflict or wait for each other.
import big
import ./values { Value }

pub type Contribution = add | raise | lower

// A record's value after this contribution, in exact numbers.
pub spec fn Contribution.after(self, record: Int?, amount: Int) -> Int {
  was = record else return amount
  match self {
    :add => was + amount
    :raise => max(was, amount)
    :lower => min(was, amount)
  }
}

spec fn number_in(record: Value?) -> Int? {
  if record is some(:number(number)) { number.value() } else { none }
}

// Nobody can tell which of two came first, or whether a piece combined them before it committed.
pub proof fn order_is_unseen(kind: Contribution, record: Int?, a: Int, b: Int) {
  claim kind.after(kind.after(record, a), b) == kind.after(kind.after(record, b), a)
  claim kind.after(kind.after(record, a), b) == kind.after(record, kind.after(a, b))
}

// Returns the record's new value, or none if either of these is a text. A record that doesn't exist
// is created with the amount.
pub fn Contribution.apply(self, record: Value?, amount: Value) -> Value? {
  claim (result is none) == (amount is :text(_) or record is some(:text(_)))
  claim if result is some(value) {
    value is :number(now)
      and amount is :number(offered)
      and now.value() == @after(number_in(record), offered.value())
  }

  :number(offered) = amount else return none
  existing = record else return amount
  :number(held) = existing else return none
  Value.number(@combine(held, offered))
}

fn Contribution.combine(self, a: big.Integer, b: big.Integer) -> big.Integer {
  match self {
    :add => a.add(b)
    :raise => if a.compare(b) < 0 { b } else { a }
    :lower => if a.compare(b) > 0 { b } else { a }
  }
}
