// What `add`, `raise` and `lower` do to a record. Among contributions of one kind, the order makes
// no difference, which is why they needn't conflict or wait for each other.
import big
import ./values { Value }

pub type Contribution = add | raise | lower

// Returns the record's new value, or none if either of these is a text. A record that doesn't exist
// is created with the amount.
pub fn Contribution.apply(self, record: Value?, amount: Value) -> Value? {
  :number(offered) = amount else return none
  existing = record else return amount
  :number(held) = existing else return none
  Value.number(@combine(held, offered))
}

fn Contribution.combine(self, a: big.Integer, b: big.Integer) -> big.Integer {
  match self {
    :add => a.add(b)
    :raise => if a.compare(b) < 0 { b } else { a }
    :lower => if a.compare(b) > 0 { b } else { a }
  }
}
