// What a record or a variable holds.
import big

// Numbers are whole and of any size. An overflow would be one more place where a job could give
// up, and would keep every sum in the job's first piece.
pub type Value = number(big.Integer) | text(Text)

pub type Kind = number | text

pub fn Value.kind(self) -> Kind {
  match self {
    :number(_) => :number
    :text(_) => :text
  }
}

// The value as it appears in a letter.
pub fn Value.plain_text(self) -> Text {
  match self {
    :number(number) => number.decimal()
    :text(text) => text
  }
}

// Returns a negative number, 0 or a positive one. Texts are ordered by their bytes.
pub fn Value.compare(self, other: Value) -> Int? {
  claim (result is none) == (@kind() != other.kind())

  match (self, other) {
    (:number(a), :number(b)) => a.compare(b)
    (:text(a), :text(b)) => if a < b { -1 } else if a == b { 0 } else { 1 }
    else => none
  }
}
