// What a record or a variable holds.
import big
import ./passages { Passage }

// Numbers are whole and of any size. An overflow would be one more place where a job could give
// up, and would keep every sum in the job's first piece.
pub type Value = number(big.Integer) | text(Passage)

pub type Kind = number | text

pub fn Value.kind(self) -> Kind {
  match self {
    :number(_) => :number
    :text(_) => :text
  }
}

// The value as it appears in a letter.
pub fn Value.passage(self) -> Passage {
  match self {
    :number(number) => Passage(number.decimal())
    :text(passage) => passage
  }
}

pub fn Value.plain_text(self) -> Text { @passage().text() }

// Returns a negative number, 0 or a positive one. Texts are ordered by their bytes.
pub fn Value.compare(self, other: Value) -> Int? {
  claim (result is none) == (@kind() != other.kind())

  match (self, other) {
    (:number(a), :number(b)) => a.compare(b)
    (:text(a), :text(b)) => a.compare(b)
    else => none
  }
}
