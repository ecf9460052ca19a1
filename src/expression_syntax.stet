// Reads expressions such as `(balance.ann - fee) * 3 / 100` and `"Dear {name.ann},\n"`.
import big
import scan { Scanner }
import ./expressions { Divisor, Expression, Name, Term }
import ./passages { Passage }

pub const name_letters = ascii_set_where(c => c.is_letter() or c.is_digit() or c == '_' or c == '.')
const digits = ascii_set("0123456789")
const template_marks = ascii_set("\"\\\{")

// An operator that's waiting for its right side, or an open parenthesis.
type Pending = parenthesis | operator(term: Term, precedence: Int)

// What comes after a run of plain characters in a template, which is a text in quotes.
type Mark = escape(Char?) | hole | closing_quote | end_of_line

const sum_precedence = 1
const product_precedence = 2
const sign_precedence = 3

pub fn parse_name(edit input: Scanner) -> Str {
  if not (input.skip_to_token() is some(first) and first.is_letter()) {
    fail input.error("expected a name")
  }

  input.eat_while(name_letters)
}

// Reads as much as can belong to one expression. A name that isn't in `variables` is a record's.
pub fn parse_expression(edit input: Scanner, variables: Set<Text>) -> Expression {
  var terms = List<Term>(), pending = List<Pending>()
  loop {
    parse_prefixes(edit input, edit pending)
    is_divisor = pending.last() is some(:operator(:divide, _))
    parse_operand(edit input, variables, is_divisor, edit terms)
    parse_suffixes(edit input, edit pending, edit terms)
    (term, precedence) = parse_operator(edit input) else break
    finish_operators(edit pending, precedence, edit terms)
    pending.push(:operator(term, precedence))
  }

  finish_operators(edit pending, sum_precedence, edit terms)
  if not pending.is_empty() { fail input.error("expected )") }
  Expression { terms }
}

fn parse_prefixes(edit input: Scanner, edit pending: List<Pending>) {
  loop {
    if input.eat_token("(") {
      pending.push(:parenthesis)
    } else if input.eat_token("-") {
      pending.push(:operator(:negate, sign_precedence))
    } else {
      return
    }
  }
}

// A zero in digits straight after a `/` can only be a slip. Any other is found when its step runs.
fn parse_operand(
  edit input: Scanner,
  variables: Set<Text>,
  is_divisor: Bool,
  edit terms: List<Term>,
) {
  match input.skip_to_token() {
    some('"') => parse_template(edit input, variables, edit terms)
    some('0'..='9') => {
      start = input.offset()
      number = parse_number(edit input)
      if is_divisor and number.is_zero() { fail input.error_at(start, "can't divide by zero") }
      terms.push(:constant(:number(number)))
    }
    some(first) if first.is_letter() => terms.push(parse_load(edit input, variables))
    else => fail input.error("expected a number, a text or a name")
  }
}

fn parse_suffixes(edit input: Scanner, edit pending: List<Pending>, edit terms: List<Term>) {
  while input.eat_token(")") {
    finish_operators(edit pending, sum_precedence, edit terms)
    if pending.pop() is none { fail input.error_at(input.offset() - 1, "this ) has no (") }
  }
}

fn parse_operator(edit input: Scanner) -> (Term, Int)? {
  if input.eat_token("+") { return (:add, sum_precedence) }
  if input.eat_token("-") { return (:subtract, sum_precedence) }
  if input.eat_token("*") { return (:multiply, product_precedence) }
  if input.eat_token("/") { return (:divide, product_precedence) }
  none
}

// Emits the operators since the last open parenthesis that bind at least this tightly.
fn finish_operators(edit pending: List<Pending>, least_precedence: Int, edit terms: List<Term>) {
  while pending.last() is some(:operator(term, precedence)) and precedence >= least_precedence {
    if term is :divide { finish_division(edit terms) } else { terms.push(term) }
    _ = pending.pop()
  }
}

// A divisor that's known not to be zero is kept in its term, so that it holds back no cut.
fn finish_division(edit terms: List<Term>) {
  if start_of_fixed_operand(terms) is some(start)
      and fixed_divisor(terms[start..]) is some(divisor) {
    terms.truncate(start)
    terms.push(:divide_by(divisor))
  } else {
    terms.push(:divide)
  }
}

// Where the last operand begins, if it's arithmetic on numbers alone. The search ends at an earlier
// `:divide`, so nested divisors aren't searched twice.
fn start_of_fixed_operand(terms: [Term]) -> Size? {
  var operands_left = 1
  for at, term in reverse terms {
    match term {
      :constant(:number(_)) => operands_left -= 1
      :add | :subtract | :multiply => operands_left += 1
      :negate | :divide_by(_) => {}
      :constant(:text(_)) | :load(_) | :divide | :join(_) => return none
    }

    if operands_left == 0 { return at }
  }

  none
}

// Returns none if the terms come to zero. Most are one number, which is quicker not to evaluate.
fn fixed_divisor(terms: [Term]) -> Divisor? {
  if terms is [:constant(:number(number))] { return Divisor.of(number) }
  value = Expression { terms }.evaluate(_ => none) catch _ { panic("they're only numbers") }
  some(:number(number)) = value else panic("they have no divisor that may be zero")
  Divisor.of(number)
}

fn parse_number(edit input: Scanner) -> big.Integer {
  written = input.eat_word(digits)
  number = big.Nat.parse_decimal(written, written.size)
    else fail input.error("expected a number in digits")
  number.to_integer()
}

fn parse_load(edit input: Scanner, variables: Set<Text>) -> Term {
  name = parse_name(edit input)
  :load(if variables.has(name) { Name.variable(name) } else { Name.record(name) })
}

fn parse_template(edit input: Scanner, variables: Set<Text>, edit terms: List<Term>) {
  input.expect_token("\"")
  first = terms.size
  loop {
    (literal, mark) = parse_literal(edit input)
    if not literal.is_empty() { terms.push(:constant(:text(Passage(literal)))) }
    if mark is :closing_quote { break }
    if mark is :end_of_line { fail input.error("expected \" to end the text") }
    terms.push(parse_load(edit input, variables))
    input.expect_token("}")
  }

  terms.push(:join(terms.size - first))
}

// Reads a template up to and including its next mark that isn't an escape.
fn parse_literal(edit input: Scanner) -> (Text, Mark) {
  var literal = ""
  loop {
    literal.add(input.eat_until_one_of(template_marks))
    start = input.offset()
    match eat_mark(edit input) {
      :escape(some('n')) => literal.push('\n')
      :escape(some(escaped)) if escaped is '"' | '\\' | '{' => literal.push_char(escaped)
      :escape(_) => fail input.error_at(start, `expected \n, \", \\ or \{`)
      mark => return (literal, mark)
    }
  }
}

// Goes from just after a template's opening quote to its end, whatever mistakes it has.
pub fn skip_template(edit input: Scanner) {
  loop {
    _ = input.eat_until_one_of(template_marks)
    if eat_mark(edit input) is :closing_quote | :end_of_line { return }
  }
}

fn eat_mark(edit input: Scanner) -> Mark {
  if input.eat("\"") { return :closing_quote }
  if input.eat("\{") { return :hole }
  if input.eat("\\") { :escape(input.next()) } else { :end_of_line }
}
