import ./expressions { KindError, Stuck }
import ./values { Kind, Value }

fn parse(text: Str) -> Expression {
  var input = scan.new(text)
  expression = parse_expression(edit input, Set.of(["fee"]))
  input.expect_end()
  expression
}

fn known(name: Name) -> Value? {
  match name {
    :variable("fee") => :number(big.Integer.from_int(7))
    :record("balance.ann") => :number(big.Integer.from_int(100))
    :record("name.ann") => :text(Passage("Ann"))
    else => none
  }
}

fn kind_of(text: Str) -> Kind { parse(text).kind(name => known(name)?.kind()) }

fn value_of(text: Str) -> Text {
  value = parse(text).evaluate(known) else return "no value"
  expect value.kind() == kind_of(text)
  value.plain_text()
}

fn mistake_in(text: Str) -> Text {
  _ = parse(text) catch e { return "{e.column}: {e.message}" }
  "none"
}

test "arithmetic has the usual precedence, and goes from left to right" {
  expect value_of("balance.ann - fee * 2 - 1") == "85"
  expect value_of("(balance.ann - fee) * 2") == "186"
  expect value_of("1 + 7 * 3 / 2 * 2") == "21"
  expect value_of("2 - -(3 - 5) * -2") == "6"
}

test "division rounds toward zero" {
  expect value_of("7 / 2") == "3" and value_of("-7 / 2") == "-3"
  expect value_of("7 / -2") == "-3" and value_of("-7 / -2") == "3"
  expect value_of("-1 / fee") == "0" and value_of("0 / -fee") == "0"
}

test "a divisor is any operand, and binds as one of `*` does" {
  expect value_of("balance.ann / fee * fee") == "98" and value_of("100 / 7 * 7") == "98"
  expect value_of("fee * 3 / fee") == "3" and value_of("1000 / fee / fee") == "20"
  expect value_of("100 / -fee * 2") == "-28" and value_of("100 / --fee - 2") == "12"
  expect value_of("100 / (fee - 2) + 1") == "21" and value_of("100 / (20 / fee)") == "50"
}

test "a divisor that comes to zero leaves no value" {
  divisor = each("(fee - 7)", "(1 / fee)", "(0)", "-0", "(1 - 1)", "(1 / (0))")
  expect value_of(each("1 / {divisor}", "0 / {divisor}", "0 * (1 / {divisor}) + 1")) == "no value"
}

test "numbers don't overflow" {
  expect value_of("9223372036854775807 * 10 + 3") == "92233720368547758073"
}

test "a text has holes and escapes" {
  expect value_of(`"Dear {name.ann},\n\"{fee}\" \\ \{é}"`) == "Dear Ann,\n\"7\" \\ \{é}"
  expect value_of(`""`) == ""
}

test "variables aren't among the records that an expression reads" {
  expression = parse(`a + fee * "{b}"`)
  expect expression.names_read(:records) == ["a", "b"]
  expect expression.names_read(:variables) == ["fee"]
}

test "what couldn't be evaluated has no kind" {
  expect kind_of(
    each("name.ann + 1", "1 * name.ann", `-"1"`, `"{fee}" / 2`)
  ) fails KindError.arithmetic_on_text
  expect kind_of(each("1 / name.ann", `1 / "2"`, `1 / -"2"`)) fails KindError.arithmetic_on_text
  expect kind_of(each(`"{nobody}"`, "1 / nobody")) fails KindError.unknown(:record("nobody"))
}

test "and would get stuck if it were evaluated all the same" {
  expression = parse(each("name.ann + 1", `"{fee}" / 2`, `"{nobody}"`))
  expect expression.evaluate(known) fails Stuck {}
}

test "mistakes are reported with their column" {
  expect mistake_in("1 +") == "4: expected a number, a text or a name"
  expect mistake_in("(1") == "3: expected )"
  expect mistake_in("1)") == "2: this ) has no ("
  expect mistake_in("1 / 00") == "5: can't divide by zero"
  expect mistake_in("1 / (fee /0 + 1)") == "11: can't divide by zero"
  expect mistake_in("1 /") == "4: expected a number, a text or a name"
  expect mistake_in(`"a`) == `3: expected " to end the text`
  expect mistake_in(`"{1}"`) == "3: expected a name"
  expect mistake_in(`"\t"`) == `2: expected \n, \", \\ or \{`
}

test "nesting has no limit" {
  expect value_of("(1+".repeat(50_000) + "0" + ")".repeat(50_000)) == "50000"
  expect value_of("7/(".repeat(50_000) + each("1", "fee - 6") + ")".repeat(50_000)) == "1"
}

type Formula =
  | digit(u8)
  | fee
  | sum(Formula, Formula)
  | difference(Formula, Formula)
  | third(Formula)
  | quotient(Formula, Formula)
  | negative(Formula)

// Returns none if a divisor is zero.
fn Formula.value(self) -> Int? {
  match self {
    :digit(n) => n
    :fee => 7
    :sum(a, b) => (try a.value()) + (try b.value())
    :difference(a, b) => (try a.value()) - (try b.value())
    :third(a) => (try a.value()) / 3
    :quotient(a, b) => (try a.value()).checked_div(try b.value())
    :negative(a) => -(try a.value())
  }
}

fn Formula.written(self) -> Text {
  match self {
    :digit(n) => "{n}"
    :fee => "fee"
    :sum(a, b) => "{a.written()} + {b.as_operand()}"
    :difference(a, b) => "{a.written()} - {b.as_operand()}"
    :third(a) => "{a.as_operand()} / 3"
    :quotient(a, b) => "{a.as_operand()} / {b.as_divisor()}"
    :negative(a) => "-{a.as_divisor()}"
  }
}

fn Formula.as_operand(self) -> Text {
  if self is :sum(_, _) | :difference(_, _) { "({@written()})" } else { @written() }
}

// A bare 0 would be refused.
fn Formula.as_divisor(self) -> Text {
  if self is :digit(1..=255) | :fee | :negative(_) { @written() } else { "({@written()})" }
}

test "a formula reads back with its value" (formula: Formula) {
  expect value_of(formula.written()) == (formula.value().map(value => "{value}") else "no value")
}
