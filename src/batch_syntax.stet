// Reads a batch's file, which has one heading or step on each line. README.md describes it.
import scan { ParseError, Scanner }
import ./contributions { Contribution }
import ./expression_syntax { name_letters, parse_expression, parse_name, skip_template }
import ./jobs { Action, Batch, Comparison, Job, Step }

const title_letters = ascii_set_where(c => name_letters.has(c) or c == '-')
const line_marks = ascii_set("#\"\\")
const blanks = ascii_set(" \t\r")

pub data SyntaxError { line: Int, message: Text }

// The job whose steps are being read.
type Draft { name: Text, line: Int, steps: List<Step> = [], variables: Set<Text> = Set() }

type Parser { batch_name: Text? = none, drafts: List<Draft> = [], job_names: Set<Text> = Set() }

pub fn parse_batch(source: Str) -> Batch {
  var parser = Parser {}
  for index, text in source.trim_prefix("\u{feff}").lines() {
    line = index + 1
    if hides_a_line(text) {
      fail SyntaxError {
        line,
        message: "a carriage return doesn't end a comment, so use a line feed",
      }
    }

    var input = scan.new(text, scan.Comments { line: "#" })
    if input.skip_to_token() is none { continue }
    parser.parse_line(edit input, line) catch ParseError(e) {
      fail SyntaxError { line, message: "column {e.column}: {e.message}" }
    }
  }

  name = parser.batch_name else fail SyntaxError { line: 1, message: "expected `batch NAME`" }
  var jobs = List<Job>()
  for draft in take parser.drafts {
    if draft.steps.is_empty() {
      fail SyntaxError { line: draft.line, message: "job {draft.name} has no steps" }
    }

    jobs.push(Job { name: draft.name, steps: draft.steps })
  }

  Batch { name, jobs }
}

// An editor may show what follows a carriage return as a new line, though it's still in a comment.
fn hides_a_line(line: Str) -> Bool {
  if not line.has('\r') { return false }
  (_, some(rest)) = comment_in(line).cut('\r') else return false
  not rest.bytes.all(byte => blanks.has(byte))
}

// A comment begins at the first # that's outside a text. The parser can't be asked where that is,
// since a hidden line is reported even if the parser would have stopped at an earlier mistake.
fn comment_in(line: Str) -> Str {
  var input = scan.new(line)
  loop {
    _ = input.eat_until_one_of(line_marks)
    if input.eat("\"") {
      skip_template(edit input)
    } else if input.eat("\\") {
      _ = input.eat("\"") or input.eat("\\")  // A stray \" doesn't begin a text.
    } else {
      return input.rest
    }
  }
}

fn Parser.parse_line(edit self, edit input: Scanner, line: Int) {
  if @batch_name is none {
    if not input.eat_keyword("batch", title_letters) { fail input.error("expected `batch NAME`") }
    @batch_name = parse_title(edit input)
  } else if input.eat_keyword("job", title_letters) {
    name = parse_title(edit input)
    if @job_names.has(name) {
      fail SyntaxError { line, message: "there's already a job {name}" }
    }

    @job_names.add(name)
    @drafts.push(Draft { name, line })
  } else {
    edit draft = @drafts.last() else fail input.error("expected `job NAME`")
    draft.steps.push(Step { line, action: parse_action(edit input, edit draft.variables) })
  }

  if input.skip_to_token() is not none { fail input.error("expected the end of the line") }
}

fn parse_title(edit input: Scanner) -> Str {
  title = input.eat_word(title_letters)
  if title.is_empty() { fail input.error("expected a name") }
  title
}

fn parse_action(edit input: Scanner, edit variables: Set<Text>) -> Action {
  if input.eat_keyword("set", name_letters) {
    record = parse_record(edit input, variables)
    input.expect_token("=")
    return :set_record(record, parse_expression(edit input, variables))
  }

  if input.eat_keyword("let", name_letters) {
    variable = parse_name(edit input)
    input.expect_token("=")
    value = parse_expression(edit input, variables)
    variables.add(variable)
    return :set_variable(variable, value)
  }

  if input.eat_keyword("add", name_letters) {
    value = parse_expression(edit input, variables)
    expect_to(edit input)
    return :contribute(parse_record(edit input, variables), :add, value)
  }

  for contribution in [Contribution.raise, :lower] {
    if input.eat_keyword(contribution.name, name_letters) {
      record = parse_record(edit input, variables)
      expect_to(edit input)
      return :contribute(record, contribution, parse_expression(edit input, variables))
    }
  }

  for word in ["give", "up", "if"] {
    if not input.eat_keyword(word, name_letters) {
      fail input.error("expected `set`, `let`, `add`, `raise`, `lower`, `give up if` or `job`")
    }
  }

  left = parse_expression(edit input, variables)
  comparison = parse_comparison(edit input)
  :give_up_if(left, comparison, parse_expression(edit input, variables))
}

// Reads the name of the record that a step changes.
fn parse_record(edit input: Scanner, variables: Set<Text>) -> Text {
  record = parse_name(edit input)
  if variables.has(record) {
    fail input.error_at(input.offset() - record.size, "{record} is a variable, so use `let`")
  }

  record
}

fn expect_to(edit input: Scanner) {
  if not input.eat_keyword("to", name_letters) { fail input.error("expected `to`") }
}

fn parse_comparison(edit input: Scanner) -> Comparison {
  for comparison in Comparison.all {
    if input.eat_token(comparison.symbol) { return comparison }
  }

  fail input.error("expected ==, !=, <, <=, > or >=")
}
