// Generated batches that use all of the jobs' language, and a slow model that runs whole jobs one
// at a time. It's written from README.md, and calls none of the program's code.
import big
import random { Rng }

type Formula =
  | digits(Int)
  | name(Text)
  | sum(Formula, Formula)
  | difference(Formula, Formula)
  | product(Formula, Formula)
  | quotient(Formula, Formula)
  | negative(Formula)
  | template(label: Text, holes: List<Text>)

type Line =
  | set(record: Text, Formula)
  | let(variable: Text, Formula)
  | give_up(Formula, symbol: Text, Formula)
  | contribute(verb: Text, record: Text, Formula)

pub type Datum = number(big.Integer) | text(Text)

// `stored` is what the store holds before the batch.
pub type Story { stored: Map<Text, Datum>, jobs: List<List<Line>> }

// Writes one job. It keeps track of what the job may read, but with the chance `slips` it picks a
// name or a kind blindly.
type Author {
  record_count: Int,
  slips: F64,
  is_text: Map<Text, Bool>,
  variables: Set<Text> = Set(),
}

// The number of records varies, as in a Sketch, to get both loose batches and tangled ones.
pub fn Story.from_seed(seed: u32, max_jobs: Int, max_steps: Int, slips: F64 = 0.0) -> Story {
  var rng = random.new(seed), stored = Map<Text, Datum>(), is_text = Map<Text, Bool>()
  job_count = rng.between(2, max_jobs)
  record_count = rng.between(2, job_count * max_steps * 2)
  for record in 0..record_count {
    if record % 4 == 2 { continue }  // Jobs create these.
    is_text["r{record}"] = record % 3 == 1
    stored["r{record}"] = if record % 3 == 1 {
      :text("t{record}")
    } else {
      :number(big.Integer.from_int(record))
    }
  }

  jobs = List.filled_by(job_count, _ => {
    var author = Author { record_count, slips, is_text }
    List.filled_by(rng.between(1, max_steps), _ => author.line(edit rng))
  })

  Story { stored, jobs }
}

fn Author.line(edit self, edit rng: Rng) -> Line {
  record = rng.below(@record_count)
  is_text = (record % 3 == 1) != rng.chance(@slips)
  formula = @formula(is_text, edit rng)
  if rng.chance(0.1) {
    symbol = ["==", "!=", "<", "<=", ">", ">="][rng.below(6)]
    return :give_up(formula, symbol, @formula(is_text != rng.chance(@slips), edit rng))
  }

  // Half go to a few records, and a record mostly gets one kind, so that pieces can share them.
  total = if rng.chance(0.5) { record } else { [0, 2, 5][rng.below(3)] }
  if rng.chance(0.2) and (total % 3 != 1 or rng.chance(@slips)) and not @variables.has("r{total}") {
    verb = ["add", "lower", "raise"][if rng.chance(0.1) { rng.below(3) } else { total % 4 % 3 }]
    amount = @formula(rng.chance(@slips), edit rng)
    @is_text["r{total}"] = false
    return :contribute(verb, "r{total}", amount)
  }

  // A variable may hide a record, and may change its kind.
  name = if rng.chance(0.35) { "v{rng.below(3)}" } else { "r{record}" }
  @is_text[name] = is_text
  if name.starts_with("v") or rng.chance(0.1) { @variables.add(name) }
  if @variables.has(name) { :let(name, formula) } else { :set(name, formula) }
}

// A product has one constant side and a template has one text, so that values stay small.
fn Author.formula(self, is_text: Bool, edit rng: Rng) -> Formula {
  if is_text {
    if rng.chance(0.2) and @name(true, edit rng) is some(name) { return :name(name) }
    holes =
      [true, false].filter_map(kind => if rng.chance(0.6) { @name(kind, edit rng) } else { none })
    return :template(["", "a", "é "][rng.below(3)], holes)
  }

  match rng.below(12) {
    0..=1 => :sum(@formula(false, edit rng), @formula(false, edit rng))
    2 => :difference(@formula(false, edit rng), @formula(false, edit rng))
    3 => :product(@formula(false, edit rng), :digits(rng.below(1_000_000_000_000)))
    4 => :quotient(@formula(false, edit rng), @divisor(edit rng))
    5 => :negative(@formula(false, edit rng))
    6..=9 if @name(false, edit rng) is some(name) => :name(name)
    else => :digits(rng.below(100))
  }
}

// Most are in digits, so that jobs still get cut. Some of the others are shrunk, to be zero often.
fn Author.divisor(self, edit rng: Rng) -> Formula {
  if rng.chance(0.6) { return :digits(rng.between(1, 3)) }
  divisor = @formula(rng.chance(@slips), edit rng)
  if rng.chance(0.3) { :quotient(divisor, :digits(50)) } else { divisor }
}

// The job's latest names are the likeliest, so that values pass from one piece to the next.
fn Author.name(self, is_text: Bool, edit rng: Rng) -> Text? {
  if rng.chance(@slips) { return "r{rng.below(@record_count)}" }
  names = @is_text.keys().filter(name => @is_text[name] == is_text)
  rng.choice(if rng.chance(0.4) { names.last_items(2) } else { names })
}

pub fn Story.opening_source(self) -> Text {
  "batch opening\njob open\n" + listing(@stored).lines().map(line => "set {line}\n").join("")
}

pub fn Story.source(self) -> Text {
  var source = "batch story\n"
  for number, lines in @jobs {
    source.add("job j{number}\n")
    for line in lines {
      source.add(match line {
        :set(record, formula) => "set {record} = {formula.written()}\n"
        :let(variable, formula) => "let {variable} = {formula.written()}\n"
        :give_up(left, symbol, right) => "give up if {left.written()} {symbol} {right.written()}\n"
        :contribute("add", record, formula) => "add {formula.written()} to {record}\n"
        :contribute(verb, record, formula) => "{verb} {record} to {formula.written()}\n"
      })
    }
  }

  source
}

fn Formula.written(self) -> Text {
  match self {
    :digits(number) => "{number}"
    :name(name) => name
    :sum(a, b) => "({a.written()} + {b.written()})"
    :difference(a, b) => "({a.written()} - {b.written()})"
    :product(a, b) => "({a.written()} * {b.written()})"
    :quotient(a, :digits(0)) => "({a.written()} / (0))"  // A bare 0 would be refused.
    :quotient(a, b) => "({a.written()} / {b.written()})"
    :negative(a) => "(-{a.written()})"
    :template(label, holes) => "\"" + holes.map(hole => "\{{hole}}").join("") + label + "\""
  }
}

fn listing(records: Map<Text, Datum>) -> Text {
  lines = records.keys().sorted().map(name => match records[name] {
    :number(number) => "{name} = {number}\n"
    :text(text) => "{name} = \"{text}\"\n"
  })

  lines.join("")
}

// The variables that these lines of a job set, and whose values its later lines read. They're
// sorted.
pub fn Story.handed_on(self, job: Int, start: Int, end: Int) -> List<Text> {
  lines = @jobs[job]
  set = lines[start..end].filter_map(line => if line is :let(name, _) { copy name } else { none })
  Set.of(set).keys().filter(variable => is_read_before_set(variable, lines[end..])).sorted()
}

fn is_read_before_set(variable: Str, lines: [Line]) -> Bool {
  for line in lines {
    is_read = match line {
      :set(_, formula) | :let(_, formula) | :contribute(_, _, formula) => formula.mentions(variable)
      :give_up(left, _, right) => left.mentions(variable) or right.mentions(variable)
    }

    if is_read { return true }
    if line is :let(name, _) and name == variable { return false }
  }

  false
}

fn Formula.mentions(self, wanted: Str) -> Bool {
  match self {
    :digits(_) => false
    :name(name) => name == wanted
    :sum(a, b) | :difference(a, b) | :product(a, b) | :quotient(a, b) =>
      a.mentions(wanted) or b.mentions(wanted)
    :negative(a) => a.mentions(wanted)
    :template(_, holes) => holes.any(hole => hole == wanted)
  }
}

// The records as `show` prints them, and the jobs that gave up, in the file's order.
pub data Ending { records: Text, gave_up: List<Text> }

pub fn Story.one_at_a_time(self, order: [Int]) -> Ending {
  expect order.sorted() == List.filled_by(@jobs.size, job => job)
  var records = @stored, quitters = List<Int>()
  for job in order {
    outcome = run_job(@jobs[job], records) catch ZeroDivisor(_) { none }
    if outcome is some(after) { records = after } else { quitters.push(job) }
  }

  Ending { records: listing(records), gave_up: quitters.sorted().map(job => "j{job}") }
}

// Whether some step would get stuck, if its job got that far. Each job is tried first, where it has
// the fewest records, and then after the others, where those have set the kinds of the new ones.
pub fn Story.can_get_stuck(self) -> Bool {
  var records = @stored
  for lines in @jobs {
    _ = run_job(lines, @stored, may_give_up: false) catch _ { return true }
    records = (run_job(lines, records, may_give_up: false) catch _ { return true }) else records
  }

  false
}

// A name is missing, or a value is of the wrong kind.
pub data Stuck {}

// The job gives up.
data ZeroDivisor {}

type World { may_give_up: Bool, records: Map<Text, Datum>, variables: Map<Text, Datum> = Map() }

// Returns the records after the job, or none if a `give up if` holds.
fn run_job(
  lines: [Line],
  records: Map<Text, Datum>,
  may_give_up: Bool = true,
) -> Map<Text, Datum>? {
  var world = World { may_give_up, records }
  for line in lines {
    match line {
      :let(variable, formula) => world.variables[variable] = world.value(formula)
      :set(record, formula) => {
        value = world.value(formula)
        if world.records.get(record) is some(was) { _ = order_of(was, value) }
        world.records[record] = value
      }
      :give_up(left, symbol, right) => {
        sign = ["<", "=", ">"][order_of(world.value(left), world.value(right)) + 1]
        holds = if symbol == "!=" { sign != "=" } else { symbol.contains(sign) }
        if holds and may_give_up { return none }
      }
      :contribute(verb, record, formula) => {
        amount = world.number(formula)
        world.records[record] = :number(match world.records.get(record) {
          none => amount
          some(:text(_)) => fail Stuck {}
          some(:number(was)) => contributed(verb, was, amount)
        })
      }
    }
  }

  world.records
}

fn contributed(verb: Str, was: big.Integer, amount: big.Integer) -> big.Integer {
  (smaller, larger) = if was.sub(amount).sign() < 0 { (was, amount) } else { (amount, was) }
  match verb {
    "raise" => larger
    "lower" => smaller
    else => was.add(amount)
  }
}

// Returns -1, 0 or 1. Only values of one kind have an order.
fn order_of(a: Datum, b: Datum) -> Int {
  match (a, b) {
    (:number(x), :number(y)) => x.sub(y).sign()
    (:text(x), :text(y)) => if x == y { 0 } else if x.bytes < y.bytes { -1 } else { 1 }
    else => fail Stuck {}
  }
}

fn World.value(self, formula: Formula) -> Datum {
  match formula {
    :digits(number) => :number(big.Integer.from_int(number))
    :name(name) => @variables.get(name) else @records.get(name) else fail Stuck {}
    :sum(a, b) => :number(@number(a).add(@number(b)))
    :difference(a, b) => :number(@number(a).sub(@number(b)))
    :product(a, b) => :number(@number(a).mul(@number(b)))
    :quotient(a, b) => {
      (dividend, divisor) = (@number(a), @number(b))
      if divisor.is_zero() {
        if @may_give_up { fail ZeroDivisor {} }
        return :number(dividend)  // Only its kind matters then.
      }

      division = dividend.abs().div_rem_floor(divisor.abs()) else panic("not 0")
      :number(division.quotient.mul_int(dividend.sign() * divisor.sign()))
    }
    :negative(a) => :number(@number(a).mul_int(-1))
    :template(label, holes) => {
      parts = holes.map(hole => match @value(:name(hole)) {
        :number(number) => "{number}"
        :text(text) => text
      })

      :text(parts.join("") + label)
    }
  }
}

fn World.number(self, formula: Formula) -> big.Integer {
  :number(number) = @value(formula) else fail Stuck {}
  number
}
