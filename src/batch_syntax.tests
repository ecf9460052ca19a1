import ./jobs { Mode, footprint }

const sample = """
  # Comments and blank lines are skipped.
  batch 2027-01-07

  job pay-ann
    give up if balance <= fee * (2 + 1) / 3  # so are these
    let fee = fee + 1
    set balance = balance - fee
  job letter
    set letter = "#\{name}: \{fee}\\n"
  job figures
    add -fee to refunds
    raise high to 2 * fee
    lower low to fee
  """

pub fn mistake_in(source: Str) -> Text {
  _ = parse_batch(source) catch e { return "{e.line}: {e.message}" }
  "none"
}

test "a batch has jobs, whose steps know their lines" {
  batch = parse_batch(sample)
  expect batch.name == "2027-01-07"
    and batch.jobs.map(job => job.name) == ["pay-ann", "letter", "figures"]
  expect batch.jobs[0].steps.map(step => (step.line, step.may_give_up()))
    == [(5, true), (6, false), (7, false)]
  expect parse_batch("\u{feff}" + sample.replace("\n", "\r\n")) == batch
}

test "a name is a variable from its `let` to the end of its job" {
  [pay, letter, _] = parse_batch(sample).jobs else panic("three jobs")
  expect footprint(pay.steps[1..2]) == Map.of_pairs([("fee", Mode.read)])
  expect footprint(pay.steps[2..]) == Map.of_pairs([("balance", Mode.write)])
  expect footprint(letter.steps).get("fee") == :read
}

test "a record that's written and then read still counts as written" {
  job = parse_batch("batch b\njob j\nset a = 1\ngive up if b < a + c").jobs[0]
  expect footprint(job.steps) == Map.of_pairs([("a", Mode.write), ("b", :read), ("c", :read)])
}

test "a record that's used in two ways, even by one step, counts as written" {
  (steps, mode) = each(
    ("add 1 to a\nadd b to a", Mode.contribute(:add)),
    ("raise a to b", :contribute(:raise)),
    ("lower a to b", :contribute(:lower)),
    ("add a to a", :write),
    ("set a = a + 1", :write),
    ("add 1 to a\nlet x = a", :write),
    ("let x = a\nlower a to x", :write),
    ("raise a to 1\nlower a to 2\nraise a to 1", :write),
  )
  expect footprint(parse_batch("batch b\njob j\n{steps}").jobs[0].steps)["a"] == mode
}

test "each comparison is read as itself" {
  comparison = each(Comparison.all)
  step = parse_batch("batch b\njob j\ngive up if 1{comparison.symbol}2").jobs[0].steps[0]
  expect step.action is :give_up_if(_, found, _) and found == comparison
}

test "mistakes are reported with their line" {
  expect mistake_in("") == "1: expected `batch NAME`"
  expect mistake_in("\njob a") == "2: column 1: expected `batch NAME`"
  expect mistake_in("batch") == "1: column 6: expected a name"
  expect mistake_in("batch b\nset a = 1") == "2: column 1: expected `job NAME`"
  expect mistake_in("batch b\njob j\njob k\nset a = 1") == "2: job j has no steps"
  expect mistake_in("batch b\njob j\nset a = 1\njob j") == "4: there's already a job j"
  expect mistake_in("batch b\njob j\nset a = 1 2") == "3: column 11: expected the end of the line"
  expect mistake_in("batch b\njob j\nlet a = 1\nset a = 2")
    == "4: column 5: a is a variable, so use `let`"
  expect mistake_in("batch b\njob j\ngive up if a = 1")
    == "3: column 14: expected ==, !=, <, <=, > or >="
  expect mistake_in("batch b\njob j\n stop")
    == "3: column 2: expected `set`, `let`, `add`, `raise`, `lower`, `give up if` or `job`"
}

test "`add`, `raise`, `lower` and `to` can still be names" {
  name = each("add", "raise", "lower", "to")
  (contribution, line) = each(
    (Contribution.add, "add {name} to {name}"),
    (Contribution.raise, "raise {name} to {name}"),
    (Contribution.lower, "lower {name} to {name}"),
  )
  steps = parse_batch("batch {name}\njob {name}\n{line}\nset {name} = {name}").jobs[0].steps
  :set_record(_, value) = steps[1].action else panic("it's a `set`")
  expect steps[0].action == :contribute(name, contribution, value)
}

test "a malformed contribution is reported with its line" {
  (step, mistake) = each(
    ("add", "column 4: expected a number, a text or a name"),
    ("add 1", "column 6: expected `to`"),
    ("add to fees", "column 8: expected `to`"),
    ("add 1 tofees", "column 7: expected `to`"),
    ("add 1 to", "column 9: expected a name"),
    ("add 1 to 2", "column 10: expected a name"),
    ("add 1 to a + b", "column 12: expected the end of the line"),
    ("add 1 to v", "column 10: v is a variable, so use `let`"),
    ("raise 1 to a", "column 7: expected a name"),
    ("raise a = 1", "column 9: expected `to`"),
    ("raise v to 1", "column 7: v is a variable, so use `let`"),
    ("lower a to", "column 11: expected a number, a text or a name"),
    ("lower v to 1", "column 7: v is a variable, so use `let`"),
  )
  expect mistake_in("batch b\njob j\nlet v = 1\n{step}") == "4: {mistake}"
}

test "a damaged file is read or refused, and nothing panics" (position: u16, new_byte: u8?) {
  var damaged = copy sample.bytes
  index = Int(position) % damaged.size
  if new_byte is some(byte) { damaged[index] = byte } else { damaged.truncate(index) }
  _ = mistake_in(damaged.utf8_lossy())
}
