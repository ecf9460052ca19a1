import big
import ./batch_syntax { parse_batch }
import ./passages { Passage }

// The store has a number n and a text t.
fn verdict_on(jobs: Str) -> Text {
  var stored = Map<Text, Value>()
  stored["n"] = :number(big.Integer.from_int(1))
  stored["t"] = :text(Passage("a"))
  admit(parse_batch("batch b\n{jobs}").jobs, stored) catch Inadmissible(e) {
    return "{e.line}: {e.problem.message()}"
  }

  "admitted"
}

test "a job may read stored records, and what it has set itself" {
  expect verdict_on("job j\nset a = n\nlet x = a + 1\nlet x = \"\{x}\"\ngive up if x == t")
    == "admitted"
}

test "a job can't count on a record that another job creates, or that it creates later" {
  missing = "a isn't in the store, and this job hasn't set it yet"
  expect verdict_on("job j\nset a = 1\njob k\nset b = a") == "5: {missing}"
  expect verdict_on("job j\nset a = a + 1") == "3: {missing}"
  expect verdict_on("job j\nlet a = 1\njob k\ngive up if 1 < a") == "5: {missing}"
}

test "a record keeps its kind" {
  expect verdict_on("job j\nset n = t") == "3: n has to stay a number"
  expect verdict_on("job j\nset a = t\njob k\nset a = n") == "5: a has to stay a text"
}

test "texts and numbers aren't mixed" {
  expect verdict_on("job j\nlet n = t\nlet x = n + 1") == "4: a text can't be used in arithmetic"
  expect verdict_on("job j\ngive up if n == t") == "3: a number can't be compared with a text"
}

fn each_contribution(record: Str, value: Str) -> Text {
  each("add {value} to {record}", "raise {record} to {value}", "lower {record} to {value}")
}

test "a contribution may create its record, which only its own job can then read" {
  step = each_contribution("a", "n")
  missing = "a isn't in the store, and this job hasn't set it yet"
  expect verdict_on("job j\n{step}\nset b = a + 1\njob k\n{step}") == "admitted"
  expect verdict_on("job j\n{step}\njob k\nset b = a") == "5: {missing}"
  expect verdict_on("job j\n{each_contribution("a", "a")}") == "3: {missing}"
}

test "a contribution's value is a number" {
  expect verdict_on("job j\n{each_contribution(each("a", "n", "t"), each("t", `"1"`))}")
    == "3: `add`, `raise` and `lower` need a number, and this value is a text"
}

test "its record isn't a text in the store, or anywhere in the batch" {
  step = each_contribution("a", "1")
  expect verdict_on("job j\n{each_contribution("t", "1")}") == "3: t has to stay a text"
  expect verdict_on("job j\nset a = t\njob k\n{step}") == "5: a has to stay a text"
  expect verdict_on("job j\n{step}\njob k\nset a = t")
    == "5: a has to stay a number, since line 3 needs one"
}

test "the contribution that needs a number is named, even if it comes after the refused step" {
  expect verdict_on("job j\nset a = 1\nset a = t\njob k\n{each_contribution("a", "1")}")
    == "4: a has to stay a number, since line 6 needs one"
  expect verdict_on("job j\nset a = 1\nset a = t") == "4: a has to stay a number"
  expect verdict_on("job j\n{each_contribution("n", "1")}\nset n = t")
    == "4: n has to stay a number"
}
