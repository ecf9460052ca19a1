import ./in_memory { ledger_after, run }

test "a job that gives up changes nothing, though it saw its own writes" {
  var ledger = ledger_after("batch a\njob j\nset n = 1")
  _ = run(edit ledger, "batch b\njob j\nset n = 2\nset m = 2\ngive up if n == 2\nset k = 3")
  expect ledger.records.keys() == ["n"] and ledger.records["n"].plain_text() == "1"
}

test "each comparison gives up when it should" {
  (symbol, expected) =
    each(("<", "+--"), ("<=", "++-"), ("==", "-+-"), ("!=", "+-+"), (">=", "-++"), (">", "--+"))
  (lefts, right) = each((["-10", "9", "10"], "9"), ([`"10"`, `"9"`, `"a"`], `"9"`))
  for index, left in lefts {
    ledger = ledger_after("batch b\njob j\ngive up if {left} {symbol} {right}")
    expect ledger.finished["b"].give_ups.size == if expected[index] == '+' { 1 } else { 0 }
  }
}

test "a contribution creates its record or changes it, and its job sees that" {
  (steps, expected) = each(
    ("add -5 to x", "-5"),
    ("raise x to -5", "-5"),
    ("lower x to 5", "5"),
    ("set x = 3\nadd -5 to x", "-2"),
    ("set x = -3\nraise x to -5\nraise x to -4", "-3"),
    ("set x = 3\nlower x to 5\nlower x to -4", "-4"),
    ("add 3 to x\nadd x to x\nraise x to x + 1", "7"),
    ("add 3 to x\nraise x to 10\nadd 4 to x\nlower x to 12", "12"),
    ("add 3 to x\nset x = 1\nadd 1 to x", "2"),
    ("add 9223372036854775807 to x\nadd 1 to x", "9223372036854775808"),
  )

  // With a last step that may give up, the job is one piece.
  ending = each("", "give up if 1 == 2")
  ledger = ledger_after("batch b\njob j\n{steps}\nset seen = x\n{ending}")
  expect ledger.records["x"].plain_text() == expected
  expect ledger.records["seen"].plain_text() == expected
}

test "pieces that contribute alike never wait, and one that gives up takes only its own part away" {
  jobs = List.filled_by(5, n => """
    job j{n}
      add {n + 1} to sum
      raise high to {n}
      lower low to {-n}
      add 100 to sum
      give up if {n} == 4

    """)
  (opening, expected) =
    each(("", "410 3 -3"), ("job j\nset sum = 1000\nset high = 9\nset low = 9", "1410 9 -3"))
  var ledger = ledger_after("batch a\n{opening}")
  turns = run(edit ledger, "batch b\n" + jobs.join(""))
  expect turns[..5].all(turn => turn.event == :asked_for_locks([]))
  expect ["sum", "high", "low"].map(name => ledger.records[name].plain_text()).join(" ") == expected
}
