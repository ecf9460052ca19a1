// These tests run the real main on jobs that add to, raise and lower shared records.
import server/scenarios { CommandResult, power_loss, run_command, write_file }
import ./machine { printed, refusal, with_store, with_tool }

fn expect_plan(jobs: Str, plan: Str) {
  with_tool(() => {
    write_file("jobs", jobs)
    expect run_command("plan jobs") == printed(plan)
  })
}

test "adding to one total rejects no cut" with scenarios {
  jobs = """
    batch monday
    job letters
      set letter.ann = "You hold \{balance.ann}."
      set letter.bob = "You hold \{balance.bob}."
    job pay-ann
      give up if balance.ann < 10
      set balance.ann = balance.ann - 10
      add 10 to fees
    job pay-bob
      give up if balance.bob < 10
      set balance.bob = balance.bob - 10
      add 10 to fees
    """
  plan = """
    job letters: 2 pieces
      piece 1: line 3
      piece 2: line 4
    job pay-ann: 3 pieces
      piece 1: line 6
      piece 2: line 7
      piece 3: line 8
    job pay-bob: 3 pieces
      piece 1: line 10
      piece 2: line 11
      piece 3: line 12
    """
  expect_plan(jobs, plan)
}

test "a cycle through different uses is explained in their words" with scenarios {
  jobs = """
    batch tuesday
    job pay
      add 10 to fees
      raise mark to 10
      add 1 to count
    job audit
      set seen = fees
      lower mark to 5
      add 1 to count
    """
  plan = """
    job pay: 2 pieces
      piece 1: lines 3-4
        no cut between lines 3 and 4: it would close this cycle
          conflict on fees: pay line 3 adds, audit line 7 reads
          same job: audit lines 7 and 8
          conflict on mark: audit line 8 lowers, pay line 4 raises
          same job: pay lines 4 and 3
      piece 2: line 5
    job audit: 2 pieces
      piece 1: lines 7-8
        no cut between lines 7 and 8: it would close this cycle
          conflict on fees: audit line 7 reads, pay line 3 adds
          same job: pay lines 3 and 4
          conflict on mark: pay line 4 raises, audit line 8 lowers
          same job: audit lines 8 and 7
      piece 2: line 9
    """
  expect_plan(jobs, plan)
}

const fees: [u8] = embed "../examples/fees.jobs"

test "README's example has a piece for each step, which it wouldn't with `set`" with scenarios {
  with_tool(() => {
    write_file("fees", fees)
    expect run_command("plan fees").stdout.lines().filter(line => line.starts_with("job "))
      == ["job letters: 2 pieces", "job pay-ann: 3 pieces", "job pay-bob: 3 pieces"]

    var with_set = fees.utf8_lossy()
    for fee in [1, 2] {
      with_set = with_set.replace("add {fee} to fees", "set fees = fees + {fee}")
    }

    write_file("fees", with_set)
    expect run_command("plan fees").stdout.starts_with("job letters: 1 piece\n")
  })
}

const wednesday = """
  batch wednesday
  job ann
    add 30 to fees
    raise high to -30
    lower low to 30
  job bob
    add -5 to fees
    raise high to -5
    lower low to 45
    set note = "sent"
  job cyd
    add 1000 to fees
    add 1 to bounced
    give up if 1 == 1
  """

const wednesday_summary = """
  batch wednesday finished: 2 jobs done, 1 gave up, 7 pieces committed
    job cyd gave up at line 14
  """

const wednesday_records = """
  fees = 25
  high = -5
  low = 30
  note = "sent"
  """

test "pieces share their totals, and each contribution counts once after a stop" with scenarios {
  trace = """
    ann piece 1 begins
    bob piece 1 begins
    cyd piece 1 begins
    ann piece 1 runs line 3 and commits
    bob piece 1 runs line 7 and commits
    cyd piece 1 runs line 12
    ann piece 2 begins
    bob piece 2 begins
    cyd piece 1 runs line 13
    ann piece 2 runs line 4 and commits
    batch wednesday is unfinished: 0 jobs done, 0 gave up, 3 left, 3 pieces committed
    """
  with_tool(() => {
    write_file("wednesday", wednesday)
    stopped = run_command("run db wednesday --trace --stop-after 3")
    expect stopped.exit_code == 4 and stopped.stdout == trace + "\n"

    // Bob's raise and Cyd's additions were under way, but hadn't committed.
    expect run_command("show db --partial") == printed("fees = 25\nhigh = -30")
    expect run_command("resume db") == printed(wednesday_summary)
    expect run_command("show db") == printed(wednesday_records)
  })
}

fn after_wednesday(jobs: Str, scene: fn()) {
  with_store(wednesday, () => {
    write_file("jobs", jobs)
    scene()
  })
}

test "a batch that adds to a text is refused whole" with scenarios {
  after_wednesday("batch bad\njob a\n  add 1 to fees\n  add 1 to note\n", () => {
    expect run_command("run db jobs") == refusal("line 4: note has to stay a text")
    expect run_command("show db") == printed(wednesday_records)
  })
}

test "a variable in the place of a record is refused by `plan` and by `run`" with scenarios {
  after_wednesday("batch bad\njob a\nlet fees = 1\nadd 1 to fees", () => {
    expect run_command(each("plan jobs", "run db jobs"))
      == refusal("line 4: column 10: fees is a variable, so use `let`")
  })
}

test "a piece that adds to a total and reads it has it alone" with scenarios {
  jobs = """
    batch thursday
    job dee
      add 10 to fees
      give up if fees > 40
    job eve
      add 10 to fees
      give up if fees > 40
    """
  trace = """
    dee piece 1 begins
    eve piece 1 waits for fees
    dee piece 1 runs line 3
    dee piece 1 runs line 4 and commits
    eve piece 1 runs line 6
    eve piece 1 gives up at line 7
    batch thursday finished: 1 job done, 1 gave up, 1 piece committed
      job eve gave up at line 7
    """
  after_wednesday(jobs, () => {
    expect run_command("run db jobs --trace") == printed(trace)
    expect run_command("show db fees") == printed("35")
  })
}

// Each addition has its own digit of `fees`, so one that's lost or repeated shows there. The audit
// has to see each payer's two figures together, or neither.
const payments = """
  batch payments
  job ann
    add 1 to fees
    add 10 to fees
    raise high to 7
  job bob
    add 100 to fees
    raise high to 9
    lower low to 3
  job quit
    add 1000 to fees
    lower low to 1
    add 1 to bounced
    give up if 1 == 1
  job cyd
    add 10000 to fees
    add 2 to paid
    add 2 to owed
  job audit
    add 0 to paid
    add 0 to owed
    let seen = paid
    set gap = owed - seen
  """

test "whatever fails, each contribution counts exactly once" with scenarios {
  with_tool(() => {
    write_file("payments", payments)
    command = "run db payments --sync-every {each(1, 4)}"
    _ = simulate(() => [run_command("{command} --stop-after 4"), run_command(command)])
    expect run_command(command).exit_code == 0
    power_loss()
    expect run_command("show db")
      == printed("fees = 10111\ngap = 0\nhigh = 9\nlow = 3\nowed = 2\npaid = 2")
  })
}
