// These tests run the real main on jobs that divide by records and variables.
import server/scenarios { CommandResult, power_loss, run_command, write_file }
import ./machine { printed, refusal, with_tool }

const day = """
  batch day
  job pay-ann
    add 30 to paid
    add 1 to payments
  job pay-bob
    add 11 to paid
    add 1 to payments
  job open
    set refunded = 0
    set refunds = 0
    set name.ann = "Ann"
  """

fn after_day(jobs: Str, scene: fn()) {
  with_tool(() => {
    write_file("day", day)
    opened = run_command("run db day")
    expect opened.exit_code == 0
    expect opened.stdout == "batch day finished: 3 jobs done, 0 gave up, 7 pieces committed\n"
    write_file("jobs", jobs)
    scene()
  })
}

test "averages and shares are worked out, and a zero count stops only its own job" with scenarios {
  night = """
    batch night
    job average
      let each = paid / payments
      set report.paid = "Average payment: \{each}"
    job refund-average
      set average.refund = refunded / refunds
      set report.refunds = "Average refund: \{average.refund}"
    job share
      add 100 * 30 / paid to percent.ann
    job check
      set checked = 1
      give up if paid / (payments - 2) > 5
    job signs
      let seven = 7
      let two = 2
      set q.a = seven / -two
      set q.b = -7 / -2
      set q.c = 100 / seven * seven
      set q.d = 100 / two / (seven - 2) + 1
      set q.e = -1 / seven
      set q.f = 1000000000000000000000000000001 / (two * -500000000000000000000)
      give up if seven / two != 3
    """
  summary = """
    batch night finished: 3 jobs done, 2 gave up, 4 pieces committed
      job refund-average gave up at line 6
      job check gave up at line 12
    """
  records = """
    name.ann = "Ann"
    paid = 41
    payments = 2
    percent.ann = 73
    q.a = -3
    q.b = 3
    q.c = 98
    q.d = 11
    q.e = 0
    q.f = -1000000000
    refunded = 0
    refunds = 0
    report.paid = "Average payment: 20"
    """
  after_day(night, () => {
    expect run_command("run db jobs") == printed(summary)
    expect run_command("show db") == printed(records)
    expect run_command("status db").stdout.ends_with(summary + "\n")
  })
}

const average: [u8] = embed "../examples/average.jobs"

test "README's example works out one average, and gives up on the other" with scenarios {
  summary = """
    batch average finished: 1 job done, 1 gave up, 2 pieces committed
      job refunds gave up at line 8
    """
  after_day(average.utf8_lossy(), () => {
    expect run_command("run db jobs") == printed(summary)
    expect run_command("show db report.paid") == printed("Average payment: 20")
  })
}

test "the trace says where a zero divisor made a job give up" with scenarios {
  trace = """
    most piece 1 begins
    most piece 1 gives up at line 3
    batch empty finished: 0 jobs done, 1 gave up, 0 pieces committed
      job most gave up at line 3
    """
  after_day("batch empty\njob most\n  raise worst to paid / refunds\n", () => {
    expect run_command("run db jobs --trace") == printed(trace)
  })
}

test "a zero divisor in any step undoes all that its job did" with scenarios {
  step = each(
    "set x = 0 / refunds",
    "let x = 0 / refunds",
    "add 1 / refunds to paid",
    "raise x to 1 / refunds",
    "lower x to 1 / refunds",
    "give up if 1 / refunds == 9",
    "give up if 9 == 1 / refunds",
    "set x = 1 / (payments - 3)",
    "set x = 1 / -0",
  )
  summary = """
    batch b finished: 0 jobs done, 1 gave up, 0 pieces committed
      job j gave up at line 5
    """
  after_day("batch b\njob j\nset early = 1\nadd 1 to payments\n{step}\nset late = 1", () => {
    before = run_command("show db")
    expect run_command("run db jobs") == printed(summary)
    expect run_command("show db") == before
  })
}

test "a divisor that's a text, can't be read or is written as zero is refused" with scenarios {
  (command, divisor, message) = each(
    ("run db", "name.ann", "a text can't be used in arithmetic"),
    ("run db", "count", "count isn't in the store, and this job hasn't set it yet"),
    ("run db", "0", "column 24: can't divide by zero"),
    ("plan", "0", "column 24: can't divide by zero"),
  )
  after_day("batch bad\njob wrong\n  set average = paid / {divisor}\n", () => {
    expect run_command("{command} jobs") == refusal("line 3: {message}")
  })
}

test "a divisor's record is read, and so can close a cycle" with scenarios {
  jobs = """
    batch beside
    job report
      let each = 100 / payments
      set report = paid + each
    job pay
      add 1 to payments
      add 5 to paid
    """
  plan = """
    job report: 1 piece
      piece 1: lines 3-4
        no cut between lines 3 and 4: it would close this cycle
          conflict on payments: report line 3 reads, pay line 6 adds
          same job: pay lines 6 and 7
          conflict on paid: pay line 7 adds, report line 4 reads
          same job: report lines 4 and 3
    job pay: 1 piece
      piece 1: lines 6-7
        no cut between lines 6 and 7: it would close this cycle
          conflict on payments: pay line 6 adds, report line 3 reads
          same job: report lines 3 and 4
          conflict on paid: report line 4 reads, pay line 7 adds
          same job: pay lines 7 and 6
    """
  after_day(jobs, () => { expect run_command("plan jobs") == printed(plan) })
}

test "a plan says that a step which divides by a record may give up" with scenarios {
  plan = """
    job j: 2 pieces
      piece 1: lines 3-4
        no cut between lines 3 and 4: line 4 may give up
      piece 2: line 5
    """
  after_day("batch b\njob j\nset a = 1\nset b = paid / payments\nset c = paid / 2", () => {
    expect run_command("plan jobs") == printed(plan)
  })
}

test "so may one whose divisor is only numbers, but just if they come to zero" with scenarios {
  jobs = """
    batch rates
    job other
      set z = 1
    job daily
      set a = 1
      set b = a / (1 - 1)
      set c = 2880 / (24 * 60)
      set d = c / -2
    """
  plan = """
    job daily: 3 pieces
      piece 1: lines 5-6
        no cut between lines 5 and 6: line 6 may give up
      piece 2: line 7
      piece 3: line 8
    """
  after_day(jobs, () => { expect run_command("plan jobs --job daily") == printed(plan) })
}

// Cyd's zero comes after it has added to a total that it shares with Ann. The average is the same
// before and after Ann's payment, but not halfway through it.
const busy_night = """
  batch busy
  job ann
    add 1 to fees
    add 19 to paid
    add 1 to payments
  job cyd
    add 10 to fees
    set average.refund = refunded / refunds
  job report
    let each = paid / payments
    add 100 to fees
    set average.paid = each
  """

test "whatever fails, a batch with a zero divisor finishes, without that job" with scenarios {
  records = """
    average.paid = 20
    fees = 101
    name.ann = "Ann"
    paid = 60
    payments = 3
    refunded = 0
    refunds = 0
    """
  after_day(busy_night, () => {
    command = "run db jobs --sync-every {each(1, 4)}"
    _ = simulate(() => [run_command("{command} --stop-after 2"), run_command(command)])
    last = run_command(command)
    expect last.exit_code == 0 and last.stdout.ends_with("  job cyd gave up at line 8\n")
    power_loss()
    expect run_command("show db") == printed(records)
  })
}
