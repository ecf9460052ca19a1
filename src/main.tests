// These tests run the real main on a simulated machine.
import server/scenarios { CommandResult, remove_file, run_command, start_command, write_file }
import ./accounts { night_summary, opened, with_accounts, with_examples }
import ./chopping { chop_all }
import ./machine {
  ended_pieces, printed, printed_by_new_store, refusal, store_failure, with_store, with_tool,
}
import ./serial_orders { serial_order }
import ./stories { Story }

test "a plan lists the pieces, and explains each rejected cut" with scenarios {
  expected = """
    job transfer: 2 pieces
      piece 1: line 4
      piece 2: lines 5-6
        no cut between lines 5 and 6: it would close this cycle
          conflict on balance.ann: transfer line 5 writes, report line 9 reads
          same job: report lines 9 and 10
          conflict on balance.bob: report line 10 reads, transfer line 6 writes
          same job: transfer lines 6 and 5
    job report: 3 pieces
      piece 1: lines 9-10
        no cut between lines 9 and 10: it would close this cycle
          conflict on balance.ann: report line 9 reads, transfer line 5 writes
          same job: transfer lines 5 and 6
          conflict on balance.bob: transfer line 6 writes, report line 10 reads
          same job: report lines 10 and 9
      piece 2: line 11
      piece 3: line 12
    job interest: 3 pieces
      piece 1: line 15
      piece 2: line 16
      piece 3: line 17
    job reminder: 1 piece
      piece 1: lines 20-21
        no cut between lines 20 and 21: line 21 may give up
    """
  with_examples(() => { expect run_command("plan night") == printed(expected) })
}

test "a plan can be asked for one job, which is still judged among all" with scenarios {
  with_examples(() => {
    whole = run_command("plan night").stdout
    report = "job report" + whole.split_text("job report").list()[1].cut_text("job interest").0
    expect run_command("plan night --job report") == CommandResult { stdout: report }
    expect run_command("plan night --job x") == refusal("there's no job x")
  })
}

test "a file that's wrong or missing is reported" with scenarios {
  with_tool(() => {
    write_file("bad", "batch b\njob j\n")
    expect run_command("plan bad") == refusal("line 2: job j has no steps")
    expect run_command("plan x")
      == CommandResult { exit_code: 2, stderr: "chop: x: no such file or folder\n" }
    expect run_command("").exit_code == 2
  })
}

test "a reader that goes away ends the tool with 141" with scenarios {
  with_examples(() => {
    process = start_command("plan night")
    process.close_output()
    expect process.wait_for_exit(1m) == 141
  })
}

test "a night's jobs change the records" with scenarios {
  records = """
    balance.ann = 70
    balance.bob = 50
    letter.ann = "Dear Ann,\\nyour savings earned 100."
    name.ann = "Ann"
    name.bob = "Bob"
    report = "We hold 5220."
    savings.ann = 5100
    """
  with_accounts(() => {
    expect run_command("run db night") == printed(night_summary)
    expect run_command("show db") == printed(records)
    expect run_command("show db letter.ann") == printed("Dear Ann,\nyour savings earned 100.")
    expect run_command("show db letter.bob") == refusal("there's no record letter.bob")
  })
}

test "a batch isn't run twice, and its name can't be used again" with scenarios {
  with_accounts(() => {
    expect run_command("run db night") == printed(night_summary)
    again = run_command("run db night")
    expect again.exit_code == 0 and again.stdout == night_summary + "\n"
    expect again.stderr.contains("had already finished")
    expect run_command("run db opening").stderr.contains("had already finished")

    write_file("other", "batch opening\njob j\nset balance.ann = 0")
    expect run_command("run db other")
      == refusal("the store has a batch opening from a different file, so rename this one")
    expect run_command("show db balance.ann") == printed("70")
  })
}

test "a file that differs by one byte, or only in its order, isn't the same batch" with scenarios {
  original = "# a" + " ".repeat(10_000) + "\nbatch b\njob j\nset x = 12\nset y = 3"
  edited = each(
    original.replace("# a", "# b"),
    original.replace("12", "13"),
    original.replace("12", "21"),
    original.replace("3", "4"),
    original + "\n",
  )
  (options, exit_code) = each(("", 0), ("--stop-after 1", 4))
  with_tool(() => {
    write_file("jobs", original)
    expect run_command("run db jobs {options}").exit_code == exit_code
    before = run_command("show db --partial")

    write_file("jobs", edited)
    expect run_command("run db jobs")
      == refusal("the store has a batch b from a different file, so rename this one")
    expect run_command("show db --partial") == before

    write_file("moved", original)
    expect run_command("run db moved").exit_code == 0
    expect run_command("show db") == printed("x = 12\ny = 3")
  })
}

test "a batch with a step that could fail is refused whole" with scenarios {
  with_accounts(() => {
    write_file("bad", "batch b\njob j\nset balance.ann = 0\nset x = balance.anne")
    expect run_command("run db bad")
      == refusal("line 4: balance.anne isn't in the store, and this job hasn't set it yet")
    expect run_command("show db") == printed(opened)
  })
}

test "a batch may be empty, and what `show` prints can be set again" with scenarios {
  record = `t = "\\n \" \{a} é\n"`
  with_tool(() => {
    write_file("empty", "batch empty")
    expect run_command("run db empty")
      == printed_by_new_store("batch empty finished: 0 jobs done, 0 gave up, 0 pieces committed")
    write_file("text", "batch text\njob j\nset {record}")
    expect run_command("run db text").exit_code == 0
    expect run_command("show db") == printed(record)
  })
}

test "a store that isn't there is reported" with scenarios {
  with_tool(() => {
    expect run_command(each("show db", "status db", "resume db"))
      == store_failure("there's no store there")
  })
}

test "a store that has lost a file isn't said not to be there" with scenarios {
  with_accounts(() => {
    remove_file("db/log.1")
    expect run_command("show db") == store_failure("one of the store's two files is missing")
  })
}

test "a stopped batch holds the store until it's resumed" with scenarios {
  unfinished = """
    batch 2027-01-07 is unfinished: 0 jobs done, 0 gave up, 4 left, 2 pieces committed
    """
  status = """
    batch opening finished: 1 job done, 0 gave up, 5 pieces committed
    {unfinished}
      job transfer has committed 1 of 2 pieces
      job report has committed 0 of 3 pieces
      job interest has committed 1 of 3 pieces
      job reminder has committed 0 of 1 piece
    """
  with_accounts(() => {
    stderr = "chop: stopped early, so resume this batch later\n"
    expect run_command("run db night --stop-after 2")
      == CommandResult { ..printed(unfinished), exit_code: 4, stderr }
    expect run_command("status db") == printed(status)
    expect run_command("show db")
      == refusal("batch 2027-01-07 is unfinished, and --partial would show jobs half done")
    expect run_command("show db --partial") == printed(opened)

    write_file("other", "batch other\njob j\nset a = 1")
    expect run_command("run db other")
      == refusal("batch 2027-01-07 is unfinished, so resume it first")
    write_file("edited", "batch 2027-01-07\njob j\nset a = 1")
    expect run_command("run db edited")
      == refusal("the store has a batch 2027-01-07 from a different file, so rename this one")

    expect run_command(each("resume db", "run db night")) == printed(night_summary)
    expect run_command("show db savings.ann") == printed("5100")
    expect run_command("resume db") == printed("no batch is unfinished")
    expect run_command("run db other").exit_code == 0
  })
}

test "in the middle of a batch, no record is shown or denied without --partial" with scenarios {
  with_accounts(() => {
    expect run_command("run db night --stop-after 4").exit_code == 4

    // The batch has changed the first, never uses the second, and has yet to create the third.
    expect run_command("show db {each("savings.ann", "name.ann", "report")}")
      == refusal("batch 2027-01-07 is unfinished, and --partial would show jobs half done")
    expect run_command("show db savings.ann --partial") == printed("5000")
  })
}

test "`status` leaves out the jobs that are done or gave up" with scenarios {
  status = """
    batch b is unfinished: 1 job done, 1 gave up, 1 left, 2 pieces committed
      job quit gave up at line 5
      job long has committed 1 of 2 pieces
    """
  with_tool(() => {
    write_file(
      "jobs",
      "batch b\njob short\nset a = 1\njob quit\ngive up if 1 == 1\njob long\nset b = 1\nset c = 1",
    )
    expect run_command("run db jobs --stop-after 3").exit_code == 4
    expect run_command("status db") == printed(status)
  })
}

test "a batch can be run one piece at a time" with scenarios {
  with_accounts(() => {
    for _ in 0..8 {
      expect run_command("run db night --stop-after 1").exit_code == 4
    }

    expect run_command("resume db --stop-after 1") == printed(night_summary)
    expect run_command("show db letter.ann") == printed("Dear Ann,\nyour savings earned 100.")
    expect run_command("resume db --stop-after 0").exit_code == 2
  })
}

test "a generated batch that's stopped again and again ends as a one-at-a-time run would" (
  seed: u32,
  stop_after: u8,
  sync_every: u8,
) with scenarios {
  story = Story.from_seed(seed, max_jobs: 8, max_steps: 8)
  options = "--trace --stop-after {stop_after % 12 + 1} --sync-every {sync_every % 12 + 1}"
  with_store(story.opening_source(), () => {
    write_file("story", story.source())
    var last = run_command("run db story {options}"), trace = copy last.stdout
    while last.exit_code == 4 {
      last = run_command("resume db {options}")
      trace.add(last.stdout)
    }

    expect last.exit_code == 0
    jobs = chop_all(parse_batch(story.source()).jobs)
    ended = ended_pieces(trace).map(end => end.job[1..].to_int() else panic("a story's job"))
    expected = story.one_at_a_time(serial_order(jobs, ended))
    expect run_command("show db") == CommandResult { stdout: expected.records }
    give_ups = last.stdout.lines().filter(line => line.contains(" gave up at "))
    expect give_ups.map(line => copy line.words().list()[1]) == expected.gave_up
  })
}

test "the trace shows the pieces interleaving and waiting for locks" with scenarios {
  trace = """
    transfer piece 1 begins
    report piece 1 begins
    interest piece 1 begins
    reminder piece 1 begins
    transfer piece 1 runs line 4 and commits
    report piece 1 runs line 9
    interest piece 1 runs line 15 and commits
    reminder piece 1 runs line 20
    transfer piece 2 waits for balance.ann, balance.bob
    report piece 1 runs line 10 and commits
    interest piece 2 begins
    reminder piece 1 gives up at line 21
    report piece 2 waits for savings.ann
    interest piece 2 runs line 16 and commits
    transfer piece 2 runs line 5
    report piece 2 runs line 11 and commits
    interest piece 3 begins
    transfer piece 2 runs line 6 and commits
    report piece 3 begins
    interest piece 3 runs line 17 and commits
    report piece 3 runs line 12 and commits
    """
  with_accounts(() => {
    expect run_command("run db night --trace --sync-every {each(1, 2, 100)}")
      == printed("{trace}\n{night_summary}")
  })
}

test "a carriage return can't hide a step in a comment" with scenarios {
  (source, line) = each(
    ("batch mixed\njob j\n  set a = 1 # note\r  give up if a == 1\n", 3),
    ("batch mac # tonight\rjob j\r  set a = 1\r", 1),
  )
  with_tool(() => {
    write_file("jobs", source)
    expect run_command(each("plan jobs", "run db jobs"))
      == refusal("line {line}: a carriage return doesn't end a comment, so use a line feed")
  })
}

test "other carriage returns are harmless" with scenarios {
  source = "batch crlf # tonight\r\njob kept\r\n  set a = 1 # note\r \t\r\n"
    + "  set t = \"no. #1\rtwo\"\r\njob quits\r\n  set b = 2 # note\r\n  give up if b == 2 # last\r"
  summary = """
    batch crlf finished: 1 job done, 1 gave up, 2 pieces committed
      job quits gave up at line 7
    """
  with_tool(() => {
    write_file("jobs", source)
    expect run_command("run db jobs") == printed_by_new_store(summary)
    expect run_command("show db") == printed("a = 1\nt = \"no. #1\rtwo\"")
  })
}

test "each shared total holds its own payments' letters together" with scenarios {
  source = """
    batch branches
    job pay0
      set fees.0 = fees.0 + 1
      set balance.0 = balance.0 - 1
    job pay1
      set fees.0 = fees.0 + 1
      set balance.1 = balance.1 - 1
    job pay2
      set fees.1 = fees.1 + 1
      set balance.2 = balance.2 - 1
    job pay3
      set fees.1 = fees.1 + 1
      set balance.3 = balance.3 - 1
    job letters
      set letter.0 = "You hold \{balance.0}."
      set letter.1 = "You hold \{balance.1}."
      set letter.2 = "You hold \{balance.2}."
      set letter.3 = "You hold \{balance.3}."
    """
  plan = """
    job pay0: 1 piece
      piece 1: lines 3-4
        no cut between lines 3 and 4: it would close this cycle
          conflict on fees.0: pay0 line 3 writes, pay1 line 6 writes
          same job: pay1 lines 6 and 7
          conflict on balance.1: pay1 line 7 writes, letters line 16 reads
          same job: letters lines 16 and 15
          conflict on balance.0: letters line 15 reads, pay0 line 4 writes
          same job: pay0 lines 4 and 3
    job pay1: 1 piece
      piece 1: lines 6-7
        no cut between lines 6 and 7: it would close this cycle
          conflict on fees.0: pay1 line 6 writes, pay0 line 3 writes
          same job: pay0 lines 3 and 4
          conflict on balance.0: pay0 line 4 writes, letters line 15 reads
          same job: letters lines 15 and 16
          conflict on balance.1: letters line 16 reads, pay1 line 7 writes
          same job: pay1 lines 7 and 6
    job pay2: 1 piece
      piece 1: lines 9-10
        no cut between lines 9 and 10: it would close this cycle
          conflict on fees.1: pay2 line 9 writes, pay3 line 12 writes
          same job: pay3 lines 12 and 13
          conflict on balance.3: pay3 line 13 writes, letters line 18 reads
          same job: letters lines 18 and 17
          conflict on balance.2: letters line 17 reads, pay2 line 10 writes
          same job: pay2 lines 10 and 9
    job pay3: 1 piece
      piece 1: lines 12-13
        no cut between lines 12 and 13: it would close this cycle
          conflict on fees.1: pay3 line 12 writes, pay2 line 9 writes
          same job: pay2 lines 9 and 10
          conflict on balance.2: pay2 line 10 writes, letters line 17 reads
          same job: letters lines 17 and 18
          conflict on balance.3: letters line 18 reads, pay3 line 13 writes
          same job: pay3 lines 13 and 12
    job letters: 2 pieces
      piece 1: lines 15-16
        no cut between lines 15 and 16: it would close this cycle
          conflict on balance.0: letters line 15 reads, pay0 line 4 writes
          same job: pay0 lines 4 and 3
          conflict on fees.0: pay0 line 3 writes, pay1 line 6 writes
          same job: pay1 lines 6 and 7
          conflict on balance.1: pay1 line 7 writes, letters line 16 reads
          same job: letters lines 16 and 15
      piece 2: lines 17-18
        no cut between lines 17 and 18: it would close this cycle
          conflict on balance.2: letters line 17 reads, pay2 line 10 writes
          same job: pay2 lines 10 and 9
          conflict on fees.1: pay2 line 9 writes, pay3 line 12 writes
          same job: pay3 lines 12 and 13
          conflict on balance.3: pay3 line 13 writes, letters line 18 reads
          same job: letters lines 18 and 17
    """
  with_tool(() => {
    write_file("jobs", source)
    expect run_command("plan jobs") == printed(plan)
  })
}

test "a variable that's still to be read is kept across a stop, though later ones are spent"
    with scenarios {
  var source = "batch drafts\njob report\nset report = \"\"\n"
  for n in 0..3 {
    source.add("let draft.{n} = \"\{report}customer {n}\\n\"\nset report = draft.{n}\n")
  }

  records = [`first = "customer 0\n"`, `report = "customer 0\ncustomer 1\ncustomer 2\n"`]
  with_tool(() => {
    write_file("jobs", source + "set first = draft.0")
    stopped = run_command("run db jobs --stop-after 6 --sync-every 2")
    expect stopped.exit_code == 4
    expect stopped.stdout
      == "batch drafts is unfinished: 0 jobs done, 0 gave up, 1 left, 6 pieces committed\n"
    expect run_command("resume db")
      == printed("batch drafts finished: 1 job done, 0 gave up, 8 pieces committed")
    expect run_command("show db") == printed(records.join("\n"))
  })
}
