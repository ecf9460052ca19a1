// These tests stop the real main in the middle of a batch, look at the store, and go on. Kills and
// power cuts are in crashes.tests.
import server/scenarios { CommandResult, run_command, write_file }
import ./accounts { night_summary, opened, with_accounts }
import ./batch_syntax { parse_batch }
import ./chopping { chop_all }
import ./machine { ended_pieces, printed, refusal, store_failure, with_store, with_tool }
import ./serial_orders { serial_order }
import ./stories { Story }

test "a stopped batch holds the store until it's resumed" with scenarios {
  unfinished = """
    batch 2027-01-07 is unfinished: 0 jobs done, 0 gave up, 4 left, 2 pieces committed
    """
  status = """
    batch opening finished: 1 job done, 0 gave up, 5 pieces committed
    {unfinished}
      job transfer has committed 1 of 2 pieces
      job report has committed 0 of 3 pieces
      job interest has committed 1 of 3 pieces
      job reminder has committed 0 of 1 piece
    """
  with_accounts(() => {
    stderr = "chop: stopped early, so resume this batch later\n"
    expect run_command("run db night --stop-after 2")
      == CommandResult { ..printed(unfinished), exit_code: 4, stderr }
    expect run_command("status db") == printed(status)
    expect run_command("show db")
      == refusal("batch 2027-01-07 is unfinished, and --partial would show jobs half done")
    expect run_command("show db --partial") == printed(opened)

    write_file("other", "batch other\njob j\nset a = 1")
    expect run_command("run db other")
      == refusal("batch 2027-01-07 is unfinished, so resume it first")
    write_file("edited", "batch 2027-01-07\njob j\nset a = 1")
    expect run_command("run db edited")
      == refusal("the store has a batch 2027-01-07 from a different file, so rename this one")

    expect run_command(each("resume db", "run db night")) == printed(night_summary)
    expect run_command("show db savings.ann") == printed("5100")
    expect run_command("resume db") == printed("no batch is unfinished")
    expect run_command("run db other").exit_code == 0
  })
}

test "in the middle of a batch, no record is shown or denied without --partial" with scenarios {
  with_accounts(() => {
    expect run_command("run db night --stop-after 4").exit_code == 4

    // The batch has changed the first, never uses the second, and has yet to create the third.
    expect run_command("show db {each("savings.ann", "name.ann", "report")}")
      == refusal("batch 2027-01-07 is unfinished, and --partial would show jobs half done")
    expect run_command("show db savings.ann --partial") == printed("5000")
  })
}

test "`status` leaves out the jobs that are done or gave up" with scenarios {
  status = """
    batch b is unfinished: 1 job done, 1 gave up, 1 left, 2 pieces committed
      job quit gave up at line 5
      job long has committed 1 of 2 pieces
    """
  with_tool(() => {
    write_file(
      "jobs",
      "batch b\njob short\nset a = 1\njob quit\ngive up if 1 == 1\njob long\nset b = 1\nset c = 1",
    )
    expect run_command("run db jobs --stop-after 3").exit_code == 4
    expect run_command("status db") == printed(status)
  })
}

test "a stopped batch keeps its give-ups and its texts, until the log is lost" with scenarios {
  first = """
    batch first
    job short
      set a = 1
    job quit
      give up if "9" > "10"
    job long
      let who = "Ann \\"#1\\"" # a "comment"
      set b = 2880 / (24 * 60)
      set letter = "Dear \{who}"
    """
  unfinished = """
    batch first is unfinished: 1 job done, 1 gave up, 1 left, 2 pieces committed
      job quit gave up at line 5
    """
  finished = """
    batch first finished: 2 jobs done, 1 gave up, 4 pieces committed
      job quit gave up at line 5
    """
  with_tool(() => {
    write_file("first", first)
    stopped = run_command("run db first --stop-after 3")
    expect stopped.exit_code == 4 and stopped.stdout == unfinished + "\n"
    expect run_command("status db")
      == printed("{unfinished}\n  job long has committed 1 of 3 pieces")
    expect run_command("show db")
      == refusal("batch first is unfinished, and --partial would show jobs half done")
    expect run_command("run db first") == printed(finished)

    write_file(
      "kinds",
      "batch kinds\njob count\n  add 1 to sent\njob label\n  set sent = \"yes\"\n",
    )
    expect run_command("run db kinds")
      == refusal("line 5: sent has to stay a number, since line 3 needs one")
    expect run_command("show db") == printed("a = 1\nb = 2\n" + `letter = "Dear Ann \"#1\""`)

    write_file("db/log.0", "")
    expect run_command("status db") == store_failure(
      "the journal is damaged. Until the store is restored, finished work is missing"
    )
  })
}

test "a batch can be run one piece at a time" with scenarios {
  with_accounts(() => {
    for _ in 0..8 {
      expect run_command("run db night --stop-after 1").exit_code == 4
    }

    expect run_command("resume db --stop-after 1") == printed(night_summary)
    expect run_command("show db letter.ann") == printed("Dear Ann,\nyour savings earned 100.")
    expect run_command("resume db --stop-after 0").exit_code == 2
  })
}

test "a generated batch that's stopped again and again ends as a one-at-a-time run would" (
  seed: u32,
  stop_after: u8,
  sync_every: u8,
) with scenarios {
  story = Story.from_seed(seed, max_jobs: 8, max_steps: 8)
  options = "--trace --stop-after {stop_after % 12 + 1} --sync-every {sync_every % 12 + 1}"
  with_store(story.opening_source(), () => {
    write_file("story", story.source())
    var last = run_command("run db story {options}"), trace = copy last.stdout
    while last.exit_code == 4 {
      last = run_command("resume db {options}")
      trace.add(last.stdout)
    }

    expect last.exit_code == 0
    jobs = chop_all(parse_batch(story.source()).jobs)
    ended = ended_pieces(trace).map(end => end.job[1..].to_int() else panic("a story's job"))
    expected = story.one_at_a_time(serial_order(jobs, ended))
    expect run_command("show db") == CommandResult { stdout: expected.records }
    give_ups = last.stdout.lines().filter(line => line.contains(" gave up at "))
    expect give_ups.map(line => copy line.words().list()[1]) == expected.gave_up
  })
}
