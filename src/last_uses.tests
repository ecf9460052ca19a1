// A variable is forgotten after its last use, and no sooner. What that saves on disk is tested in
// store.tests.
import server/scenarios { run_command, write_file }
import ./in_memory { begin_story, take_all_turns }
import ./machine { printed, with_tool }
import ./scheduler { Scheduler, work_under_way }
import ./stories { Story }

test "a variable that's still to be read is kept across a stop, though later ones are forgotten"
    with scenarios {
  var source = "batch drafts\njob report\nset report = \"\"\n"
  for n in 0..3 {
    source.add("let draft.{n} = \"\{report}customer {n}\\n\"\nset report = draft.{n}\n")
  }

  records = [`first = "customer 0\n"`, `report = "customer 0\ncustomer 1\ncustomer 2\n"`]
  with_tool(() => {
    write_file("jobs", source + "set first = draft.0")
    stopped = run_command("run db jobs --stop-after 6 --sync-every 2")
    expect stopped.exit_code == 4
    expect stopped.stdout
      == "batch drafts is unfinished: 0 jobs done, 0 gave up, 1 left, 6 pieces committed\n"
    expect run_command("resume db")
      == printed("batch drafts finished: 1 job done, 0 gave up, 8 pieces committed")
    expect run_command("show db") == printed(records.join("\n"))
  })
}

test "a piece commits just the variables whose values a later piece reads" (seed: u32) {
  story = Story.from_seed(seed, max_jobs: 4, max_steps: 12)
  var ledger = begin_story(story)
  for turn in take_all_turns(edit ledger) {
    if turn.event is :ran(_, some(end)) and end.ending is :committed(changes) {
      pieces = ledger.open_jobs()[end.job].job.pieces
      start = pieces[..end.piece].sum(piece => piece.size)
      expect changes.variables.keys().sorted()
        == story.handed_on(end.job, start, start + pieces[end.piece].size)
    }
  }
}

test "after any turn, a job holds just the values that it will read again" (seed: u32) {
  story = Story.from_seed(seed, max_jobs: 4, max_steps: 12)
  var ledger = begin_story(story)
  var scheduler = Scheduler(ledger)
  while not scheduler.is_done() {
    job = scheduler.take_turn(edit ledger).job
    progress = ledger.open_jobs()[job]
    start = progress.job.pieces[..progress.pieces_done].sum(piece => piece.size)
    expect progress.variables.keys().sorted() == story.handed_on(job, 0, start)
    if work_under_way(scheduler, job) is some((steps_done, changes)) {
      expect changes.variables.keys().sorted() == story.handed_on(job, start, start + steps_done)
    }
  }
}
