// A variable is forgotten after its last use, and no sooner. What that saves on disk is tested in
// store.tests.
import server/scenarios { run_command, write_file }
import ./machine { printed, with_tool }

test "a variable that's still to be read is kept across a stop, though later ones are spent"
    with scenarios {
  var source = "batch drafts\njob report\nset report = \"\"\n"
  for n in 0..3 {
    source.add("let draft.{n} = \"\{report}customer {n}\\n\"\nset report = draft.{n}\n")
  }

  records = [`first = "customer 0\n"`, `report = "customer 0\ncustomer 1\ncustomer 2\n"`]
  with_tool(() => {
    write_file("jobs", source + "set first = draft.0")
    stopped = run_command("run db jobs --stop-after 6 --sync-every 2")
    expect stopped.exit_code == 4
    expect stopped.stdout
      == "batch drafts is unfinished: 0 jobs done, 0 gave up, 1 left, 6 pieces committed\n"
    expect run_command("resume db")
      == printed("batch drafts finished: 1 job done, 0 gave up, 8 pieces committed")
    expect run_command("show db") == printed(records.join("\n"))
  })
}
