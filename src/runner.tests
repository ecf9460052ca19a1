// These tests run whole batches through the real main: which ones a store takes, and what it
// prints.
import server/scenarios { run_command, write_file }
import ./accounts { night_summary, opened, with_accounts }
import ./machine { printed, printed_by_new_store, refusal, with_tool }

test "a night's jobs change the records" with scenarios {
  records = """
    balance.ann = 70
    balance.bob = 50
    letter.ann = "Dear Ann,\\nyour savings earned 100."
    name.ann = "Ann"
    name.bob = "Bob"
    report = "We hold 5220."
    savings.ann = 5100
    """
  with_accounts(() => {
    expect run_command("run db night") == printed(night_summary)
    expect run_command("show db") == printed(records)
    expect run_command("show db letter.ann") == printed("Dear Ann,\nyour savings earned 100.")
    expect run_command("show db letter.bob") == refusal("there's no record letter.bob")
  })
}

test "the trace shows the pieces interleaving and waiting for locks" with scenarios {
  trace = """
    transfer piece 1 begins
    report piece 1 begins
    interest piece 1 begins
    reminder piece 1 begins
    transfer piece 1 runs line 4 and commits
    report piece 1 runs line 9
    interest piece 1 runs line 15 and commits
    reminder piece 1 runs line 20
    transfer piece 2 waits for balance.ann, balance.bob
    report piece 1 runs line 10 and commits
    interest piece 2 begins
    reminder piece 1 gives up at line 21
    report piece 2 waits for savings.ann
    interest piece 2 runs line 16 and commits
    transfer piece 2 runs line 5
    report piece 2 runs line 11 and commits
    interest piece 3 begins
    transfer piece 2 runs line 6 and commits
    report piece 3 begins
    interest piece 3 runs line 17 and commits
    report piece 3 runs line 12 and commits
    """
  with_accounts(() => {
    expect run_command("run db night --trace --sync-every {each(1, 2, 100)}")
      == printed("{trace}\n{night_summary}")
  })
}

test "a batch may be empty, and what `show` prints can be set again" with scenarios {
  record = `t = "\\n \" \{a} é\n"`
  with_tool(() => {
    write_file("empty", "batch empty")
    expect run_command("run db empty")
      == printed_by_new_store("batch empty finished: 0 jobs done, 0 gave up, 0 pieces committed")
    write_file("text", "batch text\njob j\nset {record}")
    expect run_command("run db text").exit_code == 0
    expect run_command("show db") == printed(record)
  })
}

test "a batch with a step that could fail is refused whole" with scenarios {
  with_accounts(() => {
    write_file("bad", "batch b\njob j\nset balance.ann = 0\nset x = balance.anne")
    expect run_command("run db bad")
      == refusal("line 4: balance.anne isn't in the store, and this job hasn't set it yet")
    expect run_command("show db") == printed(opened)
  })
}

test "a batch isn't run twice, and its name can't be used again" with scenarios {
  with_accounts(() => {
    expect run_command("run db night") == printed(night_summary)
    again = run_command("run db night")
    expect again.exit_code == 0 and again.stdout == night_summary + "\n"
    expect again.stderr.contains("had already finished")
    expect run_command("run db opening").stderr.contains("had already finished")

    write_file("other", "batch opening\njob j\nset balance.ann = 0")
    expect run_command("run db other")
      == refusal("the store has a batch opening from a different file, so rename this one")
    expect run_command("show db balance.ann") == printed("70")
  })
}

test "a file that differs by one byte, or only in its order, isn't the same batch" with scenarios {
  original = "# a" + " ".repeat(10_000) + "\nbatch b\njob j\nset x = 12\nset y = 3"
  edited = each(
    original.replace("# a", "# b"),
    original.replace("12", "13"),
    original.replace("12", "21"),
    original.replace("3", "4"),
    original + "\n",
  )
  (options, exit_code) = each(("", 0), ("--stop-after 1", 4))
  with_tool(() => {
    write_file("jobs", original)
    expect run_command("run db jobs {options}").exit_code == exit_code
    before = run_command("show db --partial")

    write_file("jobs", edited)
    expect run_command("run db jobs")
      == refusal("the store has a batch b from a different file, so rename this one")
    expect run_command("show db --partial") == before

    write_file("moved", original)
    expect run_command("run db moved").exit_code == 0
    expect run_command("show db") == printed("x = 12\ny = 3")
  })
}
