// These tests run the real main on jobs that add to, raise and lower shared records.
import server/scenarios { CommandResult, run_command, write_file }
import ./main

fn with_tool(scene: fn()) { scenarios.run(main.main, autostart: false, scene) }

fn printed(lines: Str) -> CommandResult { CommandResult { stdout: lines + "\n" } }

fn expect_plan(jobs: Str, plan: Str) {
  with_tool(() => {
    write_file("jobs", jobs)
    expect run_command("plan jobs") == printed(plan)
  })
}

test "adding to one total rejects no cut" with scenarios {
  jobs = """
    batch monday
    job letters
      set letter.ann = "You hold \{balance.ann}."
      set letter.bob = "You hold \{balance.bob}."
    job pay-ann
      give up if balance.ann < 10
      set balance.ann = balance.ann - 10
      add 10 to fees
    job pay-bob
      give up if balance.bob < 10
      set balance.bob = balance.bob - 10
      add 10 to fees
    """
  plan = """
    job letters: 2 pieces
      piece 1: line 3
      piece 2: line 4
    job pay-ann: 3 pieces
      piece 1: line 6
      piece 2: line 7
      piece 3: line 8
    job pay-bob: 3 pieces
      piece 1: line 10
      piece 2: line 11
      piece 3: line 12
    """
  expect_plan(jobs, plan)
}

test "a cycle through different uses is explained in their words" with scenarios {
  jobs = """
    batch tuesday
    job pay
      add 10 to fees
      raise mark to 10
      add 1 to count
    job audit
      set seen = fees
      lower mark to 5
      add 1 to count
    """
  plan = """
    job pay: 2 pieces
      piece 1: lines 3-4
        no cut between lines 3 and 4: it would close this cycle
          conflict on fees: pay line 3 adds, audit line 7 reads
          same job: audit lines 7 and 8
          conflict on mark: audit line 8 lowers, pay line 4 raises
          same job: pay lines 4 and 3
      piece 2: line 5
    job audit: 2 pieces
      piece 1: lines 7-8
        no cut between lines 7 and 8: it would close this cycle
          conflict on fees: audit line 7 reads, pay line 3 adds
          same job: pay lines 3 and 4
          conflict on mark: pay line 4 raises, audit line 8 lowers
          same job: audit lines 8 and 7
      piece 2: line 9
    """
  expect_plan(jobs, plan)
}
