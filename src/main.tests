// These tests run the real main on a simulated machine.
import server/scenarios { CommandResult, run_command, start_command, write_file }

const opening: [u8] = embed "../examples/opening.jobs"
const night: [u8] = embed "../examples/night.jobs"

fn with_tool(scene: fn()) {
  scenarios.run(main, autostart: false, files: [("opening", opening), ("night", night)], scene)
}

fn refusal(message: Str) -> CommandResult {
  CommandResult { exit_code: 1, stderr: "chop: {message}\n" }
}

test "a plan lists the pieces, and explains each rejected cut" with scenarios {
  expected = """
    job transfer: 2 pieces
      piece 1: line 4
      piece 2: lines 5-6
        no cut between lines 5 and 6: it would close this cycle
          conflict on balance.ann: transfer line 5 writes, report line 9 reads
          same job: report lines 9 and 10
          conflict on balance.bob: report line 10 reads, transfer line 6 writes
          same job: transfer lines 6 and 5
    job report: 3 pieces
      piece 1: lines 9-10
        no cut between lines 9 and 10: it would close this cycle
          conflict on balance.ann: report line 9 reads, transfer line 5 writes
          same job: transfer lines 5 and 6
          conflict on balance.bob: transfer line 6 writes, report line 10 reads
          same job: report lines 10 and 9
      piece 2: line 11
      piece 3: line 12
    job interest: 3 pieces
      piece 1: line 15
      piece 2: line 16
      piece 3: line 17
    job reminder: 1 piece
      piece 1: lines 20-21
        no cut between lines 20 and 21: line 21 may give up
    """
  with_tool(() => {
    expect run_command("plan night") == CommandResult { stdout: expected + "\n" }
  })
}

test "a file that's wrong or missing is reported" with scenarios {
  with_tool(() => {
    write_file("bad", "batch b\njob j\n")
    expect run_command("plan bad") == refusal("bad: line 2: job j has no steps")
    expect run_command("plan x")
      == CommandResult { exit_code: 2, stderr: "chop: x: no such file or folder\n" }
    expect run_command("").exit_code == 2
  })
}

test "a reader that goes away ends the tool with 141" with scenarios {
  with_tool(() => {
    process = start_command("plan night")
    process.close_output()
    expect process.wait_for_exit(1m) == 141
  })
}
