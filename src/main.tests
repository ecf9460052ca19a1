// What the command does when its files or its reader aren't there. Each other subject's tests are
// in a file of its own.
import server/scenarios { CommandResult, run_command, start_command, write_file }
import ./accounts { with_examples }
import ./machine { refusal, store_failure, with_tool }

test "a file that's wrong or missing is reported" with scenarios {
  with_tool(() => {
    write_file("bad", "batch b\njob j\n")
    expect run_command("plan bad") == refusal("line 2: job j has no steps")
    expect run_command("plan x")
      == CommandResult { exit_code: 2, stderr: "chop: x: no such file or folder\n" }
    expect run_command("").exit_code == 2
  })
}

test "a reader that goes away ends the tool with 141" with scenarios {
  with_examples(() => {
    process = start_command("plan night")
    process.close_output()
    expect process.wait_for_exit(1m) == 141
  })
}

test "a store that isn't there is reported" with scenarios {
  with_tool(() => {
    expect run_command(each("show db", "status db", "resume db"))
      == store_failure("there's no store there")
  })
}
