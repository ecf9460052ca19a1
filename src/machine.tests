// Helpers for the tests that run the real main on a simulated machine.
import server/scenarios { CommandResult, run_command, write_file }
import ./main

// The machine has no files yet.
pub fn with_tool(scene: fn()) { scenarios.run(main.main, autostart: false, scene) }

// The store db has run this batch, which is in the file `opening`.
pub fn with_store(opening: Str, scene: fn()) {
  with_tool(() => {
    write_file("opening", opening)
    expect run_command("run db opening").exit_code == 0
    scene()
  })
}

pub fn printed(lines: Str) -> CommandResult { CommandResult { stdout: lines + "\n" } }

// The log's library points out a new store, in case its name was mistyped.
pub fn printed_by_new_store(lines: Str) -> CommandResult {
  stderr = "journal: log wasn't in db, so a new empty one was created there\n"
  CommandResult { ..printed(lines), stderr }
}

pub fn refusal(message: Str) -> CommandResult {
  CommandResult { exit_code: 1, stderr: "chop: {message}\n" }
}

pub fn store_failure(message: Str) -> CommandResult {
  CommandResult { ..refusal(message), exit_code: 3 }
}

pub fn reports_a_loss(answer: CommandResult) -> Bool {
  answer.exit_code == 3
    and answer.stdout == ""
    and answer.stderr.contains("chop: finished work is missing")
}

pub data EndedPiece { job: Text, piece: Text }

// The pieces that a trace says have committed or given up, in order.
pub fn ended_pieces(trace: Str) -> List<EndedPiece> {
  ends = trace.lines().filter(line => line.ends_with(" commits") or line.contains(" gives up "))
  ends.map(line => {
    [job, "piece", piece, ..] = line.words().list() else panic("a trace's line names its piece")
    EndedPiece { job, piece }
  })
}

// A piece that was reported and then lost would be run and reported again.
pub fn expect_no_piece_ends_twice(trace: Str) {
  ended = ended_pieces(trace)
  expect Set.of(ended).size == ended.size
}
