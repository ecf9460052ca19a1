// These tests run `plan` on examples. The last reads the plan of a generated batch as an operator
// would, and checks all that it says against the batch.
import server/scenarios { CommandResult, run_command, write_file }
import ./accounts { with_examples }
import ./batch_syntax { parse_batch }
import ./chopping { chop_all }
import ./machine { printed, refusal, with_tool }
import ./sketches { Move, Sketch }

test "a plan lists the pieces, and explains each rejected cut" with scenarios {
  expected = """
    job transfer: 2 pieces
      piece 1: line 4
      piece 2: lines 5-6
        no cut between lines 5 and 6: it would close this cycle
          conflict on balance.ann: transfer line 5 writes, report line 9 reads
          same job: report lines 9 and 10
          conflict on balance.bob: report line 10 reads, transfer line 6 writes
          same job: transfer lines 6 and 5
    job report: 3 pieces
      piece 1: lines 9-10
        no cut between lines 9 and 10: it would close this cycle
          conflict on balance.ann: report line 9 reads, transfer line 5 writes
          same job: transfer lines 5 and 6
          conflict on balance.bob: transfer line 6 writes, report line 10 reads
          same job: report lines 10 and 9
      piece 2: line 11
      piece 3: line 12
    job interest: 3 pieces
      piece 1: line 15
      piece 2: line 16
      piece 3: line 17
    job reminder: 1 piece
      piece 1: lines 20-21
        no cut between lines 20 and 21: line 21 may give up
    """
  with_examples(() => { expect run_command("plan night") == printed(expected) })
}

test "a plan can be asked for one job, which is still judged among all" with scenarios {
  with_examples(() => {
    whole = run_command("plan night").stdout
    report = "job report" + whole.split_text("job report").list()[1].cut_text("job interest").0
    expect run_command("plan night --job report") == CommandResult { stdout: report }
    expect run_command("plan night --job x") == refusal("there's no job x")
  })
}

test "each shared total holds its own payments' letters together" with scenarios {
  source = """
    batch branches
    job pay0
      set fees.0 = fees.0 + 1
      set balance.0 = balance.0 - 1
    job pay1
      set fees.0 = fees.0 + 1
      set balance.1 = balance.1 - 1
    job pay2
      set fees.1 = fees.1 + 1
      set balance.2 = balance.2 - 1
    job pay3
      set fees.1 = fees.1 + 1
      set balance.3 = balance.3 - 1
    job letters
      set letter.0 = "You hold \{balance.0}."
      set letter.1 = "You hold \{balance.1}."
      set letter.2 = "You hold \{balance.2}."
      set letter.3 = "You hold \{balance.3}."
    """
  plan = """
    job pay0: 1 piece
      piece 1: lines 3-4
        no cut between lines 3 and 4: it would close this cycle
          conflict on fees.0: pay0 line 3 writes, pay1 line 6 writes
          same job: pay1 lines 6 and 7
          conflict on balance.1: pay1 line 7 writes, letters line 16 reads
          same job: letters lines 16 and 15
          conflict on balance.0: letters line 15 reads, pay0 line 4 writes
          same job: pay0 lines 4 and 3
    job pay1: 1 piece
      piece 1: lines 6-7
        no cut between lines 6 and 7: it would close this cycle
          conflict on fees.0: pay1 line 6 writes, pay0 line 3 writes
          same job: pay0 lines 3 and 4
          conflict on balance.0: pay0 line 4 writes, letters line 15 reads
          same job: letters lines 15 and 16
          conflict on balance.1: letters line 16 reads, pay1 line 7 writes
          same job: pay1 lines 7 and 6
    job pay2: 1 piece
      piece 1: lines 9-10
        no cut between lines 9 and 10: it would close this cycle
          conflict on fees.1: pay2 line 9 writes, pay3 line 12 writes
          same job: pay3 lines 12 and 13
          conflict on balance.3: pay3 line 13 writes, letters line 18 reads
          same job: letters lines 18 and 17
          conflict on balance.2: letters line 17 reads, pay2 line 10 writes
          same job: pay2 lines 10 and 9
    job pay3: 1 piece
      piece 1: lines 12-13
        no cut between lines 12 and 13: it would close this cycle
          conflict on fees.1: pay3 line 12 writes, pay2 line 9 writes
          same job: pay2 lines 9 and 10
          conflict on balance.2: pay2 line 10 writes, letters line 17 reads
          same job: letters lines 17 and 18
          conflict on balance.3: letters line 18 reads, pay3 line 13 writes
          same job: pay3 lines 13 and 12
    job letters: 2 pieces
      piece 1: lines 15-16
        no cut between lines 15 and 16: it would close this cycle
          conflict on balance.0: letters line 15 reads, pay0 line 4 writes
          same job: pay0 lines 4 and 3
          conflict on fees.0: pay0 line 3 writes, pay1 line 6 writes
          same job: pay1 lines 6 and 7
          conflict on balance.1: pay1 line 7 writes, letters line 16 reads
          same job: letters lines 16 and 15
      piece 2: lines 17-18
        no cut between lines 17 and 18: it would close this cycle
          conflict on balance.2: letters line 17 reads, pay2 line 10 writes
          same job: pay2 lines 10 and 9
          conflict on fees.1: pay2 line 9 writes, pay3 line 12 writes
          same job: pay3 lines 12 and 13
          conflict on balance.3: pay3 line 13 writes, letters line 18 reads
          same job: letters lines 18 and 17
    """
  with_tool(() => {
    write_file("jobs", source)
    expect run_command("plan jobs") == printed(plan)
  })
}

// A step, as it's found by its line in the file.
data Listed { job: Text, move: Move }

fn listing(sketch: Sketch) -> Map<Int, Listed> {
  var steps = Map<Int, Listed>(), line = 1
  for number, moves in sketch.jobs {
    line += 1
    for move in moves {
      line += 1
      steps[line] = Listed { job: "j{number}", move }
    }
  }

  steps
}

// The words that are only digits, so not those in names such as j1 and r2.
fn numbers_in(text: Str) -> List<Int> {
  text.split_in(ascii_set(" -:,\n")).filter_map(word => word.to_int())
}

fn expect_true_use(use: Str, record: Int, steps: Map<Int, Listed>) {
  line = numbers_in(use)[0]
  step = steps[line]
  verb = step.move.verb(record) else panic("the step uses the record")
  expect use == "{step.job} line {line} {verb}"
}

// Returns the two lines that a conflict or a link joins.
fn checked_edge(edge: Str, steps: Map<Int, Listed>) -> (Int, Int) {
  [from, to] = numbers_in(edge) else panic("an edge names two lines")
  if edge.strip_prefix("conflict on r") is some(conflict) {
    (name, some(uses)) = conflict.cut_text(": ") else panic("a conflict has a colon")
    record = name.to_int() else panic("a sketch's record")
    for use in uses.split_text(", ") { expect_true_use(use, record, steps) }
    expect steps[from].job != steps[to].job
    expect steps[from].move.clashes_with(steps[to].move, record)
  } else {
    expect edge == "same job: {steps[from].job} lines {from} and {to}"
    expect from != to and steps[from].job == steps[to].job
  }

  (from, to)
}

// The cuts between the lines `first` and `last` were rejected for this reason.
fn expect_true_reason(reason: Str, first: Int, last: Int, steps: Map<Int, Listed>) {
  job = steps[first].job
  if reason.trim().ends_with(" may give up") {
    line = numbers_in(reason)[0]
    expect line >= last and steps[line].job == job and steps[line].move.may_quit()
    return
  }

  lines = reason.lines()
  expect lines[0] == "it would close this cycle"
  edges = lines[1..].map(line => checked_edge(line.trim(), steps))
  for at, (from, to) in edges {
    expect to == edges[(at + 1) % edges.size].0

    // Only the last edge is one of this job's links, and it spans the cuts.
    is_own_link = steps[from].job == job and steps[to].job == job
    expect is_own_link == (at == edges.size - 1)
    if is_own_link { expect to <= first and last <= from }
  }
}

test "a plan has the pieces that would run, and a true reason for each cut that it rejects" (
  seed: u32,
) {
  sketch = Sketch.from_seed(seed, max_jobs: 5, max_steps: 7)
  (jobs, steps) = (parse_batch(sketch.source()).jobs, listing(sketch))
  var descriptions = List<Text>()
  describe_plan(jobs, none, text => descriptions.push(text))
  expect descriptions.size == jobs.size

  for number, job in chop_all(jobs) {
    sections = descriptions[number].split_text("  piece ").list()[1..]
    expect sections.size == job.pieces.size
    for index, piece in job.pieces {
      parts = sections[index].split_text("    no cut between lines ").list()
      (first, last) = (piece[0].line, piece[piece.size - 1].line)
      expect numbers_in(parts[0])
        == if first == last { [index + 1, first][..] } else { [index + 1, first, last][..] }

      var explained = first
      for rejection in parts[1..] {
        (range, some(reason)) = rejection.cut_text(": ") else panic("a rejection has a colon")
        [from, to] = numbers_in(range) else panic("a rejection names two lines")
        expect from == explained and to > from
        expect_true_reason(reason, from, to, steps)
        explained = to
      }

      expect explained == last
    }
  }
}
