// Reads a plan as an operator would, and checks all that it says against the batch.
import ./batch_syntax { parse_batch }
import ./chopping { chop_all }
import ./sketches { Move, Sketch }

// A step, as it's found by its line in the file.
data Listed { job: Text, move: Move }

fn listing(sketch: Sketch) -> Map<Int, Listed> {
  var steps = Map<Int, Listed>(), line = 1
  for number, moves in sketch.jobs {
    line += 1
    for move in moves {
      line += 1
      steps[line] = Listed { job: "j{number}", move }
    }
  }

  steps
}

// The words that are only digits, so not those in names such as j1 and r2.
fn numbers_in(text: Str) -> List<Int> {
  text.split_in(ascii_set(" -:,\n")).filter_map(word => word.to_int())
}

fn expect_true_use(use: Str, record: Int, steps: Map<Int, Listed>) {
  line = numbers_in(use)[0]
  step = steps[line]
  verb = step.move.verb(record) else panic("the step uses the record")
  expect use == "{step.job} line {line} {verb}"
}

// Returns the two lines that a conflict or a link joins.
fn checked_edge(edge: Str, steps: Map<Int, Listed>) -> (Int, Int) {
  [from, to] = numbers_in(edge) else panic("an edge names two lines")
  if edge.strip_prefix("conflict on r") is some(conflict) {
    (name, some(uses)) = conflict.cut_text(": ") else panic("a conflict has a colon")
    record = name.to_int() else panic("a sketch's record")
    for use in uses.split_text(", ") { expect_true_use(use, record, steps) }
    expect steps[from].job != steps[to].job
    expect steps[from].move.clashes_with(steps[to].move, record)
  } else {
    expect edge == "same job: {steps[from].job} lines {from} and {to}"
    expect from != to and steps[from].job == steps[to].job
  }

  (from, to)
}

// The cuts between the lines `first` and `last` were rejected for this reason.
fn expect_true_reason(reason: Str, first: Int, last: Int, steps: Map<Int, Listed>) {
  job = steps[first].job
  if reason.trim().ends_with(" may give up") {
    line = numbers_in(reason)[0]
    expect line >= last and steps[line].job == job and steps[line].move.may_quit()
    return
  }

  lines = reason.lines()
  expect lines[0] == "it would close this cycle"
  edges = lines[1..].map(line => checked_edge(line.trim(), steps))
  for at, (from, to) in edges {
    expect to == edges[(at + 1) % edges.size].0

    // Only the last edge is one of this job's links, and it spans the cuts.
    is_own_link = steps[from].job == job and steps[to].job == job
    expect is_own_link == (at == edges.size - 1)
    if is_own_link { expect to <= first and last <= from }
  }
}

test "a plan has the pieces that would run, and a true reason for each cut that it rejects" (
  seed: u32,
) {
  sketch = Sketch.from_seed(seed, max_jobs: 5, max_steps: 7)
  (jobs, steps) = (parse_batch(sketch.source()).jobs, listing(sketch))
  var descriptions = List<Text>()
  describe_plan(jobs, none, text => descriptions.push(text))
  expect descriptions.size == jobs.size

  for number, job in chop_all(jobs) {
    sections = descriptions[number].split_text("  piece ").list()[1..]
    expect sections.size == job.pieces.size
    for index, piece in job.pieces {
      parts = sections[index].split_text("    no cut between lines ").list()
      (first, last) = (piece[0].line, piece[piece.size - 1].line)
      expect numbers_in(parts[0])
        == if first == last { [index + 1, first][..] } else { [index + 1, first, last][..] }

      var explained = first
      for rejection in parts[1..] {
        (range, some(reason)) = rejection.cut_text(": ") else panic("a rejection has a colon")
        [from, to] = numbers_in(range) else panic("a rejection names two lines")
        expect from == explained and to > from
        expect_true_reason(reason, from, to, steps)
        explained = to
      }

      expect explained == last
    }
  }
}
