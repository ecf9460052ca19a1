import ./batch_syntax { parse_batch }
import ./sketches { Part, Sketch }

// The number of steps in each piece of each job.
fn shapes(source: Str) -> List<List<Int>> {
  chop_all(parse_batch(source).jobs).map(job => job.pieces.map(piece => Int(piece.size)))
}

fn parts_of(sketch: Sketch, sizes: [List<Int>]) -> List<Part> {
  var parts = List<Part>()
  for job, moves in sketch.jobs {
    var start = 0
    for size in sizes[job] {
      parts.push(Part { job, moves: copy moves[start..start + size] })
      start += size
    }

    expect start == moves.size
  }

  parts
}

// The spec's two conditions on a chopping.
fn is_allowed(sketch: Sketch, parts: [Part]) -> Bool {
  every later in 0..parts.size {
    every earlier in 0..later {
      parts[earlier].job != parts[later].job
        or not (parts[later].moves.any(move => move.may_quit())
          or sketch.are_on_a_cycle(parts, earlier, later))
    }
  }
}

test "a job that's alone is cut after every step" {
  expect shapes("batch b\njob j\nset a = 1\nset a = a + 1\nset b = a") == [[1, 1, 1]]
}

test "the first piece goes as far as the last step that may give up" {
  source = """
    batch b
    job j
      set a = 1
      give up if b < 0
      set c = 1
      give up if d < 0
      set e = 1
      set f = 1
    """
  expect shapes(source) == [[4, 1, 1]]
}

fn each_step(value: Str) -> Text {
  each(
    "set x = {value}",
    "let x = {value}",
    "add {value} to x",
    "raise x to {value}",
    "lower x to {value}",
  )
}

test "a step may give up if its divisor may be zero, and not otherwise" {
  (divisor, expected) = each(
    (
      each("n", "-n", "(2 + n)", "(n + 2)", "(4 / n)", "(1 - 1)", "-0", "(1 / 2)", "(1 / (0))"),
      "2 1",
    ),
    (each("2", "-2", "(2)", "(24 * 60)", "(0 - 1)", "(7 / -(1 + 2))", "-2 * n"), "1 1 1"),
  )
  source = "batch b\njob j\nset a = 1\n{each_step("1 + a / {divisor}")}\nset b = 1"
  expect shapes(source)[0].map(size => "{size}").join(" ") == expected
}

test "steps on a cycle are rejoined with all between them, and the rest stay apart" {
  source = """
    batch b
    job report
      set title = "Totals"
      let total = a
      let total = total + c
      let total = total + b
      set sum = total
    job transfer
      set a = a - 1
      set b = b + 1
    job fee
      set c = c - 1
    """
  expect shapes(source) == [[1, 3, 1], [2], [1]]
}

test "cycles that overlap make one piece, and cycles that don't make two" {
  writers = "job j\nset a = 1\nset b = 1\njob k\nset c = 1\nset d = 1"
  expect shapes("batch b\njob r\nlet x = a\nlet x = c\nlet x = b\nlet x = d\n{writers}")[0] == [4]
  expect shapes("batch b\njob r\nlet x = a\nlet x = b\nlet x = c\nlet x = d\n{writers}")[0]
    == [2, 2]
}

test "the chopping is allowed, and would not be with one more cut" (seed: u32) {
  sketch = Sketch.from_seed(seed, max_jobs: 5, max_steps: 5)
  parts = parts_of(sketch, shapes(sketch.source()))
  expect is_allowed(sketch, parts)

  for index, part in parts {
    for at in 1..part.moves.size {
      var finer = copy parts
      finer.insert(index + 1, Part { job: part.job, moves: finer[index].moves.split_off(at) })
      expect not is_allowed(sketch, finer)
    }
  }
}

test "fees that every payment adds to don't hold the letters together" {
  (fee, letter_pieces) = each(("add 10 to fees", 1000), ("set fees = fees + 10", 10))
  var source = "batch b\njob letters\n"
  for n in 0..1000 {
    source.add("set letter.{n} = \"You hold \{balance.{n}}.\"\n")
  }

  for n in 0..1000 by 10 {
    source.add("job pay-{n}\nset balance.{n} = balance.{n} - 10\n{fee}\n")
  }

  expect shapes(source)[0].size == letter_pieces
}
