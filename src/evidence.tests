import random
import ./batch_syntax { parse_batch }
import ./cycles { cycle_groups }
import ./sketches { Move, Part, Sketch }

test "two steps on a cycle get a chain of real conflicts from one to the other" (seed: u32) {
  sketch = Sketch.from_seed(seed, max_jobs: 6, max_steps: 5)
  conflicts = Conflicts(parse_batch(sketch.source()).jobs)
  var finder = Finder(conflicts)
  steps = sketch.single_moves()
  for last in 0..steps.size {
    for first in 0..last {
      job = steps[first].job
      if steps[last].job != job or not sketch.are_on_a_cycle(steps, first, last) { continue }
      expect_chain(finder.chain_between(job, first, last), first, last, conflicts, steps)
    }
  }
}

// Hides a sketch's cycles behind many readers of each record, and steps that conflict with nothing.
fn crowded(sketch: Sketch, seed: u32) -> Sketch {
  var rng = random.new(seed), jobs = List<List<Move>>(), record_count = sketch.record_count
  for record in 0..sketch.record_count { jobs.grow_by(rng.below(30), [:look(record)]) }
  for moves in sketch.jobs {
    jobs.push(moves.flat_map(move => List.filled(rng.below(15), Move.put(record_count)) + [move]))
    record_count += 1
  }

  Sketch { record_count, jobs }
}

test "a chain is found however far down a long job or a busy record's users it lies" (seed: u32) {
  sketch = crowded(Sketch.from_seed(seed, max_jobs: 6, max_steps: 5), seed)
  conflicts = Conflicts(parse_batch(sketch.source()).jobs)
  var finder = Finder(conflicts)
  steps = sketch.single_moves()
  groups = cycle_groups(conflicts).flat_map(job => job)
  for last, step in steps {
    for first in conflicts.first_step(step.job)..last {
      if groups[first] != groups[last] { continue }
      expect_chain(finder.chain_between(step.job, first, last), first, last, conflicts, steps)
    }
  }
}

test "stints grow by half or by a third" {
  ends = List.filled_by(100, tries => Size(tries)).filter(ends_a_stint)
  expect ends == [8, 12, 16, 24, 32, 48, 64, 96]
}

fn chain_in_first_job(source: Str, first: Size, last: Size) -> List<Conflict> {
  conflicts = Conflicts(parse_batch(source).jobs)
  var finder = Finder(conflicts)
  finder.chain_between(0, first, last)
}

test "a short chain at the end of two long jobs is found before a long way round" {
  filler = "let x = rate\n".repeat(2000)
  var source = "batch b\njob j\nset a = 1\nset b = 1\njob first\nset r0 = a\n"
  for n in 0..100 { source.add("job j{n}\nset r{n + 1} = r{n}\n") }
  source.add("job last\nlet x = r100 + b\n")
  for record in ["a", "b"] { source.add("job {record}\n{filler}set shared = {record}\n") }
  expect chain_in_first_job(source, 0, 1).size == 3
}

fn expect_chain(chain: [Conflict], first: Int, last: Int, conflicts: Conflicts, steps: [Part]) {
  var at = first
  for conflict in chain {
    expect_real(conflict.from, conflicts, steps)
    expect_real(conflict.to, conflicts, steps)

    // Only another job's link may lead from one conflict to the next.
    expect conflict.from.step == at
      or (steps[at].job == conflict.from.job and steps[at].job != steps[first].job)
    at = conflict.to.step
  }

  expect at == last
}

fn expect_real(access: Access, conflicts: Conflicts, steps: [Part]) {
  record = conflicts.record_name(access.record)[1..].to_int() else panic("a sketch's record")
  move = steps[access.step].moves[0]
  expect steps[access.step].job == access.job
  expect move.verb(record) == access.mode.verb()
}

test "a chain may go through a third step of the same job" {
  source = "batch b\njob j\nset a = 1\nset c = d\nset b = 1\njob k\nset d = a\njob l\nlet x = b + c"
  chain = chain_in_first_job(source, 0, 2)
  expect chain.map(link => (link.from.step, link.to.step)) == [(0, 3), (3, 1), (1, 4), (4, 2)]
}
