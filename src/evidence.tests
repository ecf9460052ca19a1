import ./batch_syntax { parse_batch }
import ./sketches { Part, Sketch }

test "two steps on a cycle get a chain of real conflicts from one to the other" (seed: u32) {
  sketch = Sketch.from_seed(seed, max_jobs: 6, max_steps: 5)
  conflicts = Conflicts(parse_batch(sketch.source()).jobs)
  steps = sketch.single_moves()
  for last in 0..steps.size {
    for first in 0..last {
      job = steps[first].job
      if steps[last].job != job or not sketch.are_on_a_cycle(steps, first, last) { continue }

      var at = first
      for conflict in chain_between(conflicts, job, first, last) {
        expect_real(conflict.from, conflicts, steps)
        expect_real(conflict.to, conflicts, steps)

        // Only another job's link may lead from one conflict to the next.
        expect conflict.from.step == at
          or (steps[at].job == conflict.from.job and steps[at].job != job)
        at = conflict.to.step
      }

      expect at == last
    }
  }
}

fn expect_real(access: Access, conflicts: Conflicts, steps: [Part]) {
  record = conflicts.record_name(access.record)[1..].to_int() else panic("a sketch's record")
  move = steps[access.step].moves[0]
  expect steps[access.step].job == access.job
  expect move.verb(record) == access.mode.verb()
}

test "a chain may go through a third step of the same job" {
  source = "batch b\njob j\nset a = 1\nset c = d\nset b = 1\njob k\nset d = a\njob l\nlet x = b + c"
  chain = chain_between(Conflicts(parse_batch(source).jobs), 0, 0, 2)
  expect chain.map(link => (link.from.step, link.to.step)) == [(0, 3), (3, 1), (1, 4), (4, 2)]
}
