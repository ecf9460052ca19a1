import ./batch_syntax { parse_batch }
import ./sketches { Sketch }

fn groups_in(source: Str) -> List<List<Int>> { cycle_groups(Conflicts(parse_batch(source).jobs)) }

// Whether the two steps of a job that reads a and then b are on a cycle with these other jobs.
fn is_tied_by(others: Str) -> Bool {
  groups = groups_in("batch b\njob reader\nlet x = a\nlet y = b\n{others}")[0]
  groups[0] == groups[1]
}

test "a cycle needs more than readers at each conflict, and may go through several jobs" {
  expect is_tied_by("job j\nset a = 1\nset b = 1")
  expect is_tied_by("job j\nset a = c\njob k\nset c = 1\nset b = 1")
  expect not is_tied_by("")
  expect not is_tied_by("job j\nlet x = a + b")
  expect not is_tied_by("job j\nset a = c\njob k\nset b = c")
}

test "two steps conflict unless both read, both add, both raise or both lower" {
  uses = ["let x = @", "add 1 to @", "raise @ to 1", "lower @ to 1", "set @ = @ + 1", "add @ to @"]
  (mine, theirs) = (each(0..uses.size), each(0..uses.size))
  jobs = [uses[mine], uses[theirs]].map(use => use.replace("@", "a") + "\n" + use.replace("@", "b"))
  groups = groups_in("batch b\njob j\n{jobs[0]}\njob k\n{jobs[1]}")[0]
  expect (groups[0] != groups[1]) == (mine == theirs and mine < 4)
}

test "a job's reading of a total doesn't make its own additions conflict" {
  groups = groups_in("batch b\njob j\nadd 1 to a\nadd 1 to a\nlet x = a\njob k\nadd 1 to a")[0]
  expect Set.of(groups).size == 3
}

test "steps are grouped as a plain search would group them" (seed: u32) {
  sketch = Sketch.from_seed(seed, max_jobs: 6, max_steps: 5)
  groups = groups_in(sketch.source()).flat_map(job => job)
  parts = sketch.single_moves()
  for a in 0..parts.size {
    for b in 0..a {
      if parts[a].job != parts[b].job { continue }
      expect (groups[a] == groups[b]) == sketch.are_on_a_cycle(parts, a, b)
    }
  }
}

test "a cycle may be as long as the batch" {
  var others = "job first\nset a = r0\n"
  for n in 0..20_000 { others.add("job j{n}\nset r{n} = r{n + 1}\n") }
  expect not is_tied_by(others)
  expect is_tied_by(others + "job last\nset r20000 = 1\nset b = 1")
}
