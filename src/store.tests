import error
import system { FakeDisk }
import ./batch_syntax { parse_batch }
import ./chopping { chop_all }
import ./replay { read_ledger }
import ./sketches { Sketch }
import ./store_files { written_size }
import ./stories { Story }

with Fs, Disk, FileInfo, FileControl = FakeDisk.new()

fn Store.start(edit self, source: Str) -> Scheduler {
  batch = parse_batch(source)
  @begin(BatchId { name: batch.name, digest: [7; 32] }, chop_all(batch.jobs))
  Scheduler(@ledger)
}

fn Store.run(edit self, source: Str) {
  var scheduler = @start(source)
  while not scheduler.is_done() { _ = @take_turn(edit scheduler) }
  @finish()
}

test "a store reads back as it was at its last save, variables and all" {
  var store = Store.open("db")
  var scheduler = store.start("batch b\njob j\nlet x = 1{"0".repeat(6000)}\nset a = \"\{x}\"")
  while store.unsaved_count() == 0 { _ = store.take_turn(edit scheduler) }
  store.save()
  saved = store.ledger
  while not scheduler.is_done() { _ = store.take_turn(edit scheduler) }
  expect read_ledger("db") == saved and saved != store.ledger

  store.finish()
  expect read_ledger("db") == store.ledger
}

test "checkpoints keep the log small, and keep the records and the finished batches" {
  var store = Store.open("db")
  store.checkpoints.least_growth = 1000
  for night in 0..20 {
    store.run("batch n{night}\njob j\nset a = \"{"x".repeat(5000)}{night}\"")
  }

  expect read_ledger("db") == store.ledger and store.ledger.finished.size == 20
  expect io.list("db").sum(entry => entry.stat.size) < 50_000
}

test "a log that repeats a piece is refused" {
  var store = Store.open("db")
  var scheduler = store.start("batch b\njob j\nset a = 1")
  while not scheduler.is_done() { _ = store.take_turn(edit scheduler) }
  store.unsaved.add(store.unsaved.ends[0], [])
  store.save()
  expect read_ledger("db") fails error.Error { cause: :damaged, .. }
}

test "an entry that can't be read is refused, and not skipped" {
  var store = Store.open("db")
  store.log.append("not an entry")
  store.run("batch b\njob j\nset a = 1")
  expect read_ledger("db") fails error.Error { cause: :damaged, .. }
}

test "such an entry isn't taken for a loss, whatever has finished before it" {
  var store = Store.open("db")
  store.run("batch b\njob j\nset a = 1")
  store.log.append("not an entry")
  wal.ended(take store.log)
  expect read_ledger("db") fails error.Error { cause: :damaged, .. }
  expect Store.open("db") fails error.Error { cause: :damaged, .. }
}

test "however the pieces are grouped, each save reads back as the ledger" (seed: u32, group: u8) {
  sketch = Sketch.from_seed(seed, max_jobs: 4, max_steps: 6)
  var store = Store.open("db")
  store.run(sketch.opening_source())
  var scheduler = store.start(sketch.source())
  while not scheduler.is_done() {
    _ = store.take_turn(edit scheduler)
    if store.unsaved_count() > group % 8 or scheduler.is_done() {
      store.save()
      expect read_ledger("db") == store.ledger
    }
  }
}

test "a save has no variable that won't be read again, and reads back as the ledger" (
  seed: u32,
  group: u8,
) {
  story = Story.from_seed(seed, max_jobs: 4, max_steps: 12)
  var store = Store.open("db")
  store.run(story.opening_source())
  var scheduler = store.start(story.source())
  while not scheduler.is_done() {
    _ = store.take_turn(edit scheduler)
    if store.unsaved_count() <= group % 16 and not scheduler.is_done() { continue }
    for end in store.unsaved.ends {
      :committed(changes) = end.ending else continue
      progress = store.ledger.open_jobs()[end.job]
      steps_done = progress.job.pieces[..progress.pieces_done].sum(piece => piece.size)
      needed = story.handed_on(end.job, 0, steps_done)
      expect changes.variables.all((variable, _) => needed.has(variable))
    }

    store.save()
    expect read_ledger("db") == store.ledger
  }
}

test "a text that grows in each piece is saved once per sync" {
  steps = "let text = \"\{text}0123456789\"\nset report = text\n".repeat(500)
  var store = Store.open("db")
  store.run("batch b\njob j\nlet text = \"\"\n{steps}")
  expect read_ledger("db").records["report"].plain_text().size == 5000
  expect io.list("db").sum(entry => entry.stat.size) < 200_000
}

test "a report that many jobs extend through a variable isn't saved once per job" {
  job = "let old = report\nset report = \"\{old}0123456789\"\n"
  var store = Store.open("db")
  store.run("batch a\njob j\nset report = \"\"")
  store.run("batch b\n" + List.filled_by(500, number => "job j{number}\n{job}").join(""))
  expect read_ledger("db").records["report"].plain_text().size == 5000
  expect io.list("db").sum(entry => entry.stat.size) < 200_000
}

// Stops before the report's last line. Returns the store's size, and how many variables it has.
fn cost_of_drafts(folder: Path, draft: fn(Int) -> Text) -> (Int, Int) {
  steps =
    List.filled_by(500, n => "let {draft(n)} = \"\{report}0123456789\"\nset report = {draft(n)}\n")
  var store = Store.open(folder)
  var scheduler = store.start("batch b\njob j\nset report = \"\"\n{steps.join("")}")
  while store.unsaved_count() < 1000 { _ = store.take_turn(edit scheduler) }
  store.save()
  (io.list(folder).sum(entry => entry.stat.size), read_ledger(folder).open_jobs()[0].variables.size)
}

test "a variable for each line of a report costs about as much as one for all" {
  (plain_bytes, _) = cost_of_drafts("plain", _ => "draft")
  (numbered_bytes, variables) = cost_of_drafts("numbered", n => "draft.{n}")
  expect numbered_bytes < plain_bytes * 3 / 2
  expect variables == 1
}

// Ways that a batch can write far more than it keeps. Each @ is the number of a repeat.
table Churn | steps: Str {
  append    | `set report = "{report}0123456789"`
  prepend   | `set report = "0123456789{report}"`
  draft     | "let draft.@ = \"\{report}0123456789\"\nset report = draft.@"
  variable  | `let text = "{text}0123456789"`
  copies    | "set even = long\nset odd = \"@\{even}\""
  number    | "set total = total * 1000000007"
  jobs      | "job j@\nset report = \"\{report}0123456789\"\nlet text = \"\""
}

type Churns = List<Churn> where 1 <= it.size <= 2

fn store_size() -> Int {
  io.list_names("db").sum(name => written_size(io.read("db/{name}")))
}

fn open_with_small_checkpoints() -> Store {
  var store = Store.open("db")
  store.checkpoints.least_growth = 1000
  store
}

test "whatever a batch rewrites, the store stays in step with the batch and its values" (
  churns: Churns,
  restart_every: u8,
) {
  steps = List.filled_by(300, n => churns[n % churns.size].steps.replace("@", "{n}") + "\n")
  var store = open_with_small_checkpoints()
  store.run("batch a\njob j\nset report = \"\"\nset total = 1\nset long = \"{"x".repeat(4000)}\"")
  var scheduler = store.start("batch b\njob j\nlet text = long\n{steps.join("")}set last = text")
  var saves = 0, largest = 0
  while not scheduler.is_done() {
    _ = store.take_turn(edit scheduler)
    if store.unsaved_count() == 0 { continue }
    store.save()
    saves += 1
    if saves % 16 == 0 {
      largest = max(largest, bytes.encode(store.ledger).size)
      expect store_size() < 4 * largest
    }

    if saves % (Int(restart_every) + 40) == 0 {
      saved = store.ledger
      wal.ended(take store.log)
      store = open_with_small_checkpoints()
      scheduler = Scheduler(store.ledger)
      expect store.ledger == saved
    }
  }

  store.finish()
  expect read_ledger("db") == store.ledger
  expect store_size() < 3 * bytes.encode(store.ledger).size + 2 * store.checkpoints.least_growth
}
