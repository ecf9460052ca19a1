// These tests kill the real main, cut its power and fail its disk while it replaces its log with a
// checkpoint, and damage its files on either side of one. A checkpoint takes 4 MiB of log, so a
// batch hands that much on in a variable, across a sync.
import server/scenarios {
  CommandResult, check_concurrent, power_loss, read_file_bytes, remove_file, run_command,
  write_file,
}
import ./machine { expect_no_piece_ends_twice, printed, store_failure, with_store }
import ./store_files { Damage, copy_log, damage_file }

const opening = """
  batch opening
  job open
    set digits = 0
    set name = "Ann"
  job quit
    give up if 1 == 1
  """

const run_bulky = "run db bulky --sync-every 3"

// A piece that's lost or repeated changes `digits`.
fn bulky_batch(digit: Int) -> Text {
  """
    batch bulky-{digit}
    job append
      let filler = "{"x".repeat(1024)}"
      let filler = "{"\{filler}".repeat(64)}"
      let filler = "{"\{filler}".repeat(65)}"
      set digits = digits * 10 + {digit}
      let reader = filler
    """
}

// The log takes turns between two files, so `earlier` checkpoints decide which one is written next.
fn with_checkpoints(earlier: Int, scene: fn()) {
  with_store(opening, () => {
    for digit in 1..=earlier {
      write_file("bulky", bulky_batch(digit))
      expect run_command(run_bulky).exit_code == 0
    }

    write_file("bulky", bulky_batch(earlier + 1))
    scene()
  })
}

fn log_size() -> Int { copy_log().sum(file => file.size) }

fn expect_whole_batches(count: Int) {
  var digits = "", status = """
    batch opening finished: 1 job done, 1 gave up, 2 pieces committed
      job quit gave up at line 6

    """
  for digit in 1..=count {
    digits.add("{digit}")
    status.add("batch bulky-{digit} finished: 1 job done, 0 gave up, 5 pieces committed\n")
  }

  expect run_command("status db") == CommandResult { stdout: status }
  expect run_command("show db") == printed("digits = {digits}\nname = \"Ann\"")
}

// Otherwise the tests below would pass without trying a checkpoint.
test "each bulky batch ends in a checkpoint, which leaves out its filler" with scenarios {
  earlier = each(0, 1)
  with_checkpoints(earlier, () => {
    expect run_command(run_bulky).exit_code == 0
    expect log_size() < 10_000
    expect_whole_batches(earlier + 1)
  })
}

test "whatever fails around a checkpoint, no batch is lost or run again" with scenarios {
  earlier = each(0, 1)
  with_checkpoints(earlier, () => {
    first = simulate(() => run_command(run_bulky))
    if not first.stdout.contains(" finished: ") { expect run_command(run_bulky).exit_code == 0 }

    power_loss()
    expect_whole_batches(earlier + 1)
    expect run_command("run db opening").stderr.contains("had already finished")
  })
}

test "a checkpoint that was cut short doesn't spoil the next one" with scenarios {
  with_checkpoints(0, () => {
    _ = simulate(only: [:crash, :power_loss], () => run_command(run_bulky))
    expect run_command(run_bulky).exit_code == 0
    write_file("bulky", bulky_batch(2))
    expect run_command(run_bulky).exit_code == 0
    power_loss()
    expect_whole_batches(2)
  })
}

test "what `status` printed after a kill in a checkpoint survives a power cut" with scenarios {
  with_checkpoints(each(0, 1), () => {
    _ = simulate(only: [:crash], () => run_command(run_bulky))
    shown = run_command("status db")
    expect shown.exit_code == 0
    power_loss()
    expect run_command("status db") == shown
  })
}

test "a checkpoint doesn't mislead a command that runs at the same time" with scenarios {
  (first, second) = each((run_bulky, run_bulky), (run_bulky, "show db"), ("show db", run_bulky))
  with_checkpoints(each(0, 1), () => check_concurrent(first, second, reads: ["show db"], busy: [
    "in use", "is unfinished",
  ]))
}

// With a sync after each piece, this saves its filler twice, which is enough for a checkpoint in
// the middle of a batch. Another at its end leaves the filler out.
const run_churning = "run db churning --sync-every 1"

fn with_churning_batch(scene: fn()) {
  with_checkpoints(0, () => {
    step = "  set digits"
    write_file("churning", bulky_batch(1).replace(step, "  let filler = filler\n{step}"))
    scene()
  })
}

test "a batch resumes from a checkpoint in its middle, and the log shrinks at its end"
    with scenarios {
  with_churning_batch(() => {
    expect run_command("{run_churning} --stop-after 4").exit_code == 4
    expect 4_000_000 < log_size() < 5_000_000
    expect run_command("resume db").exit_code == 0
    expect log_size() < 10_000
    expect run_command("show db digits") == printed("1")
  })
}

test "whatever fails around such a checkpoint, no piece is lost or run again" with scenarios {
  with_churning_batch(() => {
    var trace = simulate(() => run_command("{run_churning} --trace")).stdout
    last = run_command("{run_churning} --trace")
    expect last.exit_code == 0
    trace.add(last.stdout)
    expect_no_piece_ends_twice(trace)

    power_loss()
    expect run_command("show db digits") == printed("1")
  })
}

test "a reader beside such a checkpoint starts again, and isn't turned away" with scenarios {
  (first, second) =
    each((run_churning, "show db name --partial"), ("show db name --partial", run_churning))
  with_churning_batch(() => check_concurrent(first, second, reads: ["show db"]))
}

// A log that has only lost its end is tried in losses.tests.
test "a damaged store gives the right answer, or says what's wrong with it" with scenarios {
  (earlier, file) = (each(0, 1), each(0, 1))
  damage = each(Damage.removed, :emptied, :wrong_byte(2), :wrong_byte(30), :wrong_byte(60))
  (command, only_reads) =
    each(("status db", true), ("show db", true), ("resume db", false), ("run db night", false))
  with_checkpoints(earlier, () => {
    write_file("night", "batch night\njob j\nset digits = digits + 1\nset digits = digits * 2")
    expect run_command("run db night").exit_code == 0
    right = run_command(command)

    damage_file("db/log.{file}", damage)
    answer = run_command(command)
    if damage is :removed and only_reads {
      expect answer == store_failure("one of the store's two files is missing")
    } else if file == earlier {
      expect answer.exit_code == 3 and answer.stdout == ""
      expect answer.stderr.starts_with("chop: the journal is damaged")
    } else {
      expect answer == right
    }
  })
}
