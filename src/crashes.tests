// These tests kill the real main, cut its power, fail its disk and run it twice at once.
import tasks
import server/scenarios { CommandResult, check_concurrent, power_loss, run_command, write_file }
import ./machine { expect_no_piece_ends_twice, printed, store_failure, with_store }

const opening = """
  batch opening
  job open
    set a = 100
    set b = 20
    set count = 0
    set digits = 0
  """

// A piece that's lost or repeated, or a variable that isn't restored, changes `digits`. If the
// report sees half of the transfer, the total is wrong. And `count` shows which of the last two
// jobs went first, which has to agree with whether one of them gave up.
const night = """
  batch night
  job transfer
    give up if a < 30
    set a = a - 30
    set b = b + 30
  job report
    let sum = a
    let sum = sum + b
    set total = sum
  job append
    let digit = 2
    set digits = digits * 10 + 1
    set digits = digits * 10 + digit
    set digits = digits * 10 + 3
  job early
    set count = count + 10
    give up if count > 10
  job late
    set count = count + 1
  """

fn with_opened_store(scene: fn()) {
  with_store(opening, () => {
    write_file("night", night)
    write_file("day", "batch day\njob j\nset a = a * 2")
    scene()
  })
}

fn expect_one_whole_night() {
  count = if run_command("status db").stdout.contains("job early gave up") { 1 } else { 11 }
  expect run_command("show db")
    == printed("a = 70\nb = 50\ncount = {count}\ndigits = 123\ntotal = 120")
}

test "whatever fails, each piece takes effect once, and none that was reported is lost"
    with scenarios {
  with_opened_store(() => {
    command = "run db night --trace --sync-every {each(1, 4)}"

    // The first run stops halfway, so that the faults hit a resumed run too.
    var trace =
      simulate(() => run_command("{command} --stop-after 4").stdout + run_command(command).stdout)
    last = run_command(command)
    expect last.exit_code == 0
    trace.add(last.stdout)
    expect_no_piece_ends_twice(trace)

    power_loss()
    expect_one_whole_night()
  })
}

test "a power cut loses only the latest group of pieces, with or without a trace" with scenarios {
  (group, groups_saved, trace) = (each(1, 3), each(1, 2), each("", "--trace"))
  with_opened_store(() => {
    // The log is synced when it's opened, when the batch begins, and then once for each group.
    _ = simulate(
      replay: "crash(Disk.sync, {groups_saved + 3}), power_loss(crash, 1)",
      () => run_command("run db night --sync-every {group} {trace}"),
    )
    committed = (group * groups_saved).with_noun("piece", "pieces")
    expect run_command("status db").stdout.contains(" left, {committed} committed\n")
  })
}

test "pieces are synced every thousand by default" with scenarios {
  with_opened_store(() => {
    write_file("long", "batch long\njob j\n" + "set count = count + 1\n".repeat(2500))
    _ = simulate(
      replay: "crash(Disk.sync, 4), power_loss(crash, 1)",
      () => run_command("run db long"),
    )
    expect run_command("show db count --partial") == printed("1000")
  })
}

test "what `show` printed after a kill survives a power cut" with scenarios {
  with_opened_store(() => {
    _ = simulate(only: [:crash], () => run_command("run db night --sync-every 2"))
    shown = run_command("show db --partial")
    expect shown.exit_code == 0
    power_loss()
    expect run_command("show db --partial") == shown
  })
}

test "a store whose creation was interrupted can still be used" with scenarios {
  with_opened_store(() => {
    _ = simulate(() => run_command("run new opening"))
    expect run_command("run new opening").exit_code == 0
    power_loss()
    expect run_command("show new") == run_command("show db")
  })
}

test "three operators who start the same batch at once run it once" with scenarios {
  with_opened_store(() => {
    results = simulate(only: [], () => tasks.map_index(3, _ => run_command("run db night")))
    busy = store_failure("the store is in use by another run")
    expect results.all(result => result.exit_code == 0 or result == busy)
    expect results.any(result => result.exit_code == 0)
    expect_one_whole_night()
  })
}

test "two commands at once act as if one ran after the other" with scenarios {
  (first, second) = each(
    ("run db night", "run db day"),
    ("run db night", "resume db"),
    ("run db night", "show db"),
    ("show db", "run db night"),
  )
  with_opened_store(() => check_concurrent(first, second, reads: ["show db"], busy: [
    "in use", "is unfinished",
  ]))
}
