// These tests take a store's files away, or the end off its log, as an incomplete copy or a bad
// sector would, and then run the real main on it.
import server/scenarios {
  CommandResult, check_concurrent, power_loss, read_file_bytes, remove_file, run_command,
  write_file,
}
import ./accounts { with_accounts }
import ./machine { printed, reports_a_loss, store_failure, with_tool }
import ./store_files { LostEnd, contents_of, copy_log, put_back, without_end, written_size }

const commands: List<Text> = ["status db", "show db", "resume db", "run db b1", "run db b4"]

// The files b1 to b4 are batches that each add 10 to the fees.
fn with_batches(scene: fn()) {
  with_tool(() => {
    for number in 1..=4 {
      write_file("b{number}", "batch b{number}\njob j\nadd 10 to fees")
    }

    scene()
  })
}

fn run_batch(number: Int) { expect run_command("run db b{number}").exit_code == 0 }

fn written_log() -> List<u8> {
  log = contents_of("db/log.0")
  copy log[..written_size(log)]
}

fn lose_log_from(start: Size, how: LostEnd) {
  write_file("db/log.0", without_end(written_log(), start, how))
}

test "a store that has lost two of its three batches is refused, again and again" with scenarios {
  how = each(LostEnd.cut, :overwritten(0), :overwritten(0xff))
  with_batches(() => {
    run_batch(1)
    end_of_first = written_log().size
    run_batch(2)
    run_batch(3)
    lose_log_from(end_of_first, how)
    for command in commands + commands { expect reports_a_loss(run_command(command)) }
  })
}

// The store has the first `count` batches, whole, or else the command prints and runs nothing.
fn expect_kept_or_refused(count: Int) {
  fees = run_command("show db fees --partial")
  if fees.exit_code == 0 {
    expect fees.stdout == "{10 * count}\n"
  } else {
    for command in commands {
      answer = run_command(command)
      expect answer.exit_code == 3 and answer.stdout == ""
    }
  }
}

test "wherever the log loses its end, no earlier state is passed off as current" (
  lost_bytes: u16,
  how: LostEnd,
  is_busy: Bool,
) with scenarios {
  with_batches(() => {
    for number in 1..=3 { run_batch(number) }
    if is_busy {
      write_file("long", "batch long\njob j\nset a = 1\nset b = 2")
      expect run_command("run db long --stop-after 1").exit_code == 4
    }

    size = written_log().size
    lose_log_from(size - Int(lost_bytes) % size, how)
    status = run_command("status db")
    expect status.exit_code == 3 or status.stdout.count(" finished: ") == 3
    expect status.stderr.contains("finished work is missing") == (status.exit_code == 3)
    expect_kept_or_refused(3)
  })
}

test "whatever fails, a batch is protected once any command has said that it finished"
    with scenarios {
  asker = each("status db", "resume db", "run db b2")
  with_batches(() => {
    run_batch(1)
    earlier = copy_log()
    first = simulate(() => run_command("run db b2"))

    // No kill, power cut or failed write is taken for a loss.
    second = run_command(asker)
    expect second.exit_code == 0

    power_loss()
    if (first.stdout + second.stdout).contains("batch b2 finished") {
      put_back(earlier)
      expect_kept_or_refused(2)
    }
  })
}

test "a reader beside a run that's finishing isn't told that work is missing" with scenarios {
  (first, second) = each(("run db b2", "show db"), ("show db", "run db b2"))
  with_batches(() => {
    run_batch(1)
    check_concurrent(first, second, reads: ["status db"], busy: ["in use", "is unfinished"])
  })
}

test "the lost batches are named, and an operator can go on without them" with scenarios {
  stderr = "chop: finished work is missing: the store's log has lost b2, b3. "
    + "Restore the whole store, or remove its file `receipts` to go on with what's left\n"
  with_batches(() => {
    run_batch(1)
    end_of_first = written_log().size
    run_batch(2)
    run_batch(3)
    lose_log_from(end_of_first, :cut)
    expect run_command("status db") == CommandResult { exit_code: 3, stderr }

    remove_file("db/receipts")
    expect run_command("show db fees") == printed("10")
    for number in 2..=4 { run_batch(number) }
    expect run_command("show db fees") == printed("40")
  })
}

test "a refused store works again once both files of its log are put back" with scenarios {
  with_batches(() => {
    run_batch(1)
    end_of_first = written_log().size
    run_batch(2)
    whole = copy_log()
    lose_log_from(end_of_first, each(LostEnd.cut, :overwritten(0xff)))
    expect reports_a_loss(run_command("run db b3"))

    put_back(whole)
    run_batch(3)
    expect run_command("show db fees") == printed("30")
  })
}

test "a log that's cut too deep to be read at all is also said to miss finished work"
    with scenarios {
  has_checkpoint = each(false, true)
  with_batches(() => {
    if has_checkpoint {
      write_file("b1", "batch b1\njob j\nset t = \"12345\"\n" + "set t = \"\{t}\{t}\"\n".repeat(20))
    }

    run_batch(1)
    (file, start) = if has_checkpoint { (1, 1000) } else { (0, 5) }
    write_file("db/log.{file}", without_end(copy_log()[file], start, :cut))
    for command in commands {
      answer = run_command(command)
      expect answer.exit_code == 3 and answer.stdout == ""
      expect answer.stderr.contains("finished work is missing")
    }
  })
}

test "a store that has lost a file isn't said not to be there" with scenarios {
  with_accounts(() => {
    remove_file("db/log.1")
    expect run_command("show db") == store_failure("one of the store's two files is missing")
  })
}

test "a store that has lost its whole log isn't taken for a new one" with scenarios {
  with_batches(() => {
    run_batch(1)
    for file in ["db/log.0", "db/log.1"] { remove_file(file) }
    for command in commands { expect reports_a_loss(run_command(command)) }
    expect read_file_bytes("db/log.0") is none
  })
}

test "receipts that have lost their own end don't hide a loss" (lost_bytes: u8, how: LostEnd)
    with scenarios {
  with_batches(() => {
    run_batch(1)
    end_of_first = written_log().size
    run_batch(2)
    lose_log_from(end_of_first, :cut)

    receipts = contents_of("db/receipts")
    start = max(receipts.size - Int(lost_bytes), 0)
    write_file("db/receipts", without_end(receipts, start, how))
    expect_kept_or_refused(2)
  })
}
