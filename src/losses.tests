// These tests take the end off a store's log, as an incomplete copy or a bad sector would, and then
// run the real main on it.
import server/scenarios { CommandResult, read_file_bytes, run_command, write_file }
import ./main

const commands: List<Text> = ["status db", "show db", "resume db", "run db b1", "run db b4"]

// The files b1 to b4 are batches that each add 10 to the fees.
fn with_batches(scene: fn()) {
  scenarios.run(main.main, autostart: false, () => {
    for number in 1..=4 {
      write_file("b{number}", "batch b{number}\njob j\nadd 10 to fees")
    }

    scene()
  })
}

fn run_batch(number: Int) { expect run_command("run db b{number}").exit_code == 0 }

// The log, without the zeros that it keeps as room to grow.
fn written_log() -> List<u8> {
  var log = read_file_bytes("db/log.0") else panic("the store has a log")
  log.truncate((log.find_last_where(byte => byte != 0) else panic("it has a heading")) + 1)
  log
}

type Damage = cut | overwritten(by: u8)

fn lose_log_from(start: Size, damage: Damage) {
  var log = written_log()
  match damage {
    :cut => log.truncate(start)
    :overwritten(filler) => for edit byte in log[start..] { byte = filler }
  }

  write_file("db/log.0", log)
}

fn is_refusal(answer: CommandResult) -> Bool {
  answer.exit_code == 3
    and answer.stdout == ""
    and answer.stderr.contains("chop: finished work is missing")
}

test "a store that has lost two of its three batches is refused, again and again" with scenarios {
  damage = each(Damage.cut, :overwritten(0), :overwritten(0xff))
  with_batches(() => {
    run_batch(1)
    end_of_first = written_log().size
    run_batch(2)
    run_batch(3)
    lose_log_from(end_of_first, damage)
    for command in commands + commands { expect is_refusal(run_command(command)) }
  })
}
