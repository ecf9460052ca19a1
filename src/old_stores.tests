// These tests run the real main on stores that earlier versions left in the middle of a batch.
import server/scenarios { run_command, write_file }
import ./accounts { night_summary, with_examples }
import ./machine { printed, reports_a_loss, with_tool }

// The last version without `add`, `raise` and `lower` ran the opening, and 4 pieces of the night.
const before_totals = embed "../test/old_store/"

// The last version that only divided by digits had committed `set a = -7`, and had a piece left for
// each of `set b = a / 2` and `add b * 5 / 2 to c`. It kept no receipts.
const before_division = embed "../test/old_division/"

// The first version with receipts wrote a checkpoint in the middle of a batch, so its log has the
// last uses of the job's variables. It had committed `let first = "one"` and
// `let second = "{first} two"`, and had a piece left for each of `set report = "{second} three"`
// and `set kept = first`.
const with_checkpoint = embed "../test/old_checkpoint/"

fn put_in_db(files: [(Str, [u8])]) {
  for (name, contents) in files { write_file("db/{name}", contents) }
}

test "an earlier version's store resumes its batch, and then takes contributions" with scenarios {
  with_examples(() => {
    put_in_db(before_totals)
    expect run_command(each("resume db", "run db night")) == printed(night_summary)
    expect run_command("show db report") == printed("We hold 5120.")  // As that version ends.
    expect run_command("show db letter.ann") == printed("Dear Ann,\nyour savings earned 100.")

    write_file("more", "batch more\njob j\nadd 5 to savings.ann")
    expect run_command("run db more").exit_code == 0
    expect run_command("show db savings.ann") == printed("5105")
  })
}

test "an earlier version's batch resumes, though its later pieces divide" with scenarios {
  with_tool(() => {
    put_in_db(before_division)
    expect run_command("resume db")
      == printed("batch halves finished: 1 job done, 0 gave up, 3 pieces committed")
    expect run_command("show db") == printed("a = -7\nb = -3\nc = -7")
  })
}

test "an earlier version's store is protected from the next batch that it finishes" with scenarios {
  with_tool(() => {
    for name in ["b1", "b2"] { write_file(name, "batch {name}\njob j\nadd 10 to fees") }
    put_in_db(before_division)
    expect run_command("status db").exit_code == 0
    expect run_command("resume db").exit_code == 0
    put_in_db(before_division)
    for command in ["status db", "show db", "resume db", "run db b1", "run db b2"] {
      expect reports_a_loss(run_command(command))
    }
  })
}

test "an earlier version's batch resumes from a checkpoint, with its variables" with scenarios {
  records = """
    kept = "one"
    n = 1
    report = "one two three"
    """
  with_tool(() => {
    put_in_db(with_checkpoint)
    expect run_command("resume db")
      == printed("batch drafts finished: 1 job done, 0 gave up, 6 pieces committed")
    expect run_command("show db") == printed(records)
  })
}
