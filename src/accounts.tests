// The batches examples/opening.jobs and examples/night.jobs, for the tests that run them.
import server/scenarios { run_command, write_file }
import ./machine { printed_by_new_store, with_tool }

const opening: [u8] = embed "../examples/opening.jobs"
const night: [u8] = embed "../examples/night.jobs"

// What `show` prints after the opening.
pub const opened = """
  balance.ann = 100
  balance.bob = 20
  name.ann = "Ann"
  name.bob = "Bob"
  savings.ann = 5000
  """

pub const night_summary = """
  batch 2027-01-07 finished: 3 jobs done, 1 gave up, 8 pieces committed
    job reminder gave up at line 21
  """

// The machine has the files `opening` and `night`, and no store.
pub fn with_examples(scene: fn()) {
  with_tool(() => {
    write_file("opening", opening)
    write_file("night", night)
    scene()
  })
}

// The store db has run the opening.
pub fn with_accounts(scene: fn()) {
  with_examples(() => {
    expect run_command("run db opening")
      == printed_by_new_store("batch opening finished: 1 job done, 0 gave up, 5 pieces committed")
    scene()
  })
}
