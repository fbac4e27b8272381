// Saves by whole programs, on a simulated machine. That brings its own disk, so these tests can't
// share the one in records_file.tests.
import io
import server/scenarios { check_all_or_nothing, check_concurrent }
import ./records_file { file, one_record, record }

// Stands in for a game. It finishes the shift that it's given, or else prints the records.
fn finish_shift() -> u8 {
  listing = match Env.args() {
    [shift] => file().add(record(100, u32(shift.to_int() else panic("that isn't a shift"))))
    else => file().read()
  }

  if Env.args().is_empty() { Console.print("{listing.records.best}") }
  problem = listing.problem else return 0
  io.report(1, "{problem.why()}")
}

test "two games that finish together save as if one came after the other" with scenarios {
  files: List<(Str, [u8])> = if each(false, true) { [("records", one_record.bytes)] } else { [] }
  scenarios.run(finish_shift, autostart: false, files: files, () => {
    // One that's paused with the lock for over 2 s makes the other give up, and say so.
    check_concurrent("20", "33", reads: [""], busy: ["another game"])
  })
}

test "a game that's killed at any point of a save leaves the old records or the new"
    with scenarios {
  scenarios.run(finish_shift, autostart: false, files: [("records", one_record)], () => {
    check_all_or_nothing("20", reads: [""])
  })
}
