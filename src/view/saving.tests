// Saving a shift, saying why it isn't saved, and trying again.
import io
import system { FakeDisk, FsError }
import tasks
import extra/tui { Style }
import /src/records { Record, Records }
import /src/records_file { Listing, Problem, RecordsFile, add_slowly, file }
import /src/traffic { tick_length }
import /src/view { Game, enter, last_trip_keys, retry_key, shift_help, summary_keys, usual_sizes }

with Fs, Disk, FileInfo, FileControl = FakeDisk.new()

fn file_in_folder() -> RecordsFile { RecordsFile { path: "a/b" } }

// What can be wrong as a shift is saved, and what the player should be told.
table Trouble | why: Str {
  no_folder   | "the records file's folder is missing"
  damaged     | "the records file is damaged, or holds something else"
  unreadable  | "the records file can't be used: access is denied"
  disk_full   | "the records file can't be used: the disk is full"
}

// Has the trouble with a/b last while `play` runs. The file has to come through it untouched.
fn with_trouble(trouble: Trouble?, play: fn()) {
  kind = trouble else return play()
  sound = io.read("a/b")
  match kind {
    :no_folder => io.rename("a", "away")
    :damaged => io.save("a/b", "hello")
    :unreadable => Fs.denied = ["a/b"]
    :disk_full => Fs.free_bytes = 0
  }

  before = copy Fs.files
  play()
  expect Fs.files == before
  match kind {
    :no_folder => io.rename_new("away", "a")
    :damaged => io.save("a/b", sound)
    :unreadable => Fs.denied = []
    :disk_full => Fs.free_bytes = 1_000_000
  }
}

// The whole dialog fits the smallest terminal, and says "Not saved" and offers Enter just if there
// was trouble.
fn Game.expect_told(edit self, trouble: Trouble?) {
  shown = @read_dialog((75, 22))
  expect shown.ends_with("Q to quit") and not shown.contains("…")
  expect shown.count("Not saved") == if trouble is none { 0 } else { 1 }
  expect shown.count(retry_key) == shown.count("Not saved")
  if trouble is some(kind) { expect shown.contains("Not saved: {kind.why}. ") }
}

// Other games' shifts and totals are close to this one's, which is 199 for shift 7.
type NearShift = Int where 5 <= it <= 11
type NearTotal = Int where 197 <= it <= 201
type Turn = try_again(Trouble?) | other_game(NearTotal, NearShift) | to_summary

test "a single trip, and a shift that's quit before its last trip arrives, save nothing" {
  var game = if each(false, true) { Game.driving(:shift(7)) } else { Game.driving(:jam(7)) }
  for _ in 0..3 {
    game.arrive_at(600)
    game.press("n")
  }

  if game.app.shift is none { game.arrive_at(600) } else { game.press("p") }
  game.press("q")
  expect game.session.has_quit() and Fs.changes_tried == 0
}

test "two games that were opened on one missing file both keep their records" {
  var (first, second) = (Game.driving(:shift(7)), Game.driving(:shift(20)))
  first.finish_shift()
  second.finish_shift()
  expect second.read_dialog((75, 22)).contains("1 4000 7 4 of 4 2 4000 20 4 of 4 new record! R to")
  first.press("n")
  expect first.read_dialog((75, 22)).contains("1 4000 7 4 of 4 2 4000 20 4 of 4 Enter to drive")

  // A tie with the shift's own record isn't new.
  second.press("r")
  second.finish_shift()
  expect second.read_dialog((75, 22)).contains("1 4000 7 4 of 4 2 4000 20 4 of 4 R to")
}

test "the briefing warns that a shift can't be saved just if the folder is missing, and makes none" {
  has_folder = each(false, true)
  if has_folder { Fs.folders["a"] = true }
  var game = Game.at_briefing(:shift(7), kept_in: file_in_folder())
  warning = "This shift can't be saved: the records file's folder is missing."
  said = if has_folder { "No records yet" } else { warning }
  expect game.read_dialog((75, 22)) == "Shift 7 {shift_help}{said} Enter to drive · Q to quit"
  game.press("q")
  expect game.session.has_quit() and Fs.changes_tried == 0 and Fs.is_folder("a") == has_folder
}

test "a folder that's made after the briefing's warning is used, and nothing says otherwise" {
  var game = Game.at_briefing(:shift(7), kept_in: file_in_folder())
  expect game.screen().contains("This shift can't be saved")
  io.make_folders("a")
  game.press(enter)
  game.arrive_at(1506, 10)
  game.expect_told(none)
  game.press("n")
  game.expect_told(none)
  expect game.read_dialog((75, 22)).ends_with("1 199 7 0 of 4 new record! {summary_keys}")
}

test "with a file that holds something else, the shift plays and the summary says why it's not saved" {
  Fs.files["records"] = copy "hello".bytes
  why = "the records file is damaged, or holds something else."
  var game = Game.at_briefing(:shift(7))
  expect game.read_dialog((75, 22)).contains("earned. No records to show: {why} Enter")
  game.press(enter)
  game.finish_shift()
  expect game.read_dialog((75, 22))
    .ends_with("4 of 4 on time Not saved: {why} {retry_key} {summary_keys}")
  expect Fs.files["records"] == "hello".bytes and Fs.changes_tried == 0
}

test "the last trip's results say that the shift wasn't saved, and why" {
  var game = Game.driving(:shift(7), kept_in: file_in_folder())
  game.arrive_at(1506, 10)
  why = "the records file's folder is missing"
  expect game.read_dialog((75, 22))
    .ends_with("The shift is over Not saved: {why}. {retry_key} {last_trip_keys}")
}

test "however a shift ends, its last results and its summary say whether it was saved, and why" {
  set_time_limit(120s)
  Fs.files["a/b"] = []
  trouble: Trouble? = if each(false, true) { each(Trouble.all) } else { none }
  (trips_before, ticks, jolts) = each((0, 1360, 230), (1, 1801, 0), (3, 600, 0))
  with_trouble(trouble, () => {
    var game = Game.driving(:shift(7), kept_in: file_in_folder())
    for _ in 0..trips_before {
      game.arrive_at(600)
      game.expect_told(none)
      game.press("n")
    }

    game.arrive_at(ticks, jolts)
    game.expect_told(trouble)
    game.press("n")
    game.expect_told(trouble)
  })

  expect file_in_folder().read().records.best.size == if trouble is none { 1 } else { 0 }
}

test "under a limit on file size, the file is said to be unwritable, and not damaged" {
  has_file = each(true, false)
  if has_file { _ = file().add(Record { total: 68, shift: 3, on_time: 0 }) }
  before = copy Fs.files
  Fs.max_file_size = 0
  var game = Game.driving(:shift(7))
  game.arrive_at(1506, 10)
  unsaved = "Not saved: the records file can't be written under the file size limit. {retry_key}"
  expect game.read_dialog((75, 22)).ends_with("The shift is over {unsaved} {last_trip_keys}")
  game.press("n")
  rows = if has_file { "Records Total Shift On time 1 68 3 0 of 4 " } else { "" }
  expect game.read_dialog((75, 22)).ends_with("0 of 4 on time {rows}{unsaved} {summary_keys}")
  expect Fs.files == before
}

test "five records fit the briefing, and the summary along with why a shift isn't saved" {
  var rows = "Records Total Shift On time "
  for place in 1..=5 {
    (total, number) = (Size(4000 - place), u32(4294967290 + place))
    _ = file().add(Record { total, shift: number, on_time: 3 })
    rows.add("{place} {total} {number} 3 of 4 ")
  }

  var game = Game.at_briefing(:shift(4294967295))
  for size in usual_sizes {
    expect game.read_dialog(size) == "Shift 4294967295 {shift_help}{rows}Enter to drive · Q to quit"
  }

  Fs.free_bytes = 0
  game.press(enter)
  game.finish_shift()
  for size in usual_sizes {
    expect game.read_dialog(size).ends_with(
      "4 of 4 on time {rows}Not saved: the records file can't be used: the disk is full. "
        + "{retry_key} {summary_keys}"
    )
  }
}

test "every reason fits the tallest results and the tallest summary at 75 by 22" {
  set_time_limit(120s)
  for number in 1..=5 {
    _ = file().add(Record { total: 5000, shift: u32(number), on_time: 4 })
  }

  var cut = Game.driving(:shift(7)), whole = Game.driving(:shift(7))
  cut.arrive_at(1360, 230)
  whole.finish_shift()
  problems: List<Problem> = [:no_home, :no_folder, :not_records, :size_limit]
  for problem in problems + FsError.all.map(reason => Problem.disk(reason)) {
    cut.app.note_save(Listing { ..cut.app.last_save, problem }, 0s)
    whole.app.note_save(Listing { ..whole.app.last_save, problem }, 0s)
    unsaved = "Not saved: {problem.why()}. {retry_key}"
    expect cut.read_dialog((75, 22)).ends_with("The shift is over {unsaved} {last_trip_keys}")
    expect whole.read_dialog((75, 22)).ends_with("5 5000 5 4 of 4 {unsaved} {summary_keys}")
  }
}

test "Enter tries the save again, which works once the folder has been made" {
  var game = Game.driving(:shift(7), kept_in: file_in_folder())
  game.arrive_at(1506, 10)
  unsaved = "Not saved: the records file's folder is missing. {retry_key} {last_trip_keys}"
  expect game.read_dialog((75, 22)).ends_with(unsaved)
  game.press(enter)
  expect game.read_dialog((75, 22)).ends_with(unsaved) and not Fs.is_folder("a")

  io.make_folders("a")
  game.press(enter)
  expect game.read_dialog((75, 22)).ends_with("The shift is over {last_trip_keys}")
  expect file_in_folder().read().records.best == [Record { total: 199, shift: 7, on_time: 0 }]
  game.press("n")
  changes = Fs.changes_tried
  for _ in 0..2 {
    expect game.read_dialog((75, 22)).ends_with("1 199 7 0 of 4 new record! {summary_keys}")
    game.press(enter)
  }

  expect Fs.changes_tried == changes
}

test "in a terminal that's too small, Enter doesn't save, and N and R don't leave the results" {
  var game = Game.driving(:shift(7), kept_in: file_in_folder())
  game.arrive_at(1506, 10)
  game.expect_told(:no_folder)
  results = game.read_dialog((75, 22))
  game.resize((40, 10))
  io.make_folders("a")
  game.press("{enter}nr")
  expect game.read_dialog((75, 22)) == results and Fs.files.is_empty()
  game.press(enter)
  expect file_in_folder().read().records.best == [Record { total: 199, shift: 7, on_time: 0 }]
}

test "a cut trip's results fit with why it's not saved, and Enter saves once the file is removed" {
  Fs.files["records"] = copy "hello".bytes
  var game = Game.driving(:shift(7))
  game.just_arrive_at(1360, 230)
  expect game.style_of(retry_key) == Style { dim: true }
  game.wait_for_keys()
  expect game.style_of(retry_key) == Style { bold: true }
  expect game.read_dialog((75, 22)).ends_with(
    "Score 150 late, so half of 441 cut so that being late doesn't pay "
      + "Total 150 so far Next The shift is over "
      + "Not saved: the records file is damaged, or holds something else. {retry_key} {last_trip_keys}"
  )

  game.press(enter)
  expect Fs.files["records"] == "hello".bytes
  io.remove("records")
  game.press(enter)
  expect file().read().records.best == [Record { total: 150, shift: 7, on_time: 0 }]
}

test "each try goes as if the shift had just ended, and loses no record that it doesn't beat" (
  first: Trouble,
  turns: List<Turn>,
) {
  set_time_limit(120s)
  Fs.files["a/b"] = []
  var game = Game.driving(:shift(7), kept_in: file_in_folder())
  with_trouble(first, () => game.arrive_at(1506, 10))
  var trouble: Trouble? = first, held = Records.new(), listed = Records.new(), is_new = false
  for turn in turns + [:try_again(none), :to_summary] {
    match turn {
      :other_game(total, number) => {
        other = Record { total, shift: u32(number), on_time: 1 }
        _ = file_in_folder().add(other)
        _ = held.add(other)
      }
      :to_summary => if game.app.screen is not :summary { game.press("n") }
      :try_again(met) => {
        with_trouble(met, () => game.press(enter))
        if trouble is not none {
          listed = held
          is_new = listed.add(Record { total: 199, shift: 7, on_time: 0 })

          // A total that isn't a record needs nothing written.
          trouble = if met == :disk_full and not is_new { none } else { met }
          if trouble is none { held = listed }
        }
      }
    }

    game.wait(1)
    game.expect_told(trouble)
    expect file_in_folder().read().records == held
  }

  var rows = ""
  for at, record in listed.best {
    rows.add("{at + 1} {record.total} {record.shift} {record.on_time} of 4 ")
    if is_new and record.shift == 7 { rows.add("new record! ") }
  }

  expect game.read_dialog((75, 22)).ends_with("On time {rows}{summary_keys}")
}

test "a save gives up on a stuck program after two seconds, and a later try keeps its record" {
  (total, number, rows) = each(
    (500, 9, "1 500 9 0 of 4 2 199 7 0 of 4 new record! 3 68 3 0 of 4"),
    (300, 7, "1 300 7 0 of 4 2 68 3 0 of 4"),
  )

  _ = file().add(Record { total: 68, shift: 3, on_time: 0 })
  var game = Game.driving(:shift(7))
  unsaved = "Not saved: another game or program is holding the records file."
  _ = tasks.all(
    () => {
      began = Clock.monotonic()
      game.arrive_at(1506, 10)
      expect 2s <= Clock.monotonic() - began < 2s + tick_length
      expect game.read_dialog((75, 22)).contains(unsaved)
      game.press("n")
    },
    () => add_slowly("records", Record { total, shift: u32(number), on_time: 0 }, 1m),
  )

  expect game.read_dialog((75, 22)).contains("1 68 3 0 of 4 {unsaved}")
  game.press(enter)
  expect game.read_dialog((75, 22)).ends_with("On time {rows} {summary_keys}")
  expect file().read().records == game.app.last_save.records
}

test "R, and N at the summary, give up a shift that isn't saved" {
  var game = Game.driving(:shift(7), kept_in: file_in_folder())
  game.arrive_at(1506, 10)
  io.make_folders("a")
  game.press(each("r", "nr", "nn") + enter)
  game.arrive_at(600)
  game.press(enter)
  game.expect_told(none)
  expect Fs.files.is_empty()
}
