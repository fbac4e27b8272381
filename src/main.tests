// These tests run the real main on a fake terminal. Time is simulated, so waiting takes no time.
import sockets { FakeSignals }
import system { FakeDisk, FakeEnv, FakeLog, FakeStdin, FakeStdout }
import tasks
import unix { FakeTerminal }
import extra/tui { Pane }
import ./app { about_to_arrive_late }
import ./records { Record }
import ./records_file { add_slowly }

with Env = FakeEnv { vars: Map(), arguments: ["--jam", "1"] },
  Fs, Disk, FileInfo, FileControl = FakeDisk.new(),
  Log = FakeLog.new(),
  Signals = FakeSignals.new(),
  Stdin = FakeStdin { input: [], stays_open: true },
  Stdout, Console = FakeStdout.new(),
  Terminal = FakeTerminal.new()

test "q twice quits a trip, and the terminal is put back" {
  // If the q were lost, the program would rightly keep running.
  run_as_written()
  Stdin.after(1s, "\rd ")
  Stdin.after(2s, "qq")
  expect main() == 0 and Terminal.mode is :normal
  expect Stdout.out.contains("►")
}

test "one q leaves a trip running, and Ctrl-C ends it at once" {
  run_as_written()
  Env.arguments = ["--jam", "7"]
  Stdin.after(1s, "\r")
  Stdin.after(2s, each("q", "Q", " "))
  Stdin.after(7s, "\x03")
  expect main() == 130 and Terminal.mode is :normal
}

test "q quits at the briefing and in a pause, and the terminal is put back" {
  run_as_written()
  Env.arguments = ["--jam", "7"]
  Stdin.after(1s, each("q", "\rpq", "\rqq", "\rQQ"))
  expect main() == 0 and Terminal.mode is :normal
}

test "Ctrl-C isn't a success" {
  run_as_written()
  Stdin.after(1s, "\x03")
  expect main() == 130
}

test "the terminal is put back after SIGTERM" {
  run_as_written()  // If the signal were lost, the program would rightly keep running.
  Signals.after(1s, :term)
  _ = main()
  expect Terminal.mode is :normal and Signals.exit_signal == :term
}

test "it says so if there's no terminal" {
  Terminal.attached = false
  expect main() == 1 and Log.lines.any(line => line.contains("can't use the terminal"))
}

test "--jam picks the jam, up to the largest number" {
  run_as_written()
  Env.arguments = ["--jam", "4294967295"]
  Stdin.after(1s, "q")
  expect main() == 0 and Stdout.out.contains("4294967295")
}

test "with no --jam, the jam is a random one from 1 to 9999" {
  run_as_written()
  (drawn, shown) = each((0, "1"), (9998, "9999"))
  Env.arguments = []
  Random.below.answer_next(drawn)
  Stdin.after(1s, "q")
  expect main() == 0
  var screen = Pane.new(80, 24, 0)
  _ = screen.push(Stdout.out[..Stdout.out.find_bytes("\x1b[?1049l") else Stdout.out.size])
  expect screen.frame(0).text().contains("jam {shown}\n")
}

test "a jam that doesn't exist is refused" {
  Env.arguments = ["--jam", each("4294967296", "-1", "one", "")]
  expect main() == 2 and Log.lines.any(line => line.contains("--jam"))
}

test "--shift picks the shift, up to the largest number" {
  run_as_written()
  Env.arguments = ["--shift", "4294967295"]
  Stdin.after(1s, "\r")
  Stdin.after(2s, "qq")
  expect main() == 0 and Stdout.out.contains("4294967295") and Stdout.out.contains("Sprained")
}

test "a shift that doesn't exist is refused, and so is a shift with a jam" {
  Env.arguments = each(
    ["--shift", "4294967296"],
    ["--shift", "-1"],
    ["--shift", "one"],
    ["--jam", "7", "--shift", "7"],
  )

  expect main() == 2 and Log.lines.any(line => line.contains("--shift"))
}

test "a shift is saved in the home folder" {
  set_time_limit(120s)
  run_as_written()
  Fs.folders["/home/ada"] = true
  Env.vars["HOME"] = "/home/ada"
  Env.arguments = ["--shift", "7"]
  Stdin.after(1s, "\r")

  // With no key, the first trip arrives at 7:20.5, and its results take keys a second later.
  Stdin.after(443s, "q")
  expect main() == 0 and Fs.files.keys() == ["/home/ada/.make-way-records"]
  expect RecordsFile { path: "/home/ada/.make-way-records" }.read().records.best
    == [Record { total: 68, shift: 7, on_time: 0 }]
}

test "the records come from the file that's given, or else the home folder, or else nowhere" {
  run_as_written()
  for (path, total) in [("/home/ada/.make-way-records", "1234"), ("mine", "5678")] {
    Fs.files[path] = concat([`{"make_way_records":[{"shift":7,"on_time":4,"total":`, total, "}]}"])
  }

  (has_home, has_option, shown) = each(
    (true, false, "1234"),
    (true, true, "5678"),
    (false, true, "5678"),
    (false, false, "no home"),
  )
  if has_home { Env.vars["HOME"] = "/home/ada" }
  Env.arguments = [each("--shift", "--jam"), "7"]
  if has_option { Env.arguments.extend(["--records", "mine"]) }
  Stdin.after(1s, "s")
  Stdin.after(2s, "q")
  expect main() == 0 and Stdout.out.contains(shown)
}

// Plays on from a tenth of a second before a shift ends, while another program holds the records.
// Returns how the game ended, and after how long.
fn finish_while_held(held_for: Duration) -> (ui.Ending, Duration) {
  var app = about_to_arrive_late()
  began = Clock.monotonic()
  (ended, _) = tasks.all(
    () => (run_on_screen(edit app, RecordsFile { path: "records" }), Clock.monotonic() - began),
    () => add_slowly("records", Record { total: 500, shift: 9, on_time: 1 }, held_for),
  )

  ended
}

test "the results' first second begins when they come up, however long the save took" {
  run_as_written()
  (held_ms, shown_ms) = each((100, 100), (700, 700), (1200, 1200), (2000, 2000), (60_000, 2100))
  for at in 150..shown_ms + 1000 by 100 { Stdin.after(Duration.from_ms(at), "q") }

  // The first key that counts says how the game ends.
  (key, ending) = each(("q", ui.Ending.quit), ("", ui.Ending.interrupted))
  Stdin.after(Duration.from_ms(shown_ms + 1100), "{key}\x03")
  expect finish_while_held(Duration.from_ms(held_ms)).0 == ending
}

test "however long the records are held and Enter is pressed, Ctrl-C waits two seconds at most" {
  set_time_limit(120s)
  run_as_written()
  (held_for, interrupt_ms) = (each(1s, 5s, 1m), each(200, 3500, 9000))
  gap_ms = each(100, 700, 2200)
  for at in 200..interrupt_ms by 100 {
    if at % gap_ms == 0 { Stdin.after(Duration.from_ms(at), "\r") }
  }

  Stdin.after(Duration.from_ms(interrupt_ms), "\x03")
  (ending, took) = finish_while_held(held_for)
  expect ending is :interrupted and took < Duration.from_ms(interrupt_ms) + 2100ms
}

test "presses of Enter that pile up behind a try are dropped, and a later one tries again" {
  run_as_written()
  for at in 4000..6000 by 100 { Stdin.after(Duration.from_ms(at), "\r") }
  is_tried_later = each(false, true)
  Stdin.after(6500ms, if is_tried_later { "\rq" } else { "q" })
  Stdin.after(20s, "\x03")
  expect finish_while_held(7s).0 is :quit
  totals = RecordsFile { path: "records" }.read().records.best.map(record => record.total)
  expect totals == if is_tried_later { [500, 199] } else { [500] }
}
