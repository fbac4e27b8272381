// A shift, from its briefing through each trip's results to its summary.
import system { FakeDisk }
import extra/tui { Style }
import /src/app { App, swap_traffic }
import /src/players { jolt_each_way }
import /src/records { Record }
import /src/records_file { file }
import /src/shift { Shift }
import /src/sketch { road_with_one_car }
import /src/view {
  Game, enter, help, last_trip_keys, left, shift_help, summary_keys, up, usual_sizes,
}

with Fs, Disk, FileInfo, FileControl = FakeDisk.new()

// The last trip's results have these stars and this score, and the summary has these rows.
fn expect_late_screens(drives: [(Int, Int)], stars: Int, score_line: Str, rows: Str) {
  var game = Game.driving(:shift(7))
  game.drive_trips(drives)
  shown = game.read_dialog((75, 22))
  expect shown.count("★") == stars and shown.contains("Score {score_line} Total ")
  expect not shown.contains("×")
  game.press("n")
  expect game.read_dialog((75, 22)).contains("{rows} on time Records")
}

test "a shift's briefing shows the passengers and the rules, and waits for Enter, P or Q" {
  var game = Game.at_briefing(:shift(7))
  game.press("{left}{up} rsn")
  game.wait(10)
  game.shrink_and_grow()
  expect game.app == Game.at_briefing(:shift(7)).app
  for size in usual_sizes {
    expect game.read_dialog(size) == "Shift 7 {shift_help}No records yet Enter to drive · Q to quit"
  }

  var quitting = copy game
  quitting.press("q")
  expect quitting.session.has_quit()

  // Even before the first tick, a pause isn't the briefing.
  game.press(each(enter, "p") + "p")
  game.expect_title("Paused")
}

test "S opens the jam's shift from the opening briefing, and from a single trip's results" {
  var game = Game.at_briefing(:jam(7))
  if each(false, true) {
    game.press(enter)
    game.arrive_at(600)
  }

  game.press(each("s", "S"))
  expect game.app == Game.at_briefing(:shift(7)).app and game.screen().contains("Shift 7")
}

test "S does nothing while driving, in a pause or at a shift's results" {
  is_shift = each(false, true)
  var game = if is_shift { Game.driving(:shift(7)) } else { Game.driving(:jam(7)) }
  for keys in ["", "p"] {
    game.press(keys)
    before = copy game.app
    game.press("s")
    expect game.app == before and not game.screen().contains("S for")
  }

  game.press(enter)
  for text in ["Sprained wrist", "Left "] { expect game.screen().contains(text) == is_shift }
  if not is_shift { return }
  game.arrive_at(600)
  arrived = copy game.app
  game.press("s")
  expect game.app == arrived
}

test "the time left turns yellow at 15 s and then says LATE, and a late trip earns half" {
  set_time_limit(120s)
  var game = Game.driving(:shift(7))
  expect game.app.trip == App.new(7).trip
  game.expect_all(["jam 7\n", "Trip 1 of 4 · Sprained wrist\n", "Left     2:00.0\n"])
  for (tick, text, style) in [
    (1049, "0:15.1", Style { bold: true }),
    (1050, "0:15.0", Style { bold: true, color: :yellow }),
    (1200, "0:00.0", Style { bold: true, color: :yellow }),
    (1201, "LATE", Style { bold: true, color: :red }),
  ] {
    game.wait_until(tick)
    expect game.screen().contains("Left     {text}\n") and game.style_of(text) == style
  }

  game.wait_until(4405)
  game.expect_all([
    "7:20.5, for 136 points",
    "Ride     100%",
    "68  late, so half of 136",
    "Total    68 ",
  ])
  game.wait_for_keys()
  game.press("q")
  expect game.session.has_quit()
  var next = Game.at_briefing(:shift(7))
  expect next.read_dialog((75, 22)).contains("On time 1 68 7 0 of 4 Enter to drive")
}

test "a pause stops the time left" {
  var game = Game.driving(:shift(7))
  game.wait(5)
  game.press(each("p", "q"))
  game.wait(50)
  expect game.read_dialog((75, 22))
    == "Paused {help}Enter to drive · R to start the shift over · Q to quit"
  game.press(enter)
  expect game.screen().contains("Left     1:59.5")
}

test "each trip's results give the total so far and what's next, and N drives on to the summary" {
  var game = Game.driving(:shift(7))
  for (ticks, jolts, trip, ride, points, total, next) in [
    (800, 10, "1 of 4 · Sprained wrist", 90, 675, 675, "Broken back, limit 2:40.0"),
    (1000, 4, "2 of 4 · Broken back", 83, 498, 1173, "In labor, limit 2:30.0"),
    (850, 12, "3 of 4 · In labor", 80, 564, 1737, "Donor heart, limit 2:05.0"),
    (700, 200, "4 of 4 · Donor heart", 100, 857, 2594, "The shift is over"),
  ] {
    expect game.screen().contains("Trip {trip}\n") and game.app.screen is :driving
    game.arrive_at(ticks, jolts)
    game.expect_all(["× {ride}%", "Score    {points} ", "Total    {total} ", "Next     {next}"])

    // The dashboard is still about the trip that has just arrived.
    expect game.screen().contains("Trip {trip}\n") and not game.screen().contains("late")
    game.press("n")
  }

  for size in usual_sizes {
    expect game.read_dialog(size)
      == "Shift 7 is over Passenger Time Ride Points "
        + "Sprained wrist 1:20.0 90% 675 Broken back 1:40.0 83% 498 "
        + "In labor 1:25.0 80% 564 Donor heart 1:10.0 100% 857 Total 2594 4 of 4 on time "
        + "Records Total Shift On time 1 2594 7 4 of 4 new record! {summary_keys}"
  }
}

test "a shift's results show all their text, and a late trip's stars go by what it earns" {
  var game = Game.driving(:shift(7))
  game.arrive_at(1200)
  for size in usual_sizes {
    expect game.read_dialog(size)
      == "At the hospital ★ ★ ☆ ☆ A decent run. Time 2:00.0, for 500 points Ride × 100% "
        + "Jolts 0 from swerves 0 from hard braking 0 from dead stops Score 500 "
        + "Total 500 so far Next Broken back, limit 2:00.0 "
        + "R to start the shift over · N to drive on · Q to quit"
  }

  game.press("n")
  game.arrive_at(1201)
  game.expect_all(["☆ ☆ ☆ ☆", "Score    249  late, so half of 499", "Total    749 ", "is over"])
}

test "the results split the jolts as the passenger counts them, and the heart never complains" {
  set_time_limit(120s)
  (trips_before, swerves, braking, stops, ride) =
    each((-1, 2, 3, 15, 83), (1, 10, 15, 75, 50), (3, 0, 0, 0, 100))
  var game = if trips_before < 0 { Game.driving(:jam(7)) } else { Game.driving(:shift(7)) }
  for _ in 0..trips_before {
    game.arrive_at(600)
    game.press("n")
  }

  swap_traffic(edit game.app, road_with_one_car())
  var has_complained = false
  for (command, ticks) in jolt_each_way {
    game.app.obey(command)
    for _ in 0..ticks {
      game.wait(1)
      if ["Oof!", "Whoa!", "OUCH!"].any(word => game.screen().contains(word)) {
        has_complained = true
      }
    }
  }

  expect has_complained == (ride < 100)
  game.expect_all([
    "× {ride}%",
    " {swerves} from swerves",
    " {braking} from hard braking",
    " {stops} from dead stops",
  ])
}

test "a single trip, and a rough one that's on time, still have their rides multiplied in" {
  var single = Game.driving(:jam(7))
  single.arrive_at(1506, 10)
  single.expect_all(["Ride     × 90%", "Score    358 "])
  var on_time = Game.driving(:shift(7))
  on_time.arrive_at(1200, 150)
  expect on_time.read_dialog((75, 22)).contains("Ride × 40% Jolts")
  expect on_time.read_dialog((75, 22)).contains("Score 200 Total 200 ")
}

test "a late trip's ride is shown but not multiplied in, and its total beats an older record" {
  Fs.files["records"] = copy `{"make_way_records":[{"total":179,"shift":7,"on_time":0}]}`.bytes
  var game = Game.at_briefing(:shift(7))
  expect game.read_dialog((75, 22)).contains("On time 1 179 7 0 of 4 Enter to drive")
  game.press(enter)
  game.arrive_at(1506, 10)
  for size in usual_sizes {
    expect game.read_dialog(size)
      == "At the hospital ☆ ☆ ☆ ☆ The passenger could have walked. "
        + "Time 2:30.6, for 398 points Ride 90% "
        + "Jolts 10 from swerves 0 from hard braking 0 from dead stops "
        + "Score 199 late, so half of 398 Total 199 so far Next The shift is over {last_trip_keys}"
  }

  game.press("n")
  expect game.read_dialog((75, 22))
    == "Shift 7 is over Passenger Time Ride Points "
      + "Sprained wrist 2:30.6 90% 199 0:30.6 late Total 199 0 of 4 on time "
      + "Records Total Shift On time 1 199 7 0 of 4 new record! {summary_keys}"
  expect file().read().records.best == [Record { total: 199, shift: 7, on_time: 0 }]
}

test "a late trip's stars, its row of the summary and the total go by half its points for time" {
  set_time_limit(120s)
  expect_late_screens(
    [(1200, 25), (1201, 4)],
    stars: 0,
    score_line: "249 late, so half of 499",
    rows: "2:00.0 80% 400 Broken back 2:00.1 83% 249 0:00.1 late Total 649 1 of 4",
  )
  expect_late_screens(
    [(800, 10), (1000, 4), (1600, 12)],
    stars: 0,
    score_line: "187 late, so half of 375",
    rows: "675 Broken back 1:40.0 83% 498 In labor 2:40.0 80% 187 0:10.0 late Total 1360 2 of 4",
  )
  expect_late_screens(
    [(1200, 0), (1200, 0), (1000, 10)],
    stars: 1,
    score_line: "300 late, so half of 600",
    rows: "In labor 1:40.0 83% 300 0:10.0 late Total 1300 2 of 4",
  )
  expect_late_screens(
    [(1200, 0), (1200, 0), (900, 0), (700, 200)],
    stars: 2,
    score_line: "428 late, so half of 857",
    rows: "Donor heart 1:10.0 100% 428 0:10.0 late Total 2094 3 of 4",
  )
}

test "a late trip's results say when its half was cut, and the record has what it earned" {
  var game = Game.driving(:shift(7))
  game.arrive_at(1201, 150)
  for size in usual_sizes {
    expect game.read_dialog(size).ends_with(
      "Ride 40% Jolts 150 from swerves 0 from hard braking 0 from dead stops "
        + "Score 200 late, so half of 499 cut so that being late doesn't pay "
        + "Total 200 so far Next The shift is over {last_trip_keys}"
    )
  }

  game.press("n")
  expect game.read_dialog((75, 22)).contains("2:00.1 40% 200 0:00.1 late Total 200 0 of 4")
  expect file().read().records.best == [Record { total: 200, shift: 7, on_time: 0 }]
}

test "a second trip that's late and rough is cut, and a slip onto Q doesn't lose its results" {
  var game = Game.driving(:shift(7))
  game.arrive_at(1200)
  game.press("n")
  game.just_arrive_at(1300, 30)
  game.wait(3)
  game.press("q")
  expect not game.session.has_quit()
  game.expect_all([
    "150 from swerves",
    "199  late, so half of 461",
    "cut so that being late doesn't pay",
    "Total    699 ",
  ])

  game.wait_for_keys()
  game.press("n")
  expect game.read_dialog((75, 22))
    .contains("2:00.0 100% 500 Broken back 2:10.0 40% 199 0:10.0 late Total 699 1 of 4 on time")
  expect file().read().records.best == [Record { total: 699, shift: 7, on_time: 1 }]
}

test "a late trip ends the shift, whose summary has just the trips that were driven" {
  var game = Game.driving(:shift(7))
  game.arrive_at(1200)
  game.press("n")
  game.arrive_at(1201)
  expect game.screen().contains("R to start the shift over · N for the summary · Q to quit")
  game.press("n")

  // No driving key closes it, and nor does a terminal that's too small.
  game.press("{left}{up}awsd p{enter}")
  game.shrink_and_grow()
  expect game.read_dialog((75, 22))
    == "Shift 7 is over Passenger Time Ride Points Sprained wrist 2:00.0 100% 500 "
      + "Broken back 2:00.1 100% 249 0:00.1 late Total 749 1 of 4 on time "
      + "Records Total Shift On time 1 749 7 1 of 4 new record! {summary_keys}"
}

test "R starts the whole shift over, from a pause or the results, and the screen says so" {
  var game = Game.driving(:shift(4294967294))
  for number in ["4294967294", "4294967295"] {
    expect game.screen().contains("jam {number}\n")
    game.arrive_at(600)
    game.press("n")
  }

  expect game.screen().contains("jam 0\n") and game.app.trip.traffic == App.new(0).trip.traffic
  if each(true, false) { game.press("p") } else { game.arrive_at(600) }
  expect game.screen().contains("R to start the shift over")
  game.press("r")
  expect game.app == Game.driving(:shift(4294967294)).app and Fs.files.is_empty()
  game.expect_all(["jam 4294967294\n", "Trip 1 of 4 · Sprained wrist", "Left     2:00.0"])
  game.arrive_at(600)
  expect game.screen().contains("Total    1000 ") and not game.screen().contains("your")
}

test "at the summary, N opens the shift four on, R starts this one over and Q quits" {
  var game = Game.driving(:shift(4294967294))
  (trips, ticks) = each((1, 1201), (4, 600))
  for _ in 0..trips {
    game.arrive_at(ticks)
    game.press("n")
  }

  var (next, again) = (copy game, copy game)
  next.press("n")
  expect next.app == Game.at_briefing(:shift(2)).app
  again.press("r")
  expect again.app.trip == App.new(4294967294).trip and again.app.shift == Shift.new(4294967294)
  expect again.app.screen is :driving
  game.press(each("q", "Q"))
  expect game.session.has_quit()
}
