// The opening briefing, pauses, quitting and a terminal that's too small.
import system { FakeDisk }
import /src/app { App }
import /src/view { Choice, Game, down, enter, help, left, right, up, usual_sizes }

with Fs, Disk, FileInfo, FileControl = FakeDisk.new()

const opening =
  "Make Way Six Lanes {help}Enter to drive · R to start over · S for a shift · Q to quit"

type Extent = Int where 0 <= it <= 300
type Width = Int where 75 <= it <= 200
type Height = Int where 22 <= it <= 60

test "nothing happens until the player has read the briefing" {
  var game = Game.at_briefing(:jam(1))
  game.press("{left}{up} ")
  game.wait(10)
  expect game.screen().contains("Enter to drive") and game.app.trip == App.new(1).trip
  game.press(enter)
  game.wait(10)
  expect not game.screen().contains("Enter to drive") and game.app.trip.traffic.now == 10
}

test "the briefing and a pause show all their text, and cover no line of the dashboard in part" {
  var game = Game.at_briefing(:jam(7))
  for size in usual_sizes { expect game.read_dialog(size) == opening }

  // A swerve adds the passenger's complaint to the dashboard.
  game.press("{enter}{up}")
  game.wait(10)
  game.press("{left}p")
  expect game.app.trip.jolts.total() > 0
  for size in usual_sizes {
    expect game.read_dialog(size) == "Paused {help}Enter to drive · R to start over · Q to quit"
  }
}

test "at any size, the briefing covers whole lines of the dashboard" (
  width: Width,
  height: Height,
) {
  set_time_limit(120s)
  var game = Game.at_briefing(:jam(7))
  expect game.read_dialog((width, height)) == opening
}

test "the briefing draws a truck and the gray marks in the colors that they have on the road" {
  // At this size, the briefing covers every truck on the road.
  var game = Game.at_briefing(:jam(7))
  expect game.screen().count("▆▆▆") == 1 and game.screen().count("≡≡≡") == 1
  shown = [game.style_of("▆▆▆"), game.style_of("≡≡≡"), game.style_of("· gray x")]

  game.resize((120, 40))
  game.press(enter)
  game.wait(10)
  game.press("d ")
  game.wait(19)
  expect shown == [game.style_of("▆▆▆"), game.style_of("≡≡≡"), game.style_of("x")]
}

test "P stops the trip, and P or Enter goes on with it" {
  var game = Game.driving(:jam(1))
  game.wait(5)
  trip = copy game.app.trip
  game.press("p{left} ")
  game.wait(50)
  expect game.screen().contains("Enter to drive") and game.app.trip == trip
  game.press(each("p", enter))
  game.wait(5)
  expect game.app.trip.traffic.now == 10
}

test "Q pauses the trip, and Enter goes on with every vehicle where it was" {
  var game = Game.driving(:jam(7))
  game.wait(10)
  trip = copy game.app.trip
  game.press(each("q", "Q"))
  game.wait(50)
  expect not game.session.has_quit() and game.screen().contains("Paused")
  game.press(enter)
  expect game.screen().contains("0:01.0") and game.app.trip == trip
  game.wait(1)
  expect game.screen().contains("0:01.1")
}

test "N does nothing at the opening briefing, or in a pause of a single trip or a shift" {
  var game = Game.at_briefing(each(Choice.jam(7), Choice.shift(7)))
  briefing = game.screen()
  game.press("n")
  expect game.screen() == briefing

  game.press(enter)
  game.wait(5)
  game.press("p")
  paused = copy game.app
  game.press("n")
  game.wait(10)
  game.expect_title("Paused")
  expect game.app == paused
  game.press(enter)
  game.expect_all(["jam 7\n", "Time     0:00.5"])
}

test "while driving, no letter, arrow or Space quits the game or restarts the trip" {
  var driving = if each(false, true) { Game.driving(:shift(7)) } else { Game.driving(:jam(7)) }
  driving.press(each("", "d "))
  driving.wait(10)
  var keys: List<Text> = [up, down, left, right, " "]
  for letter in "abcdefghijklmnopqrstuvwxyz".chars {
    keys.extend(["{letter}", "{letter.upper_ascii()}"])
  }

  for key in keys {
    var game = copy driving
    game.press(key)
    expect not game.session.has_quit()
    expect game.app.jam_number == 7 and game.app.trip.traffic.now == 10
    expect game.app.screen == if key is "p" | "P" | "q" | "Q" { :paused } else { :driving }
  }
}

test "one Q quits at the briefing, in a pause, at the results and in a small terminal" {
  var briefed = Game.at_briefing(:jam(7)), paused = Game.driving(:jam(7))
  var arrived = Game.driving(:jam(7)), cramped = Game.driving(:jam(7))
  paused.press(each("p", "q"))
  arrived.arrive()
  cramped.resize((40, 10))
  key = each("q", "Q")
  for game in [briefed, paused, arrived, cramped] {
    var quitting = copy game
    expect not quitting.session.has_quit()
    quitting.press(key)
    expect quitting.session.has_quit()
  }
}

test "Q quits at any size, but pauses first if the ambulance is being driven" (
  columns: Extent,
  rows: Extent,
  is_paused: Bool,
) {
  var game = Game.driving(:jam(1))
  game.resize((columns, rows))
  game.press(if is_paused { "p" } else { " " })
  game.wait(2)
  if not is_paused and columns >= 75 and rows >= 22 {
    game.press("q")
    expect game.app.screen is :paused and not game.session.has_quit()
  }

  game.press("q")
  expect game.session.has_quit()
}

test "a terminal that's too small pauses the trip" {
  var game = Game.driving(:jam(1))
  game.resize(each((74, 22), (75, 21)))
  game.wait(10)
  expect game.screen().contains("at least 75 by 22")
  game.resize((75, 22))
  game.wait(10)
  expect game.app.trip.traffic.now == 0

  // At the smallest size nothing is cut off.
  expect game.screen().contains("Enter to drive") and not game.screen().contains("…")
  game.press(enter)
  expect game.screen().contains("pause; Q again quits") and not game.screen().contains("…")
}

test "the opening briefing keeps the game's title, and a small terminal then makes a pause" {
  var game = Game.at_briefing(:jam(7))
  game.expect_title("Make Way Six Lanes")
  game.shrink_and_grow()
  game.expect_title("Make Way Six Lanes")
  game.press(enter)
  game.shrink_and_grow()
  game.expect_title("Paused")
}

test "a pause is titled as one, however the trip began, and even before its first tick" {
  var game = Game.at_briefing(:jam(7))
  game.press(each(enter, "p", "r", "{enter}pr"))
  game.press(each("p", "q"))
  game.expect_title("Paused")
}

test "a pause is still titled as one in the trips after the first" {
  var game = Game.driving(:jam(7))
  game.arrive()
  game.press(each("r", "n"))
  game.press("p")
  game.expect_title("Paused")
}
