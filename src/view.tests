// A Session runs the view with no terminal.
import io
import random
import system { FakeDisk, FsError }
import tasks
import extra/tui { Frame, Style }
import ./app { run_until, swap_traffic }
import ./players { jolt_each_way, timed_drive }
import ./records { Record, Records }
import ./records_file { Problem, add_slowly, file }
import ./road { Road }
import ./sight { Sight, Vehicle, vehicles_on }
import ./sketch { empty_road, road_with_one_car }

with Fs, Disk, FileInfo, FileControl = FakeDisk.new()

const enter = "\r"
const up = "\x1b[A"
const down = "\x1b[B"
const right = "\x1b[C"
const left = "\x1b[D"

type Game { app: App, session: ui.Session, file: RecordsFile }

// What the command line asks for.
type Choice = jam(u32) | shift(u32)

const usual_size = (80, 24)

// Opens the game as main does.
fn Game.at_briefing(
  choice: Choice,
  size: (Int, Int) = usual_size,
  kept_in: RecordsFile = file(),
) -> Game {
  var game = Game { app: App.new(1), session: ui.Session.new(size), file: kept_in }
  match choice {
    :jam(number) => game.app = App.new(number)
    :shift(number) => open_shift(edit game.app, number, kept_in)
  }

  _ = game.screen()
  game
}

// The same, after Enter.
fn Game.driving(
  choice: Choice,
  size: (Int, Int) = usual_size,
  kept_in: RecordsFile = file(),
) -> Game {
  var game = Game.at_briefing(choice, size, kept_in)
  game.press(enter)
  game
}

fn Game.frame(edit self) -> Frame {
  @session.render((edit provider) => with ui.View = edit provider { show(edit @app, @file) })
}

// At 80 columns, there are two blank ones to the left of the road. This leaves them out.
fn Game.road(edit self) -> Frame {
  frame = @frame()
  var road = Frame.new((frame.columns, frame.rows))
  for row, runs in frame.runs() { road.put_row(-2, row, runs) }
  road
}

fn Game.screen(edit self) -> Text { @frame().text() }

fn Game.press(edit self, keys: Str) {
  @session.send_keys(keys)
  _ = @screen()
}

// The event loop draws as soon as the size changes, and so does this.
fn Game.resize(edit self, size: (Int, Int)) {
  @session.resize(size)
  _ = @screen()
}

fn Game.wait(edit self, ticks: Int) {
  for _ in 0..ticks {
    @session.advance(tick_length)
    _ = @screen()
  }
}

// Draws the results, and lets their first second go by.
fn Game.wait_for_keys(edit self) {
  _ = @screen()
  @session.advance(1s)
  _ = @screen()
}

// Lets the ambulance roll to the hospital. The screen is only drawn at the end, to save time.
fn Game.arrive(edit self, uses_siren: Bool = true) {
  while not @app.trip.has_arrived() {
    if uses_siren { @app.obey(:call) }
    @app.tick()
  }

  @wait_for_keys()
}

test "the arrows steer, speed up and brake" {
  var game = Game.driving(:jam(1))
  game.press("{left}{left}{left}{right}{up}{up}{down}")
  expect game.app.trip.traffic.road.ambulance.lane == 1 and game.app.trip.ambulance.gear == :cruise
}

test "steering works while the siren recharges" {
  var game = Game.driving(:jam(7))
  game.wait(10)
  game.press("d ")
  game.wait(9)
  expect game.screen().contains("wait") and game.app.trip.traffic.road.ambulance.lane == 2
  game.press(right)
  expect game.app.trip.traffic.road.ambulance.lane == 3 and game.screen().contains("100%")
  expect Sight(game.road()).vehicles().has(Vehicle { up: 0, across: 6, kind: :ambulance })
}

// Presses an arrow, which has to move the ambulance just if there's a free cell that way.
fn Game.expect_steering(edit self, arrow: Str) {
  road = copy @app.trip.traffic.road
  (from, row) = (road.ambulance.lane, road.ambulance.row)
  to = if arrow == left { from - 1 } else { from + 1 }
  is_free = 0 <= to < 6 and not road.cars.any(cell => cell.lane == to and cell.row == row)
  @press(arrow)
  expect @app.trip.traffic.road.ambulance.lane == if is_free { to } else { from }
}

// The claims about steering stop at App.obey, so this test and the next cover the keys.
test "the arrows steer into any free cell, at any speed, gear, aim and charge" {
  set_time_limit(120s)
  var game = Game.driving(:jam(7))
  game.press(each(down, "", up, "{up}{up}") + each("a", "w", "d") + each("", " "))
  for ticks in [0, 1, 4, 10] {
    game.wait(ticks)
    for arrow in [left, left, left] + List.filled(6, right) + [left, left, left] {
      game.expect_steering(arrow)
    }
  }
}

test "in random play, an arrow moves the ambulance just when that cell is free" (number: u32) {
  set_time_limit(120s)
  var game = Game.driving(:jam(number)), rng = random.new(number)
  for _ in 0..40 {
    // Only the arrow under test goes through the screen, to save time.
    game.app.obey(driving_keys[rng.below(8)].1)
    for _ in 0..rng.below(4) { game.app.tick() }
    game.expect_steering(if rng.below(2) == 0 { left } else { right })
  }
}

test "A, W and D aim the siren, in either case" {
  var game = Game.driving(:jam(1))
  for (key, aim) in [("a", "left"), ("w", "ahead"), ("D", "right")] {
    game.press(key)
    expect game.app.trip.aim.name == aim
  }
}

test "drivers signal when they hear the siren, and show hazard lights once they've made way" {
  var game = Game.driving(:jam(1))
  game.press("d")
  expect not game.screen().contains("►") and not game.screen().contains("•")
  game.press(" ")
  expect game.screen().contains("►") and not game.screen().contains("◄")
  game.wait(20)
  expect game.screen().contains("•") and not game.screen().contains("►")
}

test "the beam's marks are gray while the siren recharges, and green or red once it's ready" {
  var game = Game.driving(:jam(7))
  game.wait(10)
  game.press("d ")
  game.wait(19)
  marks = "·······x·".char_list()
  gray = Sight(game.road()).beam()
  expect gray.map(spot => spot.mark) == marks and gray.all(spot => spot.light is :unlit)
  expect game.screen().contains("0:02.9") and not Sight(game.frame()).has_green_or_red()

  game.wait(1)
  lit = Sight(game.road()).beam()
  expect game.screen().contains("ready") and lit.map(spot => spot.mark) == marks
  for at, spot in lit {
    expect spot.light == if at == 7 { :red } else { :green }
  }
}

test "every vehicle in sight is drawn in its cell" {
  var game = Game.driving(:jam(1))
  lines = game.screen().lines().map(line => line.char_list())
  road = game.app.trip.traffic.road
  margin = 2
  expect lines[21][margin + 18] == '+'
  for row in 1..=10 {
    for lane in 0..6 {
      is_drawn = lines[21 - 2 * row][margin + 6 + 6 * lane] != ' '
      expect is_drawn == road.cars.any(cell => cell.lane == lane and cell.row == row)
    }
  }
}

test "the dashboard shows the time, the distance and the speed" {
  var game = Game.driving(:jam(1))
  for text in ["jam 1", "0:00.0", "600 m", " 0 km/h"] { expect game.screen().contains(text) }
  game.wait(12)
  for text in ["0:01.2", "595 m", "20 km/h"] { expect game.screen().contains(text) }
}

test "the dashboard says when the siren is ready, and when it's aimed at the curb" {
  var game = Game.driving(:jam(1))
  expect game.screen().contains("ready")
  game.press("{down} ")
  game.wait(19)
  expect game.screen().contains("wait") and not game.screen().contains("ready")
  game.wait(1)
  expect game.screen().contains("ready")
  game.press("{left}{left}a")
  expect game.screen().contains("curb!")
}

test "the passenger complains of a jolt for a while, and the ride's mark stays down" {
  var game = Game.driving(:jam(1))
  expect game.screen().contains("100%")
  game.press("{up}{up}")
  while game.app.trip.jolts.total() == 0 { game.wait(1) }
  expect game.screen().contains("OUCH!") and game.screen().contains("86%")
  game.wait(20)
  expect not game.screen().contains("OUCH!") and game.screen().contains("86%")
}

test "after running up on a car gently in a high gear, the ambulance sets off at a crawl" {
  var game = Game.driving(:jam(1))
  game.wait(56)
  game.press(down)
  game.wait(5)
  game.press("{up}{up}")
  game.wait(1)
  expect game.screen().contains(" 4 km/h") and game.choices() == ["cruise", "ahead"]
  game.wait(1)
  expect game.screen().contains(" 0 km/h") and game.choices() == ["crawl", "ahead"]

  // It follows the car as that creeps on, and doesn't run into it again at speed.
  game.wait(40)
  expect game.app.trip.traffic.road.ambulance.row > 6 and game.app.trip.jolts.total() == 0
}

test "the gauges fill with the distance, the siren's charge and the ride" {
  var game = Game.driving(:jam(1))
  game.press(" ")
  game.wait(10)
  for text in ["Hospital ┈┈┈┈┈┈┈┈┈┈┈┈┈┈ ", "Siren    ━━━━━━━┈┈┈┈┈┈┈ ", "Ride     ━━━━━━━━━━━━━━ "] {
    expect game.screen().contains(text)
  }

  while game.app.trip.traffic.road.ambulance.row < 60 { game.app.tick() }
  expect game.screen().contains("Hospital ━━━━━━━┈┈┈┈┈┈┈ 300 m")
}

test "the dashboard says which bump the passenger felt" {
  var game = Game.driving(:jam(1))
  game.press(up)
  game.wait(6)
  game.press(left)
  expect game.screen().contains("Whoa!") and game.screen().contains("99%")
  game.press("{down}{down}")
  game.wait(1)
  expect game.screen().contains("Oof!") and game.screen().contains("98%")
}

// Returns the words that are highlighted on the dashboard.
fn Game.choices(edit self) -> List<Text> {
  runs = @frame().runs().flat_map(line => line.filter(run => run.style.reverse and run.style.bold))
  runs.map(run => run.text.trim())
}

test "the dashboard highlights the gear and the aim that were chosen" {
  var game = Game.driving(:jam(1))
  expect game.choices() == ["crawl", "ahead"]
  for (keys, gear, aim) in [
    ("{down}a", "stop", "left"),
    ("{up}{up}d", "cruise", "right"),
    ("{up}w", "rush", "ahead"),
  ] {
    game.press(keys)
    expect game.choices() == [gear, aim]
  }
}

test "nothing happens until the player has read the briefing" {
  var game = Game.at_briefing(:jam(1))
  game.press("{left}{up} ")
  game.wait(10)
  expect game.screen().contains("Enter to drive") and game.app.trip == App.new(1).trip
  game.press(enter)
  game.wait(10)
  expect not game.screen().contains("Enter to drive") and game.app.trip.traffic.now == 10
}

test "P stops the trip, and P or Enter goes on with it" {
  var game = Game.driving(:jam(1))
  game.wait(5)
  trip = copy game.app.trip
  game.press("p{left} ")
  game.wait(50)
  expect game.screen().contains("Enter to drive") and game.app.trip == trip
  game.press(each("p", enter))
  game.wait(5)
  expect game.app.trip.traffic.now == 10
}

test "Q pauses the trip, and Enter goes on with every vehicle where it was" {
  var game = Game.driving(:jam(7))
  game.wait(10)
  trip = copy game.app.trip
  game.press(each("q", "Q"))
  game.wait(50)
  expect not game.session.has_quit() and game.screen().contains("Paused")
  game.press(enter)
  expect game.screen().contains("0:01.0") and game.app.trip == trip
  game.wait(1)
  expect game.screen().contains("0:01.1")
}

test "while driving, no letter, arrow or Space quits the game or restarts the trip" {
  var driving = if each(false, true) { Game.driving(:shift(7)) } else { Game.driving(:jam(7)) }
  driving.press(each("", "d "))
  driving.wait(10)
  var keys: List<Text> = [up, down, left, right, " "]
  for letter in "abcdefghijklmnopqrstuvwxyz".chars {
    keys.extend(["{letter}", "{letter.upper_ascii()}"])
  }

  for key in keys {
    var game = copy driving
    game.press(key)
    expect not game.session.has_quit()
    expect game.app.jam_number == 7 and game.app.trip.traffic.now == 10
    expect game.app.is_paused == (key is "p" | "P" | "q" | "Q")
  }
}

test "one Q quits at the briefing, in a pause, at the results and in a small terminal" {
  var briefed = Game.at_briefing(:jam(7)), paused = Game.driving(:jam(7))
  var arrived = Game.driving(:jam(7)), cramped = Game.driving(:jam(7))
  paused.press(each("p", "q"))
  arrived.arrive()
  cramped.resize((40, 10))
  key = each("q", "Q")
  for game in [briefed, paused, arrived, cramped] {
    var quitting = copy game
    expect not quitting.session.has_quit()
    quitting.press(key)
    expect quitting.session.has_quit()
  }
}

test "a terminal that's too small pauses the trip" {
  var game = Game.driving(:jam(1))
  game.resize(each((74, 22), (75, 21)))
  game.wait(10)
  expect game.screen().contains("at least 75 by 22")
  game.resize((75, 22))
  game.wait(10)
  expect game.app.trip.traffic.now == 0

  // At the smallest size nothing is cut off.
  expect game.screen().contains("Enter to drive") and not game.screen().contains("…")
  game.press(enter)
  expect game.screen().contains("pause; Q again quits") and not game.screen().contains("…")
}

fn Game.expect_title(edit self, title: Str) {
  screen = @screen()
  expect screen.contains("Enter to drive")
  for known in ["Make Way Six Lanes", "Paused"] {
    expect screen.contains(known) == (known == title)
  }
}

fn Game.shrink_and_grow(edit self) {
  @resize((40, 10))
  @resize((80, 24))
}

test "the opening briefing keeps the game's title, and a small terminal then makes a pause" {
  var game = Game.at_briefing(:jam(7))
  game.expect_title("Make Way Six Lanes")
  game.shrink_and_grow()
  game.expect_title("Make Way Six Lanes")
  game.press(enter)
  game.shrink_and_grow()
  game.expect_title("Paused")
}

test "a pause is titled as one, however the trip began, and even before its first tick" {
  var game = Game.at_briefing(:jam(7))
  game.press(each(enter, "p", "r", "{enter}pr"))
  game.press(each("p", "q"))
  game.expect_title("Paused")
}

test "a pause is still titled as one in the trips after the first" {
  var game = Game.driving(:jam(7))
  game.arrive()
  game.press(each("r", "n"))
  game.press("p")
  game.expect_title("Paused")
}

type Extent = Int where 0 <= it <= 300

test "Q quits at any size, but pauses first if the ambulance is being driven" (
  columns: Extent,
  rows: Extent,
  is_paused: Bool,
) {
  var game = Game.driving(:jam(1))
  game.resize((columns, rows))
  game.press(if is_paused { "p" } else { " " })
  game.wait(2)
  if not is_paused and columns >= 75 and rows >= 22 {
    game.press("q")
    expect game.app.is_paused and not game.session.has_quit()
  }

  game.press("q")
  expect game.session.has_quit()
}

test "the results show the time, the ride and the score, and driving keys leave them up" {
  var game = Game.driving(:jam(1))
  game.arrive(uses_siren: false)
  game.press("{left}{up}awd p{enter}")
  game.wait(10)
  for text in ["6:30.6, for 153 points", "× 100%", "Score    153", "☆ ☆ ☆ ☆"] {
    expect game.screen().contains(text)
  }
}

// Calls whenever the siren is ready, and goes up a gear at this interval whatever is in the way.
fn Game.arrive_roughly(edit self, interval: Int) {
  while not @app.trip.has_arrived() {
    if @app.trip.traffic.now % interval == 0 { @app.obey(:speed_up) }
    @app.obey(:call)
    @app.tick()
  }
}

test "the results of a rough trip show what its jolts cost" {
  set_time_limit(120s)

  // In jam 3 the time alone would earn a star, and the ride loses it.
  (number, interval, stars) = each((1, 25, 0), (3, 300, 0), (4, 300, 1))
  var game = Game.driving(:jam(u32(number)), (75, 24))
  game.arrive_roughly(interval)
  (ticks, jolts) = (game.app.trip.traffic.now, game.app.trip.jolts.total())
  (time_points, ride) = (600_000 / ticks, 10_000 / (100 + jolts))
  points = time_points * ride / 100
  screen = game.screen()
  expect ride < 100 and screen.contains("Ride     × {ride}% ")
  expect screen.contains("Time     {dashboard.clock(ticks)}, for {time_points} points")
  expect screen.contains("Score    {points} ") and screen.contains(" {jolts} from dead stops")
  expect screen.count("★") == stars and screen.count("☆") == 4 - stars
  expect screen.contains(if stars == 0 { "could have walked" } else { "got there in the end" })
}

test "R plays the same jam again, with the best score so far to beat" {
  var game = Game.driving(:jam(1))
  game.arrive(uses_siren: false)
  expect not game.screen().contains("your")
  game.press("r")
  expect game.app.trip == App.new(1).trip
  game.arrive()
  best = game.app.trip.points()
  expect game.screen().contains("{best}  beats your 153!")
  for _ in 0..2 {
    game.press("r")
    game.arrive(uses_siren: false)
    expect game.screen().contains("153  your best is {best}")
  }
}

test "a tie doesn't beat the best score" {
  var game = Game.driving(:jam(1))
  game.arrive(uses_siren: false)
  game.press("r")
  game.arrive(uses_siren: false)
  expect game.screen().contains("153  your best is 153")
}

test "a trip that's given up sets no score to beat" {
  var game = Game.driving(:jam(1))
  game.wait(5)
  game.press("pr")
  expect game.app.trip == App.new(1).trip and game.app.score_to_beat is none
  game.wait(5)
  expect game.app.trip.traffic.now == 5
}

test "N goes on to the next jam, which has no score to beat" {
  (number, next) = each((u32(1), u32(2)), (u32.max_value(), u32(0)))
  var game = Game.at_briefing(:jam(number))
  game.press("r")
  game.arrive()
  game.press("r")
  game.arrive()
  game.press("n")
  expect game.app.trip == App.new(next).trip and game.app.score_to_beat is none
  expect game.screen().contains("jam {next}\n")
}

const every_key: [Str; 13] = [up, down, left, right, "a", "w", "d", " ", "p", "r", "n", enter, "s"]

type KeyIndex = Int where 0 <= it < 13
type Pause = Int where 0 <= it <= 3

test "whatever is pressed, the ambulance stays in sight while it's being driven" (
  number: u32,
  steps: List<(KeyIndex, Pause)>,
) {
  set_time_limit(120s)
  var game = Game.driving(:jam(number), (75, 22))
  for (key, pause) in steps {
    game.press(every_key[key])
    game.wait(pause)
    expect game.app.is_paused or game.screen().contains("█+█")
  }
}

// Each vehicle is where it should be, and the beam is green or red just when the siren is ready.
// The terminal has to be 75 wide, so that the road starts at its left edge.
fn Game.expect_road(edit self, before: Road) {
  frame = @frame()
  sight = Sight(frame)
  expect sight.vehicles() == vehicles_on(@app.trip.traffic, before, frame.rows)
  expect sight.has_green_or_red() == frame.text().contains("ready")
}

// Plays with random keys, and looks at the road after each tick and each key.
fn Game.watch_road(edit self, seed: u32, ticks: Int) {
  var rng = random.new(seed)
  for _ in 0..ticks {
    before = copy @app.trip.traffic.road
    @session.advance(tick_length)
    @expect_road(before)
    lane = @app.trip.traffic.road.ambulance.lane
    @press(every_key[rng.below(8)])
    road = copy @app.trip.traffic.road
    @expect_road(if road.ambulance.lane == lane { before } else { road })
  }
}

type Height = Int where 22 <= it <= 60

test "the screen shows every vehicle where it is, and no others" (number: u32, height: Height) {
  set_time_limit(120s)
  var game = Game.driving(:jam(number), (75, height))
  game.watch_road(seed: number, ticks: 60)
}

test "a change of lane just after a tick doesn't draw the ambulance over a car" {
  set_time_limit(120s)
  var game = Game.driving(:jam(2545), (75, 22))
  game.watch_road(seed: 2545, ticks: 100)
}

const help = "Six lanes of cars stand between your ambulance and the hospital. "
  + "Get there soon, and don't shake the passenger. "
  + "← → Change lanes. It jolts at speed. "
  + "↑ ↓ Speed up, or brake. Slow to a crawl behind a car. "
  + "A W D Aim the siren left, ahead or right. "
  + "Space Sound it. It takes two seconds to recharge. "
  + "Drivers in the beam edge away, and a blocked one asks a neighbor. "
  + "Cells in · green · would open if you called now, and those in x red x wouldn't. "
  + "Until the siren is ready, both marks are · gray x. "
  + "A driver who has • pulled over • won't budge for three seconds, so a hasty call packs a wall. "
  + "▆▆▆ This is a truck. It's too long to edge aside. "
  + "≡≡≡ Wherever you aim, a truck only pulls forward. "

const opening =
  "Make Way Six Lanes {help}Enter to drive · R to start over · S for a shift · Q to quit"

// Returns the words of the dialog, from its title on. It has to have all of its border, and each
// line of the screen has to show either nothing but the dialog, or all that it would without one.
fn Game.read_dialog(edit self, size: (Int, Int)) -> Text {
  @resize(size)
  var session = ui.Session.new(size)
  behind = session.render((edit provider) => with ui.View = edit provider { show_trip(@app) })
  var edges = "", words = List<Text>()
  for row, line in @screen().lines() {
    if line == behind.text().lines()[row] { continue }
    [left_edge, .., right_edge] = line.trim().char_list() else panic("row {row} was blanked")
    edges.add("{left_edge}{right_edge}")
    inside = line.replace("─", "").trim().trim_prefix("{left_edge}").trim_suffix("{right_edge}")
    for word in inside.words() { words.push(word) }
  }

  expect edges == "╭╮" + "││".repeat(edges.count("││")) + "╰╯"
  words.join(" ")
}

const usual_sizes: [(Int, Int); 3] = [(75, 22), (80, 24), (120, 40)]

test "the briefing and a pause show all their text, and cover no line of the dashboard in part" {
  var game = Game.at_briefing(:jam(7))
  for size in usual_sizes { expect game.read_dialog(size) == opening }

  // A swerve adds the passenger's complaint to the dashboard.
  game.press("{enter}{up}")
  game.wait(10)
  game.press("{left}p")
  expect game.app.trip.jolts.total() > 0
  for size in usual_sizes {
    expect game.read_dialog(size) == "Paused {help}Enter to drive · R to start over · Q to quit"
  }
}

// Returns the style of the first run that has this text.
fn Game.style_of(edit self, text: Str) -> Style {
  runs = @frame().runs().flat_map(line => line.filter(run => run.text.contains(text)))
  runs[0].style
}

test "the briefing draws a truck and the gray marks in the colors that they have on the road" {
  // At this size, the briefing covers every truck on the road.
  var game = Game.at_briefing(:jam(7))
  expect game.screen().count("▆▆▆") == 1 and game.screen().count("≡≡≡") == 1
  shown = [game.style_of("▆▆▆"), game.style_of("≡≡≡"), game.style_of("· gray x")]

  game.resize((120, 40))
  game.press(enter)
  game.wait(10)
  game.press("d ")
  game.wait(19)
  expect shown == [game.style_of("▆▆▆"), game.style_of("≡≡≡"), game.style_of("x")]
}

test "the results show all their text, and cover no line of the dashboard in part" {
  set_time_limit(120s)
  var game = Game.driving(:jam(7))
  game.arrive()
  best = game.app.trip.points()
  game.press("r")
  game.arrive(uses_siren: false)
  (time, points) = (dashboard.clock(game.app.trip.traffic.now), game.app.trip.points())
  for size in usual_sizes {
    expect game.read_dialog(size)
      == "At the hospital ☆ ☆ ☆ ☆ The passenger could have walked. "
        + "Time {time}, for {points} points Ride × 100% "
        + "Jolts 0 from swerves 0 from hard braking 0 from dead stops "
        + "Score {points} your best is {best} "
        + "R to retry · N for the next jam · S for a shift · Q to quit"
  }
}

type Width = Int where 75 <= it <= 200

test "at any size, the briefing covers whole lines of the dashboard" (
  width: Width,
  height: Height,
) {
  set_time_limit(120s)
  var game = Game.at_briefing(:jam(7))
  expect game.read_dialog((width, height)) == opening
}

fn Game.expect_all(edit self, texts: [Str]) {
  screen = @screen()
  for text in texts { expect screen.contains(text) }
}

// Runs the clock to this tick. Only the last tick goes through the screen, to save time.
fn Game.wait_until(edit self, tick: Int) {
  run_until(edit @app, tick - 1)
  @wait(tick - @app.trip.traffic.now)
  expect @app.trip.traffic.now == tick
}

// Drives on an empty road, to arrive at this tick with this many jolts before they're counted.
fn Game.just_arrive_at(edit self, ticks: Int, jolts: Int = 0) {
  swap_traffic(edit @app, empty_road())
  for (tick, command) in timed_drive(ticks, jolts) {
    @wait_until(tick)
    match command {
      :brake => @press(down)
      :speed_up => @press(up)
      else => @app.obey(command)  // There can be too many swerves to draw the screen for each.
    }
  }

  @wait_until(ticks)
  expect @app.trip.has_arrived()
}

fn Game.arrive_at(edit self, ticks: Int, jolts: Int = 0) {
  @just_arrive_at(ticks, jolts)
  @wait_for_keys()
}

test "the time left turns yellow at 15 s and then says LATE, and a late trip earns half" {
  set_time_limit(120s)
  var game = Game.driving(:shift(7))
  expect game.app.trip == App.new(7).trip
  game.expect_all(["jam 7\n", "Trip 1 of 4 · Sprained wrist\n", "Left     2:00.0\n"])
  for (tick, text, style) in [
    (1049, "0:15.1", Style { bold: true }),
    (1050, "0:15.0", Style { bold: true, color: :yellow }),
    (1200, "0:00.0", Style { bold: true, color: :yellow }),
    (1201, "LATE", Style { bold: true, color: :red }),
  ] {
    game.wait_until(tick)
    expect game.screen().contains("Left     {text}\n") and game.style_of(text) == style
  }

  game.wait_until(4405)
  game.expect_all([
    "7:20.5, for 136 points",
    "Ride     100%",
    "68  late, so half of 136",
    "Total    68 ",
  ])
  game.wait_for_keys()
  game.press("q")
  expect game.session.has_quit()
  var next = Game.at_briefing(:shift(7))
  expect next.read_dialog((75, 22)).contains("On time 1 68 7 0 of 4 Enter to drive")
}

test "a pause stops the time left" {
  var game = Game.driving(:shift(7))
  game.wait(5)
  game.press(each("p", "q"))
  game.wait(50)
  expect game.read_dialog((75, 22))
    == "Paused {help}Enter to drive · R to start the shift over · Q to quit"
  game.press(enter)
  expect game.screen().contains("Left     1:59.5")
}

test "a shift's dashboard fits the smallest terminal, with a complaint and the longest jam number" {
  var game = Game.driving(:shift(4294967295))
  game.resize((75, 22))
  game.press(up)
  game.wait(6)
  game.press(left)
  game.expect_all(["jam 4294967295", "Sprained wrist", "Left ", "Whoa!", "pause; Q again quits"])
  expect not game.screen().contains("…")
}

const retry_key = "Enter to try saving again"
const summary_keys = "R to start the shift over · N for the next shift · Q to quit"

test "each trip's results give the total so far and what's next, and N drives on to the summary" {
  var game = Game.driving(:shift(7))
  for (ticks, jolts, trip, ride, points, total, next) in [
    (800, 10, "1 of 4 · Sprained wrist", 90, 675, 675, "Broken back, limit 2:40.0"),
    (1000, 4, "2 of 4 · Broken back", 83, 498, 1173, "In labor, limit 2:30.0"),
    (850, 12, "3 of 4 · In labor", 80, 564, 1737, "Donor heart, limit 2:05.0"),
    (700, 200, "4 of 4 · Donor heart", 100, 857, 2594, "The shift is over"),
  ] {
    expect game.screen().contains("Trip {trip}\n") and not game.app.is_paused
    game.arrive_at(ticks, jolts)
    game.expect_all(["× {ride}%", "Score    {points} ", "Total    {total} ", "Next     {next}"])

    // The dashboard is still about the trip that has just arrived.
    expect game.screen().contains("Trip {trip}\n") and not game.screen().contains("late")
    game.press("n")
  }

  for size in usual_sizes {
    expect game.read_dialog(size)
      == "Shift 7 is over Passenger Time Ride Points "
        + "Sprained wrist 1:20.0 90% 675 Broken back 1:40.0 83% 498 "
        + "In labor 1:25.0 80% 564 Donor heart 1:10.0 100% 857 Total 2594 4 of 4 on time "
        + "Records Total Shift On time 1 2594 7 4 of 4 new record! {summary_keys}"
  }
}

test "a shift's results show all their text, and a late trip's stars go by what it earns" {
  var game = Game.driving(:shift(7))
  game.arrive_at(1200)
  for size in usual_sizes {
    expect game.read_dialog(size)
      == "At the hospital ★ ★ ☆ ☆ A decent run. Time 2:00.0, for 500 points Ride × 100% "
        + "Jolts 0 from swerves 0 from hard braking 0 from dead stops Score 500 "
        + "Total 500 so far Next Broken back, limit 2:00.0 "
        + "R to start the shift over · N to drive on · Q to quit"
  }

  game.press("n")
  game.arrive_at(1201)
  game.expect_all(["☆ ☆ ☆ ☆", "Score    249  late, so half of 499", "Total    749 ", "is over"])
}

const last_trip_keys = "R to start the shift over · N for the summary · Q to quit"

test "a late trip's ride is shown but not multiplied in, and its total beats an older record" {
  Fs.files["records"] = copy `{"make_way_records":[{"total":179,"shift":7,"on_time":0}]}`.bytes
  var game = Game.at_briefing(:shift(7))
  expect game.read_dialog((75, 22)).contains("On time 1 179 7 0 of 4 Enter to drive")
  game.press(enter)
  game.arrive_at(1506, 10)
  for size in usual_sizes {
    expect game.read_dialog(size)
      == "At the hospital ☆ ☆ ☆ ☆ The passenger could have walked. "
        + "Time 2:30.6, for 398 points Ride 90% "
        + "Jolts 10 from swerves 0 from hard braking 0 from dead stops "
        + "Score 199 late, so half of 398 Total 199 so far Next The shift is over {last_trip_keys}"
  }

  game.press("n")
  expect game.read_dialog((75, 22))
    == "Shift 7 is over Passenger Time Ride Points "
      + "Sprained wrist 2:30.6 90% 199 0:30.6 late Total 199 0 of 4 on time "
      + "Records Total Shift On time 1 199 7 0 of 4 new record! {summary_keys}"
  expect file().read().records.best == [Record { total: 199, shift: 7, on_time: 0 }]
}

// Drives a shift's trips with these times and jolts, and stays at the last one's results.
fn Game.drive_trips(edit self, drives: [(Int, Int)]) {
  for at, (ticks, jolts) in drives {
    if at > 0 { @press("n") }
    @arrive_at(ticks, jolts)
  }
}

// The last trip's results have these stars and this score, and the summary has these rows.
fn expect_late_screens(drives: [(Int, Int)], stars: Int, score_line: Str, rows: Str) {
  var game = Game.driving(:shift(7))
  game.drive_trips(drives)
  shown = game.read_dialog((75, 22))
  expect shown.count("★") == stars and shown.contains("Score {score_line} Total ")
  expect not shown.contains("×")
  game.press("n")
  expect game.read_dialog((75, 22)).contains("{rows} on time Records")
}

test "a late trip's stars, its row of the summary and the total go by half its points for time" {
  set_time_limit(120s)
  expect_late_screens(
    [(1200, 25), (1201, 4)],
    stars: 0,
    score_line: "249 late, so half of 499",
    rows: "2:00.0 80% 400 Broken back 2:00.1 83% 249 0:00.1 late Total 649 1 of 4",
  )
  expect_late_screens(
    [(800, 10), (1000, 4), (1600, 12)],
    stars: 0,
    score_line: "187 late, so half of 375",
    rows: "675 Broken back 1:40.0 83% 498 In labor 2:40.0 80% 187 0:10.0 late Total 1360 2 of 4",
  )
  expect_late_screens(
    [(1200, 0), (1200, 0), (1000, 10)],
    stars: 1,
    score_line: "300 late, so half of 600",
    rows: "In labor 1:40.0 83% 300 0:10.0 late Total 1300 2 of 4",
  )
  expect_late_screens(
    [(1200, 0), (1200, 0), (900, 0), (700, 200)],
    stars: 2,
    score_line: "428 late, so half of 857",
    rows: "Donor heart 1:10.0 100% 428 0:10.0 late Total 2094 3 of 4",
  )
}

test "a late trip's results say when its half was cut, and the record has what it earned" {
  var game = Game.driving(:shift(7))
  game.arrive_at(1201, 150)
  for size in usual_sizes {
    expect game.read_dialog(size).ends_with(
      "Ride 40% Jolts 150 from swerves 0 from hard braking 0 from dead stops "
        + "Score 200 late, so half of 499 cut so that being late doesn't pay "
        + "Total 200 so far Next The shift is over {last_trip_keys}"
    )
  }

  game.press("n")
  expect game.read_dialog((75, 22)).contains("2:00.1 40% 200 0:00.1 late Total 200 0 of 4")
  expect file().read().records.best == [Record { total: 200, shift: 7, on_time: 0 }]
}

test "a single trip, and a rough one that's on time, still have their rides multiplied in" {
  var single = Game.driving(:jam(7))
  single.arrive_at(1506, 10)
  single.expect_all(["Ride     × 90%", "Score    358 "])
  var on_time = Game.driving(:shift(7))
  on_time.arrive_at(1200, 150)
  expect on_time.read_dialog((75, 22)).contains("Ride × 40% Jolts")
  expect on_time.read_dialog((75, 22)).contains("Score 200 Total 200 ")
}

test "the results split the jolts as the passenger counts them, and the heart never complains" {
  set_time_limit(120s)
  (trips_before, swerves, braking, stops, ride) =
    each((-1, 2, 3, 15, 83), (1, 10, 15, 75, 50), (3, 0, 0, 0, 100))
  var game = if trips_before < 0 { Game.driving(:jam(7)) } else { Game.driving(:shift(7)) }
  for _ in 0..trips_before {
    game.arrive_at(600)
    game.press("n")
  }

  swap_traffic(edit game.app, road_with_one_car())
  var has_complained = false
  for (command, ticks) in jolt_each_way {
    game.app.obey(command)
    for _ in 0..ticks {
      game.wait(1)
      if ["Oof!", "Whoa!", "OUCH!"].any(word => game.screen().contains(word)) {
        has_complained = true
      }
    }
  }

  expect has_complained == (ride < 100)
  game.expect_all([
    "× {ride}%",
    " {swerves} from swerves",
    " {braking} from hard braking",
    " {stops} from dead stops",
  ])
}

test "R starts the whole shift over, from a pause or the results, and the screen says so" {
  var game = Game.driving(:shift(4294967294))
  for number in ["4294967294", "4294967295"] {
    expect game.screen().contains("jam {number}\n")
    game.arrive_at(600)
    game.press("n")
  }

  expect game.screen().contains("jam 0\n") and game.app.trip.traffic == App.new(0).trip.traffic
  if each(true, false) { game.press("p") } else { game.arrive_at(600) }
  expect game.screen().contains("R to start the shift over")
  game.press("r")
  expect game.app == Game.driving(:shift(4294967294)).app and Fs.files.is_empty()
  game.expect_all(["jam 4294967294\n", "Trip 1 of 4 · Sprained wrist", "Left     2:00.0"])
  game.arrive_at(600)
  expect game.screen().contains("Total    1000 ") and not game.screen().contains("your")
}

test "a late trip ends the shift, whose summary has just the trips that were driven" {
  var game = Game.driving(:shift(7))
  game.arrive_at(1200)
  game.press("n")
  game.arrive_at(1201)
  expect game.screen().contains("R to start the shift over · N for the summary · Q to quit")
  game.press("n")

  // No driving key closes it, and nor does a terminal that's too small.
  game.press("{left}{up}awsd p{enter}")
  game.shrink_and_grow()
  expect game.read_dialog((75, 22))
    == "Shift 7 is over Passenger Time Ride Points Sprained wrist 2:00.0 100% 500 "
      + "Broken back 2:00.1 100% 249 0:00.1 late Total 749 1 of 4 on time "
      + "Records Total Shift On time 1 749 7 1 of 4 new record! {summary_keys}"
}

test "at the summary, N opens the shift four on, R starts this one over and Q quits" {
  var game = Game.driving(:shift(4294967294))
  (trips, ticks) = each((1, 1201), (4, 600))
  for _ in 0..trips {
    game.arrive_at(ticks)
    game.press("n")
  }

  var (next, again) = (copy game, copy game)
  next.press("n")
  expect next.app == Game.at_briefing(:shift(2)).app
  again.press("r")
  expect again.app.trip == App.new(4294967294).trip and again.app.shift == Shift.new(4294967294)
  expect not again.app.is_paused and not again.app.is_at_summary
  game.press(each("q", "Q"))
  expect game.session.has_quit()
}

const shift_help = "Trip Passenger Each jolt counts Allowance "
  + "1 Sprained wrist once 2:00.0 2 Broken back five times 2:00.0 "
  + "3 In labor twice 1:30.0 4 Donor heart not at all 1:00.0 "
  + "A trip's limit is its allowance plus the time left from the trip before. "
  + "A late trip still goes on to the hospital, but ends the shift. "
  + "It earns half its points for time, with no ride multiplied in, "
  + "but never more than being on time would have. "
  + "The total is the sum of the points earned. "

test "a shift's briefing shows the passengers and the rules, and waits for Enter, P or Q" {
  var game = Game.at_briefing(:shift(7))
  game.press("{left}{up} rsn")
  game.wait(10)
  game.shrink_and_grow()
  expect game.app == Game.at_briefing(:shift(7)).app
  for size in usual_sizes {
    expect game.read_dialog(size) == "Shift 7 {shift_help}No records yet Enter to drive · Q to quit"
  }

  var quitting = copy game
  quitting.press("q")
  expect quitting.session.has_quit()

  // Even before the first tick, a pause isn't the briefing.
  game.press(each(enter, "p") + "p")
  game.expect_title("Paused")
}

test "S opens the jam's shift from the opening briefing, and from a single trip's results" {
  var game = Game.at_briefing(:jam(7))
  if each(false, true) {
    game.press(enter)
    game.arrive_at(600)
  }

  game.press(each("s", "S"))
  expect game.app == Game.at_briefing(:shift(7)).app and game.screen().contains("Shift 7")
}

test "S does nothing while driving, in a pause or at a shift's results" {
  is_shift = each(false, true)
  var game = if is_shift { Game.driving(:shift(7)) } else { Game.driving(:jam(7)) }
  for keys in ["", "p"] {
    game.press(keys)
    before = copy game.app
    game.press("s")
    expect game.app == before and not game.screen().contains("S for")
  }

  game.press(enter)
  for text in ["Sprained wrist", "Left "] { expect game.screen().contains(text) == is_shift }
  if not is_shift { return }
  game.arrive_at(600)
  arrived = copy game.app
  game.press("s")
  expect game.app == arrived
}

test "a single trip, and a shift that's quit before its last trip arrives, save nothing" {
  var game = if each(false, true) { Game.driving(:shift(7)) } else { Game.driving(:jam(7)) }
  for _ in 0..3 {
    game.arrive_at(600)
    game.press("n")
  }

  if game.app.shift is none { game.arrive_at(600) } else { game.press("p") }
  game.press("q")
  expect game.session.has_quit() and Fs.changes_tried == 0
}

// Drives the shift's four trips in a minute each, for 4000 points, and goes on to the summary.
fn Game.finish_shift(edit self) {
  @drive_trips([(600, 0); 4])
  @press("n")
}

test "two games that were opened on one missing file both keep their records" {
  var (first, second) = (Game.driving(:shift(7)), Game.driving(:shift(20)))
  first.finish_shift()
  second.finish_shift()
  expect second.read_dialog((75, 22)).contains("1 4000 7 4 of 4 2 4000 20 4 of 4 new record! R to")
  first.press("n")
  expect first.read_dialog((75, 22)).contains("1 4000 7 4 of 4 2 4000 20 4 of 4 Enter to drive")

  // A tie with the shift's own record isn't new.
  second.press("r")
  second.finish_shift()
  expect second.read_dialog((75, 22)).contains("1 4000 7 4 of 4 2 4000 20 4 of 4 R to")
}

test "with a file that holds something else, the shift plays and the summary says why it's not saved" {
  Fs.files["records"] = copy "hello".bytes
  why = "the records file is damaged, or holds something else."
  var game = Game.at_briefing(:shift(7))
  expect game.read_dialog((75, 22)).contains("earned. No records to show: {why} Enter")
  game.press(enter)
  game.finish_shift()
  expect game.read_dialog((75, 22))
    .ends_with("4 of 4 on time Not saved: {why} {retry_key} {summary_keys}")
  expect Fs.files["records"] == "hello".bytes and Fs.changes_tried == 0
}

test "five records fit the briefing, and the summary along with why a shift isn't saved" {
  var rows = "Records Total Shift On time "
  for place in 1..=5 {
    (total, number) = (Size(4000 - place), u32(4294967290 + place))
    _ = file().add(Record { total, shift: number, on_time: 3 })
    rows.add("{place} {total} {number} 3 of 4 ")
  }

  var game = Game.at_briefing(:shift(4294967295))
  for size in usual_sizes {
    expect game.read_dialog(size) == "Shift 4294967295 {shift_help}{rows}Enter to drive · Q to quit"
  }

  Fs.free_bytes = 0
  game.press(enter)
  game.finish_shift()
  for size in usual_sizes {
    expect game.read_dialog(size).ends_with(
      "4 of 4 on time {rows}Not saved: the records file can't be used: the disk is full. "
        + "{retry_key} {summary_keys}"
    )
  }
}

test "letters and Enter do nothing in the first second of a shift's results, then or later" {
  var game = Game.driving(:shift(7))
  game.just_arrive_at(641, 18)
  game.wait(3)
  game.press("qrn{enter}")
  expect not game.session.has_quit() and game.style_of("N to drive on") == Style { dim: true }
  game.wait(20)
  game.expect_all(["At the hospital", "Score    786 "])
  expect not game.session.has_quit() and game.style_of("N to drive on") == Style { bold: true }
  game.press("n")
  game.expect_all(["Broken back", "Left     2:55.9"])
}

test "S and Q wait for a second at a single trip's results, and Ctrl-C doesn't" {
  var game = Game.driving(:jam(7))
  game.just_arrive_at(641, 18)
  game.wait(5)
  var interrupted = copy game
  interrupted.press("\x03")
  expect interrupted.session.has_quit()

  game.press("sq")
  expect not game.session.has_quit() and game.screen().contains("Score    786 ")
  game.wait(10)
  game.press("s")
  expect game.app == Game.at_briefing(:shift(7)).app
}

type Letter = Char where it is 'a'..='z' | 'A'..='Z'
type Slip = letter(Letter) | enter | shrink | grow
type Instant = Int where 0 <= it < 1000
type Arrival = single_trip | first_trip | last_trip | unsaved_last_trip

// Each slip comes at its own millisecond. Then every letter is tried, at the last one.
test "whatever is pressed in the first second of any results, the game goes on as if it wasn't" (
  arrival: Arrival,
  slips: List<(Instant, Slip)>,
) {
  set_time_limit(120s)
  var game = if arrival is :single_trip { Game.driving(:jam(7)) } else { Game.driving(:shift(7)) }
  if arrival is :unsaved_last_trip { Fs.files["records"] = copy "hello".bytes }
  game.just_arrive_at(if arrival is :single_trip | :first_trip { 600 } else { 1201 })
  if arrival is :unsaved_last_trip { Fs.files["records"] = [] }
  var untouched = copy game, now = 0
  changes = Fs.changes_tried
  for (at, slip) in slips.sorted_by(timed => timed.0) {
    game.session.advance(Duration.from_ms(at - now))
    now = at
    match slip {
      :letter(letter) => game.press("{letter}")
      :enter => game.press(enter)
      :shrink => game.resize((40, 10))
      :grow => game.resize((80, 24))
    }
  }

  game.session.advance(Duration.from_ms(999 - now))
  game.press("abcdefghijklmnopqrstuvwxyzNQRS{enter}")
  expect not game.session.has_quit()
  game.session.advance(1ms)
  game.resize((80, 24))
  untouched.wait(10)
  expect game.frame().runs() == untouched.frame().runs() and game.app == untouched.app
  expect not game.session.has_quit() and Fs.changes_tried == changes
  game.press("q")
  expect game.session.has_quit()
}

fn file_in_folder() -> RecordsFile { RecordsFile { path: "a/b" } }

test "the last trip's results say that the shift wasn't saved, and why" {
  var game = Game.driving(:shift(7), kept_in: file_in_folder())
  game.arrive_at(1506, 10)
  why = "the records file's folder is missing"
  expect game.read_dialog((75, 22))
    .ends_with("The shift is over Not saved: {why}. {retry_key} {last_trip_keys}")
}

// What can be wrong as a shift is saved, and what the player should be told.
table Trouble | why: Str {
  no_folder   | "the records file's folder is missing"
  damaged     | "the records file is damaged, or holds something else"
  unreadable  | "the records file can't be used: access is denied"
  disk_full   | "the records file can't be used: the disk is full"
}

// Has the trouble with a/b last while `play` runs. The file has to come through it untouched.
fn with_trouble(trouble: Trouble?, play: fn()) {
  kind = trouble else return play()
  sound = io.read("a/b")
  match kind {
    :no_folder => io.rename("a", "away")
    :damaged => io.save("a/b", "hello")
    :unreadable => Fs.denied = ["a/b"]
    :disk_full => Fs.free_bytes = 0
  }

  before = copy Fs.files
  play()
  expect Fs.files == before
  match kind {
    :no_folder => io.rename_new("away", "a")
    :damaged => io.save("a/b", sound)
    :unreadable => Fs.denied = []
    :disk_full => Fs.free_bytes = 1_000_000
  }
}

// The whole dialog fits the smallest terminal, and says "Not saved" and offers Enter just if there
// was trouble.
fn Game.expect_told(edit self, trouble: Trouble?) {
  shown = @read_dialog((75, 22))
  expect shown.ends_with("Q to quit") and not shown.contains("…")
  expect shown.count("Not saved") == if trouble is none { 0 } else { 1 }
  expect shown.count(retry_key) == shown.count("Not saved")
  if trouble is some(kind) { expect shown.contains("Not saved: {kind.why}. ") }
}

test "however a shift ends, its last results and its summary say whether it was saved, and why" {
  set_time_limit(120s)
  Fs.files["a/b"] = []
  trouble: Trouble? = if each(false, true) { each(Trouble.all) } else { none }
  (trips_before, ticks, jolts) = each((0, 1360, 230), (1, 1801, 0), (3, 600, 0))
  with_trouble(trouble, () => {
    var game = Game.driving(:shift(7), kept_in: file_in_folder())
    for _ in 0..trips_before {
      game.arrive_at(600)
      game.expect_told(none)
      game.press("n")
    }

    game.arrive_at(ticks, jolts)
    game.expect_told(trouble)
    game.press("n")
    game.expect_told(trouble)
  })

  expect file_in_folder().read().records.best.size == if trouble is none { 1 } else { 0 }
}

test "the briefing warns that a shift can't be saved just if the folder is missing, and makes none" {
  has_folder = each(false, true)
  if has_folder { Fs.folders["a"] = true }
  var game = Game.at_briefing(:shift(7), kept_in: file_in_folder())
  warning = "This shift can't be saved: the records file's folder is missing."
  said = if has_folder { "No records yet" } else { warning }
  expect game.read_dialog((75, 22)) == "Shift 7 {shift_help}{said} Enter to drive · Q to quit"
  game.press("q")
  expect game.session.has_quit() and Fs.changes_tried == 0 and Fs.is_folder("a") == has_folder
}

test "Enter tries the save again, which works once the folder has been made" {
  var game = Game.driving(:shift(7), kept_in: file_in_folder())
  game.arrive_at(1506, 10)
  unsaved = "Not saved: the records file's folder is missing. {retry_key} {last_trip_keys}"
  expect game.read_dialog((75, 22)).ends_with(unsaved)
  game.press(enter)
  expect game.read_dialog((75, 22)).ends_with(unsaved) and not Fs.is_folder("a")

  io.make_folders("a")
  game.press(enter)
  expect game.read_dialog((75, 22)).ends_with("The shift is over {last_trip_keys}")
  expect file_in_folder().read().records.best == [Record { total: 199, shift: 7, on_time: 0 }]
  game.press("n")
  changes = Fs.changes_tried
  for _ in 0..2 {
    expect game.read_dialog((75, 22)).ends_with("1 199 7 0 of 4 new record! {summary_keys}")
    game.press(enter)
  }

  expect Fs.changes_tried == changes
}

test "a cut trip's results fit with why it's not saved, and Enter saves once the file is removed" {
  Fs.files["records"] = copy "hello".bytes
  var game = Game.driving(:shift(7))
  game.just_arrive_at(1360, 230)
  expect game.style_of(retry_key) == Style { dim: true }
  game.wait_for_keys()
  expect game.style_of(retry_key) == Style { bold: true }
  expect game.read_dialog((75, 22)).ends_with(
    "Score 150 late, so half of 441 cut so that being late doesn't pay "
      + "Total 150 so far Next The shift is over "
      + "Not saved: the records file is damaged, or holds something else. {retry_key} {last_trip_keys}"
  )

  game.press(enter)
  expect Fs.files["records"] == "hello".bytes
  io.remove("records")
  game.press(enter)
  expect file().read().records.best == [Record { total: 150, shift: 7, on_time: 0 }]
}

// Other games' shifts and totals are close to this one's, which is 199 for shift 7.
type NearShift = Int where 5 <= it <= 11
type NearTotal = Int where 197 <= it <= 201
type Turn = try_again(Trouble?) | other_game(NearTotal, NearShift) | to_summary

test "each try goes as if the shift had just ended, and loses no record that it doesn't beat" (
  first: Trouble,
  turns: List<Turn>,
) {
  set_time_limit(120s)
  Fs.files["a/b"] = []
  var game = Game.driving(:shift(7), kept_in: file_in_folder())
  with_trouble(first, () => game.arrive_at(1506, 10))
  var trouble: Trouble? = first, held = Records.new(), listed = Records.new(), is_new = false
  for turn in turns + [:try_again(none), :to_summary] {
    match turn {
      :other_game(total, number) => {
        other = Record { total, shift: u32(number), on_time: 1 }
        _ = file_in_folder().add(other)
        _ = held.add(other)
      }
      :to_summary => if not game.app.is_at_summary { game.press("n") }
      :try_again(met) => {
        with_trouble(met, () => game.press(enter))
        if trouble is not none {
          listed = held
          is_new = listed.add(Record { total: 199, shift: 7, on_time: 0 })

          // A total that isn't a record needs nothing written.
          trouble = if met == :disk_full and not is_new { none } else { met }
          if trouble is none { held = listed }
        }
      }
    }

    game.wait(1)
    game.expect_told(trouble)
    expect file_in_folder().read().records == held
  }

  var rows = ""
  for at, record in listed.best {
    rows.add("{at + 1} {record.total} {record.shift} {record.on_time} of 4 ")
    if is_new and record.shift == 7 { rows.add("new record! ") }
  }

  expect game.read_dialog((75, 22)).ends_with("On time {rows}{summary_keys}")
}

test "R, and N at the summary, give up a shift that isn't saved" {
  var game = Game.driving(:shift(7), kept_in: file_in_folder())
  game.arrive_at(1506, 10)
  io.make_folders("a")
  game.press(each("r", "nr", "nn") + enter)
  game.arrive_at(600)
  game.press(enter)
  game.expect_told(none)
  expect Fs.files.is_empty()
}

test "under a limit on file size, the file is said to be unwritable, and not damaged" {
  has_file = each(true, false)
  if has_file { _ = file().add(Record { total: 68, shift: 3, on_time: 0 }) }
  before = copy Fs.files
  Fs.max_file_size = 0
  var game = Game.driving(:shift(7))
  game.arrive_at(1506, 10)
  unsaved = "Not saved: the records file can't be written under the file size limit. {retry_key}"
  expect game.read_dialog((75, 22)).ends_with("The shift is over {unsaved} {last_trip_keys}")
  game.press("n")
  rows = if has_file { "Records Total Shift On time 1 68 3 0 of 4 " } else { "" }
  expect game.read_dialog((75, 22)).ends_with("0 of 4 on time {rows}{unsaved} {summary_keys}")
  expect Fs.files == before
}

test "a save gives up on a stuck program after two seconds, and a later try keeps its record" {
  (total, number, rows) = each(
    (500, 9, "1 500 9 0 of 4 2 199 7 0 of 4 new record! 3 68 3 0 of 4"),
    (300, 7, "1 300 7 0 of 4 2 68 3 0 of 4"),
  )

  _ = file().add(Record { total: 68, shift: 3, on_time: 0 })
  var game = Game.driving(:shift(7))
  unsaved = "Not saved: another game or program is holding the records file."
  _ = tasks.all(
    () => {
      began = Clock.monotonic()
      game.arrive_at(1506, 10)
      expect 2s <= Clock.monotonic() - began < 2s + tick_length
      expect game.read_dialog((75, 22)).contains(unsaved)
      game.press("n")
    },
    () => add_slowly("records", Record { total, shift: u32(number), on_time: 0 }, 1m),
  )

  expect game.read_dialog((75, 22)).contains("1 68 3 0 of 4 {unsaved}")
  game.press(enter)
  expect game.read_dialog((75, 22)).ends_with("On time {rows} {summary_keys}")
  expect file().read().records == game.app.listing.records
}

test "every reason fits the tallest results and the tallest summary at 75 by 22" {
  set_time_limit(120s)
  for number in 1..=5 {
    _ = file().add(Record { total: 5000, shift: u32(number), on_time: 4 })
  }

  var cut = Game.driving(:shift(7)), whole = Game.driving(:shift(7))
  cut.arrive_at(1360, 230)
  whole.finish_shift()
  problems: List<Problem> = [:no_home, :no_folder, :not_records, :size_limit]
  for problem in problems + FsError.all.map(reason => Problem.disk(reason)) {
    (cut.app.listing.problem, whole.app.listing.problem) = (problem, problem)
    unsaved = "Not saved: {problem.why()}. {retry_key}"
    expect cut.read_dialog((75, 22)).ends_with("The shift is over {unsaved} {last_trip_keys}")
    expect whole.read_dialog((75, 22)).ends_with("5 5000 5 4 of 4 {unsaved} {summary_keys}")
  }
}
