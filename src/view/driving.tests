// The driving keys, and what the road shows.
import random
import system { FakeDisk }
import /src/road { Road }
import /src/sight { Sight, Vehicle, vehicles_on }
import /src/traffic { tick_length }
import /src/view { Game, down, driving_command, enter, left, right, up }

with Fs, Disk, FileInfo, FileControl = FakeDisk.new()

const every_key: [Str; 13] = [up, down, left, right, "a", "w", "d", " ", "p", "r", "n", enter, "s"]

type KeyIndex = Int where 0 <= it < 13
type Pause = Int where 0 <= it <= 3
type Height = Int where 22 <= it <= 60

// Presses an arrow, which has to move the ambulance just if there's a free cell that way.
fn Game.expect_steering(edit self, arrow: Str) {
  road = copy @app.trip.traffic.road
  (from, row) = (road.ambulance.lane, road.ambulance.row)
  to = if arrow == left { from - 1 } else { from + 1 }
  is_free = 0 <= to < 6 and not road.cars.any(cell => cell.lane == to and cell.row == row)
  @press(arrow)
  expect @app.trip.traffic.road.ambulance.lane == if is_free { to } else { from }
}

// Each vehicle is where it should be, and the beam is green or red just when the siren is ready.
// The terminal has to be 75 wide, so that the road starts at its left edge.
fn Game.expect_road(edit self, before: Road) {
  frame = @frame()
  sight = Sight(frame)
  expect sight.vehicles() == vehicles_on(@app.trip.traffic, before, frame.rows)
  expect sight.has_green_or_red() == frame.text().contains("ready")
}

// Plays with random keys, and looks at the road after each tick and each key.
fn Game.watch_road(edit self, seed: u32, ticks: Int) {
  var rng = random.new(seed)
  for _ in 0..ticks {
    before = copy @app.trip.traffic.road
    @session.advance(tick_length)
    @expect_road(before)
    lane = @app.trip.traffic.road.ambulance.lane
    @press(every_key[rng.below(8)])
    road = copy @app.trip.traffic.road
    @expect_road(if road.ambulance.lane == lane { before } else { road })
  }
}

test "the arrows steer, speed up and brake" {
  var game = Game.driving(:jam(1))
  game.press("{left}{left}{left}{right}{up}{up}{down}")
  expect game.app.trip.traffic.road.ambulance.lane == 1 and game.app.trip.ambulance.gear == :cruise
}

test "steering works while the siren recharges" {
  var game = Game.driving(:jam(7))
  game.wait(10)
  game.press("d ")
  game.wait(9)
  expect game.screen().contains("wait") and game.app.trip.traffic.road.ambulance.lane == 2
  game.press(right)
  expect game.app.trip.traffic.road.ambulance.lane == 3 and game.screen().contains("100%")
  expect Sight(game.road()).vehicles().has(Vehicle { up: 0, across: 6, kind: :ambulance })
}

// The claims about steering stop at App.obey, so this test and the next cover the keys.
test "the arrows steer into any free cell, at any speed, gear, aim and charge" {
  set_time_limit(120s)
  var game = Game.driving(:jam(7))
  game.press(each(down, "", up, "{up}{up}") + each("a", "w", "d") + each("", " "))
  for ticks in [0, 1, 4, 10] {
    game.wait(ticks)
    for arrow in [left, left, left] + List.filled(6, right) + [left, left, left] {
      game.expect_steering(arrow)
    }
  }
}

test "in random play, an arrow moves the ambulance just when that cell is free" (number: u32) {
  set_time_limit(120s)
  var game = Game.driving(:jam(number)), rng = random.new(number)
  for _ in 0..40 {
    // Only the arrow under test goes through the screen, to save time.
    game.app.obey(driving_command(rng.below(8)))
    for _ in 0..rng.below(4) { game.app.tick() }
    game.expect_steering(if rng.below(2) == 0 { left } else { right })
  }
}

test "A, W and D aim the siren, in either case" {
  var game = Game.driving(:jam(1))
  for (key, aim) in [("a", "left"), ("w", "ahead"), ("D", "right")] {
    game.press(key)
    expect game.app.trip.aim.name == aim
  }
}

test "drivers signal when they hear the siren, and show hazard lights once they've made way" {
  var game = Game.driving(:jam(1))
  game.press("d")
  expect not game.screen().contains("►") and not game.screen().contains("•")
  game.press(" ")
  expect game.screen().contains("►") and not game.screen().contains("◄")
  game.wait(20)
  expect game.screen().contains("•") and not game.screen().contains("►")
}

test "the first call in README.md goes as it says, for a player who takes up to two seconds" {
  var game = Game.driving(:jam(7))
  game.wait(each(0..=20))
  game.press("d ")
  game.expect_all(["█+█", "►", "wait"])
  game.wait(10)
  expect game.screen().contains("•")
  game.press(right)
  expect game.app.trip.traffic.road.ambulance.lane == 3
  game.press("qq")
  expect game.session.has_quit()
}

test "the beam's marks are gray while the siren recharges, and green or red once it's ready" {
  var game = Game.driving(:jam(7))
  game.wait(10)
  game.press("d ")
  game.wait(19)
  marks = "·······x·".char_list()
  gray = Sight(game.road()).beam()
  expect gray.map(spot => spot.mark) == marks and gray.all(spot => spot.light is :unlit)
  expect game.screen().contains("0:02.9") and not Sight(game.frame()).has_green_or_red()

  game.wait(1)
  lit = Sight(game.road()).beam()
  expect game.screen().contains("ready") and lit.map(spot => spot.mark) == marks
  for at, spot in lit {
    expect spot.light == if at == 7 { :red } else { :green }
  }
}

test "every vehicle in sight is drawn in its cell" {
  var game = Game.driving(:jam(1))
  lines = game.screen().lines().map(line => line.char_list())
  road = game.app.trip.traffic.road
  margin = 2
  expect lines[21][margin + 18] == '+'
  for row in 1..=10 {
    for lane in 0..6 {
      is_drawn = lines[21 - 2 * row][margin + 6 + 6 * lane] != ' '
      expect is_drawn == road.cars.any(cell => cell.lane == lane and cell.row == row)
    }
  }
}

test "whatever is pressed, the ambulance stays in sight while it's being driven" (
  number: u32,
  steps: List<(KeyIndex, Pause)>,
) {
  set_time_limit(120s)
  var game = Game.driving(:jam(number), (75, 22))
  for (key, pause) in steps {
    game.press(every_key[key])
    game.wait(pause)
    expect game.app.screen is not :driving or game.screen().contains("█+█")
  }
}

test "the screen shows every vehicle where it is, and no others" (number: u32, height: Height) {
  set_time_limit(120s)
  var game = Game.driving(:jam(number), (75, height))
  game.watch_road(seed: number, ticks: 60)
}

test "a change of lane just after a tick doesn't draw the ambulance over a car" {
  set_time_limit(120s)
  var game = Game.driving(:jam(2545), (75, 22))
  game.watch_road(seed: 2545, ticks: 100)
}
