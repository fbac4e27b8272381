// A single trip's results, and the best score.
import system { FakeDisk }
import /src/app { App }
import /src/view { Game, enter, left, up, usual_sizes }
import /src/widgets { clock }

with Fs, Disk, FileInfo, FileControl = FakeDisk.new()

// Calls whenever the siren is ready, and goes up a gear at this interval whatever is in the way.
fn Game.arrive_roughly(edit self, interval: Int) {
  while not @app.trip.has_arrived() {
    if @app.trip.traffic.now % interval == 0 { @app.obey(:speed_up) }
    @app.obey(:call)
    @app.tick()
  }
}

test "the results show the time, the ride and the score, and driving keys leave them up" {
  var game = Game.driving(:jam(1))
  game.arrive(uses_siren: false)
  game.press("{left}{up}awd p{enter}")
  game.wait(10)
  for text in ["6:30.6, for 153 points", "× 100%", "Score    153", "☆ ☆ ☆ ☆"] {
    expect game.screen().contains(text)
  }
}

test "the results of a rough trip show what its jolts cost" {
  set_time_limit(120s)

  // In jam 3 the time alone would earn a star, and the ride loses it.
  (number, interval, stars) = each((1, 25, 0), (3, 300, 0), (4, 300, 1))
  var game = Game.driving(:jam(u32(number)), (75, 24))
  game.arrive_roughly(interval)
  (ticks, jolts) = (game.app.trip.traffic.now, game.app.trip.jolts.total())
  (time_points, ride) = (600_000 / ticks, 10_000 / (100 + jolts))
  points = time_points * ride / 100
  screen = game.screen()
  expect ride < 100 and screen.contains("Ride     × {ride}% ")
  expect screen.contains("Time     {clock(ticks)}, for {time_points} points")
  expect screen.contains("Score    {points} ") and screen.contains(" {jolts} from dead stops")
  expect screen.count("★") == stars and screen.count("☆") == 4 - stars
  expect screen.contains(if stars == 0 { "could have walked" } else { "got there in the end" })
}

test "the results show all their text, and cover no line of the dashboard in part" {
  set_time_limit(120s)
  var game = Game.driving(:jam(7))
  game.arrive()
  best = game.app.trip.points()
  game.press("r")
  game.arrive(uses_siren: false)
  (time, points) = (clock(game.app.trip.traffic.now), game.app.trip.points())
  for size in usual_sizes {
    expect game.read_dialog(size)
      == "At the hospital ☆ ☆ ☆ ☆ The passenger could have walked. "
        + "Time {time}, for {points} points Ride × 100% "
        + "Jolts 0 from swerves 0 from hard braking 0 from dead stops "
        + "Score {points} your best is {best} "
        + "R to retry · N for the next jam · S for a shift · Q to quit"
  }
}

test "R plays the same jam again, with the best score so far to beat" {
  var game = Game.driving(:jam(1))
  game.arrive(uses_siren: false)
  expect not game.screen().contains("your")
  game.press("r")
  expect game.app.trip == App.new(1).trip
  game.arrive()
  best = game.app.trip.points()
  expect game.screen().contains("{best}  beats your 153!")
  for _ in 0..2 {
    game.press("r")
    game.arrive(uses_siren: false)
    expect game.screen().contains("153  your best is {best}")
  }
}

test "a tie doesn't beat the best score" {
  var game = Game.driving(:jam(1))
  game.arrive(uses_siren: false)
  game.press("r")
  game.arrive(uses_siren: false)
  expect game.screen().contains("153  your best is 153")
}

test "a trip that's given up sets no score to beat" {
  var game = Game.driving(:jam(1))
  game.wait(5)
  game.press("pr")
  expect game.app.trip == App.new(1).trip and game.app.score_to_beat is none
  game.wait(5)
  expect game.app.trip.traffic.now == 5
}

test "giving a trip up keeps the best score" {
  var game = Game.driving(:jam(7))
  game.arrive_at(641, 18)
  game.press("rpr")
  game.arrive_at(1506, 10)
  expect game.screen().contains("358  your best is 786")
}

test "N goes on to the next jam, which has no score to beat" {
  (number, next) = each((u32(1), u32(2)), (u32.max_value(), u32(0)))
  var game = Game.at_briefing(:jam(number))
  game.press("r")
  game.arrive()
  game.press("r")
  game.arrive()
  game.press("n")
  expect game.app.trip == App.new(next).trip and game.app.score_to_beat is none
  expect game.screen().contains("jam {next}\n")
}
