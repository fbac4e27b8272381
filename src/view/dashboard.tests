// What the dashboard shows.
import system { FakeDisk }
import /src/view { Game, down, left, up }

with Fs, Disk, FileInfo, FileControl = FakeDisk.new()

// Returns the words that are highlighted on the dashboard.
fn Game.choices(edit self) -> List<Text> {
  runs = @frame().runs().flat_map(line => line.filter(run => run.style.reverse and run.style.bold))
  runs.map(run => run.text.trim())
}

test "the dashboard shows the time, the distance and the speed" {
  var game = Game.driving(:jam(1))
  for text in ["jam 1", "0:00.0", "600 m", " 0 km/h"] { expect game.screen().contains(text) }
  game.wait(12)
  for text in ["0:01.2", "595 m", "20 km/h"] { expect game.screen().contains(text) }
}

test "the dashboard says when the siren is ready, and when it's aimed at the curb" {
  var game = Game.driving(:jam(1))
  expect game.screen().contains("ready")
  game.press("{down} ")
  game.wait(19)
  expect game.screen().contains("wait") and not game.screen().contains("ready")
  game.wait(1)
  expect game.screen().contains("ready")
  game.press("{left}{left}a")
  expect game.screen().contains("curb!")
}

test "the passenger complains of a jolt for a while, and the ride's mark stays down" {
  var game = Game.driving(:jam(1))
  expect game.screen().contains("100%")
  game.press("{up}{up}")
  while game.app.trip.jolts.total() == 0 { game.wait(1) }
  expect game.screen().contains("OUCH!") and game.screen().contains("86%")
  game.wait(20)
  expect not game.screen().contains("OUCH!") and game.screen().contains("86%")
}

test "after running up on a car gently in a high gear, the ambulance sets off at a crawl" {
  var game = Game.driving(:jam(1))
  game.wait(56)
  game.press(down)
  game.wait(5)
  game.press("{up}{up}")
  game.wait(1)
  expect game.screen().contains(" 4 km/h") and game.choices() == ["cruise", "ahead"]
  game.wait(1)
  expect game.screen().contains(" 0 km/h") and game.choices() == ["crawl", "ahead"]

  // It follows the car as that creeps on, and doesn't run into it again at speed.
  game.wait(40)
  expect game.app.trip.traffic.road.ambulance.row > 6 and game.app.trip.jolts.total() == 0
}

test "the gauges fill with the distance, the siren's charge and the ride" {
  var game = Game.driving(:jam(1))
  game.press(" ")
  game.wait(10)
  for text in ["Hospital ┈┈┈┈┈┈┈┈┈┈┈┈┈┈ ", "Siren    ━━━━━━━┈┈┈┈┈┈┈ ", "Ride     ━━━━━━━━━━━━━━ "] {
    expect game.screen().contains(text)
  }

  while game.app.trip.traffic.road.ambulance.row < 60 { game.app.tick() }
  expect game.screen().contains("Hospital ━━━━━━━┈┈┈┈┈┈┈ 300 m")
}

test "the dashboard says which bump the passenger felt" {
  var game = Game.driving(:jam(1))
  game.press(up)
  game.wait(6)
  game.press(left)
  expect game.screen().contains("Whoa!") and game.screen().contains("99%")
  game.press("{down}{down}")
  game.wait(1)
  expect game.screen().contains("Oof!") and game.screen().contains("98%")
}

test "the dashboard highlights the gear and the aim that were chosen" {
  var game = Game.driving(:jam(1))
  expect game.choices() == ["crawl", "ahead"]
  for (keys, gear, aim) in [
    ("{down}a", "stop", "left"),
    ("{up}{up}d", "cruise", "right"),
    ("{up}w", "rush", "ahead"),
  ] {
    game.press(keys)
    expect game.choices() == [gear, aim]
  }
}

test "a shift's dashboard fits the smallest terminal, with a complaint and the longest jam number" {
  var game = Game.driving(:shift(4294967295))
  game.resize((75, 22))
  game.press(up)
  game.wait(6)
  game.press(left)
  game.expect_all(["jam 4294967295", "Sprained wrist", "Left ", "Whoa!", "pause; Q again quits"])
  expect not game.screen().contains("…")
}
