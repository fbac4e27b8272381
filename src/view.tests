// The game as a test plays it, by pressing keys and reading the screen. The tests are in view/.
import extra/tui { Frame, Style }
import ./app { run_until, swap_traffic }
import ./players { timed_drive }
import ./records_file { file }
import ./sketch { empty_road }

pub const enter = "\r"
pub const up = "\x1b[A"
pub const down = "\x1b[B"
pub const right = "\x1b[C"
pub const left = "\x1b[D"

const usual_size = (80, 24)
pub const usual_sizes: [(Int, Int); 3] = [(75, 22), (80, 24), (120, 40)]

// Words on the screen that more than one file of tests looks for.
pub const last_trip_keys = "R to start the shift over · N for the summary · Q to quit"
pub const summary_keys = "R to start the shift over · N for the next shift · Q to quit"
pub const retry_key = "Enter to try saving again"

pub const help = "Six lanes of cars stand between your ambulance and the hospital. "
  + "Get there soon, and don't shake the passenger. "
  + "← → Change lanes. It jolts at speed. "
  + "↑ ↓ Speed up, or brake. Slow to a crawl behind a car. "
  + "A W D Aim the siren left, ahead or right. "
  + "Space Sound it. It takes two seconds to recharge. "
  + "Drivers in the beam edge away, and a blocked one asks a neighbor. "
  + "Cells in · green · would open if you called now, and those in x red x wouldn't. "
  + "Until the siren is ready, both marks are · gray x. "
  + "A driver who has • pulled over • won't budge for three seconds, so a hasty call packs a wall. "
  + "▆▆▆ This is a truck. It's too long to edge aside. "
  + "≡≡≡ Wherever you aim, a truck only pulls forward. "

pub const shift_help = "Trip Passenger Each jolt counts Allowance "
  + "1 Sprained wrist once 2:00.0 2 Broken back five times 2:00.0 "
  + "3 In labor twice 1:30.0 4 Donor heart not at all 1:00.0 "
  + "A trip's limit is its allowance plus the time left from the trip before. "
  + "A late trip still goes on to the hospital, but ends the shift. "
  + "It earns half its points for time, with no ride multiplied in, "
  + "but never more than being on time would have. "
  + "The total is the sum of the points earned. "

// What the command line asks for.
pub type Choice = jam(u32) | shift(u32)

// A Session runs the view with no terminal.
pub type Game { pub app: App, pub session: ui.Session, file: RecordsFile }

// Opens the game as main does.
pub fn Game.at_briefing(
  choice: Choice,
  size: (Int, Int) = usual_size,
  kept_in: RecordsFile = file(),
) -> Game {
  var game = Game { app: App.new(1), session: ui.Session.new(size), file: kept_in }
  match choice {
    :jam(number) => game.app = App.new(number)
    :shift(number) => open_shift(edit game.app, number, kept_in)
  }

  _ = game.screen()
  game
}

// The same, after Enter.
pub fn Game.driving(
  choice: Choice,
  size: (Int, Int) = usual_size,
  kept_in: RecordsFile = file(),
) -> Game {
  var game = Game.at_briefing(choice, size, kept_in)
  game.press(enter)
  game
}

// Pressing keys and waiting.

pub fn Game.press(edit self, keys: Str) {
  @session.send_keys(keys)
  _ = @screen()
}

// The event loop draws as soon as the size changes, and so does this.
pub fn Game.resize(edit self, size: (Int, Int)) {
  @session.resize(size)
  _ = @screen()
}

pub fn Game.shrink_and_grow(edit self) {
  @resize((40, 10))
  @resize((80, 24))
}

pub fn Game.wait(edit self, ticks: Int) {
  for _ in 0..ticks {
    @session.advance(tick_length)
    _ = @screen()
  }
}

// Runs the clock to this tick. Only the last tick goes through the screen, to save time.
pub fn Game.wait_until(edit self, tick: Int) {
  run_until(edit @app, tick - 1)
  @wait(tick - @app.trip.traffic.now)
  expect @app.trip.traffic.now == tick
}

// Draws the results, and lets their first second go by.
pub fn Game.wait_for_keys(edit self) {
  _ = @screen()
  @session.advance(1s)
  _ = @screen()
}

// Getting to the hospital.

// Lets the ambulance roll to the hospital. The screen is only drawn at the end, to save time.
pub fn Game.arrive(edit self, uses_siren: Bool = true) {
  while not @app.trip.has_arrived() {
    if uses_siren { @app.obey(:call) }
    @app.tick()
  }

  @wait_for_keys()
}

// Drives on an empty road, to arrive at this tick with this many jolts before they're counted.
pub fn Game.just_arrive_at(edit self, ticks: Int, jolts: Int = 0) {
  swap_traffic(edit @app, empty_road())
  for (tick, command) in timed_drive(ticks, jolts) {
    @wait_until(tick)
    match command {
      :brake => @press(down)
      :speed_up => @press(up)
      else => @app.obey(command)  // There can be too many swerves to draw the screen for each.
    }
  }

  @wait_until(ticks)
  expect @app.trip.has_arrived()
}

pub fn Game.arrive_at(edit self, ticks: Int, jolts: Int = 0) {
  @just_arrive_at(ticks, jolts)
  @wait_for_keys()
}

// Drives a shift's trips with these times and jolts, and stays at the last one's results.
pub fn Game.drive_trips(edit self, drives: [(Int, Int)]) {
  for at, (ticks, jolts) in drives {
    if at > 0 { @press("n") }
    @arrive_at(ticks, jolts)
  }
}

// Drives the shift's four trips in a minute each, for 4000 points, and goes on to the summary.
pub fn Game.finish_shift(edit self) {
  @drive_trips([(600, 0); 4])
  @press("n")
}

// Reading the screen.

pub fn Game.frame(edit self) -> Frame {
  @session.render((edit provider) => with ui.View = edit provider { show(edit @app, @file) })
}

pub fn Game.screen(edit self) -> Text { @frame().text() }

// At 80 columns, there are two blank ones to the left of the road. This leaves them out.
pub fn Game.road(edit self) -> Frame {
  frame = @frame()
  var road = Frame.new((frame.columns, frame.rows))
  for row, runs in frame.runs() { road.put_row(-2, row, runs) }
  road
}

// Returns the style of the first run that has this text.
pub fn Game.style_of(edit self, text: Str) -> Style {
  runs = @frame().runs().flat_map(line => line.filter(run => run.text.contains(text)))
  runs[0].style
}

pub fn Game.expect_all(edit self, texts: [Str]) {
  screen = @screen()
  for text in texts { expect screen.contains(text) }
}

pub fn Game.expect_title(edit self, title: Str) {
  screen = @screen()
  expect screen.contains("Enter to drive")
  for known in ["Make Way Six Lanes", "Paused"] {
    expect screen.contains(known) == (known == title)
  }
}

// Returns the words of the dialog, from its title on. It has to have all of its border, and each
// line of the screen has to show either nothing but the dialog, or all that it would without one.
pub fn Game.read_dialog(edit self, size: (Int, Int)) -> Text {
  @resize(size)
  var session = ui.Session.new(size)
  behind = session.render((edit provider) => with ui.View = edit provider { show_trip(@app) })
  var edges = "", words = List<Text>()
  for row, line in @screen().lines() {
    if line == behind.text().lines()[row] { continue }
    [left_edge, .., right_edge] = line.trim().char_list() else panic("row {row} was blanked")
    edges.add("{left_edge}{right_edge}")
    inside = line.replace("─", "").trim().trim_prefix("{left_edge}").trim_suffix("{right_edge}")
    for word in inside.words() { words.push(word) }
  }

  expect edges == "╭╮" + "││".repeat(edges.count("││")) + "╰╯"
  words.join(" ")
}

// Returns the command of one of the eight driving keys.
pub fn driving_command(at: Int) -> Command { driving_keys[at].1 }
