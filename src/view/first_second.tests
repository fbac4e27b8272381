// The results' first second, in which letters and Enter do nothing.
import system { FakeDisk }
import extra/tui { Style }
import /src/view { Game, enter }

with Fs, Disk, FileInfo, FileControl = FakeDisk.new()

type Letter = Char where it is 'a'..='z' | 'A'..='Z'
type Slip = letter(Letter) | enter | shrink | grow
type Instant = Int where 0 <= it < 1000
type Arrival = single_trip | first_trip | last_trip | unsaved_last_trip

test "letters and Enter do nothing in the first second of a shift's results, then or later" {
  var game = Game.driving(:shift(7))
  game.just_arrive_at(641, 18)
  game.wait(3)
  game.press("qrn{enter}")
  expect not game.session.has_quit() and game.style_of("N to drive on") == Style { dim: true }
  game.wait(20)
  game.expect_all(["At the hospital", "Score    786 "])
  expect not game.session.has_quit() and game.style_of("N to drive on") == Style { bold: true }
  game.press("n")
  game.expect_all(["Broken back", "Left     2:55.9"])
}

test "S and Q wait for a second at a single trip's results, and Ctrl-C doesn't" {
  var game = Game.driving(:jam(7))
  game.just_arrive_at(641, 18)
  game.wait(5)
  var interrupted = copy game
  interrupted.press("\x03")
  expect interrupted.session.has_quit()

  game.press("sq")
  expect not game.session.has_quit() and game.screen().contains("Score    786 ")
  game.wait(10)
  game.press("s")
  expect game.app == Game.at_briefing(:shift(7)).app
}

test "the next jam's results have a first second too, and then S opens that jam's shift" {
  var game = Game.driving(:jam(7))
  game.arrive_at(641, 18)
  game.press("n")
  game.just_arrive_at(600)
  game.wait(3)
  game.press("q")
  expect not game.session.has_quit() and game.style_of("R to retry") == Style { dim: true }
  game.wait(10)
  game.press("s")
  expect game.app == Game.at_briefing(:shift(8)).app and game.screen().contains("Shift 8")
}

// Each slip comes at its own millisecond. Then every letter is tried, at the last one.
test "whatever is pressed in the first second of any results, the game goes on as if it wasn't" (
  arrival: Arrival,
  slips: List<(Instant, Slip)>,
) {
  set_time_limit(120s)
  var game = if arrival is :single_trip { Game.driving(:jam(7)) } else { Game.driving(:shift(7)) }
  if arrival is :unsaved_last_trip { Fs.files["records"] = copy "hello".bytes }
  game.just_arrive_at(if arrival is :single_trip | :first_trip { 600 } else { 1201 })
  if arrival is :unsaved_last_trip { Fs.files["records"] = [] }
  var untouched = copy game, now = 0
  changes = Fs.changes_tried
  for (at, slip) in slips.sorted_by(timed => timed.0) {
    game.session.advance(Duration.from_ms(at - now))
    now = at
    match slip {
      :letter(letter) => game.press("{letter}")
      :enter => game.press(enter)
      :shrink => game.resize((40, 10))
      :grow => game.resize((80, 24))
    }
  }

  game.session.advance(Duration.from_ms(999 - now))
  game.press("abcdefghijklmnopqrstuvwxyzNQRS{enter}")
  expect not game.session.has_quit()
  game.session.advance(1ms)
  game.resize((80, 24))
  untouched.wait(10)
  expect game.frame().runs() == untouched.frame().runs() and game.app == untouched.app
  expect not game.session.has_quit() and Fs.changes_tried == changes
  game.press("q")
  expect game.session.has_quit()
}
