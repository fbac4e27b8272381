// What the screen shows, and what each key does.
import extra/term_ui as ui
import extra/tui { Key }
import ./app { App }
import ./briefing
import ./dashboard
import ./records_file { Listing, RecordsFile }
import ./results
import ./scene
import ./shift { trip_count }
import ./summary
import ./traffic { tick_length }
import ./trip { Command }

const min_columns = scene.width + dashboard.width

// How long the results ignore letters and Enter.
const slip_time = 1s

const driving_keys: List<(Key, Command)> = [
  (:left, :steer(:left)),
  (:right, :steer(:right)),
  (:up, :speed_up),
  (:down, :brake),
  (:char('a'), :aim(:left)),
  (:char('w'), :aim(:ahead)),
  (:char('d'), :aim(:right)),
  (:char(' '), :call),
]

// A letter works with Caps Lock on, too.
fn is_pressed(key: Key) -> Bool {
  ui.is_pressed(key) or (key is :char(letter) and ui.is_pressed(:char(letter.upper_ascii())))
}

// This runs again after every key or timer, so change the state only inside a handler, such as
// `if ui.is_pressed(…)` or `if ui.every(…)`.
pub fn show(edit app: App, file: RecordsFile) {
  if app.screen is :just_arrived { ignore_slips(edit app) }
  ui.with_size((columns, rows) => {
    if columns < min_columns or rows < scene.min_height { return ask_for_room(edit app) }
    show_trip(app)
    match app.screen {
      :opening_briefing => show_opening_briefing(edit app, file)
      :shift_briefing(listing) => show_shift_briefing(edit app, listing)
      :driving => drive(edit app, file)
      :paused => show_pause(edit app)
      :just_arrived | :results => show_results(edit app, file)
      :summary => show_summary(edit app, file)
    }
  })
}

// The records are read afresh, since another game may have saved one.
pub fn open_shift(edit app: App, number: shift.Number, file: RecordsFile) {
  app.open_shift(number, file.read())
}

// This takes the keys before any screen can, including the one for a terminal that's too small.
fn ignore_slips(edit app: App) {
  ui.intercept_keys(event => event is :key(:char(_) | :enter, :plain))
  if ui.after("slips", slip_time) { app.make_results_ready() }
}

// Saves the shift if it's over.
fn save(edit app: App, file: RecordsFile) {
  record = app.record() else return
  listing = file.add(record)

  // A save may have to wait. This keeps that time out of the timers, which would otherwise be due
  // at once, and let through the keys that were pressed meanwhile.
  ui.repaint()
  app.note_save(listing, ui.elapsed())
}

fn save_again_on_enter(edit app: App, file: RecordsFile) {
  // A try saves what the shift earned, and a shift that has been saved isn't saved again.
  claim before RecordsFile.add(_, record) { last App.record returned found and found == record }
  claim if old app.last_save.problem is none { RecordsFile.add never called }

  if is_pressed(:enter) and app.may_save_again(ui.elapsed()) { save(edit app, file) }
}

fn quit_on_q() {
  if is_pressed(:char('q')) { ui.quit() }
}

fn resume_on_enter(edit app: App) {
  if is_pressed(:enter) or is_pressed(:char('p')) { app.resume() }
}

fn retry_on_r(edit app: App) {
  if is_pressed(:char('r')) { app.retry() }
}

fn open_shift_on_s(edit app: App, file: RecordsFile) {
  if is_pressed(:char('s')) { open_shift(edit app, app.jam_number, file) }
}

// The trip waits, and stays paused once there's room again.
fn ask_for_room(edit app: App) {
  app.pause()
  ui.text("Make the terminal at least {min_columns} by {scene.min_height}, or press Q to quit.")
  quit_on_q()
}

fn show_trip(app: App) {
  ui.row(height: :fill, () => {
    ui.spacer()
    ui.canvas(
      width: :fixed(scene.width),
      (edit frame) => scene.draw(edit frame, app.trip, app.road_before),
    )
    dashboard.show(app.trip, app.jam_number, app.shift)
    ui.spacer()
  })
}

// A dialog is as wide as the road and the dashboard together. A narrower one would leave the ends
// of the dashboard's lines beside it, which read as false figures.
fn dialog(name: Str, title: Str, children: fn()) {
  ui.dialog(name, title, width: :fixed(min_columns), gap: 1, children)
}

fn show_opening_briefing(edit app: App, file: RecordsFile) {
  dialog("briefing", "Make Way Six Lanes", () => {
    briefing.show(app)
    open_shift_on_s(edit app, file)
    resume_on_enter(edit app)
    retry_on_r(edit app)
    quit_on_q()
  })
}

fn show_pause(edit app: App) {
  dialog("pause", "Paused", () => {
    briefing.show(app)
    resume_on_enter(edit app)
    retry_on_r(edit app)
    quit_on_q()
  })
}

// A shift has the number of its first jam.
fn show_shift_briefing(edit app: App, listing: Listing) {
  dialog("shift", "Shift {app.jam_number}", () => {
    briefing.show_shift(listing)
    resume_on_enter(edit app)
    quit_on_q()
  })
}

// No driving key closes this, so a player who's still pressing them doesn't miss it.
fn show_results(edit app: App, file: RecordsFile) {
  dialog("results", "At the hospital", () => {
    results.show(app)
    save_again_on_enter(edit app, file)
    if app.shift is none { open_shift_on_s(edit app, file) }
    retry_on_r(edit app)
    if is_pressed(:char('n')) {
      if app.shift is none {
        app.next_jam()
      } else if app.is_shift_over() {
        app.open_summary()
      } else {
        app.next_trip()
      }
    }

    quit_on_q()
  })
}

fn show_summary(edit app: App, file: RecordsFile) {
  current = app.shift else panic("only a shift has a summary")
  dialog("summary", "Shift {current.number} is over", () => {
    summary.show(current, app.trip, app.last_save)
    save_again_on_enter(edit app, file)
    retry_on_r(edit app)
    if is_pressed(:char('n')) { open_shift(edit app, current.number +% trip_count, file) }
    quit_on_q()
  })
}

fn drive(edit app: App, file: RecordsFile) {
  // No slip of a finger can throw the trip away.
  claim ui.quit never called
  claim App.retry never called and App.open_shift never called
  claim App.next_jam never called and App.next_trip never called
  claim app.trip.traffic.now >= old app.trip.traffic.now

  // The steering keys are always listened for, and a press is always passed on.
  claim is_pressed(:left) called and is_pressed(:right) called
  claim after is_pressed(key) returned true {
    if key is :left { App.obey(_, :steer(:left)) called }
  }

  claim after is_pressed(key) returned true {
    if key is :right { App.obey(_, :steer(:right)) called }
  }

  // A shift is saved as its last trip arrives, before any key can quit or restart it.
  claim before RecordsFile.add(_, record) { last App.record returned found and found == record }
  claim after App.tick returned _ { App.record called }
  claim after App.record returned found {
    if found is some(record) { RecordsFile.add(_, record) called }
  }

  for (key, command) in driving_keys {
    if is_pressed(key) { app.obey(command) }
  }

  // Q is next to A and W, so here it only pauses.
  if is_pressed(:char('p')) or is_pressed(:char('q')) { app.pause() }
  if ui.every("tick", tick_length) {
    app.tick()
    save(edit app, file)
  }
}
