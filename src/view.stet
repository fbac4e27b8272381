// What the screen shows, and what each key does.
import extra/term_ui as ui
import extra/tui { Key }
import ./app { App }
import ./dashboard
import ./scene
import ./traffic { tick_length }
import ./trip { Command }

const driving_keys: List<(Key, Command)> = [
  (:left, :steer(:left)),
  (:right, :steer(:right)),
  (:up, :speed_up),
  (:down, :brake),
  (:char('a'), :aim(:left)),
  (:char('w'), :aim(:ahead)),
  (:char('d'), :aim(:right)),
  (:char(' '), :call),
]

// A letter works with Caps Lock on, too.
fn is_pressed(key: Key) -> Bool {
  ui.is_pressed(key) or (key is :char(letter) and ui.is_pressed(:char(letter.upper_ascii())))
}

// This runs again after every key or timer, so change the state only inside a handler, such as
// `if ui.is_pressed(…)` or `if ui.every(…)`.
pub fn show(edit app: App) {
  for (key, command) in driving_keys {
    if is_pressed(key) { app.obey(command) }
  }

  if is_pressed(:char('q')) { ui.quit() }
  if ui.every("tick", tick_length) { app.tick() }
  ui.row(height: :fill, () => {
    ui.spacer()
    ui.canvas(
      width: :fixed(scene.width),
      (edit frame) => scene.draw(edit frame, app.trip, app.road_before),
    )
    dashboard.show(app.trip, app.jam_number)
    ui.spacer()
  })
}
