// make-way [--jam N | --shift N] [--records FILE]
//
// Drive an ambulance through a traffic jam by aiming its siren.
import cli
import io
import screen_io { ScreenIo }
import settings
import terminal
import extra/term_ui as ui
import ./app { App }
import ./jam
import ./records_file { RecordsFile }
import ./shift
import ./view

// Drive an ambulance through a traffic jam by aiming its siren.
data Options {
  jam: jam.Number?,      // play this jam, and not a random one
  shift: shift.Number?,  // play this shift: four passengers, in jams N to N+3
  records: cli.File?,    // keep the records here, and not in .make-way-records in the home folder
} where jam is none or shift is none, "give --jam or --shift, but not both"

Options is cli.Cli {
  jam as "--jam N", shift as "--shift N", records as "--records FILE"
}

// A random jam has a number that's short enough to remember.
const random_jams = 9999

// How long the program has to finish after a signal such as SIGTERM.
const time_to_stop = 5s

// Takes over the terminal, runs the view until it ends, and then puts the terminal back.
fn run_on_screen(edit app: App, file: RecordsFile) -> ui.Ending {
  (ending, received) = terminal.full_screen(time_to_stop, screen => with ScreenIo = screen.io() {
    options = ui.Options { uses_mouse: false, uses_alt: false }
    ui.run(edit app, options, (edit draft, edit provider) => with ui.View = edit provider {
      view.show(edit draft, file)
    })
  })

  // If a signal stopped the program, it exits by that signal once main has returned.
  if received is some(signal) { Signals.exit_with_signal(signal) }
  ending
}

// The game plays without a home folder, and says so when it has a shift to save.
fn records_at_home() -> Path? {
  settings.path("HOME/.make-way-records") catch _ { none }
}

fn main() -> u8 {
  options = cli.read<Options>("make-way") catch e { return cli.report(e) }
  var app = App.new(options.jam else u32(1 + Random.below(random_jams)))
  file = RecordsFile { path: options.records?.path() else records_at_home() }
  if options.shift is some(number) { view.open_shift(edit app, number, file) }
  ending = run_on_screen(edit app, file) catch e {
    return io.report(1, "make-way: can't use the terminal: {e}")
  }

  match ending {
    :quit => 0
    :interrupted => 130  // as a shell reports Ctrl-C
  }
}
