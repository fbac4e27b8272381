// How to play. It's shown before the first trip and whenever the game is paused. A shift opens with
// a briefing of its own.
import extra/term_ui as ui
import extra/tui { Run, Style }
import ./app { App }
import ./records_file { Listing, Problem }
import ./records_list
import ./scene
import ./shift { Passenger }
import ./trip { Weight }
import ./widgets { bad, clock, faint, good, key_line, problem_line, reading, signal }

pub fn show(app: App) {
  ui.text(
    "Six lanes of cars stand between your ambulance and the hospital. "
      + "Get there soon, and don't shake the passenger."
  )

  ui.column(() => {
    reading("← →", [Run { text: "Change lanes. It jolts at speed." }])
    reading("↑ ↓", [Run { text: "Speed up, or brake. Slow to a crawl behind a car." }])
    reading("A W D", [Run { text: "Aim the siren left, ahead or right." }])
    reading("Space", [Run { text: "Sound it. It takes two seconds to recharge." }])
  })

  ui.styled_text([
    Run { text: "Drivers in the beam edge away, and a blocked one asks a neighbor. Cells in " },
    Run { text: "· green ·", style: good },
    Run { text: " would open if you called now, and those in " },
    Run { text: "x red x", style: bad },
    Run { text: " wouldn't. Until the siren is ready, both marks are " },
    Run { text: "· gray x", style: scene.unlit_beam },
    Run { text: ".\nA driver who has " },
    Run { text: "• pulled over •", style: signal },
    Run { text: " won't budge for three seconds, so a hasty call packs a wall." },
  ])

  show_truck()
  key_line(keys(app))
}

fn keys(app: App) -> Str {
  if app.shift is not none {
    return "Enter to drive · R to start the shift over · Q to quit"
  }

  if app.screen is :paused { return "Enter to drive · R to start over · Q to quit" }
  "Enter to drive · R to start over · S for a shift · Q to quit"
}

// The truck is drawn as it is on the road.
fn show_truck() {
  ui.column(() => {
    ui.styled_text([
      Run { text: scene.truck_front, style: scene.truck_style },
      Run { text: "  This is a truck. It's too long to edge aside." },
    ])
    ui.styled_text([
      Run { text: scene.truck_back, style: Style { ..scene.truck_style, reverse: true } },
      Run { text: "  Wherever you aim, a truck only pulls forward." },
    ])
  })
}

pub fn show_shift(listing: Listing) {
  ui.column(padding: (8, 0), () => {
    ui.label(columns("Trip", "Passenger", "Each jolt counts", "Allowance"), style: faint)
    for at, passenger in Passenger.all {
      allowance = clock(passenger.allowance)
      ui.label(columns("{at + 1}", passenger.title, times(passenger.jolt_weight), allowance))
    }
  })

  ui.text(
    "A trip's limit is its allowance plus the time left from the trip before. "
      + "A late trip still goes on to the hospital, but ends the shift. "
      + "It earns half its points for time, with no ride multiplied in, "
      + "but never more than being on time would have. "
      + "The total is the sum of the points earned."
  )

  ui.column(() => {
    records_list.show(listing)
    if listing.problem is some(problem) { problem_line(trouble(problem), problem) }
  })

  key_line("Enter to drive · Q to quit")
}

fn trouble(problem: Problem) -> Str {
  if problem is :no_folder { "This shift can't be saved" } else { "No records to show" }
}

fn columns(trip: Str, passenger: Str, counts: Str, allowance: Str) -> Text {
  trip.pad_end(6) + passenger.pad_end(18) + counts.pad_end(20) + allowance
}

table times(weight: Weight) -> Str {
  0 => "not at all"
  1 => "once"
  2 => "twice"
  3 => "three times"
  4 => "four times"
  5 => "five times"
}
