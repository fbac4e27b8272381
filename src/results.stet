// How a trip went. It's shown once the ambulance has arrived.
import extra/term_ui as ui
import extra/tui { Run }
import ./ambulance { Jolts }
import ./app { App }
import ./score { Stars, max_stars }
import ./shift { Shift }
import ./trip { Trip }
import ./widgets { bad, clock, faint, good, reading, save_and_keys, signal, strong }

fn verdict(stars: Stars) -> Str {
  match stars {
    0 => "The passenger could have walked."
    1 => "Everyone got there in the end."
    2 => "A decent run."
    3 => "The doctors are impressed."
    else => "The traffic parted like the sea."
  }
}

pub fn show(app: App) {
  leg = app.shift.map(current => current.leg(app.trip))
  ticks = app.trip.traffic.now
  points = app.shift?.points(app.trip) else app.trip.points()
  is_late = leg?.is_late() else false
  ride = score.smoothness(app.trip.jolts.total())
  stars = score.stars(points)
  ui.column(() => {
    ui.label("★ ".repeat(stars) + "☆ ".repeat(max_stars - stars), style: signal, align: :center)
    ui.label(verdict(stars), align: :center)
  })

  // The padding puts these under the stars, and in line with the keys below.
  ui.column(padding: (14, 0), () => {
    reading("Time", [Run { text: "{clock(ticks)}, for {score.time_points(ticks)} points" }])
    reading("Ride", [Run { text: if is_late { "{ride}%" } else { "× {ride}%" } }])
    show_jolts(app.trip.jolts)
    reading("Score", [
      Run { text: "{points}", style: strong },
      if is_late {
        Run { text: "  late, so half of {score.time_points(ticks)}", style: bad }
      } else {
        comparison(points, app.score_to_beat)
      },
    ])
    if leg is some(late) and is_late and points < late.late_points() {
      reading("", [Run { text: "cut so that being late doesn't pay", style: bad }])
    }

    if app.shift is some(current) { show_standing(current, app.trip) }
  })

  style = if app.screen is :just_arrived { faint } else { strong }
  save_and_keys(app.last_save.problem, keys(app), style)
}

fn keys(app: App) -> Str {
  if app.shift is none {
    return "R to retry · N for the next jam · S for a shift · Q to quit"
  }

  if app.is_shift_over() {
    return "R to start the shift over · N for the summary · Q to quit"
  }

  "R to start the shift over · N to drive on · Q to quit"
}

fn show_standing(current: Shift, trip: Trip) {
  ui.label("")
  reading("Total", [Run { text: "{current.total(trip)}", style: strong }, Run { text: " so far" }])
  reading("Next", [
    Run {
      text: match current.after(trip) {
        some(next) => "{next.passenger().title}, limit {clock(next.limit())}"
        none => "The shift is over"
      },
    },
  ])
}

fn show_jolts(jolts: Jolts) {
  reading("Jolts", [Run { text: "{jolts.swerves} from swerves" }])
  reading("", [Run { text: "{jolts.hard_braking} from hard braking" }])
  reading("", [Run { text: "{jolts.dead_stops} from dead stops" }])
}

fn comparison(points: Size, score_to_beat: Size?) -> Run {
  best = score_to_beat else return Run { text: "" }
  if points > best {
    Run { text: "  beats your {best}!", style: good }
  } else {
    Run { text: "  your best is {best}", style: faint }
  }
}
