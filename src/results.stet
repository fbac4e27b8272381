// How a trip went. It's shown once the ambulance has arrived.
import extra/term_ui as ui
import extra/tui { Run }
import ./app { App }
import ./score { Stars, max_stars }
import ./shift { Shift }
import ./trip { Trip }
import ./widgets { bad, clock, faint, good, reading, save_and_keys, signal, strong }

const single_trip_keys = "R to retry · N for the next jam · S for a shift · Q to quit"
const drive_on_keys = "R to start the shift over · N to drive on · Q to quit"
const last_trip_keys = "R to start the shift over · N for the summary · Q to quit"

pub fn show(app: App) {
  current = app.shift else return show_single_trip(app)
  match current.award(app.trip) {
    :on_time(points) => show_on_time_trip(app, current, points)
    :late(points, is_cut) => show_late_trip(app, current, points, is_cut)
  }
}

fn show_single_trip(app: App) {
  points = app.trip.points()
  show_stars(points)
  figures(() => {
    show_drive(app.trip, ride_sign: "× ")
    show_score(points, [comparison(points, app.score_to_beat)])
  })

  show_keys(app, single_trip_keys)
}

fn show_on_time_trip(app: App, current: Shift, points: Size) {
  show_stars(points)
  figures(() => {
    show_drive(app.trip, ride_sign: "× ")
    show_score(points, [])
    show_standing(current, app.trip)
  })

  show_keys(app, if app.is_shift_over() { last_trip_keys } else { drive_on_keys })
}

fn show_late_trip(app: App, current: Shift, points: Size, is_cut: Bool) {
  time_points = score.time_points(app.trip.traffic.now)
  show_stars(points)
  figures(() => {
    show_drive(app.trip, ride_sign: "")
    show_score(points, [Run { text: "  late, so half of {time_points}", style: bad }])
    if is_cut {
      reading("", [Run { text: "cut so that being late doesn't pay", style: bad }])
    }

    show_standing(current, app.trip)
  })

  show_keys(app, last_trip_keys)
}

fn show_stars(points: Size) {
  stars = score.stars(points)
  ui.column(() => {
    ui.label("★ ".repeat(stars) + "☆ ".repeat(max_stars - stars), style: signal, align: :center)
    ui.label(verdict(stars), align: :center)
  })
}

fn verdict(stars: Stars) -> Str {
  match stars {
    0 => "The passenger could have walked."
    1 => "Everyone got there in the end."
    2 => "A decent run."
    3 => "The doctors are impressed."
    else => "The traffic parted like the sea."
  }
}

// The padding puts these under the stars, and in line with the keys below.
fn figures(children: fn()) { ui.column(padding: (14, 0), children) }

// The time, the ride and the jolts. The ride's sign says whether it's multiplied in.
fn show_drive(trip: Trip, ride_sign: Str) {
  (ticks, jolts) = (trip.traffic.now, trip.jolts)
  reading("Time", [Run { text: "{clock(ticks)}, for {score.time_points(ticks)} points" }])
  reading("Ride", [Run { text: "{ride_sign}{score.smoothness(jolts.total())}%" }])
  reading("Jolts", [Run { text: "{jolts.from_swerves} from swerves" }])
  reading("", [Run { text: "{jolts.from_hard_braking} from hard braking" }])
  reading("", [Run { text: "{jolts.from_dead_stops} from dead stops" }])
}

fn show_score(points: Size, remark: [Run]) {
  reading("Score", [Run { text: "{points}", style: strong }] + remark)
}

fn comparison(points: Size, score_to_beat: Size?) -> Run {
  best = score_to_beat else return Run { text: "" }
  if points > best {
    Run { text: "  beats your {best}!", style: good }
  } else {
    Run { text: "  your best is {best}", style: faint }
  }
}

fn show_standing(current: Shift, trip: Trip) {
  next = match current.after(trip) {
    some(after) => "{after.passenger().title}, limit {clock(after.limit())}"
    none => "The shift is over"
  }

  ui.label("")
  reading("Total", [Run { text: "{current.total(trip)}", style: strong }, Run { text: " so far" }])
  reading("Next", [Run { text: next }])
}

// The keys are gray for as long as they do nothing.
fn show_keys(app: App, keys: Str) {
  save_and_keys(
    app.last_save.problem,
    keys,
    if app.screen is :just_arrived { faint } else { strong },
  )
}
