// The instruments beside the road, and a reminder of the keys.
import extra/term_ui as ui
import extra/tui { Run, Style }
import ./ambulance { Bump, Gear }
import ./jam { hospital_row }
import ./road { Direction }
import ./score
import ./shift { Leg, Shift, trip_count }
import ./trip { Trip, recharge_time }
import ./widgets { bad, clock, faint, good, reading, signal, strong }

pub const width = 32

const meters_per_row = 5
const bar_width = 14

// How long the passenger complains of a jolt.
const complaint_time = 20

// The time left is yellow from here down.
const short_time = 150

pub fn show(trip: Trip, jam_number: jam.Number, current: Shift?) {
  ui.column(width: :fixed(width), padding: (1, 1), () => {
    ui.label("MAKE WAY · jam {jam_number}", style: strong)
    if current is some(on) {
      ui.label("Trip {on.earlier.size + 1} of {trip_count} · {on.passenger().title}")
    }

    ui.label("")
    show_progress(trip, current.map(on => on.leg(trip)))
    ui.label("")
    show_gears(trip)
    ui.label("")
    show_siren(trip)
    ui.label("")
    show_ride(trip)
    ui.spacer()
    show_keys()
  })
}

fn gauge(caption: Str, done: Int, total: Int, style: Style, value: Str) {
  require 0 <= done <= total and total > 0

  filled = done * bar_width / total
  reading(caption, [
    Run { text: "━".repeat(filled), style },
    Run { text: "┈".repeat(bar_width - filled), style: faint },
    Run { text: " {value}" },
  ])
}

fn choice(text: Str, is_chosen: Bool) -> Run {
  Run { text: " {text} ", style: Style { bold: is_chosen, reverse: is_chosen, dim: not is_chosen } }
}

fn time_left(leg: Leg) -> Run {
  left = leg.time_left() else return Run { text: "LATE", style: Style { ..bad, bold: true } }
  Run {
    text: clock(left),
    style: if left <= short_time { Style { ..signal, bold: true } } else { strong },
  }
}

fn show_progress(trip: Trip, leg: Leg?) {
  row = trip.traffic.road.ambulance.row
  reading("Time", [Run { text: clock(trip.traffic.now), style: strong }])
  if leg is some(timed) { reading("Left", [time_left(timed)]) }
  gauge(
    "Hospital",
    row,
    hospital_row,
    Style { color: :cyan },
    "{(hospital_row - row) * meters_per_row} m",
  )
}

fn show_gears(trip: Trip) {
  reading("Speed", [Run { text: "{trip.ambulance.speed} km/h", style: strong }])
  ui.styled_text(Gear.all.map(gear => choice(gear.name, gear == trip.ambulance.gear)), wraps: false)
}

fn show_siren(trip: Trip) {
  charge = recharge_time - trip.recharge_left()
  (style, state) = if trip.traffic.road.ambulance.toward(trip.aim) is none {
    (bad, "curb!")
  } else if charge == recharge_time {
    (good, "ready")
  } else {
    (signal, "wait")
  }

  gauge("Siren", charge, recharge_time, style, state)
  ui.styled_text(Direction.all.map(aim => choice(aim.name, aim == trip.aim)), wraps: false)
}

table complaint(bump: Bump) -> Str {
  :hard_braking => "Oof! Brake a gear at a time."
  :swerve       => "Whoa! Slow down to steer."
  :dead_stop    => "OUCH! Brake before a car."
}

fn show_ride(trip: Trip) {
  smoothness = score.smoothness(trip.jolts.total())
  if trip.last_felt is some(felt) and trip.traffic.now - felt.at < complaint_time {
    gauge("Ride", smoothness, 100, bad, "{smoothness}%")
    ui.label(complaint(felt.jolt.bump), style: bad)
  } else {
    gauge("Ride", smoothness, 100, good, "{smoothness}%")
  }
}

fn show_keys() {
  for (keys, action) in [
    ("← →", "steer"),
    ("↑ ↓", "speed up, brake"),
    ("A W D", "aim the siren"),
    ("Space", "sound it"),
    ("P Q", "pause; Q again quits"),
  ] {
    reading(keys, [Run { text: action }])
  }
}
