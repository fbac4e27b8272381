// How a shift went. It's shown after the results of its last trip.
import extra/term_ui as ui
import extra/tui { Run }
import ./records_file { Listing }
import ./records_list
import ./shift { Leg, Shift, trip_count }
import ./trip { Trip }
import ./widgets { bad, clock, faint, save_and_keys, strong }

pub fn show(current: Shift, last: Trip, last_save: Listing) {
  ui.column(padding: (8, 0), () => {
    ui.label(columns("Passenger", "Time", "Ride", "Points"), style: faint)
    for leg in current.earlier { show_leg(leg, leg.on_time_points()) }
    show_leg(current.leg(last), current.points(last))
    ui.styled_text([
      Run { text: columns("Total", "", "", "{current.total(last)}"), style: strong },
      Run { text: "  {current.on_time(last)} of {trip_count} on time" },
    ])
  })

  // Five records and a problem only fit the smallest terminal with no gap between them.
  ui.column(gap: if last_save.problem is none { 1 } else { 0 }, () => {
    records_list.show(last_save)
    save_and_keys(last_save.problem, "R to start the shift over · N for the next shift · Q to quit")
  })
}

fn columns(passenger: Str, time: Str, ride: Str, points: Str) -> Text {
  passenger.pad_end(14) + time.pad_start(10) + ride.pad_start(7) + points.pad_start(8)
}

fn show_leg(leg: Leg, points: Size) {
  ui.styled_text([
    Run { text: columns(leg.passenger.title, clock(leg.ticks), "{leg.ride()}%", "{points}") },
    Run {
      text: if leg.is_late() { "  {clock(leg.ticks - leg.limit)} late" } else { "" },
      style: bad,
    },
  ])
}
