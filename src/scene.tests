import ./sight { Sight, Vehicle }
import ./sketch { standing }

fn still_frame(trip: Trip) -> Frame {
  var frame = Frame.new((width, min_height))
  draw(edit frame, trip, trip.traffic.road)
  frame
}

fn run_for(edit trip: Trip, ticks: Int) {
  for _ in 0..ticks { trip.tick() }
}

fn parked(rows: [Str]) -> Trip {
  var trip = Trip.new(standing(rows))
  trip.obey(:brake)
  trip
}

test "the ambulance is drawn in the lane that it has steered to" {
  var trip = parked(["A....."])
  for lane in 0..6 {
    expect Sight(still_frame(trip)).vehicles()
      == [Vehicle { up: 0, across: 2 * lane, kind: :ambulance }]
    trip.obey(:steer(:right))
  }
}

test "drivers signal, and then stay in sight while they're pulled over and afterward" {
  var trip = parked([".T....", ".c....", "A....."])
  trip.obey(:aim(:right))
  trip.obey(:call)
  expect Sight(still_frame(trip)).vehicles()[1..] == [
    Vehicle { up: 2, across: 2, kind: :car, arrow: :right },
    Vehicle { up: 4, across: 2, kind: :truck, arrow: :ahead },
  ]

  for (ticks, is_pulled_over) in [(3, true), (29, true), (1, false)] {
    run_for(edit trip, ticks)
    (is_gray, has_hazard_lights) = (is_pulled_over, is_pulled_over)
    expect Sight(still_frame(trip)).vehicles()[1..] == [
      Vehicle { up: 2, across: 4, kind: :car, is_gray, has_hazard_lights },
      Vehicle { up: 6, across: 2, kind: :truck, is_gray, has_hazard_lights },
    ]
  }
}

test "the finish line is drawn on the row where the trip ends" {
  var trip = Trip.new(standing(["A....."]))
  while trip.traffic.road.ambulance.row < 117 { trip.tick() }
  lines = still_frame(trip).text().lines()
  ambulance = lines.find_where(line => line.contains("█+█")) else panic("there's no ambulance")
  expect lines.count(line => line.contains("▚")) == 1 and lines[ambulance - 6].contains("▚")
}
