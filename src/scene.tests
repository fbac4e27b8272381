import ./jam
import ./players { run_for }
import ./sight { Light, Sight, Spot, Vehicle }
import ./sketch { standing }

fn still_frame(trip: Trip) -> Frame {
  var frame = Frame.new((width, min_height))
  draw(edit frame, trip, trip.traffic.road)
  frame
}

fn parked(rows: [Str]) -> Trip {
  var trip = Trip.new(standing(rows))
  trip.obey(:brake)
  trip
}

test "the ambulance is drawn in the lane that it has steered to" {
  var trip = parked(["A....."])
  for lane in 0..6 {
    expect Sight(still_frame(trip)).vehicles()
      == [Vehicle { up: 0, across: 2 * lane, kind: :ambulance }]
    trip.obey(:steer(:right))
  }
}

test "drivers signal, and then stay in sight while they're pulled over and afterward" {
  var trip = parked([".T....", ".c....", "A....."])
  trip.obey(:aim(:right))
  trip.obey(:call)
  expect Sight(still_frame(trip)).vehicles()[1..] == [
    Vehicle { up: 2, across: 2, kind: :car, arrow: :right },
    Vehicle { up: 4, across: 2, kind: :truck, arrow: :ahead },
  ]

  for (ticks, is_pulled_over) in [(3, true), (29, true), (1, false)] {
    run_for(edit trip, ticks)
    (is_gray, has_hazard_lights) = (is_pulled_over, is_pulled_over)
    expect Sight(still_frame(trip)).vehicles()[1..] == [
      Vehicle { up: 2, across: 4, kind: :car, is_gray, has_hazard_lights },
      Vehicle { up: 6, across: 2, kind: :truck, is_gray, has_hazard_lights },
    ]
  }
}

test "the finish line is drawn on the row where the trip ends" {
  var trip = Trip.new(standing(["A....."]))
  while trip.traffic.road.ambulance.row < 117 { trip.tick() }
  lines = still_frame(trip).text().lines()
  ambulance = lines.find_where(line => line.contains("█+█")) else panic("there's no ambulance")
  expect lines.count(line => line.contains("▚")) == 1 and lines[ambulance - 6].contains("▚")
}

test "the beam is green and dotted where a call would open a cell, and red and crossed elsewhere" {
  var trip = parked(["......", ".ccc..", "..c...", "......", "..A..."])
  expect Sight(still_frame(trip)).beam() == [
    Spot { lane: 2, row: 1, mark: '·', light: :green },
    Spot { lane: 2, row: 2, mark: '·', light: :green },
    Spot { lane: 2, row: 3, mark: '·', light: :green },
    Spot { lane: 2, row: 4, mark: 'x', light: :red },
  ]
}

test "the beam flashes outward on a call, and is lit again when the siren is ready" {
  var trip = parked(["A....."])
  trip.obey(:call)
  phases: List<(Int, List<Light>)> = [
    (0, [:flash, :flash, :flash, :unlit]),
    (1, [:unlit, :unlit, :unlit, :flash]),
    (18, [:unlit, :unlit, :unlit, :unlit]),
    (1, [:green, :green, :green, :green]),
  ]

  for (ticks, lights) in phases {
    run_for(edit trip, ticks)
    expect Sight(still_frame(trip)).beam().map(spot => spot.light) == lights
  }
}

test "there's no beam over the curb" {
  (row, aim) = each(("A.....", Direction.left), (".....A", Direction.right))
  var trip = parked([row])
  trip.obey(:aim(aim))
  expect Sight(still_frame(trip)).beam().is_empty()
}

// Makes the call for real, and returns what the beam should have shown.
fn outcome(take trip: Trip, aim: Direction) -> List<Spot> {
  from = copy trip.traffic.road.ambulance
  trip.obey(:call)
  run_for(edit trip, 16)
  expect trip.traffic.road.ambulance == from
  (lane, first_row, last_row) = match aim {
    :left => (from.lane - 1, 0, 8)
    :ahead => (from.lane, 1, 4)
    :right => (from.lane + 1, 0, 8)
  }

  var spots = List<Spot>()
  for row in first_row..=last_row {
    spots.push(
      if trip.traffic.road.cars.any(car => car.lane == lane and car.row == from.row + row) {
        Spot { lane, row, mark: 'x', light: :red }
      } else {
        Spot { lane, row, mark: '·', light: :green }
      }
    )
  }

  spots
}

type Drive = Int where 0 <= it <= 100

test "for each aim, the beam shows what the call then does" (number: jam.Number, ticks: Drive) {
  var trip = Trip.new(jam.generate(number))
  for _ in 0..ticks {
    trip.obey(:call)
    trip.tick()
  }

  trip.obey(:brake)
  run_for(edit trip, 20)
  for aim in Direction.all {
    trip.obey(:aim(aim))
    expect Sight(still_frame(trip)).beam() == outcome(trip, aim)
  }
}
