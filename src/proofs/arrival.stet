// The proof of rule 7, that the hospital can always be reached. It's written as a way to get there,
// which the game never runs: press ↑ once, and wait. Every loop is counted, so the wait ends.
import ../road { Cell }
import ../trip { Trip }

// This starts from any trip at all, whatever was done with the siren.
pub fn wait_for_hospital(edit trip: Trip) {
  claim trip.has_arrived()

  trip.obey(:speed_up)
  wait_for_calm(edit trip)
  start = trip.traffic.road.ambulance.row
  for row in start..120 {
    invariant trip.has_arrived() or (is_calm(trip) and trip.traffic.road.ambulance.row >= row)

    if trip.has_arrived() { return }
    gain_a_row(edit trip)
  }
}

// The ambulance is in gear, and no driver has a request or is pulled over.
spec fn is_calm(trip: Trip) -> Bool {
  trip.ambulance.gear is not :stop
    and trip.traffic.requests.is_empty()
    and every driver in trip.traffic.drivers { driver.pulled_over_until <= trip.traffic.now }
}

// The last request lapses within 1.6 s, and the last driver to make way is back 3 s later.
fn wait_for_calm(edit trip: Trip) {
  proved require trip.has_arrived() or trip.ambulance.gear is not :stop
  claim trip.has_arrived() or is_calm(trip)

  spec start = trip.traffic.now
  for waited in 0..46 {
    invariant trip.has_arrived()
      or (trip.traffic.now == start + waited and trip.ambulance.gear is not :stop)
    invariant every request in trip.traffic.requests { request.expires_at <= start + 16 }
    invariant every driver in trip.traffic.drivers { driver.pulled_over_until <= start + 46 }

    trip.tick()
  }
}

spec fn is_gap_ahead(trip: Trip, gap: Cell) -> Bool {
  road = trip.traffic.road
  gap.lane == road.ambulance.lane and gap.row > road.ambulance.row and not road.cars.has(gap)
}

spec fn has_gained(trip: Trip, start: Cell) -> Bool { trip.traffic.road.ambulance.row > start.row }

// There's a gap beyond the last car, and creeping brings it back down the lane a cell at a time.
fn gain_a_row(edit trip: Trip) {
  proved require is_calm(trip) and not trip.has_arrived()
  claim is_calm(trip) and has_gained(trip, old trip.traffic.road.ambulance)

  start = copy trip.traffic.road.ambulance
  var last_row = start.row
  for at, cell in trip.traffic.road.cars {
    invariant last_row >= start.row
      and every done in 0..at { trip.traffic.road.cars[done].row <= last_row }

    last_row = max(last_row, cell.row)
  }

  for row in reverse start.row + 1..last_row + 1 {
    invariant is_calm(trip) and trip.traffic.road.ambulance == start

    // The gap has come back as far as the last row that was waited for.
    invariant is_gap_ahead(trip, Cell { ..start, row })

    wait_until_free(edit trip, Cell { ..start, row })
    if trip.traffic.road.ambulance != start { return }
  }

  roll_into_gap(edit trip)
}

// Only the car in this cell can take the gap in front of it, and it does so when its turn comes.
fn wait_until_free(edit trip: Trip, cell: Cell) {
  proved require is_calm(trip)
    and not trip.has_arrived()
    and cell.row > trip.traffic.road.ambulance.row
  proved require any gap: Cell {
    is_gap_ahead(trip, gap) and gap.lane == cell.lane and gap.row == cell.row + 1
  }

  claim is_calm(trip)
  claim has_gained(trip, old trip.traffic.road.ambulance)
    or (trip.traffic.road.ambulance == old trip.traffic.road.ambulance and is_gap_ahead(trip, cell))

  (start, began) = (copy trip.traffic.road.ambulance, trip.traffic.now)
  car = trip.traffic.road.car_at(cell) else return
  gap = Cell { ..cell, row: cell.row + 1 }
  pace = trip.traffic.paces[cell.lane]
  turn = pace - 1 - (began + cell.row).floor_mod(pace)
  prove (began + turn + cell.row + 1) % pace == 0
  for waited in 0..turn + 1 {
    invariant is_calm(trip) and trip.traffic.road.ambulance == start
    invariant trip.traffic.paces[cell.lane] == pace and trip.traffic.now == began + waited
    invariant trip.traffic.road.cars.get(car) == cell and is_gap_ahead(trip, gap)
    invariant waited <= turn

    trip.tick()
    if trip.traffic.road.ambulance != start or trip.traffic.road.is_free(cell) { return }
  }
}

// No car can take the cell in front of the ambulance, which covers a cell in 4 s at the slowest.
fn roll_into_gap(edit trip: Trip) {
  proved require is_calm(trip) and not trip.has_arrived()
  proved require any gap: Cell {
    is_gap_ahead(trip, gap) and gap.row == trip.traffic.road.ambulance.row + 1
  }

  claim is_calm(trip) and has_gained(trip, old trip.traffic.road.ambulance)

  start = copy trip.traffic.road.ambulance
  for waited in 0..40 {
    invariant is_calm(trip) and trip.traffic.road.ambulance == start
    invariant is_gap_ahead(trip, Cell { ..start, row: start.row + 1 })
    invariant trip.ambulance.progress >= 4 * waited and waited < 40

    trip.tick()
    if trip.traffic.road.ambulance != start { return }
  }
}
