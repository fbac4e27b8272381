import ./players { arrive_at }
import ./sketch { empty_road }

// Drives the shift's trip so that it takes this long, with this many jolts before they're counted.
fn drive(shift: Shift, ticks: Int, jolts: Int) -> Trip {
  var trip = Trip.new(empty_road(), shift.passenger().jolt_weight)
  arrive_at(edit trip, ticks, jolts)
  trip
}

// Drives until the shift ends, and returns it with its last trip.
fn play(drives: [(Int, Int)]) -> (Shift, Trip) {
  var shift = Shift.new(7)
  for (ticks, jolts) in drives {
    trip = drive(shift, ticks, jolts)
    shift = shift.after(trip) else return (shift, trip)
  }

  panic("the shift didn't end")
}

test "time that's left is added to the next limit, and each passenger counts jolts their own way" {
  (shift, last) = play([(800, 10), (1000, 4), (850, 12), (700, 200)])
  legs = shift.legs(last)
  expect legs.map(leg => leg.passenger) == [:sprained_wrist, :broken_back, :in_labor, :donor_heart]
  expect legs.map(leg => leg.limit) == [1200, 1600, 1500, 1250]
  expect legs.map(leg => leg.ride()) == [90, 83, 80, 100]
  expect legs.map(leg => leg.points()) == [675, 498, 564, 857]
  expect shift.total(last) == 2594 and not legs.any(leg => leg.is_late())
}

test "arriving at the limit is on time, and a tick later halves the points and ends the shift" {
  (shift, last) = play([(1200, 0), (1201, 0), (600, 0), (600, 0)])
  expect shift.legs(last).map(leg => (leg.limit, leg.is_late(), leg.points()))
    == [(1200, false, 500), (1200, true, 249)]
  expect shift.total(last) == 749
}

test "the last trip can be late too" {
  (shift, last) = play([(1200, 0), (1200, 0), (900, 0), (601, 0)])
  expect shift.legs(last).map(leg => leg.points()) == [500, 500, 666, 499]
}

test "the jams follow one another, and wrap to 0" {
  var shift = Shift.new(4294967294), jams: List<u32> = []
  loop {
    jams.push(shift.jam_number())
    shift = shift.after(drive(shift, 600, 0)) else break
  }

  expect jams == [4294967294, 4294967295, 0, 1]
}
