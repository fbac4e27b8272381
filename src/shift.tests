import ./players { finish, run_for, timed_drive }
import ./sketch { empty_road }

// Drives the shift's trip so that it takes this long, with this many jolts before they're counted.
fn drive(shift: Shift, ticks: Int, jolts: Int) -> Trip {
  var trip = Trip.new(empty_road(), shift.passenger().jolt_weight)
  for (tick, command) in timed_drive(ticks, jolts) {
    run_for(edit trip, tick - trip.traffic.now)
    trip.obey(command)
  }

  finish(edit trip, :idle)
  expect trip.traffic.now == ticks
  trip
}

// Drives until the shift ends, and returns it with its last trip.
fn play(drives: [(Int, Int)]) -> (Shift, Trip) {
  var shift = Shift.new(7)
  for (ticks, jolts) in drives {
    trip = drive(shift, ticks, jolts)
    shift = shift.after(trip) else return (shift, trip)
  }

  panic("the shift didn't end")
}

// What each of the shift's trips earns.
fn earned(shift: Shift, last: Trip) -> List<Size> {
  shift.earlier.map(leg => leg.on_time_points()) + [shift.points(last)]
}

test "time that's left is added to the next limit, and each passenger counts jolts their own way" {
  (shift, last) = play([(800, 10), (1000, 4), (850, 12), (700, 200)])
  legs = shift.legs(last)
  expect legs.map(leg => leg.passenger) == [:sprained_wrist, :broken_back, :in_labor, :donor_heart]
  expect legs.map(leg => leg.limit) == [1200, 1600, 1500, 1250]
  expect legs.map(leg => leg.ride()) == [90, 83, 80, 100]
  expect earned(shift, last) == [675, 498, 564, 857]
  expect shift.total(last) == 2594 and not legs.any(leg => leg.is_late())
}

test "arriving at the limit is on time, and a tick later halves the points and ends the shift" {
  (shift, last) = play([(1200, 0), (1201, 0), (600, 0), (600, 0)])
  expect shift.legs(last).map(leg => (leg.limit, leg.is_late())) == [(1200, false), (1200, true)]
  expect earned(shift, last) == [500, 249] and shift.total(last) == 749
}

test "the last trip can be late too" {
  (shift, last) = play([(1200, 0), (1200, 0), (900, 0), (601, 0)])
  expect earned(shift, last) == [500, 500, 666, 499]
}

fn expect_late_shift(drives: [(Int, Int)], points: [Size], total: Int) {
  (shift, last) = play(drives)
  expect earned(shift, last) == points and shift.total(last) == total
  expect shift.on_time(last) == drives.size - 1
}

test "a late trip earns half its points for time, and its ride isn't multiplied in" {
  expect_late_shift([(1506, 10)], [199], 199)
  expect_late_shift([(1200, 25), (1201, 4)], [400, 249], 649)
  expect_late_shift([(800, 10), (1000, 4), (1600, 12)], [675, 498, 187], 1360)
  expect_late_shift([(1200, 0), (1200, 0), (1000, 10)], [500, 500, 300], 1300)
  expect_late_shift([(1200, 0), (1200, 0), (900, 0), (700, 200)], [500, 500, 666, 428], 2094)
}

test "a rough trip gains nothing by waiting to be late, and is paid its half once that's no gain" {
  // The ride is 40%, which earns 200 at the limit.
  expect Shift(7).points(drive(Shift(7), 1200, 150)) == 200
  for (ticks, points) in [(1201, 200), (1492, 200), (1500, 200), (1501, 199), (3000, 100)] {
    expect_late_shift([(ticks, 150)], [points], points)
  }

  // A ride of 50% isn't cut, and one of 49% is.
  expect_late_shift([(1201, 100)], [249], 249)
  expect_late_shift([(1201, 101)], [245], 245)
}

test "dawdling on an earlier trip gains nothing by making a rough one late" {
  // With rides of 10% and 20%, these two trips are on time, and earn 144 between them.
  (quick, last) = play([(1001, 900), (1399, 80), (6000, 0)])
  expect earned(quick, last)[..2] == [59, 85]

  // So slower ones can't earn more, though this second trip would earn 100 at its own limit.
  expect_late_shift([(1200, 900), (1400, 80)], [50, 94], 144)

  // The time may be saved two trips before the late one.
  expect_late_shift([(1200, 900), (1200, 0), (1100, 200)], [50, 500, 118], 668)

  // Time that's saved on a smooth trip earns plenty, so here there's no reason to cut the half.
  expect_late_shift([(1200, 0), (1800, 30)], [500, 166], 666)
}

test "the jams follow one another, and wrap to 0" {
  var shift = Shift.new(4294967294), jams: List<u32> = []
  loop {
    jams.push(shift.jam_number())
    shift = shift.after(drive(shift, 600, 0)) else break
  }

  expect jams == [4294967294, 4294967295, 0, 1]
}
