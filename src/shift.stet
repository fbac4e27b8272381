// Four trips in a row, each with its own passenger and time limit.
import ./jam
import ./score { Percent }
import ./traffic { Ticks }
import ./trip { Trip, Weight }

// A shift has the number of its first jam.
pub type Number = jam.Number

pub const trip_count = 4

pub type TripCount = Int where 0 <= it <= trip_count

// They ride in this order.
pub table Passenger | title: Str       | jolt_weight: Weight | allowance: Ticks {
  sprained_wrist    | "Sprained wrist" | 1                   | 1200
  broken_back       | "Broken back"    | 5                   | 1200
  in_labor          | "In labor"       | 2                   | 900
  donor_heart       | "Donor heart"    | 0                   | 600
}

// One of a shift's trips, as it counts toward the total. The jolts are those that were counted.
pub data Leg { passenger: Passenger, limit: Ticks, ticks: Ticks, jolts: Size }

pub fn Leg.is_late(self) -> Bool {
  claim result == (@ticks > @limit)

  @time_left() is none
}

pub fn Leg.time_left(self) -> Ticks? { Ticks.of(@limit - @ticks) }

pub fn Leg.ride(self) -> Percent { score.smoothness(@jolts) }

// What it earns if it's on time.
pub fn Leg.full_points(self) -> Size {
  claim result == worth(@ticks, @jolts)

  score.points(@ticks, @jolts)
}

// What it earns if it's late, unless that would beat being on time.
pub fn Leg.late_points(self) -> Size { score.time_points(@ticks) / 2 }

// Returns the least that the shift would gain over what its earlier trips earned, had it been just
// enough quicker for the late trip to be on time. Time that's saved on an earlier trip raises the
// limit, and may earn next to nothing there, so every way of saving it is tried. `saved` is what
// has been saved already, on the trips between `earlier` and the late one.
fn least_if_on_time(earlier: [Leg], late: Leg, saved: Ticks) -> Size {
  before = earlier.last() else return score.points(min(late.ticks, late.limit + saved), late.jolts)
  rest = earlier[..earlier.size - 1]
  var least = least_if_on_time(rest, late, saved)
  for sooner in 1..before.ticks + 1 {
    gain = score.points(before.ticks - sooner, before.jolts) - before.full_points()
    least = min(least, gain + least_if_on_time(rest, late, saved + sooner))
  }

  least
}

// Where a shift stands at the start of one of its trips. That trip is kept by the caller, and the
// methods that take it give the figures as they are so far.
pub type Shift { pub readonly number: Number, pub readonly earlier: List<Leg> = [] }
  // There are four trips at most, and none comes after a late one.
  claim @earlier.size < 4
  claim every at, leg in @earlier {
    leg.ticks <= leg.limit and leg.limit == limit_after(@earlier[..at])
  }

pub fn Shift.new(number: Number) -> Shift { Shift { number } }

// After the last jam comes jam 0.
pub fn Shift.jam_number(self) -> jam.Number {
  claim result == (Int(@number) + @earlier.size) % 4_294_967_296

  @number +% u32(@earlier.size)
}

pub fn Shift.passenger(self) -> Passenger {
  claim result.jolt_weight == [1, 5, 2, 0][@earlier.size]

  Passenger.all[@earlier.size]
}

pub fn Shift.limit(self) -> Ticks {
  claim result == limit_after(@earlier)

  before = @earlier.last() else return @passenger().allowance
  @passenger().allowance + (before.limit - before.ticks)
}

pub fn Shift.leg(self, trip: Trip) -> Leg {
  claim result.limit == limit_after(@earlier)
  claim result.ticks == trip.traffic.now and result.jolts == trip.jolts.total()

  Leg {
    passenger: @passenger(),
    limit: @limit(),
    ticks: trip.traffic.now,
    jolts: trip.jolts.total(),
  }
}

pub fn Shift.legs(self, trip: Trip) -> List<Leg> { copy @earlier + [@leg(trip)] }

// What the trip earns.
pub fn Shift.points(self, trip: Trip) -> Size {
  claim is_total_of(@earlier + [@leg(trip)], uncut_total(@earlier) + result)

  leg = @leg(trip)
  if not leg.is_late() { return leg.full_points() }

  // Only a ride of under 50% could make it pay to be late.
  if leg.late_points() <= leg.full_points() { return leg.late_points() }
  min(leg.late_points(), least_if_on_time(@earlier, leg, 0))
}

pub fn Shift.total(self, trip: Trip) -> Size {
  claim is_total_of(@earlier + [@leg(trip)], result)
  claim if @after(trip) is none { is_whole_shift(@earlier + [@leg(trip)]) }

  @earlier.sum(leg => leg.full_points()) + @points(trip)
}

pub fn Shift.on_time(self, trip: Trip) -> TripCount {
  claim result == @earlier.size + if trip.traffic.now > limit_after(@earlier) { 0 } else { 1 }

  @legs(trip).count(leg => not leg.is_late())
}

// Returns none if the shift ends with this trip.
pub fn Shift.after(self, trip: Trip) -> Shift? {
  claim (result is none) == (@earlier.size == 3 or trip.traffic.now > limit_after(@earlier))
  claim if result is some(next) {
    next.number == @number and next.earlier == @earlier + [@leg(trip)]
  }

  if @earlier.size == trip_count - 1 or @leg(trip).is_late() { return none }
  Shift { number: @number, earlier: @legs(trip) }
}

// Of two shifts that are over, the one that was no slower and no rougher on any trip that both
// drove has a total that's no lower. That holds whichever trips were late.
pub proof fn better_shift_never_totals_less(
  better: [Leg],
  better_total: Int,
  worse: [Leg],
  worse_total: Int,
) {
  require is_whole_shift(better) and is_total_of(better, better_total)
  require is_whole_shift(worse) and is_total_of(worse, worse_total)
  require every at in 0..min(better.size, worse.size) {
    better[at].ticks <= worse[at].ticks and better[at].jolts <= worse[at].jolts
  }

  claim better_total >= worse_total

  // The better shift has at least as much time for each trip, so it gets at least as far.
  prove every at in 0..min(better.size, worse.size) { better[at].limit >= worse[at].limit }
  prove better.size >= worse.size
}

// The rest are terms for claims. Their numbers are those in README.md, and don't come from the
// table.

// The allowances are 2:00, 2:00, 1:30 and 1:00, and time that one trip leaves goes to the next.
spec fn limit_after(earlier: [Leg]) -> Int {
  match earlier {
    [] => 1200
    [first] => 2400 - first.ticks
    [first, second] => 3300 - first.ticks - second.ticks
    [first, second, third, ..] => 3900 - first.ticks - second.ticks - third.ticks
  }
}

// The points for time, times the ride.
spec fn worth(ticks: Int, jolts: Size) -> Int {
  claim result >= 0

  (600_000 / max(ticks, 1)) * (10_000 / (100 + jolts)) / 100
}

// A late trip earns half its points for time, before any cut.
spec fn earnings(leg: Leg) -> Int {
  claim result >= 0

  if leg.ticks > leg.limit { 600_000 / leg.ticks / 2 } else { worth(leg.ticks, leg.jolts) }
}

spec fn uncut_total(legs: [Leg]) -> Int { legs.sum(leg => earnings(leg)) }

// `quicker` has the same trips with the same jolts, each of them no slower and on time.
spec fn is_on_time_version(quicker: [Leg], legs: [Leg]) -> Bool {
  quicker.size == legs.size and every at, leg in quicker {
    leg.jolts == legs[at].jolts
      and leg.ticks <= legs[at].ticks
      and leg.ticks <= leg.limit
      and leg.limit == limit_after(quicker[..at])
  }
}

// The total is what the trips earn, or what the lowest version of them that's on time does, if
// that's less.
spec fn is_total_of(legs: [Leg], total: Int) -> Bool {
  total <= uncut_total(legs)
    and (every quicker: List<Leg> {
      if is_on_time_version(quicker, legs) { total <= uncut_total(quicker) }
    })
    and (total == uncut_total(legs) or any quicker: List<Leg> {
      is_on_time_version(quicker, legs) and total == uncut_total(quicker)
    })
}

// The trips go on until the fourth, or until one is late.
spec fn is_whole_shift(legs: [Leg]) -> Bool {
  1 <= legs.size <= 4 and every at, leg in legs {
    leg.limit == limit_after(legs[..at])
      and (at == legs.size - 1) == (at == 3 or leg.ticks > leg.limit)
  }
}
