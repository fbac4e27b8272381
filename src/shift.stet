// Four trips in a row, each with its own passenger and time limit.
import ./jam
import ./score { Percent }
import ./traffic { Ticks }
import ./trip { Trip, Weight }

// A shift has the number of its first jam.
pub type Number = jam.Number

pub const trip_count = 4

pub type TripCount = Int where 0 <= it <= trip_count

// They ride in this order.
pub table Passenger | title: Str       | jolt_weight: Weight | allowance: Ticks {
  sprained_wrist    | "Sprained wrist" | 1                   | 1200
  broken_back       | "Broken back"    | 5                   | 1200
  in_labor          | "In labor"       | 2                   | 900
  donor_heart       | "Donor heart"    | 0                   | 600
}

// One of a shift's trips, as it counts toward the total. The jolts are those that were counted.
pub data Leg { passenger: Passenger, limit: Ticks, ticks: Ticks, jolts: Size }

pub fn Leg.is_late(self) -> Bool {
  claim result == (@ticks > @limit)

  @time_left() is none
}

pub fn Leg.time_left(self) -> Ticks? { Ticks.of(@limit - @ticks) }

pub fn Leg.ride(self) -> Percent { score.smoothness(@jolts) }

pub fn Leg.points(self) -> Size {
  claim result == earnings(self)

  points = score.points(@ticks, @jolts)
  if @is_late() { points / 2 } else { points }
}

// Where a shift stands at the start of one of its trips. That trip is kept by the caller, and the
// methods that take it give the figures as they are so far.
pub type Shift { pub readonly number: Number, pub readonly earlier: List<Leg> = [] }
  // There are four trips at most, and none comes after a late one.
  claim @earlier.size < 4
  claim every at, leg in @earlier {
    leg.ticks <= leg.limit and leg.limit == limit_after(@earlier[..at])
  }

pub fn Shift.new(number: Number) -> Shift { Shift { number } }

// After the last jam comes jam 0.
pub fn Shift.jam_number(self) -> jam.Number {
  claim result == (Int(@number) + @earlier.size) % 4_294_967_296

  @number +% u32(@earlier.size)
}

pub fn Shift.passenger(self) -> Passenger {
  claim result.jolt_weight == [1, 5, 2, 0][@earlier.size]

  Passenger.all[@earlier.size]
}

pub fn Shift.limit(self) -> Ticks {
  claim result == limit_after(@earlier)

  before = @earlier.last() else return @passenger().allowance
  @passenger().allowance + (before.limit - before.ticks)
}

pub fn Shift.leg(self, trip: Trip) -> Leg {
  claim result.limit == limit_after(@earlier)
  claim result.ticks == trip.traffic.now and result.jolts == trip.jolts.total()

  Leg {
    passenger: @passenger(),
    limit: @limit(),
    ticks: trip.traffic.now,
    jolts: trip.jolts.total(),
  }
}

pub fn Shift.legs(self, trip: Trip) -> List<Leg> { copy @earlier + [@leg(trip)] }

pub fn Shift.total(self, trip: Trip) -> Size {
  claim result == total_of(@earlier + [@leg(trip)])
  claim if @after(trip) is none { is_whole_shift(@earlier + [@leg(trip)]) }

  @legs(trip).sum(leg => leg.points())
}

pub fn Shift.on_time(self, trip: Trip) -> TripCount {
  claim result == @earlier.size + if trip.traffic.now > limit_after(@earlier) { 0 } else { 1 }

  @legs(trip).count(leg => not leg.is_late())
}

// Returns none if the shift ends with this trip.
pub fn Shift.after(self, trip: Trip) -> Shift? {
  claim (result is none) == (@earlier.size == 3 or trip.traffic.now > limit_after(@earlier))
  claim if result is some(next) {
    next.number == @number and next.earlier == @earlier + [@leg(trip)]
  }

  if @earlier.size == trip_count - 1 or @leg(trip).is_late() { return none }
  Shift { number: @number, earlier: @legs(trip) }
}

// Of two shifts that are over, the one that was no slower and no rougher on any trip that both
// drove has a total that's no lower. That holds whichever trips were late.
pub proof fn better_shift_never_totals_less(better: [Leg], worse: [Leg]) {
  require is_whole_shift(better) and is_whole_shift(worse)
  require every at in 0..min(better.size, worse.size) {
    better[at].ticks <= worse[at].ticks and better[at].jolts <= worse[at].jolts
  }

  claim total_of(better) >= total_of(worse)

  // The better shift has at least as much time for each trip, so it gets at least as far.
  prove every at in 0..min(better.size, worse.size) { better[at].limit >= worse[at].limit }
  prove better.size >= worse.size
  prove every at in 0..worse.size { earnings(better[at]) >= earnings(worse[at]) }
}

// The rest are terms for claims. Their numbers are those in README.md, and don't come from the
// table.

// The allowances are 2:00, 2:00, 1:30 and 1:00, and time that one trip leaves goes to the next.
spec fn limit_after(earlier: [Leg]) -> Int {
  match earlier {
    [] => 1200
    [first] => 2400 - first.ticks
    [first, second] => 3300 - first.ticks - second.ticks
    [first, second, third, ..] => 3900 - first.ticks - second.ticks - third.ticks
  }
}

spec fn earnings(leg: Leg) -> Int {
  claim result >= 0

  points = (600_000 / max(leg.ticks, 1)) * (10_000 / (100 + leg.jolts)) / 100
  if leg.ticks > leg.limit { points / 2 } else { points }
}

spec fn total_of(legs: [Leg]) -> Int { legs.sum(leg => earnings(leg)) }

// The trips go on until the fourth, or until one is late.
spec fn is_whole_shift(legs: [Leg]) -> Bool {
  1 <= legs.size <= 4 and every at, leg in legs {
    leg.limit == limit_after(legs[..at])
      and (at == legs.size - 1) == (at == 3 or leg.ticks > leg.limit)
  }
}
