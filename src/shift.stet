// Four trips in a row, each with its own passenger and time limit.
part shift_cut, proofs/shift, proofs/shift_terms

import ./jam
import ./score { Percent }
import ./traffic { Ticks }
import ./trip { Trip, Weight }

// A shift has the number of its first jam.
pub type Number = jam.Number

pub const trip_count = 4

pub type TripCount = Int where 0 <= it <= trip_count

// They ride in this order.
pub table Passenger | title: Str       | jolt_weight: Weight | allowance: Ticks {
  sprained_wrist    | "Sprained wrist" | 1                   | 1200
  broken_back       | "Broken back"    | 5                   | 1200
  in_labor          | "In labor"       | 2                   | 900
  donor_heart       | "Donor heart"    | 0                   | 600
}

// One of a shift's trips, as it counts toward the total. The jolts are those that were counted.
pub data Leg { passenger: Passenger, limit: Ticks, ticks: Ticks, jolts: Size }

pub fn Leg.is_late(self) -> Bool {
  claim result == (@ticks > @limit)

  @time_left() is none
}

pub fn Leg.time_left(self) -> Ticks? { Ticks.of(@limit - @ticks) }

pub fn Leg.ride(self) -> Percent { score.smoothness(@jolts) }

// What it earns if it's on time.
pub fn Leg.on_time_points(self) -> Size {
  claim result == time_times_ride(@ticks, @jolts)

  score.points(@ticks, @jolts)
}

// What it earns if it's late, unless that would beat being on time.
pub fn Leg.late_points(self) -> Size {
  claim if @ticks > @limit { result == points_before_cut(self) }

  score.time_points(@ticks) / 2
}

// What a trip earns, and by which rule.
pub type Award = on_time(points: Size) | late(points: Size, is_cut: Bool)

// Where a shift stands at the start of one of its trips. That trip is kept by the caller, and the
// methods that take it give the figures as they are so far.
pub type Shift { pub readonly number: Number, pub readonly earlier: List<Leg> = [] }
  // There are four trips at most, and none comes after a late one.
  claim @earlier.size < 4
  claim every at, leg in @earlier {
    leg.ticks <= leg.limit and leg.limit == limit_after(@earlier[..at])
  }

pub fn Shift.new(number: Number) -> Shift { Shift { number } }

// After the last jam comes jam 0.
pub fn Shift.jam_number(self) -> jam.Number {
  claim result == (Int(@number) + @earlier.size) % 4_294_967_296

  @number +% u32(@earlier.size)
}

pub fn Shift.passenger(self) -> Passenger {
  claim result.jolt_weight == [1, 5, 2, 0][@earlier.size]

  Passenger.all[@earlier.size]
}

pub fn Shift.limit(self) -> Ticks {
  claim result == limit_after(@earlier)

  before = @earlier.last() else return @passenger().allowance
  @passenger().allowance + (before.limit - before.ticks)
}

pub fn Shift.leg(self, trip: Trip) -> Leg {
  claim result.limit == limit_after(@earlier)
  claim result.ticks == trip.traffic.now and result.jolts == trip.jolts.total()

  Leg {
    passenger: @passenger(),
    limit: @limit(),
    ticks: trip.traffic.now,
    jolts: trip.jolts.total(),
  }
}

pub fn Shift.legs(self, trip: Trip) -> List<Leg> { copy @earlier + [@leg(trip)] }

fn Shift.earlier_points(self) -> Size {
  claim result == total_before_cut(@earlier)

  @earlier.sum(leg => leg.on_time_points())
}

// What the trip earns. A late one's half is cut where the shift would otherwise total more than a
// quicker one that's on time, which would break rule 6.
pub fn Shift.points(self, trip: Trip) -> Size {
  claim is_total_of(@earlier + [@leg(trip)], total_before_cut(@earlier) + result)

  // A trip that's on time, or has a ride of 50% or more, is never cut.
  spec driven = @leg(trip)
  claim if driven.ticks <= driven.limit or driven.jolts <= 100 {
    result == points_before_cut(driven)
  }

  // A late trip never earns less than half of what its time and its ride are worth.
  claim result >= time_times_ride(driven.ticks, driven.jolts) / 2

  // Being late never earns more than arriving by the limit with the same ride.
  claim result <= time_times_ride(min(driven.ticks, driven.limit), driven.jolts)

  leg = @leg(trip)
  proof last_trip_adds_up(@earlier, leg)
  if not leg.is_late() { return leg.on_time_points() }

  // Only a ride of under 50% could make it pay to be late.
  if leg.late_points() <= leg.on_time_points() { return leg.late_points() }
  min(leg.late_points(), @lowest_total_on_time(trip) - @earlier_points())
}

pub fn Shift.award(self, trip: Trip) -> Award {
  spec driven = @leg(trip)
  claim match result {
    :on_time(points) => driven.ticks <= driven.limit and points == @points(trip)
    :late(points, is_cut) => driven.ticks > driven.limit
      and points == @points(trip)
      and is_cut == (points != points_before_cut(driven))
  }

  (leg, points) = (@leg(trip), @points(trip))
  if leg.is_late() { :late(points, points < leg.late_points()) } else { :on_time(points) }
}

pub fn Shift.total(self, trip: Trip) -> Size {
  claim is_total_of(@earlier + [@leg(trip)], result)
  claim if @after(trip) is none { is_whole_shift(@earlier + [@leg(trip)]) }

  @earlier_points() + @points(trip)
}

pub fn Shift.on_time(self, trip: Trip) -> TripCount {
  claim result == @earlier.size + if trip.traffic.now > limit_after(@earlier) { 0 } else { 1 }

  @legs(trip).count(leg => not leg.is_late())
}

// Returns none if the shift ends with this trip.
pub fn Shift.after(self, trip: Trip) -> Shift? {
  claim (result is none) == (@earlier.size == 3 or trip.traffic.now > limit_after(@earlier))
  claim if result is some(next) {
    next.number == @number and next.earlier == @earlier + [@leg(trip)]
  }

  if @earlier.size == trip_count - 1 or @leg(trip).is_late() { return none }
  Shift { number: @number, earlier: @legs(trip) }
}
