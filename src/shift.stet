// Four trips in a row, each with its own passenger and time limit.
part proofs/shift

import ./jam
import ./score { Percent }
import ./traffic { Ticks }
import ./trip { Trip, Weight }

// A shift has the number of its first jam.
pub type Number = jam.Number

pub const trip_count = 4

pub type TripCount = Int where 0 <= it <= trip_count

// They ride in this order.
pub table Passenger | title: Str       | jolt_weight: Weight | allowance: Ticks {
  sprained_wrist    | "Sprained wrist" | 1                   | 1200
  broken_back       | "Broken back"    | 5                   | 1200
  in_labor          | "In labor"       | 2                   | 900
  donor_heart       | "Donor heart"    | 0                   | 600
}

// One of a shift's trips, as it counts toward the total. The jolts are those that were counted.
pub data Leg { passenger: Passenger, limit: Ticks, ticks: Ticks, jolts: Size }

pub fn Leg.is_late(self) -> Bool {
  claim result == (@ticks > @limit)

  @time_left() is none
}

pub fn Leg.time_left(self) -> Ticks? { Ticks.of(@limit - @ticks) }

pub fn Leg.ride(self) -> Percent { score.smoothness(@jolts) }

// What it earns if it's on time.
pub fn Leg.on_time_points(self) -> Size {
  claim result == time_times_ride(@ticks, @jolts)

  score.points(@ticks, @jolts)
}

// What it earns if it's late, unless that would beat being on time.
pub fn Leg.late_points(self) -> Size {
  claim if @ticks > @limit { result == points_before_cut(self) }

  score.time_points(@ticks) / 2
}

// Returns the lowest total of these trips, had each been no slower, with the same jolts, and had
// they taken no more than `allowed` in all. Time that's saved on an early trip may earn next to
// nothing, and lets a later one be slower, so every way of sharing the time is tried.
fn lowest_on_time(legs: [Leg], allowed: Ticks) -> Size {
  require 1 <= legs.size <= trip_count
  claim is_at_most_on_time(legs, allowed, result)
  claim is_on_time_total(legs, allowed, result)

  (first, rest) = (legs[0], legs[1..])
  slowest = min(first.ticks, allowed)
  var lowest = score.points(slowest, first.jolts)
  if rest.is_empty() {
    proof one_trip(legs, allowed)
    return lowest
  }

  after_slowest = lowest_on_time(rest, allowed - slowest)
  proof first_trip(legs, allowed, slowest, after_slowest)
  lowest += after_slowest
  for ticks in 0..slowest {
    invariant every times: List<Ticks> {
      if fits(times, legs, allowed) and (times[0] < ticks or times[0] == slowest) {
        lowest <= total_if_retimed(times, legs)
      }
    }

    after = lowest_on_time(rest, allowed - ticks)
    proof first_trip(legs, allowed, ticks, after)
    lowest = min(lowest, score.points(ticks, first.jolts) + after)
  }

  lowest
}

// Where a shift stands at the start of one of its trips. That trip is kept by the caller, and the
// methods that take it give the figures as they are so far.
pub type Shift { pub readonly number: Number, pub readonly earlier: List<Leg> = [] }
  // There are four trips at most, and none comes after a late one.
  claim @earlier.size < 4
  claim every at, leg in @earlier {
    leg.ticks <= leg.limit and leg.limit == limit_after(@earlier[..at])
  }

pub fn Shift.new(number: Number) -> Shift { Shift { number } }

// After the last jam comes jam 0.
pub fn Shift.jam_number(self) -> jam.Number {
  claim result == (Int(@number) + @earlier.size) % 4_294_967_296

  @number +% u32(@earlier.size)
}

pub fn Shift.passenger(self) -> Passenger {
  claim result.jolt_weight == [1, 5, 2, 0][@earlier.size]

  Passenger.all[@earlier.size]
}

pub fn Shift.limit(self) -> Ticks {
  claim result == limit_after(@earlier)

  before = @earlier.last() else return @passenger().allowance
  @passenger().allowance + (before.limit - before.ticks)
}

pub fn Shift.leg(self, trip: Trip) -> Leg {
  claim result.limit == limit_after(@earlier)
  claim result.ticks == trip.traffic.now and result.jolts == trip.jolts.total()

  Leg {
    passenger: @passenger(),
    limit: @limit(),
    ticks: trip.traffic.now,
    jolts: trip.jolts.total(),
  }
}

pub fn Shift.legs(self, trip: Trip) -> List<Leg> { copy @earlier + [@leg(trip)] }

fn Shift.earlier_points(self) -> Size {
  claim result == total_before_cut(@earlier)

  @earlier.sum(leg => leg.on_time_points())
}

// What the trip earns. A late one's half is cut where the shift would otherwise total more than a
// quicker one that's on time, which would break rule 6.
pub fn Shift.points(self, trip: Trip) -> Size {
  claim is_total_of(@earlier + [@leg(trip)], total_before_cut(@earlier) + result)

  // A trip that's on time, or has a ride of 50% or more, is never cut.
  spec driven = @leg(trip)
  claim if driven.ticks <= driven.limit or driven.jolts <= 100 {
    result == points_before_cut(driven)
  }

  // A late trip never earns less than half of what its time and its ride are worth.
  claim result >= time_times_ride(driven.ticks, driven.jolts) / 2

  // Being late never earns more than arriving by the limit with the same ride.
  claim result <= time_times_ride(min(driven.ticks, driven.limit), driven.jolts)

  leg = @leg(trip)
  proof none_late_is_a_floor(@earlier + [leg], allowances(@earlier.size + 1))
  prove total_before_cut(@earlier) == total_if_none_late(@earlier)
  prove total_before_cut(@earlier + [leg]) == total_before_cut(@earlier) + points_before_cut(leg)
  prove total_if_none_late(@earlier + [leg])
    == total_before_cut(@earlier) + time_times_ride(leg.ticks, leg.jolts)
  if not leg.is_late() { return leg.on_time_points() }

  // Only a ride of under 50% could make it pay to be late.
  proof half_needs_no_cut(leg)
  if leg.late_points() <= leg.on_time_points() { return leg.late_points() }
  allowed = @earlier.sum(before => before.ticks) + leg.limit
  prove allowed == allowances(@earlier.size + 1)
  lowest = lowest_on_time(@legs(trip), allowed)
  spec at_limit = @earlier + [Leg { ..leg, ticks: leg.limit }]
  proof on_time_is_a_ceiling(at_limit, @earlier + [leg], allowed, lowest)
  prove total_if_none_late(at_limit)
    == total_before_cut(@earlier) + time_times_ride(leg.limit, leg.jolts)
  min(leg.late_points(), lowest - @earlier_points())
}

// What a trip earns, and by which rule.
pub type Award = on_time(points: Size) | late(points: Size, is_cut: Bool)

pub fn Shift.award(self, trip: Trip) -> Award {
  spec driven = @leg(trip)
  claim match result {
    :on_time(points) => driven.ticks <= driven.limit and points == @points(trip)
    :late(points, is_cut) => driven.ticks > driven.limit
      and points == @points(trip)
      and is_cut == (points != points_before_cut(driven))
  }

  (leg, points) = (@leg(trip), @points(trip))
  if leg.is_late() { :late(points, points < leg.late_points()) } else { :on_time(points) }
}

pub fn Shift.total(self, trip: Trip) -> Size {
  claim is_total_of(@earlier + [@leg(trip)], result)
  claim if @after(trip) is none { is_whole_shift(@earlier + [@leg(trip)]) }

  @earlier_points() + @points(trip)
}

pub fn Shift.on_time(self, trip: Trip) -> TripCount {
  claim result == @earlier.size + if trip.traffic.now > limit_after(@earlier) { 0 } else { 1 }

  @legs(trip).count(leg => not leg.is_late())
}

// Returns none if the shift ends with this trip.
pub fn Shift.after(self, trip: Trip) -> Shift? {
  claim (result is none) == (@earlier.size == 3 or trip.traffic.now > limit_after(@earlier))
  claim if result is some(next) {
    next.number == @number and next.earlier == @earlier + [@leg(trip)]
  }

  if @earlier.size == trip_count - 1 or @leg(trip).is_late() { return none }
  Shift { number: @number, earlier: @legs(trip) }
}

// Of two shifts that are over, the one that was no slower and no rougher on any trip that both
// drove has a total that's no lower. That holds whichever trips were late.
pub proof fn better_shift_never_totals_less(
  better: [Leg],
  better_total: Int,
  worse: [Leg],
  worse_total: Int,
) {
  require is_whole_shift(better) and is_total_of(better, better_total)
  require is_whole_shift(worse) and is_total_of(worse, worse_total)
  require every at in 0..min(better.size, worse.size) {
    better[at].ticks <= worse[at].ticks and better[at].jolts <= worse[at].jolts
  }

  claim better_total >= worse_total

  // The better shift has at least as much time for each trip, so it gets at least as far.
  prove every at in 0..min(better.size, worse.size) { better[at].limit >= worse[at].limit }

  // So it has a trip to compare with the worse shift's last.
  prove better.size >= worse.size

  allowed = allowances(worse.size)
  last = worse.size - 1
  if better[last].ticks <= better[last].limit {
    // The worse shift totals no more than these trips, and the better one no less.
    both = better[..worse.size]
    prove both.sum(leg => leg.ticks) <= allowed
    on_time_is_a_ceiling(both, worse, allowed, worse_total)
    on_time_trips_are_kept(better, better_total, worse.size)
  } else {
    // Both end late on this trip, and any on-time times of the better shift fit the worse one too.
    prove better.size == worse.size
    prove every at in 0..worse.size {
      points_before_cut(better[at]) >= points_before_cut(worse[at])
    } by {
      points_before_cut_fall(better[at], worse[at])
    }

    prove every times: List<Ticks> {
      if fits(times, better, allowed) { worse_total <= total_if_retimed(times, better) }
    } by {
      smoother_earns_more(times, better, worse)
    }
  }
}

// The rest are terms for claims. Their numbers are those in README.md, and don't come from the
// table.

// The allowances are 2:00, 2:00, 1:30 and 1:00, and time that one trip leaves goes to the next.
spec fn limit_after(earlier: [Leg]) -> Int {
  match earlier {
    [] => 1200
    [first] => 2400 - first.ticks
    [first, second] => 3300 - first.ticks - second.ticks
    [first, second, third, ..] => 3900 - first.ticks - second.ticks - third.ticks
  }
}

// The points for time, times the ride.
spec fn time_times_ride(ticks: Int, jolts: Size) -> Int {
  claim result >= 0

  (600_000 / max(ticks, 1)) * (10_000 / (100 + jolts)) / 100
}

// A late trip earns half its points for time, before any cut.
spec fn points_before_cut(leg: Leg) -> Int {
  claim result >= 0

  if leg.ticks > leg.limit {
    600_000 / leg.ticks / 2
  } else {
    time_times_ride(leg.ticks, leg.jolts)
  }
}

spec fn total_before_cut(legs: [Leg]) -> Int { legs.sum(leg => points_before_cut(leg)) }

// Each trip is given a time that's no slower than its own, and they take `allowed` at most.
spec fn fits(times: [Ticks], legs: [Leg], allowed: Int) -> Bool {
  times.size == legs.size
    and times.sum() <= allowed
    and every at, leg in legs { times[at] <= leg.ticks }
}

// What the trips would earn in those times, if they were all on time.
spec fn total_if_retimed(times: [Ticks], legs: [Leg]) -> Int {
  if times.is_empty() or legs.is_empty() { return 0 }
  time_times_ride(times[0], legs[0].jolts) + total_if_retimed(times[1..], legs[1..])
}

// Some times that fit earn just this total.
spec fn is_on_time_total(legs: [Leg], allowed: Int, total: Int) -> Bool {
  any times: List<Ticks> {
    fits(times, legs, allowed) and total == total_if_retimed(times, legs)
  }
}

// No times that fit earn less than this total.
spec fn is_at_most_on_time(legs: [Leg], allowed: Int, total: Int) -> Bool {
  every times: List<Ticks> {
    if fits(times, legs, allowed) { total <= total_if_retimed(times, legs) }
  }
}

// The time that the first trips may take between them, for the last of them to be on time.
spec fn allowances(trips: Int) -> Int {
  match trips {
    1 => 1200
    2 => 2400
    3 => 3300
    else => 3900
  }
}

// The total is what the trips earn, or the lowest that they'd have earned by being no slower and on
// time, if that's less.
spec fn is_total_of(legs: [Leg], total: Int) -> Bool {
  allowed = allowances(legs.size)
  total <= total_before_cut(legs)
    and is_at_most_on_time(legs, allowed, total)
    and (total == total_before_cut(legs) or is_on_time_total(legs, allowed, total))
}

// The trips go on until the fourth, or until one is late.
spec fn is_whole_shift(legs: [Leg]) -> Bool {
  1 <= legs.size <= 4 and every at, leg in legs {
    leg.limit == limit_after(legs[..at])
      and (at == legs.size - 1) == (at == 3 or leg.ticks > leg.limit)
  }
}
