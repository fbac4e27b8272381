// The search for the total that a late trip's half is cut to.
part of shift

// Returns the lowest that the shift could have totaled by now, had this late trip been on time.
fn Shift.lowest_total_on_time(self, trip: Trip) -> Size {
  spec late = @leg(trip)
  proved require late.ticks > late.limit
  claim is_at_most_on_time(@earlier + [late], allowances(@earlier.size + 1), result)
  claim is_on_time_total(@earlier + [late], allowances(@earlier.size + 1), result)
  claim result <= total_before_cut(@earlier) + time_times_ride(late.limit, late.jolts)

  allowed = @earlier.sum(before => before.ticks) + @limit()
  prove allowed == allowances(@earlier.size + 1)
  lowest = lowest_on_time(@legs(trip), allowed)
  proof at_limit_is_a_ceiling(@earlier, late, allowed, lowest)
  lowest
}

// Returns the lowest total of these trips, had each been no slower, with the same jolts, and had
// they taken no more than `allowed` in all. Time that's saved on an early trip may earn next to
// nothing, and lets a later one be slower, so every way of sharing the time is tried.
fn lowest_on_time(legs: [Leg], allowed: Ticks) -> Size {
  require 1 <= legs.size <= trip_count
  claim is_at_most_on_time(legs, allowed, result)
  claim is_on_time_total(legs, allowed, result)

  (first, rest) = (legs[0], legs[1..])
  slowest = min(first.ticks, allowed)
  var lowest = score.points(slowest, first.jolts)
  if rest.is_empty() {
    proof one_trip(legs, allowed)
    return lowest
  }

  after_slowest = lowest_on_time(rest, allowed - slowest)
  proof first_trip(legs, allowed, slowest, after_slowest)
  lowest += after_slowest
  for ticks in 0..slowest {
    invariant every times: List<Ticks> {
      if fits(times, legs, allowed) and (times[0] < ticks or times[0] == slowest) {
        lowest <= total_if_retimed(times, legs)
      }
    }

    after = lowest_on_time(rest, allowed - ticks)
    proof first_trip(legs, allowed, ticks, after)
    lowest = min(lowest, score.points(ticks, first.jolts) + after)
  }

  lowest
}
