// The terms in which the claims state a shift's rules. Their numbers are those in README.md, and
// don't come from the table of passengers.
part of shift

// The allowances are 2:00, 2:00, 1:30 and 1:00, and time that one trip leaves goes to the next.
spec fn limit_after(earlier: [Leg]) -> Int {
  match earlier {
    [] => 1200
    [first] => 2400 - first.ticks
    [first, second] => 3300 - first.ticks - second.ticks
    [first, second, third, ..] => 3900 - first.ticks - second.ticks - third.ticks
  }
}

spec fn time_times_ride(ticks: Int, jolts: Size) -> Int {
  claim result >= 0

  (600_000 / max(ticks, 1)) * (10_000 / (100 + jolts)) / 100
}

// A late trip earns half its points for time, before any cut.
spec fn points_before_cut(leg: Leg) -> Int {
  claim result >= 0

  if leg.ticks > leg.limit {
    600_000 / leg.ticks / 2
  } else {
    time_times_ride(leg.ticks, leg.jolts)
  }
}

spec fn total_before_cut(legs: [Leg]) -> Int { legs.sum(leg => points_before_cut(leg)) }

// What the trips would earn if none were counted as late.
spec fn total_if_none_late(legs: [Leg]) -> Int {
  legs.sum(leg => time_times_ride(leg.ticks, leg.jolts))
}

// Each trip is given a time that's no slower than its own, and they take `allowed` at most.
spec fn fits(times: [Ticks], legs: [Leg], allowed: Int) -> Bool {
  times.size == legs.size
    and times.sum() <= allowed
    and every at, leg in legs { times[at] <= leg.ticks }
}

// What the trips would earn in those times, if they were all on time.
spec fn total_if_retimed(times: [Ticks], legs: [Leg]) -> Int {
  if times.is_empty() or legs.is_empty() { return 0 }
  time_times_ride(times[0], legs[0].jolts) + total_if_retimed(times[1..], legs[1..])
}

// Some times that fit earn just this total.
spec fn is_on_time_total(legs: [Leg], allowed: Int, total: Int) -> Bool {
  any times: List<Ticks> {
    fits(times, legs, allowed) and total == total_if_retimed(times, legs)
  }
}

// No times that fit earn less than this total.
spec fn is_at_most_on_time(legs: [Leg], allowed: Int, total: Int) -> Bool {
  every times: List<Ticks> {
    if fits(times, legs, allowed) { total <= total_if_retimed(times, legs) }
  }
}

// The time that the first trips may take between them, for the last of them to be on time.
spec fn allowances(trips: Int) -> Int {
  match trips {
    1 => 1200
    2 => 2400
    3 => 3300
    else => 3900
  }
}

// The total is what the trips earn, or the lowest that they'd have earned by being no slower and on
// time, if that's less.
spec fn is_total_of(legs: [Leg], total: Int) -> Bool {
  allowed = allowances(legs.size)
  total <= total_before_cut(legs)
    and is_at_most_on_time(legs, allowed, total)
    and (total == total_before_cut(legs) or is_on_time_total(legs, allowed, total))
}

// The trips go on until the fourth, or until one is late.
spec fn is_whole_shift(legs: [Leg]) -> Bool {
  1 <= legs.size <= 4 and every at, leg in legs {
    leg.limit == limit_after(legs[..at])
      and (at == legs.size - 1) == (at == 3 or leg.ticks > leg.limit)
  }
}
