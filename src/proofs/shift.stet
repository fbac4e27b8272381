// The proof of rule 6 for a shift's total, and the lemmas that it and a late trip's points rest on.
part of shift

// Of two shifts that are over, the one that was no slower and no rougher on any trip that both
// drove has a total that's no lower. That holds whichever trips were late.
pub proof fn better_shift_never_totals_less(
  better: [Leg],
  better_total: Int,
  worse: [Leg],
  worse_total: Int,
) {
  require is_whole_shift(better) and is_total_of(better, better_total)
  require is_whole_shift(worse) and is_total_of(worse, worse_total)
  require every at in 0..min(better.size, worse.size) {
    better[at].ticks <= worse[at].ticks and better[at].jolts <= worse[at].jolts
  }

  claim better_total >= worse_total

  // The better shift has at least as much time for each trip, so it gets at least as far.
  prove every at in 0..min(better.size, worse.size) { better[at].limit >= worse[at].limit }

  // So it has a trip to compare with the worse shift's last.
  prove better.size >= worse.size

  allowed = allowances(worse.size)
  last = worse.size - 1
  if better[last].ticks <= better[last].limit {
    // The worse shift totals no more than these trips, and the better one no less.
    both = better[..worse.size]
    on_time_is_a_ceiling(both, worse, allowed, worse_total)
    on_time_trips_are_kept(better, better_total, worse.size)
  } else {
    // Both end late on this trip, and any on-time times of the better shift fit the worse one too.
    prove better.size == worse.size
    prove every at in 0..worse.size {
      points_before_cut(better[at]) >= points_before_cut(worse[at])
    } by {
      points_before_cut_fall(better[at], worse[at])
    }

    prove every times: List<Ticks> {
      if fits(times, better, allowed) { worse_total <= total_if_retimed(times, better) }
    } by {
      smoother_earns_more(times, better, worse)
    }
  }
}

proof fn time_times_ride_falls(ticks: Int, jolts: Size, more_ticks: Int, more_jolts: Size) {
  require ticks <= more_ticks and jolts <= more_jolts
  claim time_times_ride(ticks, jolts) >= time_times_ride(more_ticks, more_jolts)
}

// This gives the prover the times that an `any` asks for.
proof fn name_times(times: List<Ticks>, legs: [Leg], allowed: Int, total: Int) {
  require legs.size <= 4
  require fits(times, legs, allowed) and total == total_if_retimed(times, legs)
  claim is_on_time_total(legs, allowed, total)
}

// A trip by itself earns least by being as slow as it may.
proof fn one_trip(legs: [Leg], allowed: Ticks) {
  require legs.size == 1

  spec slowest = min(legs[0].ticks, allowed)
  claim is_on_time_total(legs, allowed, time_times_ride(slowest, legs[0].jolts))
  claim is_at_most_on_time(legs, allowed, time_times_ride(slowest, legs[0].jolts))

  name_times([slowest], legs, allowed, time_times_ride(slowest, legs[0].jolts))
}

// Once the first trip's time is picked, the lowest total comes from the lowest of the rest.
proof fn first_trip(legs: [Leg], allowed: Ticks, ticks: Ticks, after: Int) {
  require 2 <= legs.size <= 4 and ticks <= legs[0].ticks
  require is_on_time_total(legs[1..], allowed - ticks, after)
  require is_at_most_on_time(legs[1..], allowed - ticks, after)

  spec total = time_times_ride(ticks, legs[0].jolts) + after
  claim is_on_time_total(legs, allowed, total)
  claim every times: List<Ticks> {
    if fits(times, legs, allowed) and times[0] == ticks { total <= total_if_retimed(times, legs) }
  }

  prove every later: List<Ticks> {
    if fits(later, legs[1..], allowed - ticks) and after == total_if_retimed(later, legs[1..]) {
      is_on_time_total(legs, allowed, total)
    }
  } by {
    name_times([ticks] + later, legs, allowed, total)
  }
}

proof fn quicker_earns_more(times: [Ticks], legs: [Leg]) {
  require times.size == legs.size and every at, leg in legs { times[at] <= leg.ticks }
  claim total_if_retimed(times, legs) >= total_if_none_late(legs)

  if legs.is_empty() { return }
  time_times_ride_falls(times[0], legs[0].jolts, legs[0].ticks, legs[0].jolts)
  quicker_earns_more(times[1..], legs[1..])
}

proof fn none_late_is_a_floor(legs: [Leg], allowed: Int) {
  claim is_at_most_on_time(legs, allowed, total_if_none_late(legs))

  prove every times: List<Ticks> {
    if fits(times, legs, allowed) { total_if_none_late(legs) <= total_if_retimed(times, legs) }
  } by {
    quicker_earns_more(times, legs)
  }
}

proof fn smoother_earns_more(times: [Ticks], smoother: [Leg], legs: [Leg]) {
  require smoother.size == legs.size and every at, leg in legs { smoother[at].jolts <= leg.jolts }
  claim total_if_retimed(times, smoother) >= total_if_retimed(times, legs)

  if times.is_empty() or legs.is_empty() { return }
  smoother_earns_more(times[1..], smoother[1..], legs[1..])
}

proof fn own_times(times: [Ticks], legs: [Leg]) {
  require times.size == legs.size and every at, leg in legs { times[at] == leg.ticks }
  claim total_if_retimed(times, legs) == total_if_none_late(legs)
    and times.sum() == legs.sum(leg => leg.ticks)

  if legs.is_empty() { return }
  own_times(times[1..], legs[1..])
}

// A total is no more than that of better trips that are on time.
proof fn on_time_is_a_ceiling(better: [Leg], legs: [Leg], allowed: Int, total: Int) {
  require is_at_most_on_time(legs, allowed, total)
  require better.size == legs.size <= 4 and better.sum(leg => leg.ticks) <= allowed
  require every at, leg in legs {
    better[at].ticks <= leg.ticks and better[at].jolts <= leg.jolts
  }

  claim total <= total_if_none_late(better)

  times = better.map(leg => leg.ticks)
  own_times(times, better)
  smoother_earns_more(times, better, legs)
}

// A cut never takes what the trips that were on time earned.
proof fn on_time_trips_are_kept(legs: [Leg], total: Int, count: Int) {
  require is_total_of(legs, total) and 0 <= count <= legs.size
  require every leg in legs[..count] { leg.ticks <= leg.limit }
  claim total >= total_if_none_late(legs[..count])

  none_late_is_a_floor(legs, allowances(legs.size))
  prove total_before_cut(legs[..count]) == total_if_none_late(legs[..count])
}

proof fn points_before_cut_fall(better: Leg, worse: Leg) {
  require better.ticks <= worse.ticks and better.jolts <= worse.jolts
  require (better.ticks > better.limit) == (worse.ticks > worse.limit)
  claim points_before_cut(better) >= points_before_cut(worse)

  time_times_ride_falls(better.ticks, better.jolts, worse.ticks, worse.jolts)
}

// What a trip adds to the totals of the earlier ones, which were all on time.
proof fn last_trip_adds_up(earlier: [Leg], last: Leg) {
  require earlier.size < 4 and every leg in earlier { leg.ticks <= leg.limit }

  spec legs = earlier + [last]
  claim total_before_cut(legs) == total_before_cut(earlier) + points_before_cut(last)
  claim total_if_none_late(legs)
    == total_before_cut(earlier) + time_times_ride(last.ticks, last.jolts)
  claim is_at_most_on_time(legs, allowances(legs.size), total_if_none_late(legs))

  // So a half needs no cut if the ride is 50% or more.
  claim if last.jolts <= 100 {
    points_before_cut(last) <= time_times_ride(last.ticks, last.jolts)
  }

  none_late_is_a_floor(legs, allowances(legs.size))
}

// One way for a late trip to be on time is to arrive at its limit, with the others as they were.
proof fn at_limit_is_a_ceiling(earlier: [Leg], late: Leg, allowed: Int, total: Int) {
  require earlier.size < 4 and every leg in earlier { leg.ticks <= leg.limit }
  require late.ticks > late.limit and allowed == earlier.sum(leg => leg.ticks) + late.limit
  require is_at_most_on_time(earlier + [late], allowed, total)
  claim total <= total_before_cut(earlier) + time_times_ride(late.limit, late.jolts)

  at_limit = Leg { ..late, ticks: late.limit }
  on_time_is_a_ceiling(earlier + [at_limit], earlier + [late], allowed, total)
  last_trip_adds_up(earlier, at_limit)
}
