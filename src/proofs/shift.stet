// The lemmas behind a late trip's points. None of this is part of the game.
part of shift

// What the trips would earn if none were counted as late.
spec fn total_if_none_late(legs: [Leg]) -> Int {
  legs.sum(leg => time_times_ride(leg.ticks, leg.jolts))
}

proof fn time_times_ride_falls(ticks: Int, jolts: Size, more_ticks: Int, more_jolts: Size) {
  require ticks <= more_ticks and jolts <= more_jolts
  claim time_times_ride(ticks, jolts) >= time_times_ride(more_ticks, more_jolts)
}

// This gives the prover the times that an `any` asks for.
proof fn name_times(times: List<Ticks>, legs: [Leg], allowed: Int, total: Int) {
  require legs.size <= 4
  require fits(times, legs, allowed) and total == total_if_retimed(times, legs)
  claim is_on_time_total(legs, allowed, total)
}

// A trip by itself earns least by being as slow as it may.
proof fn one_trip(legs: [Leg], allowed: Ticks) {
  require legs.size == 1

  spec slowest = min(legs[0].ticks, allowed)
  claim is_on_time_total(legs, allowed, time_times_ride(slowest, legs[0].jolts))
  claim is_at_most_on_time(legs, allowed, time_times_ride(slowest, legs[0].jolts))

  name_times([slowest], legs, allowed, time_times_ride(slowest, legs[0].jolts))
}

// Once the first trip's time is picked, the lowest total comes from the lowest of the rest.
proof fn first_trip(legs: [Leg], allowed: Ticks, ticks: Ticks, after: Int) {
  require 2 <= legs.size <= 4 and ticks <= legs[0].ticks
  require is_on_time_total(legs[1..], allowed - ticks, after)
  require is_at_most_on_time(legs[1..], allowed - ticks, after)

  spec total = time_times_ride(ticks, legs[0].jolts) + after
  claim is_on_time_total(legs, allowed, total)
  claim every times: List<Ticks> {
    if fits(times, legs, allowed) and times[0] == ticks { total <= total_if_retimed(times, legs) }
  }

  prove every later: List<Ticks> {
    if fits(later, legs[1..], allowed - ticks) and after == total_if_retimed(later, legs[1..]) {
      is_on_time_total(legs, allowed, total)
    }
  } by {
    name_times([ticks] + later, legs, allowed, total)
  }
}

proof fn quicker_earns_more(times: [Ticks], legs: [Leg]) {
  require times.size == legs.size and every at, leg in legs { times[at] <= leg.ticks }
  claim total_if_retimed(times, legs) >= total_if_none_late(legs)

  if legs.is_empty() { return }
  time_times_ride_falls(times[0], legs[0].jolts, legs[0].ticks, legs[0].jolts)
  quicker_earns_more(times[1..], legs[1..])
}

proof fn none_late_is_a_floor(legs: [Leg], allowed: Int) {
  claim is_at_most_on_time(legs, allowed, total_if_none_late(legs))

  prove every times: List<Ticks> {
    if fits(times, legs, allowed) { total_if_none_late(legs) <= total_if_retimed(times, legs) }
  } by {
    quicker_earns_more(times, legs)
  }
}

proof fn smoother_earns_more(times: [Ticks], smoother: [Leg], legs: [Leg]) {
  require smoother.size == legs.size and every at, leg in legs { smoother[at].jolts <= leg.jolts }
  claim total_if_retimed(times, smoother) >= total_if_retimed(times, legs)

  if times.is_empty() or legs.is_empty() { return }
  smoother_earns_more(times[1..], smoother[1..], legs[1..])
}

proof fn own_times(times: [Ticks], legs: [Leg]) {
  require times.size == legs.size and every at, leg in legs { times[at] == leg.ticks }
  claim total_if_retimed(times, legs) == total_if_none_late(legs)
    and times.sum() == legs.sum(leg => leg.ticks)

  if legs.is_empty() { return }
  own_times(times[1..], legs[1..])
}

// A total is no more than that of better trips that are on time.
proof fn on_time_is_a_ceiling(better: [Leg], legs: [Leg], allowed: Int, total: Int) {
  require is_at_most_on_time(legs, allowed, total)
  require better.size == legs.size <= 4 and better.sum(leg => leg.ticks) <= allowed
  require every at, leg in legs {
    better[at].ticks <= leg.ticks and better[at].jolts <= leg.jolts
  }

  claim total <= total_if_none_late(better)

  times = better.map(leg => leg.ticks)
  own_times(times, better)
  smoother_earns_more(times, better, legs)
}

// A cut never takes what the trips that were on time earned.
proof fn on_time_trips_are_kept(legs: [Leg], total: Int, count: Int) {
  require is_total_of(legs, total) and 0 <= count <= legs.size
  require every leg in legs[..count] { leg.ticks <= leg.limit }
  claim total >= total_if_none_late(legs[..count])

  none_late_is_a_floor(legs, allowances(legs.size))
  prove total_before_cut(legs[..count]) == total_if_none_late(legs[..count])
  prove total_before_cut(legs) >= total_before_cut(legs[..count])
  prove total_if_none_late(legs) >= total_if_none_late(legs[..count])
}

proof fn points_before_cut_fall(better: Leg, worse: Leg) {
  require better.ticks <= worse.ticks and better.jolts <= worse.jolts
  require (better.ticks > better.limit) == (worse.ticks > worse.limit)
  claim points_before_cut(better) >= points_before_cut(worse)

  time_times_ride_falls(better.ticks, better.jolts, worse.ticks, worse.jolts)
}

proof fn half_needs_no_cut(leg: Leg) {
  claim if leg.jolts <= 100 {
    points_before_cut(leg) <= time_times_ride(leg.ticks, leg.jolts)
  }
}
