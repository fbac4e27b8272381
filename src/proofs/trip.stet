// The proof of rule 6 for one trip's points.
part of trip

// Arriving sooner, or with a smoother ride, never scores less.
pub proof fn better_trip_never_scores_less(better: Trip, worse: Trip) {
  require better.traffic.now <= worse.traffic.now and better.jolts.total() <= worse.jolts.total()

  claim better.points() >= worse.points()
}

// A trip with any jolt scores less than a smooth one that's no slower, if that scores at all.
pub proof fn a_jolt_always_costs(smooth: Trip, rough: Trip) {
  require smooth.traffic.now <= rough.traffic.now
    and smooth.jolts.total() == 0
    and rough.jolts.total() > 0

  claim rough.points() < smooth.points() or smooth.points() == 0
}
