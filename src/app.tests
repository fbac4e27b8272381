import ./traffic { Traffic }

// Starts the trip again in other traffic, so that a test can pick its time and its jolts.
pub fn swap_traffic(edit app: App, traffic: Traffic) {
  app = App { ..app, road_before: traffic.road, trip: Trip.new(traffic, app.trip.jolt_weight) }
}
