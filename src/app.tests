import ./players { timed_drive }
import ./sketch { empty_road }
import ./traffic { Traffic }

// Starts the trip again in other traffic, so that a test can pick its time and its jolts.
pub fn swap_traffic(edit app: App, traffic: Traffic) {
  app = App { ..app, road_before: traffic.road, trip: Trip.new(traffic, app.trip.jolt_weight) }
}

pub fn run_until(edit app: App, tick: Int) {
  while app.trip.traffic.now < tick { app.tick() }
}

// Returns shift 7, a tick before its first trip arrives late. That's at 2:30.6, and earns 199.
pub fn about_to_arrive_late() -> App {
  arrival = 1506
  var app = App.in_shift(Shift.new(7))
  swap_traffic(edit app, empty_road())
  for (tick, command) in timed_drive(arrival, swerves: 0) {
    run_until(edit app, tick)
    app.obey(command)
  }

  run_until(edit app, arrival - 1)
  app
}
