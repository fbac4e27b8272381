import ./sketch { empty_road }
import ./traffic { Traffic }

// Starts the trip again in other traffic, so that a test can pick its time and its jolts.
pub fn swap_traffic(edit app: App, traffic: Traffic) {
  app = App { ..app, road_before: traffic.road, trip: Trip.new(traffic, app.trip.jolt_weight) }
}

// Returns shift 7, a tick before its first trip arrives late. That's at 2:30.6, and earns 199.
pub fn about_to_arrive_late() -> App {
  var app = App.in_shift(Shift.new(7))
  swap_traffic(edit app, empty_road())
  app.resume()
  app.obey(:brake)
  for tick in 0..1505 {
    if tick == 1021 {
      for _ in 0..2 { app.obey(:speed_up) }
    }

    app.tick()
  }

  app
}
