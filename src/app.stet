// A sitting at the game. This module knows nothing about the screen.
import ./jam
import ./road { Road }
import ./trip { Command, Trip }

pub type App {
  pub readonly jam_number: jam.Number,
  pub readonly trip: Trip,
  // The road as it was a tick ago, so that a vehicle can be drawn between two cells.
  pub readonly road_before: Road,
}

pub fn App.new(jam_number: jam.Number) -> App {
  traffic = jam.generate(jam_number)
  App { jam_number, road_before: traffic.road, trip: Trip.new(traffic) }
}

pub fn App.obey(edit self, command: Command) { @trip.obey(command) }

pub fn App.tick(edit self) {
  @road_before = @trip.traffic.road
  @trip.tick()
}
