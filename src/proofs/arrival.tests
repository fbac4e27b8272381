// The proof doesn't cover a call that panics, so these run it too.
import ../jam
import ../road { Direction }
import ../sketch { creeping }

test "an ambulance that's stopped and walled in gets out, after a call with any aim" {
  var trip = Trip.new(creeping(List.filled(20, "ccTccc") + ["ccAccc", "cccccc"], 57))
  trip.obey(:brake)
  trip.obey(:aim(each(Direction.all)))
  trip.obey(:call)
  wait_for_hospital(edit trip)
  expect trip.traffic.road.ambulance == Cell { lane: 2, row: 120 }
}

test "the wait takes just as long as pressing ↑ once and then nothing" {
  set_time_limit(120s)
  var waiting = Trip.new(jam.generate(1)), idle = Trip.new(jam.generate(1))
  wait_for_hospital(edit waiting)
  idle.obey(:speed_up)
  while not idle.has_arrived() { idle.tick() }
  expect waiting == idle
}
