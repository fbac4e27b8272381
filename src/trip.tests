import ./players { jolt_each_way, run_for }
import ./sketch { ask, picture, road_with_one_car, standing }

fn empty_rows(count: Size) -> List<Str> { List.filled(count, "......") }

test "the ambulance sets off at a crawl, and stops gently behind a car" {
  var trip = Trip.new(standing(["..c...", "......", "......", "..A..."]))
  run_for(edit trip, 100)
  expect picture(trip.traffic, 4) == ["..c...", "..A...", "......", "......"]
  expect trip.jolts.total() == 0 and trip.ambulance.speed == 0
}

test "rushing at a car ends in a dead stop, and moves neither into the other" {
  var trip = Trip.new(standing(["..c..."] + empty_rows(9) + ["..A..."]))
  trip.obey(:speed_up)
  trip.obey(:speed_up)
  run_for(edit trip, 100)
  expect picture(trip.traffic, 11)[..2] == ["..c...", "..A..."]
  expect trip.jolts.total() == 15 and trip.last_felt?.jolt.bump == :dead_stop
}

test "a gear that's picked while waiting behind a car is kept" {
  var trip = Trip.new(standing(["..c...", "..A..."]))
  run_for(edit trip, 20)
  trip.obey(:speed_up)
  run_for(edit trip, 20)
  expect trip.ambulance.gear == :cruise and trip.ambulance.speed == 0 and trip.jolts.total() == 0
}

test "steering changes lane only into a gap, and only then jolts" {
  var trip = Trip.new(standing(List.filled(9, "c.....") + ["cA...."]))
  trip.obey(:speed_up)
  run_for(edit trip, 10)
  trip.obey(:steer(:left))
  expect trip.traffic.road.ambulance.lane == 1 and trip.jolts.total() == 0
  trip.obey(:steer(:right))
  expect trip.traffic.road.ambulance.lane == 2 and trip.jolts.total() == 1
}

test "the ambulance can take a gap that a driver is waiting for" {
  var traffic = standing(["..A...", "...T.."])
  ask(edit traffic, 3, 0, :ahead)
  var trip = Trip.new(traffic)
  trip.obey(:steer(:right))
  expect picture(trip.traffic, 2) == ["...A..", "...T.."]
}

test "hard braking, swerves and dead stops add up, and all come off the score" {
  var trip = Trip.new(standing(["c....."] + empty_rows(29) + ["..A..."]))
  trip.obey(:speed_up)
  trip.obey(:speed_up)
  run_for(edit trip, 15)
  trip.obey(:steer(:left))
  expect trip.jolts.total() == 4
  trip.obey(:brake)
  trip.obey(:brake)
  run_for(edit trip, 2)
  expect trip.jolts.total() == 6 and trip.last_felt?.jolt.bump == :hard_braking
  trip.obey(:speed_up)
  trip.obey(:steer(:left))
  expect trip.jolts.total() == 7
  run_for(edit trip, 283)
  expect trip.jolts == Jolts { from_swerves: 5, from_hard_braking: 2, from_dead_stops: 6 }

  // Half a minute earns 2,000 points, and 100 / 113 is 88%.
  expect trip.points() == 1760
}

test "a passenger counts each jolt a number of times, and the driving is the same for all" {
  (weight, jolts) = each(
    (Weight(1), Jolts { from_swerves: 2, from_hard_braking: 3, from_dead_stops: 15 }),
    (Weight(5), Jolts { from_swerves: 10, from_hard_braking: 15, from_dead_stops: 75 }),
    (Weight(0), Jolts {}),
  )

  var trip = Trip.new(road_with_one_car(), weight), plain = Trip.new(road_with_one_car())
  for (command, ticks) in jolt_each_way {
    trip.obey(command)
    plain.obey(command)
    run_for(edit trip, ticks)
    run_for(edit plain, ticks)
    expect trip.traffic == plain.traffic and trip.ambulance == plain.ambulance
  }

  expect trip.has_arrived() and trip.jolts == jolts and (trip.last_felt is none) == (weight == 0)
}

test "the siren needs two seconds between calls" {
  var trip = Trip.new(standing([".cAc.."]))
  trip.obey(:brake)
  trip.obey(:aim(:left))
  trip.obey(:call)
  trip.obey(:aim(:right))
  run_for(edit trip, 19)
  trip.obey(:call)
  expect trip.traffic.requests.is_empty() and picture(trip.traffic, 1) == ["c.Ac.."]
  run_for(edit trip, 1)
  trip.obey(:call)
  run_for(edit trip, 3)
  expect picture(trip.traffic, 1) == ["c.A.c."]
}

test "a call over the curb has to recharge too" {
  (row, curb, inward) =
    each(("Ac....", Direction.left, Direction.right), ("....cA", Direction.right, Direction.left))
  var trip = Trip.new(standing([row]))
  for command in [Command.brake, :aim(curb), :call, :aim(inward)] { trip.obey(command) }
  run_for(edit trip, 19)
  trip.obey(:call)
  expect trip.traffic.requests.is_empty()
  run_for(edit trip, 1)
  trip.obey(:call)
  expect trip.traffic.requests.size == 1
}

test "nothing changes the score once the ambulance has arrived" {
  var trip = Trip.new(standing(["..A..."]))
  trip.obey(:speed_up)
  run_for(edit trip, 1000)
  trip.obey(:steer(:left))
  expect trip.has_arrived() and trip.traffic.road.ambulance.row == hospital_row
  expect trip.traffic.now == 485 and trip.points() == 1237
}
