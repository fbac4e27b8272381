fn at_full(gear: Gear) -> Ambulance { Ambulance { gear, speed: gear.speed } }

// Returns the sum of the jolts on the way to the gear's speed.
fn settle(edit ambulance: Ambulance) -> Int {
  var total = 0
  while ambulance.speed != ambulance.gear.speed { total += ambulance.follow_gear()?.size else 0 }
  total
}

test "speeding up is smooth, and ends at the top gear" {
  var ambulance = Ambulance.new()
  for _ in 0..5 { ambulance.speed_up() }
  expect settle(edit ambulance) == 0 and ambulance.speed == 60
}

test "braking one gear at a time is smooth" {
  var ambulance = at_full(:rush)
  for speed in [40, 20, 0, 0] {
    ambulance.brake()
    expect settle(edit ambulance) == 0 and ambulance.speed == speed
  }
}

test "dropping two gears at once jolts the passenger" {
  var ambulance = at_full(:rush)
  ambulance.brake()
  ambulance.brake()
  expect settle(edit ambulance) == 2
}

test "a swerve or a dead stop costs more at speed, and nothing at a crawl" {
  for (gear, swerve, stop) in [(Gear.crawl, 0, 0), (Gear.cruise, 1, 6), (Gear.rush, 4, 15)] {
    var ambulance = at_full(gear)
    expect (ambulance.swerve()?.size else 0) == swerve
    expect (ambulance.stop_dead()?.size else 0) == stop
    expect ambulance.speed == 0 and ambulance.gear == :crawl
  }
}

test "braking at the last moment doesn't soften a dead stop" {
  var ambulance = at_full(:rush)
  for _ in 0..3 { ambulance.brake() }
  expect ambulance.stop_dead() == Jolt { bump: :dead_stop, size: 15 }
  expect ambulance.gear == :stop
}

test "in eight seconds, each gear covers ten more cells than the one below" {
  for position, gear in Gear.all {
    var ambulance = at_full(gear), cells = 0
    for _ in 0..80 {
      if ambulance.roll() { cells += 1 }
    }

    expect cells == 10 * position
  }
}
