// One run to the hospital: the player's commands, and what each tick does.
part proofs/trip

import ./ambulance { Ambulance, Jolt, Jolts, dead_stop_cost, swerve_cost }
import ./jam { hospital_row }
import ./road { Cell, Direction, is_within_a_step, leads_to }
import ./score
import ./siren
import ./traffic { Ticks, Traffic }

pub const recharge_time = 20

pub type Side = Direction where it is not :ahead

pub type Command = steer(Side) | speed_up | brake | aim(Direction) | call

// How many times each jolt counts.
pub type Weight = Int where 0 <= it <= 5

pub data Felt { jolt: Jolt, at: Ticks }

pub type Trip {
  pub readonly traffic: Traffic,
  pub readonly jolt_weight: Weight,
  pub readonly ambulance: Ambulance = Ambulance.new(),
  pub readonly aim: Direction = :ahead,
  pub readonly last_call_at: Ticks? = none,
  pub readonly last_felt: Felt? = none,
  // These are as the passenger counts them.
  pub readonly jolts: Jolts = Jolts {},
}
  // Nothing that happens in a trip removes a car, adds one or makes one jump.
  claim every method { is_within_a_step(old @traffic.road.cars, @traffic.road.cars) }
  // No jolt is forgotten and no time is given back, and after arrival there's no more of either.
  claim every method {
    @jolts.total() >= (old @jolts).total() and @traffic.now >= old @traffic.now
  }
  claim every method except [feel] {
    if (old self).has_arrived() { identical(self, old self) }
  }
  claim every method { @jolt_weight == old @jolt_weight }
  // A passenger who counts no jolts has nothing to complain of.
  claim if @jolt_weight == 0 { @last_felt is none and @jolts == Jolts {} }

pub fn Trip.new(take traffic: Traffic, jolt_weight: Weight = 1) -> Trip {
  claim result.jolts == Jolts {}

  Trip { traffic, jolt_weight }
}

pub fn Trip.has_arrived(self) -> Bool {
  claim result == (@traffic.road.ambulance.row >= 120)

  @traffic.road.ambulance.row >= hospital_row
}

pub fn Trip.points(self) -> Size {
  // A minute earns 1,000 points, which are multiplied by the smoothness as a whole percentage.
  claim result == (600_000 / max(@traffic.now, 1)) * (10_000 / (100 + @jolts.total())) / 100

  score.points(@traffic.now, @jolts.total())
}

// Returns how long it is until the siren can sound again.
pub fn Trip.recharge_left(self) -> Int {
  called_at = @last_call_at else return 0
  max(recharge_time - (@traffic.now - called_at), 0)
}

fn Trip.feel(edit self, jolt: Jolt?) {
  Jolt { bump, size } = jolt else return
  if @jolt_weight == 0 { return }
  felt = Jolt { bump, size: size * @jolt_weight }
  @jolts.add(felt)
  @last_felt = Felt { jolt: felt, at: @traffic.now }
}

pub fn Trip.obey(edit self, command: Command) {
  // No key moves or removes a car.
  claim @traffic.road.cars == old @traffic.road.cars

  // No key takes any time, and only a change of lane jolts the passenger.
  claim @traffic.now == old @traffic.now
  claim @jolts.from_hard_braking == old @jolts.from_hard_braking
    and @jolts.from_dead_stops == old @jolts.from_dead_stops
  claim @jolts.from_swerves
    == old @jolts.from_swerves
      + if @traffic.road.ambulance == old @traffic.road.ambulance {
        0
      } else {
        @jolt_weight * swerve_cost(old @ambulance.speed)
      }

  // No key gains any ground, and only steering moves the ambulance, a lane in that direction.
  claim @ambulance.speed == old @ambulance.speed and @ambulance.progress == old @ambulance.progress
  claim @traffic.road.ambulance == old @traffic.road.ambulance
    or (command is :steer(side)
      and leads_to(old @traffic.road.ambulance, side, @traffic.road.ambulance))

  // Steering toward a free cell always works, whatever the speed, gear, aim or charge.
  claim every cell: Cell {
    if (old self).steers_into(command, cell) { @traffic.road.ambulance == cell }
  }

  // The siren sounds when it's ready and at no other time. Wherever it's aimed, it has to recharge.
  claim if command is :call and (old self).can_call() {
    @last_call_at == @traffic.now
      and siren.has_asked(@traffic, @aim, (old @traffic.requests).size)
      and (old @traffic.requests).is_prefix_of(@traffic.requests)
  } else {
    @last_call_at == old @last_call_at and @traffic.requests == old @traffic.requests
  }

  if @has_arrived() { return }
  match command {
    :steer(side) => if @traffic.move_ambulance(side) { @feel(@ambulance.swerve()) }
    :speed_up => @ambulance.speed_up()
    :brake => @ambulance.brake()
    :aim(direction) => @aim = direction
    :call => if @recharge_left() == 0 {
      siren.sound(edit @traffic, @aim)
      @last_call_at = @traffic.now
    }
  }
}

// The ambulance moves before the cars do. Once it has arrived, the clock stops.
pub fn Trip.tick(edit self) {
  // Every tick of the trip is counted, and so is every jolt in it, under its own kind.
  claim if not (old self).has_arrived() {
    @traffic.now == old @traffic.now + 1
      and @jolts.from_swerves == old @jolts.from_swerves
      and @jolts.from_hard_braking
        == old @jolts.from_hard_braking + @jolt_weight * (old @ambulance).braking_cost()
      and @jolts.from_dead_stops
        == old @jolts.from_dead_stops + @jolt_weight * (old self).next_dead_stop_cost()
  }

  // The ambulance goes straight on, a cell at most, and never into one that held a car.
  claim @traffic.road.ambulance == old @traffic.road.ambulance
    or (leads_to(old @traffic.road.ambulance, :ahead, @traffic.road.ambulance)
      and not (old self).is_behind_car())

  // Running up on a car at any speed leaves the ambulance at a crawl at most. Nothing else in a
  // tick changes the gear, so the player can pick one while waiting behind a car.
  claim if (old self).runs_up_on_car() and old @ambulance.gear is not :stop {
    @ambulance.gear is :crawl
  } else {
    @ambulance.gear == old @ambulance.gear
  }

  // So one dead stop never leads to another jolt, unless the player speeds up again.
  claim if (old self).runs_up_on_car() { @ambulance.is_crawling() }
  claim if (old @ambulance).is_crawling() { @ambulance.is_crawling() and @jolts == old @jolts }

  // Only time recharges the siren.
  claim @last_call_at == old @last_call_at

  if @has_arrived() { return }
  @feel(@ambulance.follow_gear())
  if @ambulance.roll() and not @traffic.move_ambulance(:ahead) { @feel(@ambulance.stop_dead()) }
  @traffic.tick()
}

// The siren takes two seconds to recharge.
spec fn Trip.can_call(self) -> Bool {
  not @has_arrived() and if @last_call_at is some(at) { at + 20 <= @traffic.now } else { true }
}

// Says that this command steers toward that cell, and that no car is in it. A driver may want it.
pub spec fn Trip.steers_into(self, command: Command, cell: Cell) -> Bool {
  not @has_arrived()
    and command is :steer(side)
    and leads_to(@traffic.road.ambulance, side, cell)
    and not @traffic.road.cars.has(cell)
}

spec fn Trip.is_behind_car(self) -> Bool {
  any cell in @traffic.road.cars { leads_to(@traffic.road.ambulance, :ahead, cell) }
}

spec fn Trip.stops_dead(self) -> Bool { @ambulance.reaches_next_cell() and @is_behind_car() }

// An ambulance that's already standing behind the car is only waiting.
spec fn Trip.runs_up_on_car(self) -> Bool {
  not @has_arrived() and @ambulance.speed > 0 and @stops_dead()
}

spec fn Trip.next_dead_stop_cost(self) -> Int {
  if @stops_dead() { dead_stop_cost(@ambulance.next_speed()) } else { 0 }
}
