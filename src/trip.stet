// One run to the hospital: the player's commands, and what each tick does.
import ./ambulance { Ambulance, Jolt }
import ./jam { hospital_row }
import ./road { Direction }
import ./score
import ./siren
import ./traffic { Ticks, Traffic }

pub const recharge_time = 20

pub type Side = Direction where it is not :ahead

pub type Command = steer(Side) | speed_up | brake | aim(Direction) | call

pub data Felt { jolt: Jolt, at: Ticks }

pub type Trip {
  pub readonly traffic: Traffic,
  pub readonly ambulance: Ambulance = Ambulance.new(),
  pub readonly aim: Direction = :ahead,
  pub readonly last_call_at: Ticks? = none,
  pub readonly last_felt: Felt? = none,
  pub readonly jolts: Size = 0,
}

pub fn Trip.new(take traffic: Traffic) -> Trip { Trip { traffic } }

pub fn Trip.has_arrived(self) -> Bool { @traffic.road.ambulance.row >= hospital_row }

pub fn Trip.points(self) -> Size { score.points(@traffic.now, @jolts) }

// Returns how long it is until the siren can sound again.
pub fn Trip.recharge_left(self) -> Int {
  called_at = @last_call_at else return 0
  max(recharge_time - (@traffic.now - called_at), 0)
}

fn Trip.feel(edit self, jolt: Jolt?) {
  felt = jolt else return
  @jolts += felt.size
  @last_felt = Felt { jolt: felt, at: @traffic.now }
}

pub fn Trip.obey(edit self, command: Command) {
  // No key moves or removes a car.
  claim @traffic.road.cars == old @traffic.road.cars

  if @has_arrived() { return }
  match command {
    :steer(side) => if @traffic.move_ambulance(side) { @feel(@ambulance.swerve()) }
    :speed_up => @ambulance.speed_up()
    :brake => @ambulance.brake()
    :aim(direction) => @aim = direction
    :call => if @recharge_left() == 0 {
      siren.sound(edit @traffic, @aim)
      @last_call_at = @traffic.now
    }
  }
}

// The ambulance moves before the cars do. Once it has arrived, the clock stops.
pub fn Trip.tick(edit self) {
  claim @traffic.road.cars.size == (old @traffic.road.cars).size

  if @has_arrived() { return }
  @feel(@ambulance.follow_gear())
  if @ambulance.roll() and not @traffic.move_ambulance(:ahead) { @feel(@ambulance.stop_short()) }
  @traffic.tick()
}
