// How the ambulance speeds up and slows down, and what the passenger feels.

// In km/h.
pub type Speed = Int where 0 <= it <= 60

// The player picks a gear, and the speed follows it.
pub table Gear | speed: Speed | slower: Gear | faster: Gear {
  stop         | 0            | :stop        | :crawl
  crawl        | 20           | :stop        | :cruise
  cruise       | 40           | :crawl       | :rush
  rush         | 60           | :cruise      | :rush
}

// Each tick adds the speed to the progress through a cell, which is this long.
const cell_length = 160

// How much the speed changes in a tick.
const acceleration = 4
const gentle_deceleration = 5
const hard_deceleration = 10

// To shed more than this is hard braking, so dropping one gear at a time is gentle.
const one_gear = 20

pub type Bump = hard_braking | swerve | dead_stop

// What the passenger feels. The size is how many jolts it counts as, against the ride.
pub data Jolt { bump: Bump, size: Size }

// What a trip's jolts add up to, for each kind of bump.
pub data Jolts { from_swerves: Size = 0, from_hard_braking: Size = 0, from_dead_stops: Size = 0 }

pub fn Jolts.total(self) -> Size { @from_swerves + @from_hard_braking + @from_dead_stops }

pub fn Jolts.add(edit self, jolt: Jolt) {
  match jolt.bump {
    :swerve => @from_swerves += jolt.size
    :hard_braking => @from_hard_braking += jolt.size
    :dead_stop => @from_dead_stops += jolt.size
  }
}

// Nothing jolts the passenger at a crawl.
table jolt_size(bump: Bump, gear: Gear) -> Size {
  _             | :stop or :crawl => 0
  :hard_braking | _               => 1
  :swerve       | :cruise         => 1
  :swerve       | :rush           => 4
  :dead_stop    | :cruise         => 6
  :dead_stop    | :rush           => 15
}

pub type Ambulance {
  pub readonly gear: Gear = :crawl,
  pub readonly speed: Speed = 0,
  pub readonly progress: Size = 0,
}

pub fn Ambulance.new() -> Ambulance { Ambulance {} }

pub fn Ambulance.speed_up(edit self) { @gear = @gear.faster }

pub fn Ambulance.brake(edit self) { @gear = @gear.slower }

// A jolt depends on how fast the ambulance is really going, and not on the gear that was picked.
fn Ambulance.jolt(self, bump: Bump) -> Jolt? {
  pace = Gear.all.first_where(gear => @speed <= gear.speed) else panic("no gear is that fast")
  size = jolt_size(bump, pace)
  if size > 0 { Jolt { bump, size } } else { none }
}

pub fn Ambulance.swerve(self) -> Jolt? {
  claim (result?.size else 0) == swerve_cost(@speed)

  @jolt(:swerve)
}

// Brings the speed one tick closer to the gear's.
pub fn Ambulance.follow_gear(edit self) -> Jolt? {
  claim (result?.size else 0) == (old self).braking_cost() and @speed == (old self).next_speed()

  if @speed - @gear.speed > one_gear {
    jolt = @jolt(:hard_braking)
    @speed -= hard_deceleration
    return jolt
  }

  @speed = @gear.speed.clamp(@speed - gentle_deceleration, @speed + acceleration)
  none
}

// Rolls on for a tick. Returns true if that reaches the next cell.
pub fn Ambulance.roll(edit self) -> Bool {
  @progress += @speed
  if @progress < cell_length { return false }
  @progress -= cell_length
  true
}

// The next cell turned out to be taken. The ambulance stops dead, and will set off at a crawl.
pub fn Ambulance.stop_dead(edit self) -> Jolt? {
  claim (result?.size else 0) == dead_stop_cost(old @speed) and @speed == 0

  jolt = @jolt(:dead_stop)

  // One that's waiting behind a car gains a tick's speed and is stopped again in every tick. It
  // keeps its gear, or the player could never pick one there.
  is_waiting = @speed <= acceleration
  if not is_waiting and @gear is not :stop { @gear = :crawl }
  @speed = 0
  @progress = cell_length - 1
  jolt
}

// The rest are terms for claims. The costs are those in NOTES.md, and don't come from `jolt_size`.

pub spec fn swerve_cost(speed: Int) -> Int {
  if speed > 40 { 4 } else if speed > 20 { 1 } else { 0 }
}

pub spec fn dead_stop_cost(speed: Int) -> Int {
  if speed > 40 { 15 } else if speed > 20 { 6 } else { 0 }
}

pub spec fn Ambulance.braking_cost(self) -> Int {
  if @speed > @gear.speed + 20 { 1 } else { 0 }
}

// Says that the ambulance is going no faster than a crawl, and isn't about to.
pub spec fn Ambulance.is_crawling(self) -> Bool { @speed <= 20 and @gear is :stop | :crawl }

// The speed in the next tick, unless a car is in the way.
pub spec fn Ambulance.next_speed(self) -> Int {
  if @braking_cost() > 0 { return @speed - hard_deceleration }
  min(max(@gear.speed, @speed - gentle_deceleration), @speed + acceleration)
}

pub spec fn Ambulance.reaches_next_cell(self) -> Bool { @progress + @next_speed() >= cell_length }
