// Whole trips, driven by scripted players, to keep the game winnable and worth playing well.
import random
import ./ambulance { Gear }
import ./jam
import ./road { Cell, Direction, Road }
import ./siren
import ./trip { Command, Side, Trip }

// An idle player presses nothing. The others drive alike, and differ in how they use the siren.
pub type Player = idle | silent | hasty | careful

pub fn run_for(edit trip: Trip, ticks: Int) {
  for _ in 0..ticks { trip.tick() }
}

// Returns the number of free cells in front of this one, as far as a player would look.
fn clear_run(road: Road, from: Cell) -> Int {
  var run = 0
  while run < 10 and road.is_free(Cell { ..from, row: from.row + run + 1 }) { run += 1 }
  run
}

fn drive(edit trip: Trip) {
  sides: [Side; 2] = [:left, :right]
  for side in sides {
    road = trip.traffic.road
    run = clear_run(road, road.ambulance)
    if run < 3 and road.gap(road.ambulance, side) is some(gap) and clear_run(road, gap) > run {
      trip.obey(:steer(side))
    }
  }

  gear: Gear = match clear_run(trip.traffic.road, trip.traffic.road.ambulance) {
    0..=1 => :crawl
    2..=3 => :cruise
    else => :rush
  }

  if gear.speed > trip.ambulance.gear.speed { trip.obey(:speed_up) }
  if gear.speed < trip.ambulance.gear.speed { trip.obey(:brake) }
}

// Returns how many rows the ambulance could gain after a call with this aim. It can enter the beam
// anywhere along the clear run in its own lane.
fn reach_after(trip: Trip, aim: Direction) -> Int {
  road = trip.traffic.road
  run = clear_run(road, road.ambulance)
  var reach = 0
  for outlook in siren.forecast(trip.traffic, aim) {
    distance = outlook.cell.row - road.ambulance.row
    if not outlook.is_open and distance >= run { break }
    reach = distance
  }

  reach
}

fn call_with_care(edit trip: Trip) {
  run = clear_run(trip.traffic.road, trip.traffic.road.ambulance)
  if run > 4 { return }
  best = Direction.all.max_by(aim => reach_after(trip, aim)) else panic("there are three aims")
  if reach_after(trip, best) <= run { return }
  trip.obey(:aim(best))
  trip.obey(:call)
}

// Plays until the ambulance arrives, or for at most twenty minutes. A player acts every 0.3 s.
pub fn finish(edit trip: Trip, player: Player) {
  var rng = random.new(1)
  while not trip.has_arrived() and trip.traffic.now < 12_000 {
    if player is not :idle and trip.traffic.now % 3 == 0 {
      drive(edit trip)
      if trip.recharge_left() == 0 and player is :careful { call_with_care(edit trip) }
      if trip.recharge_left() == 0 and player is :hasty {
        trip.obey(:aim(Direction.all[rng.below(3)]))
        trip.obey(:call)
      }
    }

    trip.tick()
  }
}

// A drive along `road_with_one_car`, with the ticks to wait after each command. It has two swerves
// at a cruise, three ticks of hard braking and a dead stop from a rush.
pub const jolt_each_way: List<(Command, Int)> = [
  (:speed_up, 10),
  (:steer(:left), 1),
  (:steer(:right), 1),
  (:speed_up, 5),
  (:brake, 0),
  (:brake, 0),
  (:brake, 3),
  (:speed_up, 0),
  (:speed_up, 0),
  (:speed_up, 100),
  (:steer(:left), 0),
  (:speed_up, 400),
]

// From a standstill, it takes this many ticks to reach a cruise, and to cruise to the hospital.
const time_to_cruise = 10
const time_to_hospital = 485

// Returns a drive along `empty_road` that arrives at this tick, with the tick of each command. It
// stands still for as long as it has to, and then cruises, where each swerve is one jolt.
pub fn timed_drive(arrival: Int, swerves: Int) -> List<(Int, Command)> {
  start = arrival - time_to_hospital
  var steps: List<(Int, Command)> = [(0, :brake), (start, :speed_up), (start, :speed_up)]
  for swerve in 0..swerves {
    steps.push((start + time_to_cruise, :steer(if swerve % 2 == 0 { :left } else { :right })))
  }

  steps
}

fn points_of(player: Player, number: jam.Number) -> Int {
  var trip = Trip.new(jam.generate(number))
  finish(edit trip, player)
  expect trip.has_arrived()
  trip.points()
}

test "the siren pays, and a well-timed call pays more than a hasty one" {
  set_time_limit(120s)
  numbers: [jam.Number; 5] = [1, 2, 3, 4, 5]
  totals = Player.all.map(player => numbers.sum(number => points_of(player, number)))

  // Each player beats the one before by a quarter.
  for better in 1..totals.size { expect totals[better] * 4 > totals[better - 1] * 5 }
}

type Pause = Int where 0 <= it <= 25

test "after any keys, waiting is enough to reach the hospital" (
  number: jam.Number,
  steps: List<(Command, Pause)>,
) {
  set_time_limit(120s)
  var trip = Trip.new(jam.generate(number))
  car_count = trip.traffic.road.cars.size
  for (command, pause) in steps {
    trip.obey(command)
    run_for(edit trip, pause)
  }

  trip.obey(:speed_up)
  finish(edit trip, :idle)
  road = trip.traffic.road
  expect trip.has_arrived()
  expect Set.of(road.cars + [road.ambulance]).size == car_count + 1
}
