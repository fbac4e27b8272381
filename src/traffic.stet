// The drivers in the jam, and what each of them does in a tick.
import ./road { Car, Cell, Direction, Lane, Road, is_one_step, lane_count }

// Everything in the game is timed in ticks of this length.
pub const tick_length = 100ms

pub type Ticks = Int where it >= 0

// The number of ticks between one creep of a lane and the next.
pub type Pace = Int where it >= 1

pub type Body = car | truck

pub data Driver { body: Body }

pub type Traffic {
  pub readonly road: Road,
  pub readonly drivers: List<Driver> = [],
  pub readonly now: Ticks = 0,
  paces: [Pace; lane_count],
}
  claim @drivers.size == @road.cars.size

pub fn Traffic.new(ambulance: Cell, paces: [Pace; lane_count]) -> Traffic {
  Traffic { road: Road.new(ambulance), paces }
}

pub fn Traffic.add(edit self, cell: Cell, body: Body) {
  @road.add_car(cell)
  @drivers.push(Driver { body })
}

// Returns false if a car or the curb is in the way.
pub fn Traffic.move_ambulance(edit self, direction: Direction) -> Bool {
  claim @road.cars == old @road.cars

  @road.move_ambulance(direction)
}

// A lane creeps in waves that run back down it, one row in each tick, so that a driver's turn comes
// just after the car in front has moved. Drivers whom the ambulance has passed hold back.
fn Traffic.is_turn_to_creep(self, cell: Cell) -> Bool {
  cell.row >= @road.ambulance.row and (i128(@now) + cell.row + 1) % @paces[cell.lane] == 0
}

// Returns the gap that this car moves into in the next tick, or none if it stays where it is.
fn Traffic.next_cell(self, car: Car) -> Cell? {
  proved require car < @road.cars.size

  cell = @road.cars[car]
  if @is_turn_to_creep(cell) { @road.gap(cell, :ahead) } else { none }
}

// Every driver decides from the same view of the road, so a cell that's vacated in this tick can't
// be taken until the next one.
pub fn Traffic.tick(edit self) {
  // No car vanishes or appears.
  claim @road.cars.size == (old @road.cars).size

  // A car that moves goes one step, into a cell that was free.
  claim every car, cell in @road.cars {
    cell == (old @road.cars)[car]
      or (is_one_step((old @road.cars)[car], cell) and (old @road).is_free(cell))
  }

  moves = List.filled_by(@road.cars.size, car => @next_cell(car))
  @road.move_cars(moves)
  @now += 1
}
