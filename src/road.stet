// Where every vehicle is. Nothing else can move one, so this module alone keeps them apart.

pub const lane_count = 6

// Lane 0 is on the left.
pub type Lane = Int where 0 <= it < lane_count

// Cars are numbered in the order in which they were added to the road.
pub type Car = Size

pub type Direction = left | ahead | right

// Rows count up toward the hospital. The road has no end, so no car ever has to leave it.
pub data Cell { lane: Lane, row: Int }

// Returns the next cell in that direction, or none at the curb.
pub fn Cell.toward(self, direction: Direction) -> Cell? {
  claim every next: Cell { (result == next) == leads_to(self, direction, next) }

  match direction {
    :left => Cell { lane: try Lane.of(@lane - 1), row: @row }
    :ahead => Cell { lane: @lane, row: try @row.checked_add(1) }
    :right => Cell { lane: try Lane.of(@lane + 1), row: @row }
  }
}

// A step is one cell sideways or forward. Nothing reverses or cuts a corner.
pub spec fn is_one_step(from: Cell, to: Cell) -> Bool {
  (to.row == from.row and (to.lane == from.lane - 1 or to.lane == from.lane + 1))
    or (to.lane == from.lane and to.row == from.row + 1)
}

// Says that no car has vanished or appeared, and that none has gone more than a step.
pub spec fn is_within_a_step(before: [Cell], after: [Cell]) -> Bool {
  before.size == after.size
    and every car, cell in after { cell == before[car] or is_one_step(before[car], cell) }
}

pub spec fn leads_to(from: Cell, direction: Direction, to: Cell) -> Bool {
  match direction {
    :left => to.row == from.row and to.lane == from.lane - 1
    :ahead => to.row == from.row + 1 and to.lane == from.lane
    :right => to.row == from.row and to.lane == from.lane + 1
  }
}

pub type Road {
  pub readonly ambulance: Cell,
  pub readonly cars: List<Cell> = [],
  occupants: Map<Cell, Car> = Map(),
}
  // No two vehicles share a cell.
  claim every a in 0..@cars.size {
    every b in 0..@cars.size { a == b or @cars[a] != @cars[b] }
  }
  claim every cell in @cars { cell != @ambulance }

  // `occupants` is an exact index of `cars`.
  claim every car, cell in @cars { @occupants.get(cell) == car }
  claim every cell, car in @occupants { car < @cars.size and @cars[car] == cell }

pub fn Road.new(ambulance: Cell) -> Road { Road { ambulance } }

pub fn Road.car_at(self, cell: Cell) -> Car? {
  claim if result is some(car) {
    car < @cars.size and @cars[car] == cell
  } else {
    not @cars.has(cell)
  }

  @occupants.get(cell)
}

pub fn Road.is_free(self, cell: Cell) -> Bool {
  claim result == (cell != @ambulance and not @cars.has(cell))

  cell != @ambulance and not @occupants.has(cell)
}

// Returns the next cell in that direction, if there is one and it's free.
pub fn Road.gap(self, from: Cell, direction: Direction) -> Cell? {
  next = try from.toward(direction)
  if @is_free(next) { next } else { none }
}

pub fn Road.add_car(edit self, cell: Cell) {
  require @is_free(cell)
  claim @cars == old @cars + [cell] and @ambulance == old @ambulance

  @occupants[cell] = @cars.size
  @cars.push(cell)
}

fn Road.move_car(edit self, car: Car, to: Cell) {
  proved require car < @cars.size and @is_free(to)
  claim @cars.size == (old @cars).size and @ambulance == old @ambulance
  claim every other, cell in @cars {
    cell == if other == car { to } else { (old @cars)[other] }
  }

  _ = @occupants.swap_remove(@cars[car])
  @occupants[to] = car
  @cars[car] = to
}

// Moves the cars all at once. `moves` has a place for each car, which is none if it stays.
pub fn Road.move_cars(edit self, moves: [Cell?]) {
  proved require moves.size == @cars.size
  proved require every move in moves {
    if move is some(cell) { @is_free(cell) }
  }

  proved require every a in 0..moves.size {
    every b in 0..moves.size { a == b or moves[a] is none or moves[a] != moves[b] }
  }

  claim @cars.size == moves.size and @ambulance == old @ambulance
  claim every car, cell in @cars { cell == (moves[car] else (old @cars)[car]) }

  for car, move in moves {
    invariant every other, cell in @cars {
      cell == if other < car { moves[other] else (old @cars)[other] } else { (old @cars)[other] }
    }

    if move is some(cell) { @move_car(car, cell) }
  }
}

// Returns false, and moves nothing, if a car or the curb is in the way.
pub fn Road.move_ambulance(edit self, direction: Direction) -> Bool {
  claim @cars == old @cars
  claim result == ((old self).gap(old @ambulance, direction) is not none)
  claim @ambulance == ((old self).gap(old @ambulance, direction) else old @ambulance)

  @ambulance = @gap(@ambulance, direction) else return false
  true
}
