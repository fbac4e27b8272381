// Whom the siren reaches, and what it asks them to do.
import ./road { Cell, Direction, Lane, Road, lane_count, leads_to }
import ./traffic { Traffic, patience }

// How many rows in front of the ambulance the siren reaches.
pub const side_reach = 8
const ahead_reach = 4

// The same reach, in the words of NOTES.md, for the claims to use.
pub spec fn reaches(ambulance: Cell, aim: Direction, cell: Cell) -> Bool {
  (across, up) = (cell.lane - ambulance.lane, cell.row - ambulance.row)
  match aim {
    :left => across == -1 and 0 <= up <= 8
    :ahead => across == 0 and 1 <= up <= 4
    :right => across == 1 and 0 <= up <= 8
  }
}

// Returns the cells that the siren reaches, nearest first. To a side, that's the next lane, from
// beside the ambulance. Ahead, it's the ambulance's own lane.
pub fn beam(road: Road, aim: Direction) -> List<Cell> {
  claim every cell: Cell { result.has(cell) == reaches(road.ambulance, aim, cell) }
  claim every later in 0..result.size {
    every earlier in 0..later { result[earlier].row < result[later].row }
  }

  first = road.ambulance.toward(aim) else return []
  size = if aim is :ahead { ahead_reach } else { side_reach + 1 }
  List.filled_by(size, distance => Cell { ..first, row: first.row + distance })
}

// Drivers edge away from the siren. One who's straight in front of it takes a free side, the outer
// one if both are free, or else pulls forward.
fn way_to_edge(road: Road, cell: Cell, aim: Direction) -> Direction {
  claim result == way_asked(road, cell, aim)

  if aim is not :ahead { return aim }
  sides: [Direction; 2] = if cell.lane < lane_count / 2 { [:left, :right] } else { [:right, :left] }
  sides.first_where(side => road.gap(cell, side) is not none) else :ahead
}

// Asks each driver in the beam to move, nearest first.
pub fn sound(edit traffic: Traffic, aim: Direction) {
  claim identical(traffic.road, old traffic.road)

  claim traffic.now == old traffic.now and traffic.drivers == old traffic.drivers
  claim (old traffic.requests).is_prefix_of(traffic.requests)
  claim has_asked(traffic, aim, (old traffic.requests).size)

  spec first = traffic.requests.size
  cells = beam(traffic.road, aim)
  for at, cell in cells {
    invariant every done in 0..at {
      every car, place in traffic.road.cars {
        if place == cells[done] and traffic.can_be_asked(car) { traffic.has_request(car) }
      }
    }

    invariant are_from_call(traffic, aim, first)
    invariant every added in first..traffic.requests.size {
      every left in at..cells.size {
        traffic.road.cars[traffic.requests[added].car].row < cells[left].row
      }
    }

    if traffic.road.car_at(cell) is some(car) {
      traffic.ask(car, way_to_edge(traffic.road, cell, aim))
    }
  }
}

// Says that each driver in the beam has a request or is pulled over, and that the requests from
// this place on are those of a call.
pub spec fn has_asked(traffic: Traffic, aim: Direction, first: Size) -> Bool {
  are_from_call(traffic, aim, first) and every car, cell in traffic.road.cars {
    if reaches(traffic.road.ambulance, aim, cell) and traffic.can_be_asked(car) {
      traffic.has_request(car)
    }
  }
}

// A call asks only drivers in the beam, nearest first, and gives each of them the full 1.6 s.
spec fn are_from_call(traffic: Traffic, aim: Direction, first: Size) -> Bool {
  (cars, requests) = (traffic.road.cars, traffic.requests)
  every place in first..requests.size {
    cell = cars[requests[place].car]
    reaches(traffic.road.ambulance, aim, cell)
      and traffic.is_new(requests[place], way_asked(traffic.road, cell, aim), traffic.now + 16)
      and every earlier in first..place { cars[requests[earlier].car].row < cell.row }
  }
}

// The way that a call sends the driver in this cell. Lanes 0 to 2 are nearer the left curb.
spec fn way_asked(road: Road, cell: Cell, aim: Direction) -> Direction {
  match (aim, has_room(road, cell, :left), has_room(road, cell, :right)) {
    (:left | :right, _, _) => aim
    (_, true, true) => if cell.lane <= 2 { :left } else { :right }
    (_, true, false) => :left
    (_, false, true) => :right
    (_, false, false) => :ahead
  }
}

spec fn has_room(road: Road, cell: Cell, side: Direction) -> Bool {
  any gap: Cell { leads_to(cell, side, gap) and road.is_free(gap) }
}

pub data Outlook { cell: Cell, is_open: Bool }

// Says which cells of the beam a call would leave open, if the ambulance waited where it is.
pub fn forecast(traffic: Traffic, aim: Direction) -> List<Outlook> {
  var future = copy traffic
  sound(edit future, aim)
  for _ in 0..patience { future.tick() }
  beam(traffic.road, aim).map(cell => Outlook { cell, is_open: future.road.is_free(cell) })
}
