// Whom the siren reaches, and what it asks them to do.
import ./road { Cell, Direction, Lane, Road, lane_count }
import ./traffic { Traffic, patience }

// How many rows in front of the ambulance the siren reaches.
pub const side_reach = 8
const ahead_reach = 4

// Returns the cells that the siren reaches, nearest first. To a side, that's the next lane, from
// beside the ambulance. Ahead, it's the ambulance's own lane.
pub fn beam(road: Road, aim: Direction) -> List<Cell> {
  first = road.ambulance.toward(aim) else return []
  size = if aim is :ahead { ahead_reach } else { side_reach + 1 }
  List.filled_by(size, distance => Cell { ..first, row: first.row + distance })
}

// Drivers edge away from the siren. One who's straight in front of it takes a free side, the outer
// one if both are free, or else pulls forward.
fn way_to_edge(road: Road, cell: Cell, aim: Direction) -> Direction {
  if aim is not :ahead { return aim }
  sides: [Direction; 2] = if cell.lane < lane_count / 2 { [:left, :right] } else { [:right, :left] }
  sides.first_where(side => road.gap(cell, side) is not none) else :ahead
}

// Asks each driver in the beam to move, nearest first.
pub fn sound(edit traffic: Traffic, aim: Direction) {
  claim identical(traffic.road, old traffic.road)

  for cell in beam(traffic.road, aim) {
    if traffic.road.car_at(cell) is some(car) {
      traffic.ask(car, way_to_edge(traffic.road, cell, aim))
    }
  }
}

pub data Outlook { cell: Cell, is_open: Bool }

// Says which cells of the beam a call would leave open, if the ambulance waited where it is.
pub fn forecast(traffic: Traffic, aim: Direction) -> List<Outlook> {
  var future = copy traffic
  sound(edit future, aim)
  for _ in 0..patience { future.tick() }
  beam(traffic.road, aim).map(cell => Outlook { cell, is_open: future.road.is_free(cell) })
}
