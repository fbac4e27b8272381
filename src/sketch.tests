// Lets tests draw traffic as text. The last line is row 0, and each line has a mark for each lane:
// A for the ambulance, c for a car, T for a truck, and a dot for a gap.
import ./road { Cell, Direction, Lane, lane_count }
import ./traffic { Pace, Traffic }

// At this pace, nothing creeps before a test ends.
const standstill = 1_000_000

fn marks(rows: [Str]) -> List<(Cell, u8)> {
  var found = List<(Cell, u8)>()
  for line, text in rows {
    for lane in 0..lane_count {
      found.push((Cell { lane, row: rows.size - 1 - line }, text[lane]))
    }
  }

  found
}

pub fn creeping(rows: [Str], pace: Pace) -> Traffic {
  (start, _) = marks(rows).first_where(((_, mark)) => mark == 'A') else panic("no ambulance")
  var traffic = Traffic.new(start, [pace; lane_count])
  for (cell, mark) in marks(rows) {
    if mark == 'c' { traffic.add(cell, :car) }
    if mark == 'T' { traffic.add(cell, :truck) }
  }

  traffic
}

pub fn standing(rows: [Str]) -> Traffic { creeping(rows, standstill) }

pub fn empty_road() -> Traffic { standing(["..A..."]) }

// The car stands thirty rows ahead of the ambulance, and can be passed on either side.
pub fn road_with_one_car() -> Traffic {
  standing(["..c..."] + List<Str>.filled(29, "......") + ["..A..."])
}

fn mark_at(traffic: Traffic, cell: Cell) -> Str {
  if cell == traffic.road.ambulance { return "A" }
  car = traffic.road.car_at(cell) else return "."
  if traffic.drivers[car].body is :truck { "T" } else { "c" }
}

pub fn picture(traffic: Traffic, row_count: Size) -> List<Text> {
  var lines = List<Text>()
  for row in reverse 0..row_count {
    var line = ""
    for lane in 0..lane_count { line.add(mark_at(traffic, Cell { lane, row })) }
    lines.push(line)
  }

  lines
}

pub fn wait(edit traffic: Traffic, ticks: Int) {
  for _ in 0..ticks { traffic.tick() }
}

pub fn ask(edit traffic: Traffic, lane: Lane, row: Int, direction: Direction) {
  traffic.ask(traffic.road.car_at(Cell { lane, row }) else panic("no car is there"), direction)
}
