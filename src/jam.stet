// Lays out a traffic jam. The same number always gives the same one.
import random
import ./road { Cell, Lane, lane_count }
import ./traffic { Pace, Traffic }

pub type Number = u32

pub const hospital_row = 120

const start = Cell { lane: 2, row: 0 }
const first_row = 4

// The jam goes on past the hospital, so that the last stretch is no easier than the rest.
const last_row = hospital_row + 30

const truck_percent = 5

// Every row starts with a gap, and there are fewer toward the hospital.
fn gap_count(edit rng: random.Rng, row: Int) -> Size {
  if row < hospital_row / 4 {
    rng.between(2, 3)
  } else if row < hospital_row * 3 / 4 {
    rng.between(1, 3)
  } else {
    rng.between(1, 2)
  }
}

pub fn generate(number: Number) -> Traffic {
  var rng = random.new(number)

  // No two lanes keep step, so their gaps drift into line and out again.
  var paces: [Pace; lane_count] = [31, 35, 39, 44, 50, 57]
  rng.shuffle(edit paces)

  var traffic = Traffic.new(start, paces)
  for row in first_row..=last_row {
    var lanes: [Lane; lane_count] = [0, 1, 2, 3, 4, 5]
    rng.shuffle(edit lanes)
    for lane in lanes[gap_count(edit rng, row)..] {
      traffic.add(Cell { lane, row }, if rng.below(100) < truck_percent { :truck } else { :car })
    }
  }

  traffic
}
