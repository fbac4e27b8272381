// What a finished trip is worth.
import ./traffic { Ticks }

pub type Percent = Int where 0 <= it <= 100

// A trip that takes this long earns 1,000 points for its time.
const par_ticks = 600

// Jolts that add up to this halve the score.
const halving_jolts = 100

// This nears zero without a cliff, so there's a reason to drive well after a bad start.
pub fn smoothness(jolts: Size) -> Percent { 100 * halving_jolts / (halving_jolts + jolts) }

pub fn time_points(ticks: Ticks) -> Size { 1000 * par_ticks / max(ticks, 1) }

pub fn points(ticks: Ticks, jolts: Size) -> Size { time_points(ticks) * smoothness(jolts) / 100 }

pub const max_stars = 4

pub type Stars = Int where 0 <= it <= max_stars

// The points that each star takes.
const star_points: [Size; max_stars] = [250, 400, 600, 800]

pub fn stars(earned: Size) -> Stars { star_points.count(needed => earned >= needed) }

expect points(600, 0) == 1000
expect points(1200, 0) == 500
expect points(600, 100) == 500
expect points(500, 25) == 960

expect [0, 249, 250, 399, 400, 599, 600, 799, 800, 5000].map(stars)
  == [0, 0, 1, 1, 2, 2, 3, 3, 4, 4]
