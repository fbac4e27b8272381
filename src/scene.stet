// Draws the road from above, scrolling with the ambulance.
//
// A cell is two lines of text tall. Here a *line* counts up the road as a row does, so row r is on
// lines 2r and 2r + 1, while a frame's rows count down the screen.
import extra/tui { Color, Frame, Style }
import ./jam { hospital_row }
import ./road { Car, Cell, Direction, Lane, Road, lane_count }
import ./siren { Outlook }
import ./trip { Trip }

// A lane's width includes the marking on its left.
const lane_width = 6
const verge_width = 3
pub const width = 2 * verge_width + lane_count * lane_width + 1

const lines_behind = 2

// This shows a row more than the siren reaches.
pub const min_height = lines_behind + 2 * (siren.side_reach + 2)

const asphalt: Color = :numbered(234)
const grass: Color = :numbered(235)
const amber: Color = :numbered(220)

// The ground in the beam, and the marks on it, where a call would and wouldn't leave a cell open.
const open_ground: Color = :numbered(22)     // dark green
const open_mark: Color = :numbered(120)      // light green
const blocked_ground: Color = :numbered(52)  // dark red
const blocked_mark: Color = :numbered(203)   // light red

// A call runs up the beam as a flash, which moves this many cells in each tick.
const flash_cells_per_tick = 3
const flash_ground: Color = :numbered(136)  // dark yellow

// The beam while the siren recharges. The gray is lighter than a car that's pulled over.
pub const unlit_beam = Style { color: :numbered(250), background: :numbered(237) }

const car_paints: [u8; 7] = [74, 110, 140, 173, 180, 73, 175]

const truck_paint: u8 = 250
pub const truck_front = "▆▆▆"
pub const truck_back = "≡≡≡"
pub const truck_style = Style { color: :numbered(truck_paint), background: asphalt }

type Scene {
  trip: read Trip,
  road_before: read Road,
  beam: List<Outlook>,
  // The line that's at the top of the frame.
  top_line: Int,
}

pub fn draw(edit frame: Frame, trip: Trip, road_before: Road) {
  ambulance_line = line_between(road_before.ambulance, trip.traffic.road.ambulance)
  scene = Scene {
    trip,
    road_before,
    beam: if trip.has_arrived() { [] } else { siren.forecast(trip.traffic, trip.aim) },
    top_line: ambulance_line - lines_behind + frame.rows - 1,
  }

  for row in 0..frame.rows { scene.draw_ground(edit frame, scene.top_line - row) }
  for outlook in scene.beam { scene.draw_outlook(edit frame, outlook) }
  for car in 0..trip.traffic.road.cars.size { scene.draw_car(edit frame, car) }
  scene.draw_ambulance(edit frame, ambulance_line)
}

// A vehicle that moved in the last tick is drawn halfway, which makes the motion twice as smooth.
fn line_between(from: Cell, to: Cell) -> Int { from.row + to.row }

fn column_between(from: Cell, to: Cell) -> Int {
  (lane_column(from.lane) + lane_column(to.lane)) / 2
}

fn lane_column(lane: Lane) -> Int { verge_width + lane * lane_width + 1 }

// While the siren recharges, the beam isn't lit, except by the call's flash.
fn Scene.ground_color(self, cell: Cell) -> Color {
  distance = @beam.find_where(outlook => outlook.cell == cell) else return asphalt
  if @trip.last_call_at is some(at) and @trip.traffic.now - at == distance / flash_cells_per_tick {
    return flash_ground
  }

  if @trip.recharge_left() > 0 { return unlit_beam.background }
  if @beam[distance].is_open { open_ground } else { blocked_ground }
}

// Writes on the road, and keeps the color of the ground underneath.
fn Scene.put(
  self,
  edit frame: Frame,
  column: Int,
  line: Int,
  text: Str,
  color: Color,
  is_reversed: Bool = false,
) {
  if not (0 <= @top_line - line < frame.rows) { return }
  lane = Lane.of((column - verge_width) / lane_width) else panic("that's off the road")
  background = @ground_color(Cell { lane, row: line.floor_div(2) })
  frame.put(column, @top_line - line, text, Style { color, background, reverse: is_reversed })
}

fn Scene.draw_ground(self, edit frame: Frame, line: Int) {
  row = @top_line - line
  marking = if line.floor_mod(4) < 2 { "╎" } else { " " }
  lanes = List.filled(lane_count, " ".repeat(lane_width - 1)).join(marking)
  frame.put(verge_width, row, "┃{lanes}┃", Style { color: :numbered(242), background: asphalt })
  for lane in 0..lane_count {
    surface = if line == 2 * hospital_row { "▚" } else { " " }
    @put(edit frame, lane_column(lane), line, surface.repeat(lane_width - 1), :numbered(250))
  }

  draw_verge(edit frame, 0, row, line)
  draw_verge(edit frame, width - verge_width, row, line)
}

fn draw_verge(edit frame: Frame, column: Int, row: Int, line: Int) {
  sign = "+HOSPITAL+"
  letter = 2 * hospital_row + sign.size - 1 - line
  if 0 <= letter < sign.size {
    style = Style { color: :numbered(160), background: :numbered(231), bold: true }
    return frame.put(column, row, " {Char(sign[letter])} ", style)
  }

  plant = match (line + column).floor_mod(11) {
    0 => " ♣ "
    4 => "  ,"
    7 => "'  "
    else => "   "
  }

  frame.put(column, row, plant, Style { color: :numbered(71), background: grass })
}

// These marks repeat what the beam's color says, for when it's unlit or can't be told apart.
// Until the siren is ready they're gray, since green would promise a call that can't be made.
fn Scene.draw_outlook(self, edit frame: Frame, outlook: Outlook) {
  (mark, lit_color) = if outlook.is_open { ("·", open_mark) } else { ("x", blocked_mark) }
  color = if @trip.recharge_left() > 0 { unlit_beam.color } else { lit_color }
  for offset in [0, lane_width - 2] {
    @put(edit frame, lane_column(outlook.cell.lane) + offset, 2 * outlook.cell.row, mark, color)
  }
}

// Where an asked driver's arrow goes, counted from the left of the lane.
table arrow(direction: Direction) -> (Int, Str) {
  :left  => (0, "◄")
  :ahead => (2, "▲")
  :right => (4, "►")
}

fn Scene.draw_car(self, edit frame: Frame, car: Car) {
  traffic = @trip.traffic
  (from, to) = (@road_before.cars[car], traffic.road.cars[car])
  (column, line) = (column_between(from, to), line_between(from, to))
  is_pulled_over = traffic.is_pulled_over(car)
  (front, back, paint) = match traffic.drivers[car].body {
    :car => ("▅▆▅", "╭─╮", car_paints[car % car_paints.size])
    :truck => (truck_front, truck_back, truck_paint)
  }

  color: Color = :numbered(if is_pulled_over { 241 } else { paint })
  @put(edit frame, column + 1, line + 1, front, color)
  @put(edit frame, column + 1, line, back, color, is_reversed: true)
  if is_pulled_over {
    for offset in [0, lane_width - 2] { @put(edit frame, column + offset, line + 1, "•", amber) }
  }

  if traffic.request_of(car) is some(request) {
    (offset, mark) = arrow(request.direction)
    @put(edit frame, column + offset, line + 1, mark, amber)
  }
}

fn Scene.draw_ambulance(self, edit frame: Frame, line: Int) {
  column = lane_column(@trip.traffic.road.ambulance.lane)
  (red, blue, white) = (Color.numbered(196), Color.numbered(33), Color.numbered(231))
  (left_light, right_light) = if @trip.traffic.now % 8 < 4 { (red, blue) } else { (blue, red) }
  @put(edit frame, column + 1, line + 1, "▟", left_light)
  @put(edit frame, column + 2, line + 1, "█", white)
  @put(edit frame, column + 3, line + 1, "▙", right_light)
  @put(edit frame, column + 1, line, "█ █", white)
  frame.put(column + 2, @top_line - line, "+", Style { color: red, background: white, bold: true })
}
