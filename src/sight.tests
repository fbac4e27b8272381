// Reads the road back from a frame, as a player would. It knows what things look like and how far
// apart the lanes are, and uses nothing from scene.
import extra/tui { Color, Frame, Style }
import ./road { Direction, Road }
import ./traffic { Traffic }

pub type Kind = ambulance | car | truck

// Places are in halves of a cell, since a vehicle that's moving is drawn between two cells.
// `across` counts from lane 0, and `up` from the ambulance.
pub data Vehicle {
  up: Int,
  across: Int,
  kind: Kind,
  is_gray: Bool = false,
  has_hazard_lights: Bool = false,
  arrow: Direction? = none,
}

pub type Light = unlit | green | red | flash

// A cell of the beam. Its row counts from the ambulance's.
pub data Spot { lane: Int, row: Int, mark: Char, light: Light }

data Glyph { char: Char, style: Style }

// The road has to start at the frame's left edge.
pub type Sight { lines: List<List<Glyph>> }

pub fn Sight.new(frame: Frame) -> Sight {
  lines = frame.runs().map(runs => {
    var line =
      runs.flat_map(run => run.text.char_list().map(char => Glyph { char, style: run.style }))
    line.grow_to(frame.columns, Glyph { char: ' ', style: Style {} })
    line
  })

  Sight { lines }
}

// Two lines are in sight behind the ambulance.
fn Sight.glyph(self, up: Int, column: Int) -> Glyph { @lines[@lines.size - 3 - up][column] }

fn Sight.text(self, up: Int, middle: Int, width: Int) -> Text {
  List.filled_by(width, at => "{@glyph(up, middle - width / 2 + at).char}").join("")
}

fn middle_column(across: Int) -> Int { 6 + 3 * across }

fn Sight.vehicle(self, up: Int, across: Int) -> Vehicle? {
  middle = middle_column(across)
  front = @text(up + 1, middle, 5).char_list()
  kind: Kind = match (front[1], front[3], @text(up, middle, 3)[..]) {
    ('▟', '▙', "█+█") => return Vehicle { up, across, kind: :ambulance }
    ('▅', '▅', "╭─╮") => :car
    ('▆', '▆', "≡≡≡") => :truck
    else => return none
  }

  arrow: Direction? = match (front[0], front[2], front[4]) {
    ('◄', _, _) => :left
    (_, '▲', _) => :ahead
    (_, _, '►') => :right
    else => none
  }

  is_gray = @glyph(up, middle).style.color == :numbered(241)
  Vehicle { up, across, kind, is_gray, has_hazard_lights: front.has('•'), arrow }
}

// Returns the vehicles that are drawn whole, from the bottom left.
pub fn Sight.vehicles(self) -> List<Vehicle> {
  var found = List<Vehicle>()
  for up in -2..@lines.size - 3 {
    for across in 0..=10 {
      if @vehicle(up, across) is some(vehicle) { found.push(vehicle) }
    }
  }

  found
}

fn light_of(ground: Color) -> Light? {
  match ground {
    :numbered(237) => :unlit
    :numbered(22) => :green
    :numbered(52) => :red
    :numbered(136) => :flash
    else => none
  }
}

// Returns the cells that are lit or marked, nearest first. No vehicle may be between two cells.
pub fn Sight.beam(self) -> List<Spot> {
  var found = List<Spot>()
  for row in -1..(@lines.size - 2) / 2 {
    for lane in 0..6 {
      left = @glyph(2 * row, middle_column(2 * lane) - 2)
      expect left == @glyph(2 * row, middle_column(2 * lane) + 2)
      if light_of(left.style.background) is some(light) {
        // A mark has the color of a lit cell, and is otherwise gray, even in a call's flash.
        expect left.style.color == :numbered(match light {
          :green => 120
          :red => 203
          :unlit | :flash => 250
        })

        found.push(Spot { lane, row, mark: left.char, light })
      } else {
        expect left.char == ' '
      }
    }
  }

  found
}

// Says whether the beam's green or red is anywhere on the screen, as a cell's light or as a mark.
pub fn Sight.has_green_or_red(self) -> Bool {
  @lines.any(line => line.any(glyph => {
    light_of(glyph.style.background) is some(:green | :red)
      or glyph.style.color is :numbered(120 | 203)
  }))
}

// Returns what a frame of this height should show, if the vehicles have come from `before`.
pub fn vehicles_on(traffic: Traffic, before: Road, height: Int) -> List<Vehicle> {
  ambulance = traffic.road.ambulance
  var all: List<Vehicle> = [Vehicle { up: 0, across: 2 * ambulance.lane, kind: :ambulance }]
  for car, cell in traffic.road.cars {
    is_pulled_over = traffic.drivers[car].pulled_over_until > traffic.now
    all.push(Vehicle {
      up: (before.cars[car].row + cell.row) - (before.ambulance.row + ambulance.row),
      across: before.cars[car].lane + cell.lane,
      kind: if traffic.drivers[car].body is :truck { :truck } else { :car },
      is_gray: is_pulled_over,
      has_hazard_lights: is_pulled_over,
      arrow: traffic.requests.first_where(request => request.car == car)?.direction,
    })
  }

  all.retain(vehicle => -2 <= vehicle.up < height - 3)
  all.sorted_by(vehicle => (vehicle.up, vehicle.across))
}
