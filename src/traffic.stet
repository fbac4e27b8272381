// The drivers in the jam, and what each of them does in a tick.
import ./road { Car, Cell, Direction, Lane, Road, is_one_step, lane_count, leads_to }

// Everything in the game is timed in ticks of this length.
pub const tick_length = 100ms

pub type Ticks = Int where it >= 0

// The number of ticks between one creep of a lane and the next.
pub type Pace = Int where it >= 1

pub type Body = car | truck

// A driver who has made way stays pulled over for a while, and neither creeps nor answers.
pub data Driver { body: Body, pulled_over_until: Ticks = 0 }

// A driver who's been asked to move has a claim on the next cell in that direction.
pub data Request { car: Car, direction: Direction, asked_at: Ticks, expires_at: Ticks }

const reaction_time = 2
pub const patience = 16
const pulled_over_time = 30

pub type Traffic {
  pub readonly road: Road,
  pub readonly drivers: List<Driver> = [],
  // The open requests, in the order in which the drivers were asked.
  pub readonly requests: List<Request> = [],
  pub readonly now: Ticks = 0,
  pub readonly paces: [Pace; lane_count],
}
  claim @drivers.size == @road.cars.size
  claim every request in @requests { request.car < @drivers.size and request.asked_at <= @now }
  // A driver has one request at most, and nobody is ahead of a driver who was asked earlier.
  claim every later in 0..@requests.size {
    every earlier in 0..later {
      @requests[earlier].car != @requests[later].car
        and @requests[earlier].asked_at <= @requests[later].asked_at
    }
  }
  // No request lasts more than 1.6 s, and nobody stays pulled over for more than 3 s.
  claim every request in @requests { @now < request.expires_at <= request.asked_at + 16 }
  claim every driver in @drivers { driver.pulled_over_until <= @now + 30 }
  // A driver who's pulled over has no request.
  claim every request in @requests { @drivers[request.car].pulled_over_until <= @now }
  // Only a tick moves a car or the clock, pulls a driver over, or changes or drops a request.
  claim every method except [tick] {
    (old @road.cars).is_prefix_of(@road.cars)
      and @now == old @now
      and (old @drivers).is_prefix_of(@drivers)
      and (old @requests).is_prefix_of(@requests)
  }

pub fn Traffic.new(ambulance: Cell, paces: [Pace; lane_count]) -> Traffic {
  Traffic { road: Road.new(ambulance), paces }
}

pub fn Traffic.add(edit self, cell: Cell, body: Body) {
  @road.add_car(cell)
  @drivers.push(Driver { body })
}

// Returns false if a car or the curb is in the way.
pub fn Traffic.move_ambulance(edit self, direction: Direction) -> Bool {
  claim @road.cars == old @road.cars

  // The ambulance doesn't queue, so a request for the cell makes no difference.
  claim result == any cell: Cell {
    leads_to(old @road.ambulance, direction, cell) and not @road.cars.has(cell)
  }

  claim if result {
    leads_to(old @road.ambulance, direction, @road.ambulance)
  } else {
    @road.ambulance == old @road.ambulance
  }

  @road.move_ambulance(direction)
}

pub fn Traffic.request_of(self, car: Car) -> Request? {
  @requests.first_where(request => request.car == car)
}

pub fn Traffic.is_pulled_over(self, car: Car) -> Bool {
  require car < @drivers.size

  @now < @drivers[car].pulled_over_until
}

// A truck is too long to edge aside, and the curb leaves no room to, so there a driver tries to
// pull forward instead.
fn Traffic.way_out(self, car: Car, direction: Direction) -> Direction {
  require car < @drivers.size

  is_at_curb = @road.cars[car].toward(direction) is none
  if is_at_curb or @drivers[car].body is :truck { :ahead } else { direction }
}

// Asks a driver to move. One who has already been asked keeps that request, and their place.
pub fn Traffic.ask(edit self, car: Car, direction: Direction) {
  require car < @drivers.size
  claim identical(@road, old @road)
  claim (old @requests).is_prefix_of(@requests)
  claim if (old self).can_be_asked(car) and not (old self).has_request(car) {
    @requests.size == (old @requests).size + 1
      and @requests.last() is some(request)
      and request.car == car
      and @is_new(request, direction, @now + 16)
  } else {
    @requests == old @requests
  }

  @ask_until(car, direction, @now + patience)
}

fn Traffic.ask_until(edit self, car: Car, direction: Direction, expires_at: Ticks) {
  require car < @drivers.size
  proved require @now < expires_at <= @now + 16

  if @is_pulled_over(car) or @request_of(car) is not none { return }
  @requests.push(Request { car, direction: @way_out(car, direction), asked_at: @now, expires_at })
}

fn Traffic.has_reacted(self, request: Request) -> Bool { @now - request.asked_at >= reaction_time }

fn Traffic.wanted_cell(self, request: Request) -> Cell? {
  require request.car < @drivers.size

  @road.cars[request.car].toward(request.direction)
}

// Returns the car whose driver has the first claim on this cell.
fn Traffic.first_claim(self, cell: Cell) -> Car? {
  @requests.first_where(request => @wanted_cell(request) == cell)?.car
}

// A lane creeps in waves that run back down it, one row in each tick, so that a driver's turn comes
// just after the car in front has moved. Drivers whom the ambulance has passed hold back.
fn Traffic.is_turn_to_creep(self, cell: Cell) -> Bool {
  cell.row >= @road.ambulance.row and (i128(@now) + cell.row + 1) % @paces[cell.lane] == 0
}

// Returns the gap that this car moves into in the next tick, or none if it stays where it is.
fn Traffic.next_cell(self, car: Car) -> Cell? {
  proved require car < @road.cars.size

  cell = @road.cars[car]
  if @request_of(car) is some(request) {
    gap = try @road.gap(cell, request.direction)
    return if @has_reacted(request) and @first_claim(gap) == car { gap } else { none }
  }

  if @is_pulled_over(car) or not @is_turn_to_creep(cell) { return none }
  gap = try @road.gap(cell, :ahead)
  if @first_claim(gap) is none { gap } else { none }
}

// Every driver decides from the same view of the road, so a cell that's vacated in this tick can't
// be taken until the next one.
pub fn Traffic.tick(edit self) {
  // No car vanishes or appears.
  claim @road.cars.size == (old @road.cars).size

  // A car that moves goes one step, into a cell that was free.
  claim every car, cell in @road.cars {
    cell == (old @road.cars)[car]
      or (is_one_step((old @road.cars)[car], cell) and (old @road).is_free(cell))
  }

  // A gap that drivers want goes to the one who was asked first, as soon as they've reacted. Until
  // then nobody gets it, whether they were asked later or not at all.
  claim every place, request in old @requests {
    every gap: Cell {
      if (old self).is_first_to_want(place, gap) and (old @road).is_free(gap) {
        every car, cell in @road.cars {
          (cell == gap) == (car == request.car and (old self).is_due(request))
        }
      }
    }
  }

  // A driver who's been asked moves only as they were asked to, and only once they've reacted.
  claim every request in old @requests {
    @road.cars[request.car] == (old @road.cars)[request.car]
      or ((old self).is_due(request) and (old self).wants(request, @road.cars[request.car]))
  }

  // A driver who hasn't been asked creeps ahead when they can, and otherwise stays put.
  claim every car, cell in old @road.cars {
    if not (old self).has_request(car) {
      if (old self).can_creep(car, cell) {
        leads_to(cell, :ahead, @road.cars[car])
      } else {
        @road.cars[car] == cell
      }
    }
  }

  // Until a driver moves or their request lapses, it stays just as it was. Those who still wait
  // keep their order, ahead of anyone who's asked in this tick.
  claim @now == old @now + 1
  claim (old self).still_waiting(@road.cars).is_prefix_of(@requests)

  // A driver who makes way is pulled over for 3 s, and nobody else is. Until then they stay put.
  claim every car, driver in old @drivers {
    if @road.cars[car] != (old @road.cars)[car] and (old self).has_request(car) {
      @drivers[car].body == driver.body and @drivers[car].pulled_over_until == @now + 30
    } else {
      @drivers[car] == driver
    }
  }

  claim every car, cell in old @road.cars {
    (old self).can_be_asked(car) or @road.cars[car] == cell
  }

  // A driver who has reacted and is still blocked has asked the neighbor who's in the way, unless
  // that neighbor is pulled over.
  claim @has_passed_on(@requests)

  // Nobody else is asked in a tick. A neighbor gets the request of the first driver whom they
  // block, and neighbors join the queue in the order of those drivers.
  claim @are_passed_on((old self).still_waiting(@road.cars).size)

  // So passing requests around never makes them last longer.
  claim every request in @requests {
    any earlier in old @requests { request.expires_at == earlier.expires_at }
  }

  moves = List.filled_by(@road.cars.size, car => @next_cell(car))
  @road.move_cars(moves)
  @now += 1
  for request in @requests {
    if moves[request.car] is not none {
      @drivers[request.car].pulled_over_until = @now + pulled_over_time
    }
  }

  @requests.retain(request => moves[request.car] is none and @now < request.expires_at)
  @pass_requests_on()
}

// A blocked driver asks the neighbor who's in the way. That request expires with their own, which
// limits how far one call can spread.
fn Traffic.pass_requests_on(edit self) {
  claim identical(@road, old @road)
  claim @has_passed_on(@requests)
  claim @are_passed_on((old @requests).size)

  waiting = copy @requests
  for place, request in waiting {
    invariant every added in waiting.size..@requests.size { @requests[added].asked_at == @now }
    invariant @has_passed_on(waiting[..place])
    invariant waiting.is_prefix_of(@requests)
    invariant @are_passed_on(waiting.size)
    invariant every added in waiting.size..@requests.size { @asker(added) < place }

    if @has_reacted(request)
        and @wanted_cell(request) is some(cell)
        and @road.car_at(cell) is some(neighbor) {
      @ask_until(neighbor, request.direction, request.expires_at)
    }
  }
}

// The rest are the terms in which the claims state the rules. They call none of the code above and
// use none of its constants, so that a slip there can't change the rule along with the code.

spec fn Traffic.wants(self, request: Request, cell: Cell) -> Bool {
  request.car < @road.cars.size and leads_to(@road.cars[request.car], request.direction, cell)
}

// A driver takes 0.2 s to react.
spec fn Traffic.is_due(self, request: Request) -> Bool { request.asked_at + 2 <= @now }

pub spec fn Traffic.can_be_asked(self, car: Car) -> Bool {
  car < @drivers.size and @drivers[car].pulled_over_until <= @now
}

pub spec fn Traffic.has_request(self, car: Car) -> Bool {
  @requests.any(request => request.car == car)
}

// Says that it's the turn of the car in this cell, and that there's a gap ahead which nobody wants.
spec fn Traffic.can_creep(self, car: Car, cell: Cell) -> Bool {
  @can_be_asked(car)
    and cell.row >= @road.ambulance.row
    and (@now + cell.row + 1) % @paces[cell.lane] == 0
    and any gap: Cell {
      leads_to(cell, :ahead, gap)
        and @road.is_free(gap)
        and every request in @requests { not @wants(request, gap) }
    }
}

// Says that this request was just made of a driver who was asked to go that way. A truck, or a car
// that's asked toward the curb, pulls forward instead.
pub spec fn Traffic.is_new(self, request: Request, direction: Direction, expires_at: Int) -> Bool {
  lane = @road.cars.get(request.car)?.lane
  is_curb = (direction is :left and lane == 0) or (direction is :right and lane == 5)
  is_truck = @drivers.get(request.car)?.body == :truck
  request.direction == (if is_curb or is_truck { :ahead } else { direction })
    and request.asked_at == @now
    and request.expires_at == expires_at
}

spec fn Traffic.is_first_to_want(self, place: Size, cell: Cell) -> Bool {
  place < @requests.size
    and @wants(@requests[place], cell)
    and every earlier in 0..place { not @wants(@requests[earlier], cell) }
}

// The requests that are left after a tick in which the cars move to these cells.
spec fn Traffic.still_waiting(self, cars: [Cell]) -> [Request] {
  @requests.filter(
    request => cars.get(request.car) == @road.cars.get(request.car)
      and @now + 1 < request.expires_at
  )
}

spec fn Traffic.has_passed_on(self, requests: [Request]) -> Bool {
  every request in requests {
    every neighbor, cell in @road.cars {
      if @is_due(request) and @wants(request, cell) and @can_be_asked(neighbor) {
        @has_request(neighbor)
      }
    }
  }
}

// The place of the first driver who wants the cell of the one at this place, or -1 if none does.
spec fn Traffic.asker(self, place: Int) -> Int {
  request = @requests.get(place) else return -1
  cell = @road.cars.get(request.car) else return -1
  @requests.find_where(other => @wants(other, cell)) else -1
}

// Says that each request from this place on was just passed on by a blocked driver, in their order.
spec fn Traffic.are_passed_on(self, first: Int) -> Bool {
  every place in first..@requests.size {
    @requests.get(place) is some(request)
      and @requests.get(@asker(place)) is some(blocked)
      and @is_due(blocked)
      and @is_new(request, blocked.direction, blocked.expires_at)
      and every earlier in first..place { @asker(earlier) < @asker(place) }
  }
}
