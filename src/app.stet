// A sitting at the game. This module knows nothing about the screen.
import ./jam
import ./records { Record }
import ./records_file { Listing, Problem }
import ./road { Cell, Road, is_within_a_step }
import ./shift { Shift }
import ./trip { Command, Trip }

pub type App {
  pub readonly jam_number: jam.Number,
  pub readonly trip: Trip,
  // The road as it was a tick ago, so that a vehicle can be drawn between two cells.
  pub readonly road_before: Road,
  // A sitting starts paused, so that the player can read how to play.
  pub readonly is_paused: Bool = true,
  // This tells the opening briefing from a later pause, which can come before the first tick.
  pub readonly has_begun: Bool = false,
  // The best score of the earlier trips through this jam.
  pub readonly score_to_beat: Size? = none,
  // This is none for a single trip.
  pub readonly shift: Shift? = none,
  // Says that the results have been up for long enough to take keys.
  pub readonly are_results_ready: Bool = false,
  pub readonly is_at_summary: Bool = false,
  // The records, as they were when the shift was opened or saved.
  pub listing: Listing = Listing {},
  // Enter doesn't try a save again until the game has been running for this long.
  pub next_try_at: Duration = 0s,
}
  // A trip goes through the shift's jam, and counts jolts as its passenger does.
  claim if @shift is some(current) {
    @jam_number == current.jam_number() and @trip.jolt_weight == current.passenger().jolt_weight
  } else {
    @trip.jolt_weight == 1
  }
  // Only starting a trip changes which shift it is, or its earlier trips.
  claim every method except [retry, next_jam, open_shift] { @shift == old @shift }
  // The screen is given the same cars twice, a step apart at most.
  claim is_within_a_step(@road_before.cars, @trip.traffic.road.cars)
  // Nothing is left between two cells in a pause.
  claim if @is_paused { identical(@road_before, @trip.traffic.road) }
  // Driving has begun once the game has been out of its pause, and only a new shift undoes that.
  claim @is_paused or @has_begun
  claim every method except [open_shift] { @has_begun == (old @has_begun or not @is_paused) }
  // Only starting a trip changes the number of cars, or takes back time or jolts.
  claim every method except [retry, next_jam, open_shift] {
    is_within_a_step(old @trip.traffic.road.cars, @trip.traffic.road.cars)
      and @trip.traffic.now >= old @trip.traffic.now
      and @trip.jolts.total() >= (old @trip.jolts).total()
  }

pub fn App.new(jam_number: jam.Number) -> App {
  traffic = jam.generate(jam_number)
  App { jam_number, road_before: traffic.road, trip: Trip.new(traffic) }
}

fn App.in_shift(take current: Shift) -> App {
  traffic = jam.generate(current.jam_number())
  App {
    jam_number: current.jam_number(),
    road_before: traffic.road,
    trip: Trip.new(traffic, current.passenger().jolt_weight),
    shift: current,
  }
}

// Goes to the shift's briefing.
pub fn App.open_shift(edit self, number: shift.Number) { self = App.in_shift(Shift.new(number)) }

// The results come up by themselves, so for a moment the player may still be pressing keys.
pub fn App.has_just_arrived(self) -> Bool { @trip.has_arrived() and not @are_results_ready }

pub fn App.make_results_ready(edit self) { @are_results_ready = true }

// Says whether a shift's last trip has arrived.
pub fn App.is_shift_over(self) -> Bool {
  @trip.has_arrived() and @shift is some(current) and current.after(@trip) is none
}

// Returns what there is to record, which is nothing until a shift is over.
pub fn App.record(self) -> Record? {
  claim (result is not none)
    == (@trip.has_arrived() and @shift is some(current) and current.after(@trip) is none)
  claim if result is some(record) and @shift is some(current) {
    record.shift == current.number
      and record.total == current.total(@trip)
      and record.on_time == current.on_time(@trip)
  }

  current = try @shift
  if not @is_shift_over() { return none }
  Record { total: current.total(@trip), shift: current.number, on_time: current.on_time(@trip) }
}

// Returns why a shift that's over isn't saved. Until then, any problem is just the briefing's.
pub fn App.save_problem(self) -> Problem? {
  if @is_shift_over() { @listing.problem } else { none }
}

pub fn App.open_summary(edit self) {
  require @is_shift_over()

  @is_at_summary = true
}

// Starts the same jam again, or the whole shift. A trip that was given up has no score.
pub fn App.retry(edit self) {
  claim @shift == (old @shift).map(was => Shift.new(was.number))

  if @shift is some(current) {
    @open_shift(current.number)
  } else {
    var score_to_beat = @score_to_beat
    if @trip.has_arrived() { score_to_beat = max(@trip.points(), score_to_beat else 0) }
    self = App { ..App.new(@jam_number), score_to_beat }
  }

  @resume()
}

// After the last jam comes jam 0. A shift goes on only from the hospital, and only if it isn't
// over.
pub fn App.next_jam(edit self) {
  claim if old @shift is some(was) {
    if (old @trip).has_arrived() and was.after(old @trip) is some(next) {
      @shift == next
    } else {
      identical(self, old self)
    }
  }

  if @shift is some(current) {
    if not @trip.has_arrived() { return }
    self = App.in_shift(current.after(@trip) else return)
  } else {
    self = App.new(@jam_number +% 1)
  }

  @resume()
}

pub fn App.pause(edit self) {
  @is_paused = true
  @road_before = @trip.traffic.road
}

pub fn App.resume(edit self) {
  @is_paused = false
  @has_begun = true
}

pub fn App.obey(edit self, command: Command) {
  // A pause can't be used to steer or to call for free.
  claim if old @is_paused { identical(self, old self) }

  // At any other time, steering toward a free cell works.
  claim every cell: Cell {
    if not old @is_paused and (old @trip).steers_into(command, cell) {
      @trip.traffic.road.ambulance == cell
    }
  }

  if @is_paused { return }
  lane = @trip.traffic.road.ambulance.lane
  @trip.obey(command)

  // A change of lane is instant, so every vehicle has to finish its move. Otherwise the ambulance
  // could be drawn over a car, while one of them is still halfway out of a cell.
  if @trip.traffic.road.ambulance.lane != lane { @road_before = @trip.traffic.road }
}

pub fn App.tick(edit self) {
  // The clock runs just while the ambulance is being driven.
  claim @trip.traffic.now
    == old @trip.traffic.now + if old @is_paused or (old @trip).has_arrived() { 0 } else { 1 }

  // However late the trip is, only arriving stops it.
  claim @is_paused == (old @is_paused or @trip.has_arrived())

  @road_before = @trip.traffic.road
  if not @is_paused { @trip.tick() }
  if @trip.has_arrived() { @pause() }
}
