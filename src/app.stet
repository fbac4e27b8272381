// A sitting at the game. It knows which screen is up, but not how that's drawn or what keys it has.
import ./jam
import ./records { Record }
import ./records_file { Listing }
import ./road { Cell, Road, is_within_a_step }
import ./shift { Shift }
import ./traffic { tick_length }
import ./trip { Command, Trip }

pub type Screen =
  | opening_briefing
  | shift_briefing(Listing)  // with the records as they were when it opened
  | driving
  | paused
  | just_arrived  // the results, while the player may still be pressing driving keys
  | results
  | summary

pub type App {
  pub readonly screen: Screen,
  pub readonly jam_number: jam.Number,
  pub readonly trip: Trip,
  // The road as it was a tick ago, so that a vehicle can be drawn between two cells.
  pub readonly road_before: Road,
  // The best score of the earlier trips through this jam.
  pub readonly score_to_beat: Size? = none,
  // This is none for a single trip.
  pub readonly shift: Shift? = none,
  // What came of the latest try to save the shift. It's empty until the shift is over.
  pub readonly last_save: Listing = Listing {},
  // The save isn't tried again until the game has been running for this long.
  next_try_at: Duration = 0s,
}
  // The results and the summary are shown at the hospital, and nothing else is.
  claim (@screen is :just_arrived | :results | :summary) == @trip.has_arrived()
  // Only a shift has a shift's briefing or a summary.
  claim if @screen is :shift_briefing(_) | :summary { @shift is not none }
  // A trip goes through the shift's jam, and counts jolts as its passenger does.
  claim if @shift is some(current) {
    @jam_number == current.jam_number() and @trip.jolt_weight == current.passenger().jolt_weight
  } else {
    @trip.jolt_weight == 1
  }
  // Only starting a trip changes which shift it is, or its earlier trips.
  claim every method except [retry, next_jam, next_trip, open_shift] { @shift == old @shift }
  // The screen is given the same cars twice, a step apart at most.
  claim is_within_a_step(@road_before.cars, @trip.traffic.road.cars)
  // Nothing is left between two cells while the traffic stands still.
  claim if @screen is not :driving { identical(@road_before, @trip.traffic.road) }
  // A briefing stays up until driving begins, and only opening a shift brings one back.
  claim every method except [open_shift] {
    is_briefing(@screen) == (is_briefing(old @screen) and @screen is not :driving)
  }
  // Only starting a trip changes the number of cars, or takes back time or jolts.
  claim every method except [retry, next_jam, next_trip, open_shift] {
    is_within_a_step(old @trip.traffic.road.cars, @trip.traffic.road.cars)
      and @trip.traffic.now >= old @trip.traffic.now
      and @trip.jolts.total() >= (old @trip.jolts).total()
  }

spec fn is_briefing(screen: Screen) -> Bool { screen is :opening_briefing | :shift_briefing(_) }

pub fn App.new(jam_number: jam.Number) -> App {
  traffic = jam.generate(jam_number)
  App { screen: :opening_briefing, jam_number, road_before: traffic.road, trip: Trip.new(traffic) }
}

// Starts driving the shift's trip.
fn App.in_shift(take current: Shift) -> App {
  traffic = jam.generate(current.jam_number())
  App {
    screen: :driving,
    jam_number: current.jam_number(),
    road_before: traffic.road,
    trip: Trip.new(traffic, current.passenger().jolt_weight),
    shift: current,
  }
}

pub fn App.open_shift(edit self, number: shift.Number, take listing: Listing) {
  self = App.in_shift(Shift.new(number))
  @screen = :shift_briefing(listing)
}

pub fn App.make_results_ready(edit self) {
  require @screen is :just_arrived

  @screen = :results
}

// Says whether a shift's last trip has arrived.
pub fn App.is_shift_over(self) -> Bool {
  @trip.has_arrived() and @shift is some(current) and current.after(@trip) is none
}

// Returns what there is to record, which is nothing until a shift is over.
pub fn App.record(self) -> Record? {
  claim (result is not none)
    == (@trip.has_arrived() and @shift is some(current) and current.after(@trip) is none)
  claim if result is some(record) and @shift is some(current) {
    record.shift == current.number
      and record.total == current.total(@trip)
      and record.on_time == current.on_time(@trip)
  }

  current = try @shift
  if not @is_shift_over() { return none }
  Record { total: current.total(@trip), shift: current.number, on_time: current.on_time(@trip) }
}

// Keeps what came of a try to save. `now` is how long the game has been running.
pub fn App.note_save(edit self, take listing: Listing, now: Duration) {
  require @is_shift_over()

  // Presses pile up while a try waits, and each of them would freeze the game again.
  if listing.problem == :disk(:busy) { @next_try_at = now + tick_length }
  @last_save = listing
}

pub fn App.may_save_again(self, now: Duration) -> Bool {
  @last_save.problem is not none and now >= @next_try_at
}

pub fn App.open_summary(edit self) {
  require @is_shift_over()

  @screen = :summary
}

// Starts the same jam again, or the whole shift. A trip that was given up has no score.
pub fn App.retry(edit self) {
  claim @shift == (old @shift).map(was => Shift.new(was.number))

  if @shift is some(current) {
    self = App.in_shift(Shift.new(current.number))
  } else {
    var score_to_beat = @score_to_beat
    if @trip.has_arrived() { score_to_beat = max(@trip.points(), score_to_beat else 0) }
    self = App { ..App.new(@jam_number), screen: :driving, score_to_beat }
  }
}

// Goes on from one single trip to another. After the last jam comes jam 0.
pub fn App.next_jam(edit self) {
  require @shift is none

  self = App { ..App.new(@jam_number +% 1), screen: :driving }
}

// A shift goes on only from the hospital, and only if it isn't over.
pub fn App.next_trip(edit self) {
  claim if old @shift is some(was)
      and (old @trip).has_arrived()
      and was.after(old @trip) is some(next) {
    @shift == next
  } else {
    identical(self, old self)
  }

  current = @shift else return
  if not @trip.has_arrived() { return }
  self = App.in_shift(current.after(@trip) else return)
}

// Every other screen already stands still, and stays up.
pub fn App.pause(edit self) {
  if @screen is not :driving { return }
  @screen = :paused
  @road_before = @trip.traffic.road
}

pub fn App.resume(edit self) {
  require @screen is :opening_briefing | :shift_briefing(_) | :paused

  @screen = :driving
}

pub fn App.obey(edit self, command: Command) {
  // A pause can't be used to steer or to call for free.
  claim if old @screen is not :driving { identical(self, old self) }

  // While driving, steering toward a free cell works.
  claim every cell: Cell {
    if old @screen is :driving and (old @trip).steers_into(command, cell) {
      @trip.traffic.road.ambulance == cell
    }
  }

  if @screen is not :driving { return }
  lane = @trip.traffic.road.ambulance.lane
  @trip.obey(command)

  // A change of lane is instant, so every vehicle has to finish its move. Otherwise the ambulance
  // could be drawn over a car, while one of them is still halfway out of a cell.
  if @trip.traffic.road.ambulance.lane != lane { @road_before = @trip.traffic.road }
}

pub fn App.tick(edit self) {
  // The clock runs just while the ambulance is being driven.
  claim @trip.traffic.now == old @trip.traffic.now + if old @screen is :driving { 1 } else { 0 }

  // However late the trip is, only arriving stops it.
  claim @screen
    == if old @screen is :driving and @trip.has_arrived() { :just_arrived } else { old @screen }

  if @screen is not :driving { return }
  @road_before = @trip.traffic.road
  @trip.tick()
  if @trip.has_arrived() {
    @screen = :just_arrived
    @road_before = @trip.traffic.road
  }
}
