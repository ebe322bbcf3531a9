// Runs random commands on random tangles of track, and checks the rules in NOTES.md after each.

import random
import /shunting { Railway }
import /src/events { Arrival, Cause, Event, Report }
import /src/layouts { Layout, buffer_stop, circle, crossing, plain, points, ramp }
import /src/physics { Physics }
import /src/problem { Problem }
import /src/stock { Car, Motor, Vehicle }
import /src/switches { Setting }
import /src/track { End, Join, Piece, PieceEnd }
import /src/train { Position, Whereabouts }
import /src/units { mm, mm_per_s }
import ./motors { Blades }
import ./survey { Span, Survey }

const section_count = 5
const top_speed = 630 * mm_per_s

// In this long, two cars close by less than the shortest one's length, so they can't swap unseen.
const longest_wait = 20

// Lengths are multiples of 10 mm, so that cars often begin and end exactly on joints in the rails.
fn random_layout(edit rng: random.Rng) -> Layout {
  var pieces = List<Piece>(), ends = List<PieceEnd>()
  for piece in 0..4 + rng.below(8) {
    length = 10 + 10 * rng.below(25)
    section = piece % section_count
    (made, end_count) = match rng.below(10) {
      0 => (buffer_stop(length, section), 1)
      1 => (crossing(20, section), 4)
      2 | 3 => (points(20, 30, section), 3)
      4 | 5 => (ramp(20, section), 2)
      else => (plain(length, section), 2)
    }

    pieces.push(made)
    for end in End.all[..end_count] { ends.push(PieceEnd { piece, end }) }
  }

  rng.shuffle(edit ends)
  joins = List.filled_by(ends.size / 2, i => Join { first: ends[2 * i], second: ends[2 * i + 1] })
  Layout { pieces, joins }
}

// On a tangle, trains soon get stuck, and sections seldom clear. Here they keep running round, and
// each section also has two switches that are off the line.
fn ring_layout() -> Layout {
  ring = circle(List.filled_by(2 * section_count, piece => plain(60, piece % section_count)))
  switches = List.filled_by(2 * section_count, piece => points(20, 30, piece % section_count))
  Layout { ..ring, pieces: ring.pieces + switches }
}

fn random_vehicle(edit rng: random.Rng, number: Int) -> Vehicle {
  length = (30 + 10 * rng.below(4)) * mm
  axles: List<Int> = [(5 + 5 * rng.below(2)) * mm, length / 2, length - 10 * mm]
  motor: Motor? = if rng.below(3) == 0 {
    Motor { top_speed, acceleration: 500 + rng.below(4000) }
  } else {
    none
  }

  car = Car { number, length, axles, mass: 20 + rng.below(300), motor }
  Vehicle { car, is_turned: rng.below(2) == 0 }
}

type Session {
  layout: Layout,
  railway: Railway,
  // It gets the same commands, but its time passes a millisecond at a time.
  twin: Railway,
  // One for each piece.
  blades: List<Blades>,
  now: Int = 0,
  // The arrivals that the next call of `advance` has to return.
  arrivals_due: List<Event> = [],
  // Each car's number is its index.
  cars: List<Car> = [],
  // What the reports so far say is occupied, and is coupled.
  occupied: Set<Int> = Set(),
  coupled: Set<(Int, Int)> = Set(),
  reports: List<Report> = [],
  // How many stored commands were carried out as time passed, and whether any had to wait for an
  // overhang.
  releases: Int = 0,
  has_waited_for_overhang: Bool = false,
}

fn unordered(car: Int, other: Int) -> (Int, Int) { (min(car, other), max(car, other)) }

// Gives a command to the railway, and then to the twin unless it was refused. So they'd drift apart
// if a refusal changed anything.
fn Session.tell_both(edit self, command: fn(edit Railway) fails Problem) {
  command(edit @railway)
  expect command(edit @twin) succeeds
}

fn Session.place(edit self, edit rng: random.Rng) {
  row = List.filled_by(1 + rng.below(3), i => random_vehicle(edit rng, @cars.size + i))
  piece = rng.below(@layout.pieces.size)
  start = Position { piece, from: End.all[rng.below(2)], distance: 10 * rng.below(3) * mm }
  @tell_both(railway => railway.place(start, row)) catch e {
    expect e is :no_room | :bad_position
    return
  }

  for index, vehicle in row {
    if index > 0 { @coupled.add((vehicle.car.number - 1, vehicle.car.number)) }
    @cars.push(vehicle.car)
  }
}

fn Session.drive(edit self, edit rng: random.Rng) {
  car = rng.choice(@cars) else return
  @tell_both(railway => railway.rerail(car.number))
  if car.motor is none { return }

  limit = if rng.below(2) == 0 { 12 } else { 126 }
  throttle = rng.below(2 * limit + 1) - limit
  @tell_both(railway => railway.set_throttle(car.number, throttle))
}

fn Session.work_track(edit self, edit rng: random.Rng) {
  piece = rng.below(@layout.pieces.size)
  if @layout.pieces[piece].shape is :ramp(_) {
    is_raised = rng.below(3) == 0
    @tell_both(railway => railway.set_ramp(piece, is_raised))
  }

  if @layout.pieces[piece].shape is not :points(_) { return }
  @command(piece, if @blades[piece].heading is :diverging { :straight } else { :diverging })
}

fn Session.command(edit self, piece: Int, setting: Setting) {
  survey = Survey(@layout, @railway)
  is_covered =
    @cars.any(car => @body(survey, car).any(span => span.piece == piece and span.start < span.end))

  if is_covered and setting != @blades[piece].heading {
    expect @railway.set_switch(piece, setting) fails :switch_locked(_)
  } else {
    @tell_both(railway => railway.set_switch(piece, setting))
    if @blades[piece].command(setting) { @expect_arrival(piece) }
  }

  @check_switches(@railway)
}

fn Session.work_motor(edit self, edit rng: random.Rng) {
  piece = rng.below(@layout.pieces.size)
  if @layout.pieces[piece].shape is not :points(_) { return }
  if rng.below(2) == 0 {
    @command(piece, Setting.all[rng.below(2)])
    return
  }

  if rng.below(2) == 0 {
    is_jammed = rng.below(3) == 0
    @tell_both(railway => railway.set_jammed(piece, is_jammed))
    @blades[piece].is_jammed = is_jammed
    return
  }

  throw_time = rng.below([3, 30, 300][rng.below(3)])
  if @blades[piece].contacts() is :between {
    expect @railway.set_throw_time(piece, throw_time) fails :switch_between(_)
  } else {
    @tell_both(railway => railway.set_throw_time(piece, throw_time))
    @blades[piece].set_throw_time(throw_time)
  }
}

fn Session.store(edit self, edit rng: random.Rng) {
  piece = rng.below(@layout.pieces.size)
  if @layout.pieces[piece].shape is not :points(_) { return }
  other: Setting = if @blades[piece].heading is :diverging { :straight } else { :diverging }
  setting = if rng.below(8) == 0 { @blades[piece].heading } else { other }
  @tell_both(railway => railway.store_switch(piece, setting))
  @blades[piece].store(setting)
  @carry_out(@find_ready())
  @check_switches(@railway)
}

// Returns the switches whose stored commands are due, going by the twin's readings.
fn Session.find_ready(edit self) -> List<Int> {
  var ready = List<Int>()
  for piece in 0..@blades.size {
    if @blades[piece].stored is none or @twin.is_occupied(piece % section_count) { continue }
    if @twin.is_covered(piece) { @has_waited_for_overhang = true } else { ready.push(piece) }
  }

  ready
}

fn Session.carry_out(edit self, pieces: [Int]) {
  for piece in pieces {
    setting = @blades[piece].stored else panic("only a stored command can be due")
    if @blades[piece].command(setting) { @expect_arrival(piece) }
  }
}

fn Session.expect_arrival(edit self, piece: Int) {
  arrival = Arrival { piece, setting: @blades[piece].heading }
  @arrivals_due.push(Event { time: @now, report: :switch_arrived(arrival) })
}

fn Session.check_switches(self, railway: Railway) {
  for piece, blades in @blades {
    if @layout.pieces[piece].shape is not :points(_) { continue }
    expect railway.switch_setting(piece) == blades.heading
    expect railway.switch_contacts(piece) == blades.contacts()
    expect railway.stored_setting(piece) == blades.stored
    if blades.contacts() is :between { expect not railway.is_covered(piece) }
  }
}

// Lets time pass, and checks what the railway reported and where that has left it.
fn Session.wait(edit self, milliseconds: Int) {
  before = @look(@railway)
  events = @railway.advance(milliseconds)
  expect @step_twin(before, milliseconds) == events
  expect @look(@twin) == @look(@railway)

  expect events.filter(event => event.report is :switch_arrived(_)) == @arrivals_due.take()
  for event in events { @follow(event.report) }

  survey = Survey(@layout, @railway)
  @check_switches(@railway)
  @check_wrecks(before, events)
  @check_cars(survey)
  @check_sections(survey)
}

// Where each car was at some time.
data Snapshot { time: Int, cars: List<Whereabouts> }

fn Session.look(self, railway: Railway) -> Snapshot {
  Snapshot { time: @now, cars: @cars.map(car => railway.whereabouts(car.number)) }
}

// Moves the twin and the plain blades on, a millisecond at a time, and returns the twin's events.
fn Session.step_twin(edit self, take start: Snapshot, milliseconds: Int) -> List<Event> {
  var events = @twin.advance(0), last_seen = start
  for _ in 0..milliseconds {
    latest = @twin.advance(1)
    @step_blades(latest)
    @release_commands(edit last_seen)
    events.extend(latest)
  }

  @check_travel(last_seen)
  events
}

// Moves the plain blades on by a millisecond, and checks the twin's events in it against them.
fn Session.step_blades(edit self, events: [Event]) {
  @now += 1
  earlier = @arrivals_due.size
  for piece in 0..@blades.size {
    if @blades[piece].step() { @expect_arrival(piece) }
  }

  expect events.first_items(@arrivals_due.size - earlier) == @arrivals_due[earlier..]
  for event in events {
    :derailed(derailment) = event.report else continue
    is_between = @blades[derailment.piece].contacts() is :between
    expect (derailment.cause is :switch_between) == is_between
  }
}

// Has the plain blades carry out the stored commands that are due at the end of a millisecond.
fn Session.release_commands(edit self, edit last_seen: Snapshot) {
  ready = @find_ready()
  if ready.is_empty() { return }

  // These commands close routes, so the travel over those has to be checked first.
  @check_travel(last_seen)
  last_seen = @look(@twin)
  @carry_out(ready)
  @releases += ready.size
  @check_switches(@twin)
}

// A wreck stays as it is, and no car derails without a report.
fn Session.check_wrecks(self, before: Snapshot, events: [Event]) {
  for number, was in before.cars {
    now = @railway.whereabouts(number)
    if was.is_derailed { expect now == was }
    if now.is_derailed and not was.is_derailed {
      expect events.any(event => event.report is :derailed(_))
    }
  }
}

// Checks that none of the twin's cars has jumped or turned round. Until a command is carried out,
// time only ever opens routes, so the plain blades have all those that the cars have run over.
fn Session.check_travel(self, before: Snapshot) {
  survey = Survey { layout: @layout, contacts: @blades.map(blades => some(blades.contacts())) }
  reach = top_speed * (@now - before.time)
  for number, was in before.cars {
    now = @twin.whereabouts(number)
    expect survey.walk(was.rear, 0, reach).any(span => span.holds(now.rear))
      or survey.walk(now.rear, 0, reach).any(span => span.holds(was.rear))
  }
}

fn Session.follow(edit self, report: Report) {
  @reports.push(report)
  match report {
    :occupied(section) => {
      expect not @occupied.has(section)
      @occupied.add(section)
    }
    :cleared(section) => {
      expect @occupied.has(section)
      _ = @occupied.swap_remove(section)
    }
    :coupled(pair) => {
      expect not @coupled.has(unordered(pair.car, pair.other))
      @coupled.add(unordered(pair.car, pair.other))
    }
    :uncoupled(pair) => {
      expect @coupled.has(unordered(pair.car, pair.other))
      _ = @coupled.swap_remove(unordered(pair.car, pair.other))
    }
    :hard_impact(impact) => expect impact.speed > Physics.h0().coupling_speed
    :derailed(derailment) => expect @railway.whereabouts(derailment.car).is_derailed
    :switch_arrived(_) => {}
  }
}

fn Session.body(self, survey: Survey, car: Car) -> List<Span> {
  survey.walk(@railway.whereabouts(car.number).rear, 0, car.length)
}

// Returns the cars that are touching this one's front and its rear.
fn Session.touching(self, survey: Survey, bodies: [List<Span>], car: Car) -> List<Int?> {
  place = @railway.whereabouts(car.number)
  [place.front, survey.turn(place.rear)].map(end => {
    beyond = survey.walk(end, 0, 1)
    bodies.find_where(body => body.any(span => beyond.any(next => span.overlaps(next))))
  })
}

// Returns the cars that the library says are coupled to this one's front and its rear.
fn Session.neighbors(self, car: Car) -> List<Int?> {
  row = @railway.coupled_cars(car.number)
  index = row.find(car.number) else panic("a car is missing from its own train")
  [row.get(index - 1), row.get(index + 1)]
}

fn Session.check_cars(self, survey: Survey) {
  bodies = @cars.map(car => @body(survey, car))
  var coupled = Set<(Int, Int)>()
  for car in @cars {
    // Its front and its axles are as far along the rails from its rear as they were built to be.
    place = @railway.whereabouts(car.number)
    for index, point in [place.front] + place.axles {
      ahead = car.length - if index == 0 { 0 } else { car.axles[index - 1] }
      expect survey.walk(place.rear, ahead, ahead).any(span => span.holds(point))
    }

    touching = @touching(survey, bodies, car)
    for end, neighbor in @neighbors(car) {
      other = neighbor else continue
      expect touching[end] == other
      coupled.add(unordered(car.number, other))
    }
  }

  expect coupled == @coupled
  spans = bodies.flat_map(body => body)
  for index, span in spans { expect not spans[..index].any(other => span.fouls(other)) }
}

fn Session.check_sections(self, survey: Survey) {
  bodies = @cars.map(car => @body(survey, car))
  expect @occupied
    == Set.of(@cars.flat_map(car => @sections_under(survey, car, @touching(survey, bodies, car))))
  for section in 0..min(section_count, @layout.pieces.size) {
    expect @railway.is_occupied(section) == @occupied.has(section)
  }
}

// Returns the sections between a car's outer axles, and on to each end that has a neighbor.
fn Session.sections_under(self, survey: Survey, car: Car, neighbors: [Int?]) -> List<Int> {
  near = if neighbors[1] is none { car.length - car.axles[car.axles.size - 1] } else { 0 }
  far = if neighbors[0] is none { car.length - car.axles[0] } else { car.length }
  spans = survey.walk(@railway.whereabouts(car.number).rear, near, far)
  spans.filter_map(span => @layout.pieces[span.piece].section)
}

// Places and drives cars. In each step, `work` gives the commands for the switches and ramps.
fn run_session(
  take layout: Layout,
  edit rng: random.Rng,
  work: fn(edit Session, edit random.Rng) fails Problem,
) -> Session {
  railway = Railway.new(layout.pieces, layout.joins, Physics.h0())
  blades = List.filled(layout.pieces.size, Blades {})
  var session = Session { layout, railway, twin: railway, blades }
  for step in 0..400 {
    if step % 10 == 0 and session.cars.size < 6 { session.place(edit rng) }
    if rng.below(3) == 0 { session.drive(edit rng) }
    work(edit session, edit rng)
    session.wait(rng.below(longest_wait + 1))
  }

  session
}

// Every switch is left to move at once.
fn without_motors(edit session: Session, edit rng: random.Rng) {
  if rng.below(2) == 0 { session.work_track(edit rng) }
}

fn with_motors(edit session: Session, edit rng: random.Rng) {
  if rng.below(2) == 0 { session.work_track(edit rng) }
  session.work_motor(edit rng)
}

fn ordinary_session(seed: u32, work: fn(edit Session, edit random.Rng) fails Problem) -> Session {
  var rng = random.new(seed)
  layout = random_layout(edit rng)
  run_session(layout, edit rng, work)
}

fn storing_session(seed: u32, work: fn(edit Session, edit random.Rng) fails Problem) -> Session {
  var rng = random.new(seed)
  layout = if rng.below(3) == 0 { ring_layout() } else { random_layout(edit rng) }
  run_session(layout, edit rng, (session, dice) => {
    // Ordinary commands cancel stored ones, so they mustn't come too often.
    if dice.below(4) > 0 { session.store(edit dice) } else { work(edit session, edit dice) }
  })
}

test "the rules hold through a random session" (seed: u32) {
  set_time_limit(120s)
  expect ordinary_session(seed, without_motors) succeeds
}

test "the rules hold through a random session with switch motors" (seed: u32) {
  set_time_limit(120s)
  expect ordinary_session(seed, with_motors) succeeds
}

test "the rules hold through a random session with stored commands" (seed: u32) {
  set_time_limit(120s)
  if seed % 4 > 0 {
    expect storing_session(seed, with_motors) succeeds
  } else {
    expect storing_session(seed, without_motors) succeeds
  }
}

test "random sessions keep stored commands waiting, and carry them out later" {
  set_time_limit(120s)
  sessions = List.filled_by(60, i => storing_session(u32(i), with_motors))
  expect sessions.sum(session => session.releases) >= 60
  expect sessions.any(session => session.has_waited_for_overhang)
}

test "random sessions reach every kind of report" {
  set_time_limit(120s)
  var reports = List<Report>()
  for seed in 0..120 {
    reports.extend(ordinary_session(u32(seed), without_motors).reports)
  }

  for seed in 120..160 {
    reports.extend(ordinary_session(u32(seed), with_motors).reports)
  }

  expect reports.any(report => report is :cleared(_))
  expect reports.any(report => report is :coupled(_))
  expect reports.any(report => report is :uncoupled(_))
  expect reports.any(report => report is :hard_impact(impact) and impact.other is none)
  expect reports.any(report => report is :hard_impact(impact) and impact.other is not none)
  expect reports.any(report => report is :switch_arrived(_))
  for cause in Cause.all {
    expect reports.any(report => report is :derailed(derailment) and derailment.cause == cause)
  }
}
