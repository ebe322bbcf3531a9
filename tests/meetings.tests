// Watches random yards a millisecond at a time, and judges each coupling, parting, push, impact and
// derailment from where the cars were before and after. Sections go by where they are now.
//
// A boundary is the place between two neighbors. Boundary i is to the left of car i, so the first
// and the last are between a car and an end of the track.

import random
import /src/events { Cause, Impact, Report }
import /src/stock { Vehicle }
import ./yard { Sighting, Yard, overhang }

type Boundary =
  | coupled
  // The cars will couple if they meet gently.
  | ready
  // They were parted or hit hard, and haven't drawn apart since.
  | disarmed
  // They've touched over a raised ramp, which disarms them only if one pushed the other there.
  | unsure

type Watch {
  yard: Yard,
  boundaries: List<Boundary>,
  before: List<Sighting>,
  after: List<Sighting>,
  // The boundaries whose two sides have come to rest against each other, and haven't moved since.
  settled: Set<Int> = Set(),
  // Each boundary's closing speed, when it last had a gap.
  approaches: Map<Int, Int> = Map(),
  // What the reports so far say is occupied.
  occupied: Set<Int> = Set(),
  // All that has been reported.
  reports: List<Report> = [],
}

fn Watch.new(take yard: Yard) -> Watch {
  boundaries = List.filled_by(yard.cars.size + 1, boundary => {
    if yard.placed_coupled.get(boundary - 1) == true { Boundary.coupled } else { :ready }
  })

  Watch { boundaries, before: yard.look(), after: yard.look(), yard }
}

fn Watch.gap(self, cars: [Sighting], boundary: Int) -> Int {
  (cars.get(boundary)?.left else @yard.length()) - (cars.get(boundary - 1)?.right else 0)
}

fn closing_speed(cars: [Sighting], boundary: Int) -> Int {
  (cars.get(boundary - 1)?.speed else 0) - (cars.get(boundary)?.speed else 0)
}

// Returns the most that motors and drag can change a closing speed by in a millisecond.
fn Watch.leeway(self) -> Int {
  accelerations = @yard.cars.map(vehicle => vehicle.car.motor?.acceleration else @yard.physics.drag)
  2 * (accelerations.max() else 0)
}

fn boundary_between(car: Int, other: Int) -> Int {
  expect (car - other).abs() == 1
  max(car, other)
}

// Lets 0 or 1 ms pass, and checks all that happened.
fn Watch.step(edit self, milliseconds: Int) {
  reports = @yard.advance(milliseconds)
  @before = @after
  @after = @yard.look()
  @reports.extend(reports)
  boundaries_before = @boundaries

  @check_order()
  @check_sections(reports)
  @check_uncoupling(reports)
  for report in reports {
    if report is :coupled(pair) { @check_coupling(boundary_between(pair.car, pair.other)) }
    if report is :hard_impact(impact) and impact.other is some(other) {
      @boundaries[boundary_between(impact.car, other)] = :disarmed
    }
  }

  @update_boundaries()
  @check_derailments(reports)
  if milliseconds > 0 {
    @check_pushing(boundaries_before)
    @check_queues(reports, boundaries_before)
    @check_impacts(reports, boundaries_before)
  }
}

// No car overlaps another, passes it or turns round.
fn Watch.check_order(self) {
  for boundary in 0..@boundaries.size { expect @gap(@after, boundary) >= 0 }
  for index, car in @after { expect car.right - car.left == @yard.cars[index].car.length }
}

// Just those sections read occupied that are between the outer axles of a row with no gap in it.
fn Watch.check_sections(edit self, reports: [Report]) {
  for report in reports {
    if report is :occupied(section) { @occupied.add(section) }
    if report is :cleared(section) { _ = @occupied.swap_remove(section) }
  }

  var expected = List<Int>(), first = 0
  for end in 1..@boundaries.size {
    if end < @after.size and @gap(@after, end) == 0 { continue }
    expected.extend(@yard.sections(@after[first].left + overhang, @after[end - 1].right - overhang))
    first = end
  }

  expect @occupied == Set.of(expected)
  for section in @yard.sections(0, @yard.length()) {
    expect @yard.is_occupied(section) == expected.has(section)
  }
}

// Just those couplings open that have been over a raised ramp.
fn Watch.check_uncoupling(edit self, reports: [Report]) {
  var lifted = List<Int>(), reported = List<Int>()
  for boundary in 1..@after.size {
    if @boundaries[boundary] is :coupled
        and @yard.has_raised_ramp(@before[boundary].left, @after[boundary].left) {
      lifted.push(boundary)
      @boundaries[boundary] = :disarmed
    }
  }

  for report in reports {
    if report is :uncoupled(pair) { reported.push(boundary_between(pair.car, pair.other)) }
  }

  expect reported.sorted() == lifted
}

fn Watch.check_coupling(edit self, boundary: Int) {
  expect @boundaries[boundary] is :ready | :unsure
  expect closing_speed(@before, boundary) <= @yard.physics.coupling_speed + @leeway()
  expect not @yard.has_raised_ramp(@after[boundary].left, @after[boundary].left)
  expect not @before[boundary - 1].is_derailed and not @before[boundary].is_derailed
  @boundaries[boundary] = :coupled
}

fn Watch.update_boundaries(edit self) {
  for boundary in 1..@after.size {
    expect @yard.is_coupled(boundary - 1, boundary) == (@boundaries[boundary] is :coupled)
    if @boundaries[boundary] is :coupled {
      expect @gap(@after, boundary) == 0 and closing_speed(@after, boundary) == 0
    } else if @gap(@after, boundary) > 0 {
      @boundaries[boundary] = :ready
    } else if @boundaries[boundary] is :ready
        and @yard.has_raised_ramp(@after[boundary].left, @after[boundary].left) {
      @boundaries[boundary] = :unsure
    }
  }
}

// Returns the speed that NOTES.md gives some cars a millisecond later, if nothing touches them.
fn free_speed(cars: [Vehicle], speed: Int, drag: Int) -> Int {
  asked = cars.filter_map(vehicle => vehicle.car.motor.map(motor => {
    motor.top_speed * vehicle.throttle * if vehicle.is_turned { -1 } else { 1 }
  }))

  target = if asked.is_empty() { 0 } else { asked.sum() / (126 * asked.size) }
  pace = cars.filter_map(vehicle => vehicle.car.motor?.acceleration).min() else drag
  speed + (target - speed).clamp(-pace, pace)
}

// Cars that are coupled together go no faster either way than they would alone, unless they're
// pushed from behind. So they're never pulled, and with nothing at either end their speed is exact.
fn Watch.check_pushing(self, boundaries_before: [Boundary]) {
  var first = 0
  for end in 1..@boundaries.size {
    if boundaries_before[end] is :coupled { continue }
    free = free_speed(@yard.cars[first..end], @before[first].speed, @yard.physics.drag)
    (was, now) = (@before[first], @after[first])
    if was.is_derailed { expect now == was }
    if not now.is_derailed {
      @check_push(first, first - 1, free, now.speed, now.left - was.left)
      @check_push(end, end, -free, -now.speed, was.left - now.left)
    }

    first = end
  }
}

// The speeds and the distance are away from `boundary`, on whose other side is `neighbor`.
fn Watch.check_push(self, boundary: Int, neighbor: Int, free: Int, speed: Int, distance: Int) {
  if @gap(@after, boundary) > 0 {
    expect speed <= free and distance <= free
  } else if @after.get(neighbor)?.is_derailed != false {
    // A buffer stop or a wreck can stop them, but can't push them.
    expect speed <= max(free, 0) and distance <= max(free, 0)
  } else if @boundaries[boundary] is :ready {
    // The least push would have coupled them, or been reported as an impact.
    expect speed <= free and distance <= max(free, 0)
  }
}

fn Watch.is_open_end(self, boundary: Int) -> Bool {
  (boundary == 0 and not @yard.has_left_stop)
    or (boundary == @after.size and not @yard.has_right_stop)
}

fn Watch.boundary_of(self, impact: Impact) -> Int {
  if impact.other is some(other) { return boundary_between(impact.car, other) }
  expect impact.car == 0 or impact.car == @after.size - 1
  if impact.car == 0 { 0 } else { @after.size }
}

// Says whether one side of a boundary is an end of the track, or a wreck.
fn Watch.has_fixture(self, boundary: Int) -> Bool {
  [boundary - 1, boundary].any(car => @before.get(car)?.is_derailed != false)
}

// Says whether a car is against a buffer stop or a wreck, directly or through cars that touch.
// That's to its right if `way` is 1, and to its left if it's -1.
fn Watch.is_blocked(self, reports: [Report], car: Int, way: Int) -> Bool {
  boundary = max(car, car + way)
  if @gap(@after, boundary) > 0 { return false }
  if @is_open_end(boundary) {
    return reports.any(
      report => report is :derailed(wreck) and wreck.car == car and wreck.cause is :open_end
    )
  }

  @before.get(car + way)?.is_derailed != false or @is_blocked(reports, car + way, way)
}

// Nothing couples by running fast into a car that can't give way, and that's one hard impact.
fn Watch.check_queues(self, reports: [Report], boundaries_before: [Boundary]) {
  for boundary in 1..@after.size {
    if boundaries_before[boundary] is :coupled | :disarmed or @gap(@after, boundary) > 0 {
      continue
    }

    for (car, way) in [(boundary - 1, 1), (boundary, -1)] {
      least = way * @before[car].speed - @leeway()
      if least <= @yard.physics.coupling_speed or not @is_blocked(reports, car + way, way) {
        continue
      }

      expect @boundaries[boundary] is not :coupled

      // A car that went its whole distance has only come into touch, and meets the other later.
      was_stopped = way * (@after[car].left - @before[car].left) < least
      if was_stopped and boundaries_before[boundary] is :ready and not @is_race(boundary) {
        expect @impact_speeds(reports, boundary) is [speed] and speed >= least
      }
    }
  }
}

fn Watch.impact_speeds(self, reports: [Report], boundary: Int) -> List<Int> {
  reports.filter_map(report => {
    if report is :hard_impact(impact) and @boundary_of(impact) == boundary {
      some(impact.speed)
    } else {
      none
    }
  })
}

// If a car derails just as a blow reaches the one that rests on it, it matters which came first.
fn Watch.is_race(self, boundary: Int) -> Bool {
  @settled.has(boundary)
    and [boundary - 1, boundary].any(car => @after.get(car)?.is_derailed == true)
}

// Each hard impact is reported once, in the millisecond that it happens, and nothing else is.
fn Watch.check_impacts(edit self, reports: [Report], boundaries_before: [Boundary]) {
  for boundary in 0..@boundaries.size {
    closing = closing_speed(@before, boundary)
    if @gap(@before, boundary) > 0 {
      @approaches[boundary] = closing
    } else if closing <= 0 {
      @settled.add(boundary)
    }

    speeds = @impact_speeds(reports, boundary)

    // A car can come gently to rest against a fixture, and be struck, all in one millisecond.
    least = if @has_fixture(boundary) {
      min(closing, @approaches.get(boundary) else 0)
    } else {
      closing
    }

    is_pressing = @settled.has(boundary) and @has_fixture(boundary)

    // Two cars can't meet again without drawing apart, unless one leaves the rails and stops dead.
    is_pushing = boundaries_before[boundary] is :disarmed
      and not @after[boundary - 1..boundary + 1].any(car => car.is_derailed)

    can_meet =
      (boundaries_before[boundary] is :ready and not @is_race(boundary)) or @has_fixture(boundary)
    is_hard = least - @leeway() > max(@yard.physics.coupling_speed, @gap(@before, boundary))
    if is_pressing or is_pushing or @is_open_end(boundary) or @gap(@after, boundary) > 0 {
      expect speeds == []
    } else if can_meet and is_hard {
      expect speeds.size == 1
    }

    if [boundary - 1, boundary].any(car => @after.get(car)?.left != @before.get(car)?.left) {
      _ = @settled.swap_remove(boundary)
    }

    speed = speeds.first() else continue
    expect speeds.size == 1
    expect speed > @yard.physics.coupling_speed and speed >= closing - @leeway()
    expect speed <= closing + @leeway() or @is_jolted(boundary)
    @settled.add(boundary)
  }
}

// Says whether something ran into something else at another boundary, which may have sent a blow
// here.
fn Watch.is_jolted(self, boundary: Int) -> Bool {
  any other in 0..@boundaries.size {
    other != boundary
      and @gap(@after, other) == 0
      and (@gap(@before, other) > 0 or closing_speed(@before, other) > 0)
  }
}

// Says why a car that's at a boundary would leave the rails there.
fn Watch.hazard_at(self, boundary: Int, reports: [Report]) -> Cause? {
  if @is_open_end(boundary) and @gap(@after, boundary) == 0 { return :open_end }
  is_crash = reports.any(report => {
    report is :hard_impact(impact)
      and @boundary_of(impact) == boundary
      and impact.speed > @yard.physics.derailing_speed
  })

  if is_crash { :impact } else { none }
}

// Says whether there's no gap anywhere from one car to another.
fn Watch.are_touching(self, car: Int, other: Int) -> Bool {
  every boundary in min(car, other) + 1..max(car, other) + 1 { @gap(@after, boundary) == 0 }
}

// Each derailment has a cause, and is reported once. Each cause derails the cars beside it.
fn Watch.check_derailments(self, reports: [Report]) {
  var named = List<Int>()
  for report in reports {
    :derailed(derailment) = report else continue
    car = derailment.car
    expect @after[car].is_derailed and not @before[car].is_derailed
    expect not named.any(other => @yard.is_coupled(car, other))
    expect [car, car + 1].any(boundary => @hazard_at(boundary, reports) == derailment.cause)
    named.push(car)
  }

  for car, now in @after {
    if now.is_derailed and not @before[car].is_derailed {
      expect named.any(other => @are_touching(car, other))
    }

    if [car, car + 1].any(boundary => @hazard_at(boundary, reports) == :impact) {
      expect now.is_derailed
    }
  }
}

// Returns all that was reported.
fn watch_yard(seed: u32) -> List<Report> {
  var rng = random.new(seed)
  var watch = Watch(Yard(edit rng))
  for _ in 0..40 {
    watch.yard.give_command(edit rng)
    watch.step(0)
    for _ in 0..rng.below(if rng.below(4) == 0 { 150 } else { 5 }) { watch.step(1) }
  }

  watch.reports
}

test "cars couple, part and are pushed by the rules in a random yard" (seed: u32) {
  set_time_limit(120s)
  expect watch_yard(seed) succeeds
}

test "the rules hold in many yards, which have plenty of each kind of meeting" {
  set_time_limit(120s)
  var reports = List<Report>()
  for seed in 0..1000 { reports.extend(watch_yard(u32(seed))) }

  expect reports.count(report => report is :coupled(_)) > 500
  expect reports.count(report => report is :uncoupled(_)) > 500
  expect reports.count(report => report is :hard_impact(impact) and impact.other is none) > 500
  expect reports.count(report => report is :hard_impact(impact) and impact.other is not none) > 500
  for cause in [Cause.open_end, :impact] {
    expect reports.count(report => report is :derailed(derailment) and derailment.cause == cause)
      > 50
  }
}

test "a yard in which a car derails just as a blow reaches it" {
  expect watch_yard(4_258_888_406) succeeds
}
