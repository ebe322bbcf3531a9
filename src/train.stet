// A row of cars that touch each other, and the track that they stand on.
//
// A train has no fixed direction on the layout, which a reversing loop would make meaningless.
// Instead it keeps its own path, and both that and its cars are listed from its tail to its head.
// It only ever moves head first, and to go the other way it's reversed, which swaps those two ends.

import ./couplers { Link, holds }
import ./problem { Problem }
import ./spacing {
  Spot, are_clear_of, can_share, has_moved, heading_over, is_clear_of_itself, layers, leg_over,
  passes, what_leaves_enters,
}
import ./stock { Car, Vehicle, total_length }
import ./tips { Tip }
import ./track { End, Leg, PieceEnd, Track }
import ./travel {
  advancing_rolls, has_front, has_advanced, parts_make_the_whole, reversing_moves_nothing,
}
import ./units { max_speed }

// A point on the track, and a direction. It's `distance` into the piece from the end `from`, by the
// route that's set, and it faces away from that end.
pub data Position { piece: Int, from: End, distance: Int }

// Where a car is, and what it's doing. Each position faces the way that the car does.
pub data Whereabouts {
  front: Position,
  rear: Position,
  // In the same order as the Car's.
  axles: List<Position>,
  // It's negative if the car is going backward.
  speed: Int,
  // Whether it's in a train that has derailed.
  is_derailed: Bool,
}

// The part of a leg that a train covers, measured from the start of the leg.
data Stretch { leg: Leg, start: Int, end: Int }

fn Stretch.overlaps(self, other: Stretch) -> Bool {
  if @leg == other.leg { return other.start < @end and @start < other.end }
  if @leg != other.leg.turned() { return @leg.crosses(other.leg) }
  @leg.length - other.end < @end and @start < @leg.length - other.start
}

pub type Train {
  pub readonly cars: List<Vehicle>,
  // Whether each car is coupled to the next. If it isn't, it can push that car, but not pull it.
  pub readonly couplings: List<Bool>,
  // The legs that some part of a car is over. A leg that the train only touches isn't one of them.
  pub readonly path: List<Leg>,
  // How much of the first leg is behind the tail, and how much of the last is ahead of the head.
  pub readonly tail_gap: Int,
  pub readonly head_gap: Int,
  // Toward the head.
  pub readonly speed: Int = 0,
  // How far it has yet to move in this millisecond.
  pub readonly to_go: Int = 0,
  // Whether each of its cars has moved since it was last at rest.
  pub readonly has_rolled: Bool = false,
  pub readonly is_derailed: Bool = false,
  // A coupler is disarmed while it rests against a car that it was parted from, or that it hit
  // hard. It can push that car, but can't couple to it or hit it again.
  pub readonly is_tail_disarmed: Bool = false,
  pub readonly is_head_disarmed: Bool = false,
}
  claim @cars.size >= 1 and @couplings.size == @cars.size - 1
  claim every vehicle in @cars {
    vehicle.car.is_valid() and vehicle.car.accepts(vehicle.throttle)
  }
  // The path is just long enough for the cars, with no leg to spare at either end.
  claim @path.size >= 1
    and 0 <= @tail_gap < @path[0].length
    and 0 <= @head_gap < @path[@path.size - 1].length
  claim @tail_gap + row_length(@cars) + @head_gap == path_length(@path)
  claim -max_speed <= @speed <= max_speed and 0 <= @to_go <= max_speed
  claim not @is_derailed or @to_go == 0
  // Nothing else changes which cars it has, their order, or the way that they face.
  claim every method except [reverse, set_off, join, split_off, set_throttle] { @cars == old @cars }
  // A car that's at rest stays so until it moves, whatever it's joined to or split from.
  claim every method except [advance] { old @has_rolled or not @has_rolled }

pub spec fn row_length(cars: [Vehicle]) -> Int { cars.sum(vehicle => vehicle.car.length) }

pub spec fn path_length(path: [Leg]) -> Int { path.sum(leg => leg.length) }

// Returns how many times a car appears in all of the trains.
pub spec fn copies(trains: [Train], car: Car) -> Int { trains.sum(train => train.copies(car)) }

pub spec fn Train.copies(self, car: Car) -> Int { @cars.count(vehicle => vehicle.car == car) }

pub spec fn wrecks(trains: [Train]) -> Int { trains.count(train => train.is_derailed) }

// Says whether each train's path follows the rails.
pub spec fn are_on_rails(track: Track, trains: [Train]) -> Bool {
  every train in trains { track.has_path(train.path) }
}

// Returns how far along a leg the head is, given that it's the head's own leg or the next.
pub spec fn Train.start_on(self, leg: Leg) -> Int {
  if @head_gap == 0 { 0 } else { leg.length - @head_gap }
}

// Says whether the head is at the point `distance` along a leg, and would go on along that leg.
pub spec fn Train.is_facing(self, track: Track, leg: Leg, distance: Int) -> Bool {
  if @head_gap == 0 {
    distance == 0 and track.has_route(leg) and track.leads(@head_leg(), leg)
  } else {
    leg == @head_leg() and distance == leg.length - @head_gap
  }
}

// Says whether two trains have the same cars, facing the same way in the same places.
pub spec fn Train.stands_like(self, other: Train) -> Bool {
  @path == other.path
    and @tail_gap == other.tail_gap
    and @head_gap == other.head_gap
    and @cars.size == other.cars.size
    and every i, vehicle in @cars {
      vehicle.car == other.cars[i].car and vehicle.is_turned == other.cars[i].is_turned
    }
}

// Says whether two rows are the same cars, seen from opposite ends.
pub spec fn is_mirrored(cars: [Vehicle], before: [Vehicle]) -> Bool {
  cars.size == before.size and every i in 0..cars.size {
    was = before[cars.size - 1 - i]
    cars[i].car == was.car
      and cars[i].throttle == was.throttle
      and cars[i].is_turned != was.is_turned
  }
}

// Returns how many times a path runs over a leg, in either direction.
spec fn uses(path: [Leg], leg: Leg) -> Int {
  path.count(each => each == leg) + path.count(each => each == leg.turned())
}

// Lays the cars along the track from `start`, following the switches as they're set.
pub fn Train.new(track: Track, start: Position, cars: [Vehicle]) -> Train {
  claim if succeeds { result.cars == cars and not result.couplings.has(false) }
  claim if succeeds { track.has_path(result.path) and is_clear_of_itself(result) }

  if cars.is_empty() { fail Problem.no_cars }
  for vehicle in cars {
    if not vehicle.car.is_valid() { fail Problem.bad_car(vehicle.car.number) }
    if not vehicle.car.accepts(vehicle.throttle) { fail Problem.bad_throttle(vehicle.car.number) }
  }

  first =
    track.leg_from(PieceEnd { piece: start.piece, end: start.from }) else fail Problem.bad_position
  if not 0 <= start.distance <= first.length { fail Problem.bad_position }

  var path: List<Leg> = [first], tail_gap = start.distance
  var head_gap = first.length - tail_gap - total_length(cars)
  while head_gap < 0 {
    invariant track.has_path(path) and path[0] == first and head_gap <= path[path.size - 1].length
    invariant head_gap >= 0 or every leg: Leg { uses(path, leg) <= 1 }
    invariant every spot: Spot {
      passes(path, tail_gap, head_gap, spot) + passes(path, tail_gap, head_gap, spot.turned()) <= 1
    }

    :leg(next) = track.after(path[path.size - 1]) else fail Problem.no_room

    // On a circle, the head may come round to the tail's leg, but no farther than the tail.
    if next == first and -head_gap > tail_gap { fail Problem.no_room }
    proof what_leaves_enters(track, path, path[path.size - 1], next)
    proof what_leaves_enters(track, path, next.turned(), path[path.size - 1].turned())
    prove uses(path, next) == if next == first { 1 } else { 0 }
    path.push(next)
    head_gap += next.length
  }

  if tail_gap == first.length {
    path.remove(0)
    tail_gap = 0
  }

  if path.any(leg => path.any(other => leg.crosses(other))) { fail Problem.no_room }

  Train { cars, couplings: List.filled(cars.size - 1, true), path, tail_gap, head_gap }
}

fn Train.stretch(self, index: Int) -> Stretch {
  leg = @path[index]
  start = if index == 0 { @tail_gap } else { 0 }
  end = if index == @path.size - 1 { leg.length - @head_gap } else { leg.length }
  Stretch { leg, start, end }
}

pub fn Train.overlaps(self, other: Train) -> Bool {
  claim result or are_clear_of(self, other) by {
    if not result { stretches_settle_it(self, other) }
  }

  any i in 0..@path.size {
    any j in 0..other.path.size { @stretch(i).overlaps(other.stretch(j)) }
  }
}

pub fn Train.head_leg(self) -> Leg { @path[@path.size - 1] }

pub fn Train.head(self) -> Tip { Tip { leg: @head_leg(), gap: @head_gap } }

pub fn Train.tail(self) -> Tip { Tip { leg: @path[0].turned(), gap: @tail_gap } }

pub fn Train.tail_car(self) -> Int { @cars[0].car.number }

pub fn Train.head_car(self) -> Int { @cars[@cars.size - 1].car.number }

// If the train is on the route that crosses `leg`, returns the number of its car that's over the
// middle of that route, or else nearest to it. Of two that are equally near, it's the lower.
pub fn Train.car_across(self, leg: Leg) -> Int? {
  claim (result is not none) == any own in @path { own.crosses(leg) }

  // On a circle, it may be on that route with both its ends.
  var candidates = List<(Int, Int)>()
  for at, own in @path {
    if not own.crosses(leg) { continue }

    // Distances are doubled, since the middle may be halfway through a nanometer.
    middle = 2 * @path[..at].sum(each => each.length) + own.length
    var start = 2 * @tail_gap
    for vehicle in @cars {
      end = start + 2 * vehicle.car.length
      distance = if middle < start { start - middle } else { max(middle - end, 0) }
      candidates.push((distance, vehicle.car.number))
      start = end
    }
  }

  candidates.min().map(((_, number)) => number)
}

pub fn Train.covers(self, piece: Int) -> Bool {
  claim result == any leg in @path { leg.piece == piece }

  @path.any(leg => leg.piece == piece)
}

pub fn Train.find(self, number: Int) -> Int? {
  @cars.find_where(vehicle => vehicle.car.number == number)
}

pub fn Train.set_throttle(edit self, index: Int, throttle: Int) {
  claim @stands_like(old self) and @couplings == old @couplings
  claim if fails { identical(self, old self) }

  edit vehicle = @cars[index]
  if not vehicle.car.accepts(throttle) { fail Problem.bad_throttle(vehicle.car.number) }
  vehicle.throttle = throttle
}

// Swaps the head and the tail. Nothing moves on the track.
pub fn Train.reverse(edit self) {
  claim every car: Car {
    every spot: Spot { has_front(self, car, spot) == has_front(old self, car, spot) }
  }

  claim is_mirrored(@cars, old @cars) and @couplings == (old @couplings).reversed()
  claim every car: Car { @copies(car) == (old self).copies(car) }
  claim @path == (old @path).reversed().map(leg => leg.turned())
  claim @tail_gap == old @head_gap and @head_gap == old @tail_gap
  claim every link: Link { holds(self, link) == holds(old self, link) }
  claim every spot: Spot {
    heading_over(self, spot) == heading_over(old self, spot.turned())
  }

  claim every track: Track {
    if track.has_path(old @path) { track.has_path(@path) }
  }

  @cars.reverse()
  for edit vehicle in @cars { vehicle.is_turned = not vehicle.is_turned }
  @couplings.reverse()
  @path = @path.reversed().map(leg => leg.turned())
  swap(edit @tail_gap, edit @head_gap)
  swap(edit @is_tail_disarmed, edit @is_head_disarmed)
  @speed = -@speed
  @to_go = 0
  proof reversing_moves_nothing(old self, self)
}

// Begins a millisecond at the given speed, with the head as the leading end.
pub fn Train.set_off(edit self, speed: Int) {
  proved require -max_speed <= speed <= max_speed
  claim every car: Car {
    every spot: Spot { has_front(self, car, spot) == has_front(old self, car, spot) }
  }

  claim @cars == old @cars or is_mirrored(@cars, old @cars)
  claim @is_derailed == old @is_derailed
  claim every spot: Spot { layers(self, spot) == layers(old self, spot) }
  claim every link: Link { holds(self, link) == holds(old self, link) }
  claim every car: Car { @copies(car) == (old self).copies(car) }
  claim every track: Track {
    if track.has_path(old @path) { track.has_path(@path) }
  }

  if @is_derailed { return }
  @speed = speed
  if @speed < 0 { @reverse() }
  if @speed == 0 { @has_rolled = false }
  @to_go = @speed
}

// Moves the head along `leg`, which is the next one if the head is at the end of its own.
pub fn Train.advance(edit self, leg: Leg, distance: Int) {
  require 0 < distance <= if @head_gap == 0 { leg.length } else { @head_gap }
  proved require distance <= @to_go
  claim @to_go == old @to_go - distance
  claim every track: Track {
    if track.has_path(old @path) and (old @head_gap > 0 or (old self).is_facing(track, leg, 0)) {
      has_advanced(track, old self, self, distance)
    }
  }

  claim if old @head_gap == 0 or leg == (old self).head_leg() {
    has_moved(old self, self, leg, distance)
  }

  claim every track: Track {
    if track.has_path(old @path) and (old @head_gap > 0 or (old self).is_facing(track, leg, 0)) {
      track.has_path(@path)
    }
  }

  if @head_gap == 0 {
    @path.push(leg)
    @head_gap = leg.length
  }

  @head_gap -= distance
  @tail_gap += distance
  spec path = @path
  spec tail_gap = @tail_gap
  while @tail_gap >= @path[0].length {
    invariant @path.size <= path.size and path[path.size - @path.size..] == @path
    invariant path_length(path[..path.size - @path.size]) + @tail_gap == tail_gap
    invariant every spot: Spot {
      passes(@path, @tail_gap, @head_gap, spot) <= passes(path, tail_gap, @head_gap, spot)
    }

    @tail_gap -= @path.remove(0).length
  }

  @to_go -= distance
  @has_rolled = true

  prove every track: Track {
    if track.has_path(old @path) and (old @head_gap > 0 or (old self).is_facing(track, leg, 0)) {
      has_advanced(track, old self, self, distance)
    }
  } by {
    advancing_rolls(
      track,
      old self,
      self,
      path[..path.size - @path.size],
      path[(old @path).size..],
      distance,
    )
  }
}

// Adds a train whose tail is touching this one's head, without coupling to it. The two go on at
// the given speed.
pub fn Train.join(edit self, take ahead: Train, speed: Int) {
  proved require -max_speed <= speed <= max_speed
  require if @head_gap == 0 {
    ahead.tail_gap == 0
  } else {
    ahead.path[0] == @head_leg() and ahead.tail_gap + @head_gap == @head_leg().length
  }

  claim @cars == old @cars + ahead.cars
  claim @couplings == old @couplings + [false] + ahead.couplings
  claim every car: Car {
    every spot: Spot {
      has_front(self, car, spot) == (has_front(old self, car, spot) or has_front(ahead, car, spot))
    }
  }

  claim @is_derailed == old @is_derailed
  claim ahead.has_rolled or not @has_rolled
  claim every link: Link {
    holds(self, link) == (holds(old self, link) or holds(ahead, link))
  }

  claim every spot: Spot {
    heading_over(self, spot) == heading_over(old self, spot) + heading_over(ahead, spot)
  }

  claim every track: Track {
    is_touching = (old self).is_facing(track, ahead.path[0], ahead.tail_gap)
    if is_touching and track.has_path(old @path) and track.has_path(ahead.path) {
      track.has_path(@path)
    }
  }

  @speed = speed
  @to_go = 0
  @has_rolled = @has_rolled and ahead.has_rolled

  // Unless they meet on a joint in the rails, both paths have the leg where they do.
  if @head_gap > 0 { @path.pop() }
  @path.extend(ahead.path)
  @head_gap = ahead.head_gap
  @is_head_disarmed = ahead.is_head_disarmed
  @couplings.push(false)
  @couplings.extend(ahead.couplings)
  @cars.extend(ahead.cars)
  proof parts_make_the_whole(old self, ahead, self)
}

// Removes the cars from `index` on, and returns them as a train of their own.
pub fn Train.split_off(edit self, index: Int) -> Train {
  require 0 < index < @cars.size
  proved require @couplings.get(index - 1) == false
  claim every link: Link {
    (holds(self, link) or holds(result, link)) == holds(old self, link)
  }

  claim @cars == (old @cars)[..index] and result.cars == (old @cars)[index..]
  claim @couplings == (old @couplings)[..index - 1]
    and result.couplings == (old @couplings)[index..]
  claim every car: Car {
    every spot: Spot {
      has_front(old self, car, spot) == (has_front(self, car, spot) or has_front(result, car, spot))
    }
  }

  claim @is_derailed == old @is_derailed and result.is_derailed == @is_derailed
  claim result.has_rolled == old @has_rolled
  claim every spot: Spot {
    heading_over(self, spot) + heading_over(result, spot) == heading_over(old self, spot)
  }

  claim every track: Track {
    if track.has_path(old @path) { track.has_path(@path) and track.has_path(result.path) }
  }

  distance = total_length(@cars[..index])
  (last, end) = @locate(distance, :tailward)
  (first, start) = @locate(distance, :headward)
  ahead = Train {
    cars: @cars.split_off(index),
    couplings: @couplings.split_off(index),
    path: copy @path[first..],
    tail_gap: start,
    head_gap: @head_gap,
    speed: @speed,
    has_rolled: @has_rolled,
    is_derailed: @is_derailed,
    is_head_disarmed: @is_head_disarmed,
  }

  @is_head_disarmed = true
  @couplings.pop()
  @path.truncate(last + 1)
  @head_gap = @path[last].length - end
  proof parts_make_the_whole(self, ahead, old self)
  ahead
}

// Closes or opens the coupling between the car at `index` and the next.
pub fn Train.set_coupling(edit self, index: Int, is_coupled: Bool) {
  @couplings[index] = is_coupled
}

pub fn Train.disarm_head(edit self) { @is_head_disarmed = true }

pub fn Train.rearm_head(edit self) { @is_head_disarmed = false }

pub fn Train.rearm_tail(edit self) { @is_tail_disarmed = false }

// Returns the cars that are coupled to one, itself included, from its front to its rear.
pub fn Train.coupled_cars(self, index: Int) -> List<Int> {
  first = @couplings[..index].find_last_where(is_coupled => not is_coupled).map(at => at + 1) else 0
  last = @couplings[index..].find(false).map(at => index + at) else (@cars.size - 1)
  numbers = @cars[first..last + 1].map(vehicle => vehicle.car.number)
  if @cars[index].is_turned { numbers } else { numbers.reversed() }
}

// Gives up the rest of this millisecond's distance, but keeps the speed.
pub fn Train.wait(edit self) { @to_go = 0 }

pub fn Train.stop(edit self) { (@speed, @to_go, @has_rolled) = (0, 0, false) }

pub fn Train.derail(edit self) {
  @stop()
  @is_derailed = true
}

pub fn Train.rerail(edit self) { @is_derailed = false }

// A point that's exactly on a joint in the rails is on two legs, and this chooses between them.
type Side = tailward | headward

// Returns the index of the leg that's `distance` ahead of the tail, and how far into it that is.
fn Train.locate(self, distance: Int, side: Side) -> (Int, Int) {
  claim 0 <= result.0 < @path.size
  claim path_length(@path[..result.0]) + result.1 == @tail_gap + distance
  claim if side is :tailward {
    result.1 <= @path[result.0].length and (result.1 > 0 or result.0 == 0)
  } else {
    result.1 < @path[result.0].length and (result.1 >= 0 or result.0 == 0)
  }

  var rest = @tail_gap + distance
  for index, leg in @path {
    if rest < leg.length or (rest == leg.length and side is :tailward) { return (index, rest) }
    rest -= leg.length
  }

  panic("a train's path is as long as its cars")
}

// Returns how far a point of the car at `index` is from the start of the path.
spec fn Train.point_at(self, index: Int, behind_front: Int) -> Int {
  start = @tail_gap + row_length(@cars.first_items(index))
  vehicle = @cars.get(index) else return start
  start + if vehicle.is_turned { behind_front } else { vehicle.car.length - behind_front }
}

// Says whether some axle has reached the leg at `index`.
pub spec fn Train.has_reached(self, index: Int) -> Bool {
  0 <= index < @path.size and any i, vehicle in @cars {
    any axle in vehicle.car.axles { @point_at(i, axle) >= path_length(@path[..index]) }
  }
}

// Says whether every axle has left the leg at `index`.
pub spec fn Train.has_left(self, index: Int) -> Bool {
  0 <= index < @path.size and every i, vehicle in @cars {
    every axle in vehicle.car.axles { @point_at(i, axle) > path_length(@path[..index + 1]) }
  }
}

// Returns the legs from the last axle to the first. A wheel on a joint in the rails touches both.
pub fn Train.wheel_path(self) -> [Leg] {
  claim every leg: Leg {
    result.has(leg)
      == any index, own in @path { own == leg and @has_reached(index) and not @has_left(index) }
  }

  @path[@last_axle_leg()..@first_axle_leg() + 1]
}

// Returns the legs behind those, which only the tail's overhang is over.
pub fn Train.tail_overhang(self) -> [Leg] {
  claim every leg: Leg {
    result.has(leg) == any index, own in @path { own == leg and @has_left(index) }
  }

  @path[..@last_axle_leg()]
}

// Returns the legs that only the head's overhang is over.
pub fn Train.head_overhang(self) -> [Leg] {
  claim every leg: Leg {
    result.has(leg) == any index, own in @path { own == leg and not @has_reached(index) }
  }

  @path[@first_axle_leg() + 1..]
}

// Returns the index of the leg under the axle that's nearest the tail.
fn Train.last_axle_leg(self) -> Int {
  claim 0 <= result < @path.size
  claim every index in 0..@path.size { @has_left(index) == (index < result) } by {
    path_grows(@path, index + 1, result)
    path_grows(@path, result + 1, index + 1)
  }

  @locate(@last_axle(), :tailward).0
}

// Returns the index of the leg under the axle that's nearest the head.
fn Train.first_axle_leg(self) -> Int {
  claim 0 <= result < @path.size
  claim every index in 0..@path.size { @has_reached(index) == (index <= result) } by {
    path_grows(@path, index, result)
    path_grows(@path, result + 1, index)
  }

  @locate(@first_axle(), :headward).0
}

// Returns how far the axle that's nearest the tail is ahead of the tail.
fn Train.last_axle(self) -> Int {
  claim any axle in @cars[0].car.axles { result == @point_at(0, axle) - @tail_gap }
  claim every i, vehicle in @cars {
    every axle in vehicle.car.axles { result <= @point_at(i, axle) - @tail_gap }
  }

  prove every i in 1..@cars.size { @cars[0].car.length <= row_length(@cars[..i]) } by {
    row_grows(@cars, 1, i)
  }

  @cars[0].axle_range().0
}

// Returns how far the axle that's nearest the head is ahead of the tail.
fn Train.first_axle(self) -> Int {
  claim any axle in @cars[@cars.size - 1].car.axles {
    result == @point_at(@cars.size - 1, axle) - @tail_gap
  }

  claim every i, vehicle in @cars {
    every axle in vehicle.car.axles { @point_at(i, axle) - @tail_gap <= result }
  }

  last = @cars.size - 1
  prove every i in 0..last {
    row_length(@cars[..i]) + @cars[i].car.length <= row_length(@cars[..last])
  } by {
    row_grows(@cars, i + 1, last)
  }

  total_length(@cars[..last]) + @cars[last].axle_range().1
}

// Says whether a position is that of the point `behind_front` on the car at `index`, and faces the
// way that the car does.
spec fn Train.is_point(self, position: Position, index: Int, behind_front: Int) -> Bool {
  vehicle = @cars.get(index) else return false
  any at, leg in @path {
    along = if vehicle.is_turned { leg.length - position.distance } else { position.distance }
    position.piece == leg.piece
      and position.from == (if vehicle.is_turned { leg.to } else { leg.from })
      and 0 <= along <= leg.length
      and path_length(@path[..at]) + along == @point_at(index, behind_front)
  }
}

pub fn Train.whereabouts(self, index: Int) -> Whereabouts {
  claim @is_point(result.front, index, 0) and @is_point(result.rear, index, @cars[index].car.length)
  claim result.axles.size == @cars[index].car.axles.size
  claim every i, axle in @cars[index].car.axles { @is_point(result.axles[i], index, axle) }
  claim @covers(result.front.piece) and @covers(result.rear.piece)
  claim every axle in result.axles { @covers(axle.piece) }

  vehicle = @cars[index]
  start = total_length(@cars[..index])
  Whereabouts {
    front: @position(vehicle, start, 0),
    rear: @position(vehicle, start, vehicle.car.length),
    axles: vehicle.car.axles.map(axle => @position(vehicle, start, axle)),
    speed: if vehicle.is_turned { -@speed } else { @speed },
    is_derailed: @is_derailed,
  }
}

// Returns the position of a point of a car that begins `start` ahead of the tail. On a joint in the
// rails, that's on the piece in front of the point, or for the very front, the one under the car.
fn Train.position(self, vehicle: Vehicle, start: Int, behind_front: Int) -> Position {
  side: Side = if vehicle.is_turned == (behind_front == 0) { :headward } else { :tailward }
  (index, distance) = @locate(start + vehicle.along(behind_front), side)
  leg = @path[index]
  if vehicle.is_turned {
    Position { piece: leg.piece, from: leg.to, distance: leg.length - distance }
  } else {
    Position { piece: leg.piece, from: leg.from, distance }
  }
}

proof fn row_grows(cars: [Vehicle], near: Int, far: Int) {
  require every vehicle in cars { vehicle.car.length > 0 }
  claim if 0 <= near <= far <= cars.size { row_length(cars[..near]) <= row_length(cars[..far]) }
}

proof fn path_grows(path: [Leg], near: Int, far: Int) {
  claim if 0 <= near <= far <= path.size { path_length(path[..near]) <= path_length(path[..far]) }
}

proof fn stretches_settle_it(train: Train, other: Train) {
  require every i in 0..train.path.size {
    every j in 0..other.path.size { not train.stretch(i).overlaps(other.stretch(j)) }
  }

  claim are_clear_of(train, other)

  prove every spot: Spot {
    every theirs: Spot {
      if layers(train, spot) > 0 and layers(other, theirs) > 0 {
        spot != theirs and can_share(spot.leg, theirs.leg)
      }
    }
  } by {
    own = if heading_over(train, spot) > 0 { spot } else { spot.turned() }
    their = if heading_over(other, theirs) > 0 { theirs } else { theirs.turned() }
    prove not train.stretch(leg_over(train, own)).overlaps(other.stretch(leg_over(other, their)))
  }
}

pub proof fn passes_alike(train: Train, other: Train) {
  require train.stands_like(other)
  claim every index: Int {
    train.has_reached(index) == other.has_reached(index)
      and train.has_left(index) == other.has_left(index)
  }

  prove every i in 0..train.cars.size {
    every axle: Int { train.point_at(i, axle) == other.point_at(i, axle) }
  }
}

pub proof fn reaches_before_leaving(train: Train) {
  claim every index: Int {
    if train.has_left(index) { train.has_reached(index) }
  }

  prove train.cars[0].car.axles.has(train.cars[0].car.axles[0])
}
