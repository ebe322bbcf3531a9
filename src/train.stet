// A row of cars that touch each other, and the track that they stand on.
//
// A train has no fixed direction on the layout, which a reversing loop would make meaningless.
// Instead it keeps its own path, and both that and its cars are listed from its tail to its head.
// It only ever moves head first, and to go the other way it's reversed, which swaps those two ends.

import ./couplers { Link, holds }
import ./problem { Problem }
import ./spacing {
  Spot, are_clear_of, can_share, has_moved, heading_over, is_clear_of_itself, layers, leg_over,
  passes, what_leaves_enters,
}
import ./stock { Car, Vehicle, total_length }
import ./tips { Tip }
import ./track { End, Leg, PieceEnd, Track }
import ./travel {
  advancing_rolls, has_front, has_advanced, parts_make_the_whole, reversing_moves_nothing,
}
import ./units { max_speed }

part train/placing, train/moving, train/joining, train/axles, train/positions, train/lemmas

pub type Train {
  pub readonly cars: List<Vehicle>,
  // Whether each car is coupled to the next. If it isn't, it can push that car, but not pull it.
  pub readonly couplings: List<Bool>,
  // The legs that some part of a car is over. A leg that the train only touches isn't one of them.
  pub readonly path: List<Leg>,
  // How much of the first leg is behind the tail, and how much of the last is ahead of the head.
  pub readonly tail_gap: Int,
  pub readonly head_gap: Int,
  // Toward the head.
  pub readonly speed: Int = 0,
  // How far it has yet to move in this millisecond.
  pub readonly to_go: Int = 0,
  // Whether each of its cars has moved since it was last at rest.
  pub readonly has_rolled: Bool = false,
  pub readonly is_derailed: Bool = false,
  // A coupler is disarmed while it rests against a car that it was parted from, or that it hit
  // hard. It can push that car, but can't couple to it or hit it again.
  pub readonly is_tail_disarmed: Bool = false,
  pub readonly is_head_disarmed: Bool = false,
}
  claim @cars.size >= 1 and @couplings.size == @cars.size - 1
  claim every vehicle in @cars {
    vehicle.car.is_valid() and vehicle.car.accepts(vehicle.throttle)
  }
  // The path is just long enough for the cars, with no leg to spare at either end.
  claim @path.size >= 1
    and 0 <= @tail_gap < @path[0].length
    and 0 <= @head_gap < @path[@path.size - 1].length
  claim @tail_gap + row_length(@cars) + @head_gap == path_length(@path)
  claim -max_speed <= @speed <= max_speed and 0 <= @to_go <= max_speed
  claim not @is_derailed or @to_go == 0
  // Nothing else changes which cars it has, their order, or the way that they face.
  claim every method except [reverse, set_off, join, split_off, set_throttle] { @cars == old @cars }
  // A car that's at rest stays so until it moves, whatever it's joined to or split from.
  claim every method except [advance] { old @has_rolled or not @has_rolled }

pub spec fn row_length(cars: [Vehicle]) -> Int { cars.sum(vehicle => vehicle.car.length) }

pub spec fn path_length(path: [Leg]) -> Int { path.sum(leg => leg.length) }

// Returns how many times a car appears in all of the trains.
pub spec fn copies(trains: [Train], car: Car) -> Int { trains.sum(train => train.copies(car)) }

pub spec fn Train.copies(self, car: Car) -> Int { @cars.count(vehicle => vehicle.car == car) }

pub spec fn wrecks(trains: [Train]) -> Int { trains.count(train => train.is_derailed) }

// Says whether each train's path follows the rails.
pub spec fn are_on_rails(track: Track, trains: [Train]) -> Bool {
  every train in trains { track.has_path(train.path) }
}

// Returns how far along a leg the head is, given that it's the head's own leg or the next.
pub spec fn Train.start_on(self, leg: Leg) -> Int {
  if @head_gap == 0 { 0 } else { leg.length - @head_gap }
}

// Says whether the head is at the point `distance` along a leg, and would go on along that leg.
pub spec fn Train.is_facing(self, track: Track, leg: Leg, distance: Int) -> Bool {
  if @head_gap == 0 {
    distance == 0 and track.has_route(leg) and track.leads(@head_leg(), leg)
  } else {
    leg == @head_leg() and distance == leg.length - @head_gap
  }
}

// Says whether two trains have the same cars, facing the same way in the same places.
pub spec fn Train.stands_like(self, other: Train) -> Bool {
  @path == other.path
    and @tail_gap == other.tail_gap
    and @head_gap == other.head_gap
    and @cars.size == other.cars.size
    and every i, vehicle in @cars {
      vehicle.car == other.cars[i].car and vehicle.is_turned == other.cars[i].is_turned
    }
}

// Says whether two rows are the same cars, seen from opposite ends.
pub spec fn is_mirrored(cars: [Vehicle], before: [Vehicle]) -> Bool {
  cars.size == before.size and every i in 0..cars.size {
    was = before[cars.size - 1 - i]
    cars[i].car == was.car
      and cars[i].throttle == was.throttle
      and cars[i].is_turned != was.is_turned
  }
}

pub fn Train.head_leg(self) -> Leg { @path[@path.size - 1] }

pub fn Train.head(self) -> Tip { Tip { leg: @head_leg(), gap: @head_gap } }

pub fn Train.tail(self) -> Tip { Tip { leg: @path[0].turned(), gap: @tail_gap } }

pub fn Train.tail_car(self) -> Int { @cars[0].car.number }

pub fn Train.head_car(self) -> Int { @cars[@cars.size - 1].car.number }

pub fn Train.covers(self, piece: Int) -> Bool {
  claim result == any leg in @path { leg.piece == piece }

  @path.any(leg => leg.piece == piece)
}

pub fn Train.find(self, number: Int) -> Int? {
  @cars.find_where(vehicle => vehicle.car.number == number)
}

pub fn Train.set_throttle(edit self, index: Int, throttle: Int) {
  claim @stands_like(old self) and @couplings == old @couplings
  claim if fails { identical(self, old self) }

  edit vehicle = @cars[index]
  if not vehicle.car.accepts(throttle) { fail Problem.bad_throttle(vehicle.car.number) }
  vehicle.throttle = throttle
}

// Closes or opens the coupling between the car at `index` and the next.
pub fn Train.set_coupling(edit self, index: Int, is_coupled: Bool) {
  @couplings[index] = is_coupled
}

pub fn Train.disarm_head(edit self) { @is_head_disarmed = true }

pub fn Train.rearm_head(edit self) { @is_head_disarmed = false }

pub fn Train.rearm_tail(edit self) { @is_tail_disarmed = false }

// Returns the cars that are coupled to one, itself included, from its front to its rear.
pub fn Train.coupled_cars(self, index: Int) -> List<Int> {
  first = @couplings[..index].find_last_where(is_coupled => not is_coupled).map(at => at + 1) else 0
  last = @couplings[index..].find(false).map(at => index + at) else (@cars.size - 1)
  numbers = @cars[first..last + 1].map(vehicle => vehicle.car.number)
  if @cars[index].is_turned { numbers } else { numbers.reversed() }
}

// Gives up the rest of this millisecond's distance, but keeps the speed.
pub fn Train.wait(edit self) { @to_go = 0 }

pub fn Train.stop(edit self) { (@speed, @to_go, @has_rolled) = (0, 0, false) }

pub fn Train.derail(edit self) {
  @stop()
  @is_derailed = true
}

pub fn Train.rerail(edit self) { @is_derailed = false }

// A point that's exactly on a joint in the rails is on two legs, and this chooses between them.
type Side = tailward | headward

// Returns the index of the leg that's `distance` ahead of the tail, and how far into it that is.
fn Train.locate(self, distance: Int, side: Side) -> (Int, Int) {
  claim 0 <= result.0 < @path.size
  claim path_length(@path[..result.0]) + result.1 == @tail_gap + distance
  claim if side is :tailward {
    result.1 <= @path[result.0].length and (result.1 > 0 or result.0 == 0)
  } else {
    result.1 < @path[result.0].length and (result.1 >= 0 or result.0 == 0)
  }

  var rest = @tail_gap + distance
  for index, leg in @path {
    if rest < leg.length or (rest == leg.length and side is :tailward) { return (index, rest) }
    rest -= leg.length
  }

  panic("a train's path is as long as its cars")
}
