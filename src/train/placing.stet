// Lays a new train on the track, and finds whether it overlaps another.

part of train

// Lays the cars along the track from `start`, following the switches as they're set.
pub fn Train.new(track: Track, start: Position, cars: [Vehicle]) -> Train {
  claim if succeeds { result.cars == cars and not result.couplings.has(false) }
  claim if succeeds { track.has_path(result.path) and is_clear_of_itself(result) }

  if cars.is_empty() { fail Problem.no_cars }
  for vehicle in cars {
    if not vehicle.car.is_valid() { fail Problem.bad_car(vehicle.car.number) }
    if not vehicle.car.accepts(vehicle.throttle) { fail Problem.bad_throttle(vehicle.car.number) }
  }

  first =
    track.leg_from(PieceEnd { piece: start.piece, end: start.from }) else fail Problem.bad_position
  if not 0 <= start.distance <= first.length { fail Problem.bad_position }

  var path: List<Leg> = [first], tail_gap = start.distance
  var head_gap = first.length - tail_gap - total_length(cars)
  while head_gap < 0 {
    invariant track.has_path(path) and path[0] == first and head_gap <= path[path.size - 1].length
    invariant head_gap >= 0 or every leg: Leg { uses(path, leg) <= 1 }
    invariant every spot: Spot {
      passes(path, tail_gap, head_gap, spot) + passes(path, tail_gap, head_gap, spot.turned()) <= 1
    }

    :leg(next) = track.after(path[path.size - 1]) else fail Problem.no_room

    // On a circle, the head may come round to the tail's leg, but no farther than the tail.
    if next == first and -head_gap > tail_gap { fail Problem.no_room }
    proof what_leaves_enters(track, path, path[path.size - 1], next)
    proof what_leaves_enters(track, path, next.turned(), path[path.size - 1].turned())
    prove uses(path, next) == if next == first { 1 } else { 0 }
    path.push(next)
    head_gap += next.length
  }

  if tail_gap == first.length {
    path.remove(0)
    tail_gap = 0
  }

  if path.any(leg => path.any(other => leg.crosses(other))) { fail Problem.no_room }

  Train { cars, couplings: List.filled(cars.size - 1, true), path, tail_gap, head_gap }
}

// Returns how many times a path runs over a leg, in either direction.
spec fn uses(path: [Leg], leg: Leg) -> Int {
  path.count(each => each == leg) + path.count(each => each == leg.turned())
}

pub fn Train.overlaps(self, other: Train) -> Bool {
  claim result or are_clear_of(self, other) by {
    if not result { stretches_settle_it(self, other) }
  }

  any i in 0..@path.size {
    any j in 0..other.path.size { @stretch(i).overlaps(other.stretch(j)) }
  }
}

// The part of a leg that a train covers, measured from the start of the leg.
data Stretch { leg: Leg, start: Int, end: Int }

fn Stretch.overlaps(self, other: Stretch) -> Bool {
  if @leg == other.leg { return other.start < @end and @start < other.end }
  if @leg != other.leg.turned() { return @leg.crosses(other.leg) }
  @leg.length - other.end < @end and @start < @leg.length - other.start
}

fn Train.stretch(self, index: Int) -> Stretch {
  leg = @path[index]
  start = if index == 0 { @tail_gap } else { 0 }
  end = if index == @path.size - 1 { leg.length - @head_gap } else { leg.length }
  Stretch { leg, start, end }
}
