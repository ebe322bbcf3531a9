// Where each car's front is and which way it faces, and what it means for that to have moved along
// the rails. Nothing here is compiled.

import ./spacing { Spot }
import ./stock { Car, Vehicle }
import ./track { Leg, Track }
import ./train { Train, is_mirrored, path_length, row_length }
import ./units { max_speed }

// Returns the spot that's `distance` along a path, if it's that long.
pub spec fn spot_at(path: [Leg], distance: Int) -> Spot? {
  opaque
  first = path.first() else return none
  if distance < 0 { return none }
  if distance < first.length { return Spot { leg: first, at: distance } }
  spot_at(path[1..], distance - first.length)
}

// Returns the spot under the very front of a car, in the direction that the car faces.
pub spec fn front_of(train: Train, index: Int) -> Spot? {
  vehicle = train.cars.get(index) else return none
  start = train.tail_gap + row_length(train.cars[..index])
  if vehicle.is_turned {
    turned(spot_at(train.path, start))
  } else {
    spot_at(train.path, start + vehicle.car.length - 1)
  }
}

spec fn turned(spot: Spot?) -> Spot? { (try spot).turned() }

pub spec fn has_front(train: Train, car: Car, spot: Spot) -> Bool {
  any index, vehicle in train.cars { vehicle.car == car and front_of(train, index) == spot }
}

pub spec fn is_front_at(trains: [Train], car: Car, spot: Spot) -> Bool {
  any train in trains { has_front(train, car, spot) }
}

spec fn is_next(track: Track, spot: Spot, next: Spot) -> Bool {
  if spot.at + 1 < spot.leg.length { return next.leg == spot.leg and next.at == spot.at + 1 }
  next.at == 0
    and track.leads(spot.leg, next.leg)
    and track.has_route(spot.leg)
    and track.has_route(next.leg)
}

// Says whether going straight on from one spot for `distance` brings you to the other.
pub spec fn is_along(track: Track, from: Spot?, to: Spot?, distance: Int) -> Bool {
  decreases distance

  end = to else return false
  if distance <= 0 { return from == to }
  any last: Spot {
    is_next(track, last, end) and is_along(track, from, last, distance - 1)
  }
}

// Says whether each car of a train has gone `distance` toward the head, and faces as it did.
pub spec fn has_advanced(track: Track, was: Train, now: Train, distance: Int) -> Bool {
  distance >= 0 and now.cars == was.cars and every index, vehicle in now.cars {
    if vehicle.is_turned {
      is_along(track, front_of(now, index), front_of(was, index), distance)
    } else {
      is_along(track, front_of(was, index), front_of(now, index), distance)
    }
  }
}

// Says whether each car is where it would be if it had gone a millisecond's distance at most,
// forward or backward along the rails. A car that had jumped or turned round wouldn't be.
pub spec fn is_within_reach(track: Track, trains: [Train], before: [Train]) -> Bool {
  every car: Car {
    every spot: Spot {
      if is_front_at(trains, car, spot) {
        any was: Spot { is_front_at(before, car, was) and is_near(track, was, spot) }
      }
    }
  }
}

spec fn is_near(track: Track, spot: Spot, other: Spot) -> Bool {
  any distance in 0..=max_speed {
    is_along(track, spot, other, distance) or is_along(track, other, spot, distance)
  }
}

pub proof fn spot_of_joined(path: [Leg], more: [Leg], distance: Int) {
  claim spot_at(path + more, distance)
    == if distance < path_length(path) {
      spot_at(path, distance)
    } else {
      spot_at(more, distance - path_length(path))
    }

  if path.first() is some(first) { spot_of_joined(path[1..], more, distance - first.length) }
}

proof fn spot_exists(path: [Leg], distance: Int) {
  claim (spot_at(path, distance) is not none) == (0 <= distance < path_length(path))

  if path.first() is some(first) { spot_exists(path[1..], distance - first.length) }
}

proof fn spot_of_reversed(path: [Leg], distance: Int) {
  claim spot_at(path.reversed().map(leg => leg.turned()), distance)
    == turned(spot_at(path, path_length(path) - 1 - distance))

  if path.first() is some(first) {
    rest = path[1..].reversed().map(leg => leg.turned())
    prove path_length(rest) == path_length(path[1..])
    spot_of_reversed(path[1..], distance)
    spot_of_joined(rest, [first.turned()], distance)
  }
}

proof fn spots_are_in_turn(track: Track, path: [Leg], distance: Int) {
  require track.has_path(path)
  claim if spot_at(path, distance) is some(spot) and spot_at(path, distance + 1) is some(next) {
    is_next(track, spot, next) and is_next(track, next.turned(), spot.turned())
  }

  if path.first() is some(first) { spots_are_in_turn(track, path[1..], distance - first.length) }
}

proof fn path_leads_along(track: Track, path: [Leg], start: Int, distance: Int) {
  require track.has_path(path)
    and 0 <= start
    and 0 <= distance
    and start + distance < path_length(path)
  claim is_along(track, spot_at(path, start), spot_at(path, start + distance), distance)
  claim is_along(
    track,
    turned(spot_at(path, start + distance)),
    turned(spot_at(path, start)),
    distance,
  )
  decreases distance

  spot_exists(path, start)
  if distance > 0 {
    path_leads_along(track, path, start, distance - 1)
    spots_are_in_turn(track, path, start + distance - 1)
    path_leads_along(track, path, start + 1, distance - 1)
    spots_are_in_turn(track, path, start)
  }
}

proof fn along_adds_up(
  track: Track,
  from: Spot?,
  by_way_of: Spot?,
  to: Spot?,
  first: Int,
  second: Int,
) {
  require first >= 0 and second >= 0
  claim if is_along(track, from, by_way_of, first) and is_along(track, by_way_of, to, second) {
    is_along(track, from, to, first + second)
  }

  decreases second

  if second > 0 {
    prove every last: Spot {
      if is_along(track, from, by_way_of, first) and is_along(track, by_way_of, last, second - 1) {
        is_along(track, from, last, first + second - 1)
      }
    } by {
      along_adds_up(track, from, by_way_of, last, first, second - 1)
    }
  }
}

proof fn car_is_within_row(train: Train, index: Int) {
  require 0 <= index < train.cars.size
  claim 0 <= row_length(train.cars[..index])
  claim row_length(train.cars[..index])
      + train.cars[index].car.length
      + row_length(train.cars[index + 1..])
    == row_length(train.cars)
  claim row_length(train.cars[index + 1..]) >= 0
}

pub proof fn reversing_moves_nothing(was: Train, now: Train) {
  require is_mirrored(now.cars, was.cars) and now.tail_gap == was.head_gap
  require now.path == was.path.reversed().map(leg => leg.turned())
  claim every car: Car {
    every spot: Spot { has_front(now, car, spot) == has_front(was, car, spot) }
  }

  last = now.cars.size - 1
  prove every index in 0..now.cars.size { front_of(now, index) == front_of(was, last - index) } by {
    mirrored_rows_match(now.cars, was.cars, index)
    start = now.tail_gap + row_length(now.cars[..index])
    spot_of_reversed(was.path, start)
    spot_of_reversed(was.path, start + now.cars[index].car.length - 1)
  }
}

proof fn mirrored_rows_match(cars: [Vehicle], before: [Vehicle], count: Int) {
  require is_mirrored(cars, before) and 0 <= count <= cars.size
  claim row_length(cars[..count]) == row_length(before[cars.size - count..])
  decreases count

  if count > 0 { mirrored_rows_match(cars, before, count - 1) }
}

// Says whether a train is one part of another, which has `legs_behind` more legs behind it.
pub spec fn is_part_of(part: Train, whole: Train, cars_behind: Int, legs_behind: Int) -> Bool {
  0 <= cars_behind <= whole.cars.size - part.cars.size
    and 0 <= legs_behind <= whole.path.size - part.path.size
    and whole.cars[cars_behind..cars_behind + part.cars.size] == part.cars
    and whole.path[legs_behind..legs_behind + part.path.size] == part.path
    and path_length(whole.path[..legs_behind]) + part.tail_gap
      == whole.tail_gap + row_length(whole.cars[..cars_behind])
}

proof fn part_is_in_place(part: Train, whole: Train, cars_behind: Int, legs_behind: Int) {
  require is_part_of(part, whole, cars_behind, legs_behind)
  claim every index in 0..part.cars.size {
    front_of(part, index) == front_of(whole, cars_behind + index)
  }

  behind = whole.path[..legs_behind]
  ahead = whole.path[legs_behind + part.path.size..]
  prove every distance in 0..path_length(part.path) {
    spot_at(part.path, distance) == spot_at(whole.path, path_length(behind) + distance)
  } by {
    spot_of_joined(behind, part.path + ahead, path_length(behind) + distance)
  }

  prove every index in 0..part.cars.size {
    front_of(part, index) == front_of(whole, cars_behind + index)
  } by {
    car_is_within_row(part, index)
    prove whole.cars[..cars_behind + index] == whole.cars[..cars_behind] + part.cars[..index]
  }
}

// This serves for both joining and splitting.
pub proof fn parts_make_the_whole(behind: Train, ahead: Train, whole: Train) {
  require whole.cars == behind.cars + ahead.cars
  require is_part_of(behind, whole, 0, 0)
  require is_part_of(ahead, whole, behind.cars.size, whole.path.size - ahead.path.size)
  claim every car: Car {
    every spot: Spot {
      has_front(whole, car, spot) == (has_front(behind, car, spot) or has_front(ahead, car, spot))
    }
  }

  part_is_in_place(behind, whole, 0, 0)
  part_is_in_place(ahead, whole, behind.cars.size, whole.path.size - ahead.path.size)
}

// `left` is the legs that the train has left behind, and `entered` is those that it has come onto.
pub proof fn advancing_rolls(
  track: Track,
  was: Train,
  now: Train,
  left: [Leg],
  entered: [Leg],
  distance: Int,
) {
  require now.cars == was.cars and distance >= 0
  require was.path + entered == left + now.path and track.has_path(was.path + entered)
  require path_length(left) + now.tail_gap == was.tail_gap + distance
  claim has_advanced(track, was, now, distance)

  trail = was.path + entered
  prove every index, vehicle in now.cars {
    if vehicle.is_turned {
      is_along(track, front_of(now, index), front_of(was, index), distance)
    } else {
      is_along(track, front_of(was, index), front_of(now, index), distance)
    }
  } by {
    car_is_within_row(was, index)
    along = row_length(was.cars[..index])
      + if vehicle.is_turned { 0 } else { vehicle.car.length - 1 }
    spot_of_joined(was.path, entered, was.tail_gap + along)
    spot_of_joined(left, now.path, was.tail_gap + along + distance)
    path_leads_along(track, trail, was.tail_gap + along, distance)
  }
}

pub proof fn fronts_exist(track: Track, train: Train) {
  claim has_advanced(track, train, train, 0)

  prove every index, vehicle in train.cars { front_of(train, index) is not none } by {
    spot_exists(train.path, train.tail_gap + row_length(train.cars[..index]))
    spot_exists(
      train.path,
      train.tail_gap + row_length(train.cars[..index]) + vehicle.car.length - 1,
    )
  }
}

pub proof fn rolling_adds_up(
  track: Track,
  was: Train,
  between: Train,
  now: Train,
  first: Int,
  second: Int,
) {
  require has_advanced(track, was, between, first) and has_advanced(track, between, now, second)
  claim has_advanced(track, was, now, first + second)

  prove every index, vehicle in now.cars {
    if vehicle.is_turned {
      is_along(track, front_of(now, index), front_of(was, index), first + second)
    } else {
      is_along(track, front_of(was, index), front_of(now, index), first + second)
    }
  } by {
    along_adds_up(
      track,
      front_of(was, index),
      front_of(between, index),
      front_of(now, index),
      first,
      second,
    )
    along_adds_up(
      track,
      front_of(now, index),
      front_of(between, index),
      front_of(was, index),
      second,
      first,
    )
  }
}

// Says whether each train has rolled as far as it has taken off its distance to go.
pub spec fn have_advanced(track: Track, before: [Train], trains: [Train]) -> Bool {
  trains.size == before.size and every i, train in trains {
    has_advanced(track, before[i], train, before[i].to_go - train.to_go)
  }
}

pub proof fn rolling_stays_within_reach(track: Track, before: [Train], trains: [Train]) {
  require have_advanced(track, before, trains)
  claim is_within_reach(track, trains, before)

  prove every i, train in trains {
    every index in 0..train.cars.size {
      front_of(before[i], index) is some(was)
        and front_of(train, index) is some(spot)
        and is_front_at(before, train.cars[index].car, was)
        and is_near(track, was, spot)
    }
  } by {
    fronts_exist(track, before[i])
    fronts_exist(track, train)
    if front_of(before[i], index) is some(was) and front_of(train, index) is some(spot) {
      short_way_is_near(track, was, spot, before[i].to_go - train.to_go)
    }
  }
}

proof fn short_way_is_near(track: Track, spot: Spot, other: Spot, distance: Int) {
  require 0 <= distance <= max_speed
  require is_along(track, spot, other, distance) or is_along(track, other, spot, distance)
  claim is_near(track, spot, other)
}
