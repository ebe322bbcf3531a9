// Finds what a train hits when it runs onto a crossing whose other route is in use.

import ./changes { is_unmoved, travel_left }
import ./couplers { Link, is_closed }
import ./track { Leg }
import ./train { Train, wrecks }

// Derails each train that's across `leg` and still on the rails. Returns the car that was hit in
// each, lowest first.
pub fn derail_other_route(edit trains: List<Train>, leg: Leg) -> List<Int> {
  claim is_unmoved(trains, old trains)
  claim wrecks(trains) == wrecks(old trains) + result.size
  claim travel_left(trains) <= travel_left(old trains)
  claim every link: Link { is_closed(trains, link) == is_closed(old trains, link) }
  claim trains.size == old trains.size and every i, was in old trains {
    trains[i].is_derailed == (was.is_derailed or any own in was.path { own.crosses(leg) })
  }

  var cars = List<Int>()
  for edit train in trains {
    invariant wrecks(trains) == wrecks(old trains) + cars.size

    if train.is_derailed { continue }
    car = car_across(train, leg) else continue
    cars.push(car)
    train.derail()
  }

  cars.sorted()
}

// If the train is on the route that crosses `leg`, returns the number of its car that's over the
// middle of that route, or else nearest to it. Of two that are equally near, it's the lower.
fn car_across(train: Train, leg: Leg) -> Int? {
  claim (result is not none) == any own in train.path { own.crosses(leg) }

  // On a circle, it may be on that route with both its ends.
  var candidates = List<(Int, Int)>()
  for at, own in train.path {
    if not own.crosses(leg) { continue }

    // Distances are doubled, since the middle may be halfway through a nanometer.
    middle = 2 * train.path[..at].sum(each => each.length) + own.length
    var start = 2 * train.tail_gap
    for vehicle in train.cars {
      end = start + 2 * vehicle.car.length
      distance = if middle < start { start - middle } else { max(middle - end, 0) }
      candidates.push((distance, vehicle.car.number))
      start = end
    }
  }

  candidates.min().map(((_, number)) => number)
}
