// Moves the trains on by one millisecond.

import ./changes { has_nothing_to_report, is_all_reported, is_unmoved, travel_left }
import ./counting { one_if }
import ./couplers { Link, is_closed }
import ./events { Journal }
import ./lookout { finds_car_at, look_ahead, look_behind }
import ./meetings
import ./physics { Physics, are_open }
import ./ramps
import ./spacing { Spot, all_layers, are_apart, has_room, moving_keeps_apart }
import ./stock { Car }
import ./track { Leg, Track }
import ./travel {
  fronts_exist, has_advanced, have_advanced, is_front_at, is_within_reach, rolling_adds_up,
  rolling_stays_within_reach,
}
import ./train { Train, are_on_rails, copies, wrecks }

pub fn tick(track: Track, physics: Physics, edit trains: List<Train>, edit journal: Journal) {
  proved require physics.is_valid()
  claim is_within_reach(track, trains, old trains)
  proved require are_on_rails(track, trains) and are_apart(trains)
  claim are_on_rails(track, trains) and are_apart(trains)
  claim every car: Car { copies(trains, car) == copies(old trains, car) }
  claim is_all_reported(trains, journal, old trains, old journal, may_part: track.raised.has(true))

  separate(track, physics, edit trains)
  set_off(track, physics, edit trains)
  roll(track, edit trains, edit journal)
  rearm(track, edit trains)
  meetings.settle(track, physics, edit trains, edit journal)
}

// Splits trains where uncoupled cars are about to draw apart.
fn separate(track: Track, physics: Physics, edit trains: List<Train>) {
  proved require are_on_rails(track, trains)
  claim are_on_rails(track, trains)
  claim is_unmoved(trains, old trains)
  claim has_nothing_to_report(trains, old trains)

  var parts = List<Train>()
  for index in 0..trains.size {
    invariant every car: Car {
      copies(trains, car) + copies(parts, car) == copies(old trains, car)
    }

    invariant every spot: Spot {
      all_layers(trains, spot) + all_layers(parts, spot) == all_layers(old trains, spot)
    }

    invariant every link: Link {
      (is_closed(trains, link) or is_closed(parts, link)) == is_closed(old trains, link)
    }

    invariant wrecks(trains) == wrecks(old trains) and wrecks(parts) == 0

    invariant every car: Car {
      every spot: Spot {
        (is_front_at(trains, car, spot) or is_front_at(parts, car, spot))
          == is_front_at(old trains, car, spot)
      }
    }

    partings = find_partings(track, physics, trains, index)
    for _, at in reverse partings { parts.push(trains[index].split_off(at)) }
  }

  trains.append(parts)
}

fn find_partings(track: Track, physics: Physics, trains: [Train], index: Int) -> List<Int> {
  claim are_open(trains[index].couplings, result)
    and (result.is_empty() or not trains[index].is_derailed)

  train = trains[index]
  if train.is_derailed or not train.couplings.has(false) { return [] }
  partings = physics.partings(train.cars, train.couplings, train.speed)
  if partings.is_empty() { return [] }

  is_tail_held = look_behind(track, trains, index).is_fixture(trains)
  is_head_held = look_ahead(track, trains, index).is_fixture(trains)
  if is_tail_held and is_head_held { return [] }

  // Where one end is held, a gap only opens if the part on its other side moves away from that end.
  var opening = List<Int>()
  for i, at in partings {
    behind = physics.next_speed(train.cars[(partings.get(i - 1) else 0)..at], train.speed)
    ahead =
      physics.next_speed(train.cars[at..(partings.get(i + 1) else train.cars.size)], train.speed)
    if (is_head_held and behind >= 0) or (is_tail_held and ahead <= 0) { continue }
    opening.push(at)
  }

  opening
}

fn set_off(track: Track, physics: Physics, edit trains: List<Train>) {
  proved require physics.is_valid() and are_on_rails(track, trains)
  claim are_on_rails(track, trains)
  claim is_unmoved(trains, old trains) and has_nothing_to_report(trains, old trains)

  for edit train in trains { train.set_off(physics.next_speed(train.cars, train.speed)) }
}

// Moves each train until it has gone its distance, or something is in its way. That may be a train
// that has yet to move, so they all get another turn until none can use it.
fn roll(track: Track, edit trains: List<Train>, edit journal: Journal) {
  proved require are_on_rails(track, trains) and are_apart(trains)
  claim are_on_rails(track, trains) and are_apart(trains)
  claim every car: Car { copies(trains, car) == copies(old trains, car) }
  claim is_all_reported(trains, journal, old trains, old journal, may_part: track.raised.has(true))
  claim is_within_reach(track, trains, old trains)

  prove every train in trains { has_advanced(track, train, train, 0) } by {
    fronts_exist(track, train)
  }

  var has_moved = true
  while has_moved {
    invariant have_advanced(track, old trains, trains)
    decreases travel_left(trains) + one_if(has_moved)

    spec left = travel_left(trains)
    has_moved = false
    for index in 0..trains.size {
      invariant travel_left(trains) + one_if(has_moved) <= left

      while trains[index].to_go > 0 and look_ahead(track, trains, index) is :clear(leg, room) {
        invariant is_all_reported(
          trains,
          journal,
          old trains,
          old journal,
          may_part: track.raised.has(true),
        )
        invariant travel_left(trains) + one_if(has_moved) <= left
        decreases trains[index].to_go

        spec first = (old trains)[index]
        spec between = trains[index]
        distance = min(room, trains[index].to_go)
        move(track, edit trains, index, leg, distance, edit journal)
        proof rolling_adds_up(
          track,
          first,
          between,
          trains[index],
          first.to_go - between.to_go,
          distance,
        )
        has_moved = true
      }
    }
  }

  proof rolling_stays_within_reach(track, old trains, trains)
}

// Moves a train along one leg, and opens the couplings that pass a raised ramp on the way.
fn move(
  track: Track,
  edit trains: List<Train>,
  index: Int,
  leg: Leg,
  distance: Int,
  edit journal: Journal,
) {
  proved require are_on_rails(track, trains)
    and are_apart(trains)
    and has_room(track, trains, index, leg, distance)
    and distance <= trains[index].to_go
  claim identical(trains, (old trains).with_item_at(index, trains[index]))
  claim has_advanced(track, (old trains)[index], trains[index], distance)
  claim trains[index].to_go == (old trains)[index].to_go - distance
  claim are_on_rails(track, trains) and are_apart(trains)
  claim every car: Car { copies(trains, car) == copies(old trains, car) }
  claim is_all_reported(trains, journal, old trains, old journal, may_part: track.raised.has(true))

  trains[index].advance(leg, distance)
  ramps.uncouple(track, edit trains[index], distance, edit journal)
  proof moving_keeps_apart(track, old trains, index, trains[index], leg, distance)
}

// Lets cars that have drawn apart couple again.
fn rearm(track: Track, edit trains: List<Train>) {
  proved require are_on_rails(track, trains)
  claim are_on_rails(track, trains)
  claim is_unmoved(trains, old trains)
  claim has_nothing_to_report(trains, old trains)

  // Usually nothing is disarmed, and getting ready to look would slow a small layout.
  first = trains.find_where(train => train.is_head_disarmed or train.is_tail_disarmed) else return
  for index in first..trains.size {
    if trains[index].is_head_disarmed and not finds_car_at(track, trains, trains[index].head()) {
      trains[index].rearm_head()
    }

    if trains[index].is_tail_disarmed and not finds_car_at(track, trains, trains[index].tail()) {
      trains[index].rearm_tail()
    }
  }
}
