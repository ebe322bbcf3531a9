// Moves the trains on by one millisecond.

import ./events { Cause, Derailment, Impact, Journal, Pair, have_same_signals }
import ./lookout {
  Contact, is_contact, is_head_touching, is_tail_touching, look_ahead, look_behind,
}
import ./physics { Physics }
import ./ramps
import ./spacing { Spot, all_layers, are_apart, moving_keeps_apart }
import ./stock { Car }
import ./track { Leg, Track }
import ./train { Train, are_on_rails, copies }

pub fn tick(track: Track, physics: Physics, edit trains: List<Train>, edit journal: Journal) {
  proved require are_on_rails(track, trains) and are_apart(trains)
  claim are_on_rails(track, trains) and are_apart(trains)
  claim every car: Car { copies(trains, car) == copies(old trains, car) }
  claim have_same_signals(journal.events, old journal.events)

  separate(track, physics, edit trains)
  for edit train in trains { train.set_off(physics.next_speed(train.cars, train.speed)) }
  roll(track, edit trains, edit journal)
  rearm(track, edit trains)

  // A train that still has some way to go has run into something.
  while trains.find_where(train => train.to_go > 0) is some(index) {
    collide(track, physics, edit trains, front_of_queue(track, trains, index), edit journal)
  }
}

// Splits trains where uncoupled cars are about to draw apart.
fn separate(track: Track, physics: Physics, edit trains: List<Train>) {
  proved require are_on_rails(track, trains)
  claim are_on_rails(track, trains)
  claim every spot: Spot { all_layers(trains, spot) == all_layers(old trains, spot) }
  claim every car: Car { copies(trains, car) == copies(old trains, car) }

  var parts = List<Train>()
  for index in 0..trains.size {
    invariant every car: Car {
      copies(trains, car) + copies(parts, car) == copies(old trains, car)
    }

    invariant every spot: Spot {
      all_layers(trains, spot) + all_layers(parts, spot) == all_layers(old trains, spot)
    }

    partings = find_partings(track, physics, trains, index)
    for at in partings.reversed() { parts.push(trains[index].split_off(at)) }
  }

  trains.append(parts)
}

fn find_partings(track: Track, physics: Physics, trains: [Train], index: Int) -> List<Int> {
  train = trains[index]
  if train.is_derailed { return [] }
  partings = physics.partings(train.cars, train.couplings, train.speed)
  if partings.is_empty() { return [] }

  is_tail_held = look_behind(track, trains, index).is_fixture(trains)
  is_head_held = look_ahead(track, trains, index).is_fixture(trains)
  if is_tail_held and is_head_held { return [] }

  // Where one end is held, a gap only opens if the part on its other side moves away from that end.
  var opening = List<Int>()
  for i, at in partings {
    behind = physics.next_speed(train.cars[(partings.get(i - 1) else 0)..at], train.speed)
    ahead =
      physics.next_speed(train.cars[at..(partings.get(i + 1) else train.cars.size)], train.speed)
    if (is_head_held and behind >= 0) or (is_tail_held and ahead <= 0) { continue }
    opening.push(at)
  }

  opening
}

// Moves each train until it has gone its distance, or something is in its way. That may be a train
// that has yet to move, so they all get another turn until none can use it.
fn roll(track: Track, edit trains: List<Train>, edit journal: Journal) {
  proved require are_on_rails(track, trains) and are_apart(trains)
  claim are_on_rails(track, trains) and are_apart(trains)
  claim every car: Car { copies(trains, car) == copies(old trains, car) }
  claim have_same_signals(journal.events, old journal.events)

  var has_moved = true
  while has_moved {
    has_moved = false
    for index in 0..trains.size {
      while trains[index].to_go > 0 and look_ahead(track, trains, index) is :clear(leg, room) {
        distance = min(room, trains[index].to_go)
        spec before = trains
        trains[index].advance(leg, distance)
        proof moving_keeps_apart(track, before, index, trains[index], leg, distance)
        ramps.uncouple(track, edit trains[index], distance, edit journal)
        has_moved = true
      }
    }
  }
}

// Lets cars that have drawn apart couple again.
fn rearm(track: Track, edit trains: List<Train>) {
  proved require are_on_rails(track, trains)
  claim are_on_rails(track, trains)
  claim every spot: Spot { all_layers(trains, spot) == all_layers(old trains, spot) }
  claim every car: Car { copies(trains, car) == copies(old trains, car) }

  for index in 0..trains.size {
    if trains[index].is_head_disarmed and not is_head_touching(track, trains, index) {
      trains[index].rearm_head()
    }

    if trains[index].is_tail_disarmed and not is_tail_touching(track, trains, index) {
      trains[index].rearm_tail()
    }
  }
}

// Returns the first of the trains that are held up nose to tail. It has to be dealt with first,
// since that decides how hard the next one hits it. On a circle there may be no first, and any will
// do.
fn front_of_queue(track: Track, trains: [Train], index: Int) -> Int {
  var front = index
  for _ in 0..trains.size {
    :train(contact) = look_ahead(track, trains, front) else break
    if contact.is_head_on or trains[contact.index].to_go <= 0 { break }
    front = contact.index
  }

  front
}

fn collide(
  track: Track,
  physics: Physics,
  edit trains: List<Train>,
  index: Int,
  edit journal: Journal,
) {
  proved require are_on_rails(track, trains)
  claim are_on_rails(track, trains)
  claim every spot: Spot { all_layers(trains, spot) == all_layers(old trains, spot) }
  claim every car: Car { copies(trains, car) == copies(old trains, car) }
  claim have_same_signals(journal.events, old journal.events)

  match look_ahead(track, trains, index) {
    :clear(_, _) => panic("a train rolls for as long as its way is clear")
    :train(contact) => hit_train(track, physics, edit trains, index, contact, edit journal)
    :flank(other, leg) => hit_flank(edit trains, index, other, leg, edit journal)
    :buffer_stop => hit_fixture(physics, edit trains[index], none, edit journal)
    :hazard(cause, piece) => derail(edit trains[index], cause, piece, edit journal)
  }
}

fn hit_train(
  track: Track,
  physics: Physics,
  edit trains: List<Train>,
  index: Int,
  contact: Contact,
  edit journal: Journal,
) {
  proved require are_on_rails(track, trains) and is_contact(track, trains, index, contact)
  claim are_on_rails(track, trains)
  claim every spot: Spot { all_layers(trains, spot) == all_layers(old trains, spot) }
  claim every car: Car { copies(trains, car) == copies(old trains, car) }
  claim have_same_signals(journal.events, old journal.events)

  // From here on, the other train faces the same way as this one, and its tail is what was hit.
  if contact.is_head_on { trains[contact.index].reverse() }
  pair = Pair { car: trains[index].head_car(), other: trains[contact.index].tail_car() }
  if trains[contact.index].is_derailed {
    hit_fixture(physics, edit trains[index], pair.other, edit journal)
    return
  }

  // The other train is the faster, and has only lost the rest of this millisecond's travel.
  speed = trains[index].speed - trains[contact.index].speed
  if speed < 0 {
    trains[index].wait()
    return
  }

  severity = physics.severity(speed)
  if severity is not :gentle {
    journal.add(:hard_impact(Impact { car: pair.car, other: pair.other, speed }))
    trains[index].disarm_head()
  }

  if severity is :derailing {
    trains[contact.index].reverse()
    for each_index in [index, contact.index] {
      edit train = trains[each_index]
      derail(edit train, :impact, train.head_leg().piece, edit journal)
    }

    return
  }

  ahead = trains.remove(contact.index)
  edit train = trains[if contact.index < index { index - 1 } else { index }]
  coupling = train.cars.size - 1
  is_armed = not train.is_head_disarmed and not ahead.is_tail_disarmed
  train.join(ahead)
  if severity is :gentle and is_armed and not ramps.is_lifted(track, train, coupling) {
    train.set_coupling(coupling, true)
    journal.add(:coupled(pair))
  }
}

// Derails a train that's about to enter a crossing by `leg`, and the one that's in its way.
fn hit_flank(
  edit trains: List<Train>,
  index: Int,
  other_index: Int,
  leg: Leg,
  edit journal: Journal,
) {
  claim every spot: Spot { all_layers(trains, spot) == all_layers(old trains, spot) }
  claim every car: Car { copies(trains, car) == copies(old trains, car) }
  claim have_same_signals(journal.events, old journal.events)

  derail(edit trains[index], :sideswipe, leg.piece, edit journal)

  edit other = trains[other_index]
  if other.is_derailed { return }
  crossed = other.path.find_where(own => own.crosses(leg)) else panic("it's on the crossing")
  other.derail()
  journal.add(:derailed(Derailment {
    car: other.car_over(crossed),
    piece: leg.piece,
    cause: :sideswipe,
  }))
}

// Stops a train at something that can't be moved.
fn hit_fixture(physics: Physics, edit train: Train, other: Int?, edit journal: Journal) {
  // A locomotive that keeps pressing against it mustn't be reported again every millisecond.
  speed = if train.has_rolled { train.speed } else { 0 }
  severity = physics.severity(speed)
  if severity is not :gentle {
    journal.add(:hard_impact(Impact { car: train.head_car(), other, speed }))
    train.disarm_head()
  }

  train.stop()
  if severity is :derailing {
    derail(edit train, :impact, train.head_leg().piece, edit journal)
  }
}

fn derail(edit train: Train, cause: Cause, piece: Int, edit journal: Journal) {
  train.derail()
  journal.add(:derailed(Derailment { car: train.head_car(), piece, cause }))
}
