// Moves the trains on by one millisecond.

import ./counting { one_if }
import ./couplers { Link, are_changes_reported, is_closed }
import ./events {
  Cause, Derailment, Impact, Journal, Pair, Report, derailments, have_same_signals, times_reported,
}
import ./lookout {
  Contact, is_blocked, is_contact, is_head_touching, is_tail_touching, look_ahead, look_behind,
}
import ./physics { Physics, are_open }
import ./ramps
import ./spacing { Spot, all_layers, are_apart, has_room, moving_keeps_apart }
import ./stock { Car }
import ./track { Leg, Track }
import ./travel {
  fronts_exist, has_advanced, have_advanced, is_front_at, is_within_reach, rolling_adds_up,
  rolling_stays_within_reach,
}
import ./train { Train, are_on_rails, copies, wrecks }

// Says whether the same cars are on the same track, though they may be grouped into other trains.
spec fn is_unmoved(trains: [Train], before: [Train]) -> Bool {
  (every car: Car { copies(trains, car) == copies(before, car) })
    and every spot: Spot { all_layers(trains, spot) == all_layers(before, spot) }
    and every car: Car {
      every spot: Spot {
        is_front_at(trains, car, spot) == is_front_at(before, car, spot)
      }
    }
}

// Says whether the same ends are coupled, and as many trains are derailed.
spec fn has_nothing_to_report(trains: [Train], before: [Train]) -> Bool {
  wrecks(trains) == wrecks(before)
    and every link: Link { is_closed(trains, link) == is_closed(before, link) }
}

// Says whether the journal has been told of each change, but of no section or switch, which
// Signals and Track do.
spec fn is_all_reported(
  trains: [Train],
  journal: Journal,
  before: [Train],
  earlier: Journal,
  may_part: Bool,
) -> Bool {
  are_changes_reported(trains, journal.events, before, earlier.events)
    and have_same_signals(journal.events, earlier.events)
    and journal.has_same_arrivals(earlier)
    and wrecks(trains) - wrecks(before) == derailments(journal.events) - derailments(earlier.events)
    and (may_part or every pair: Pair { added(journal, earlier, :uncoupled(pair)) == 0 })
}

// Returns how many times a report has been made since `earlier`.
spec fn added(journal: Journal, earlier: Journal, report: Report) -> Int {
  times_reported(journal.events, report) - times_reported(earlier.events, report)
}

// Returns how far all the trains have yet to move in this millisecond.
spec fn travel_left(trains: [Train]) -> Int {
  claim result >= 0

  trains.sum(train => train.to_go)
}

// Says whether the train at `index` has given up its travel, and no other has gained any.
spec fn has_given_up(trains: [Train], before: [Train], index: Int) -> Bool {
  travel_left(trains) <= travel_left(before) - (before.get(index)?.to_go else 0)
}

pub fn tick(track: Track, physics: Physics, edit trains: List<Train>, edit journal: Journal) {
  proved require physics.is_valid()
  claim is_within_reach(track, trains, old trains)
  proved require are_on_rails(track, trains) and are_apart(trains)
  claim are_on_rails(track, trains) and are_apart(trains)
  claim every car: Car { copies(trains, car) == copies(old trains, car) }
  claim is_all_reported(trains, journal, old trains, old journal, may_part: track.raised.has(true))

  separate(track, physics, edit trains)
  set_off(track, physics, edit trains)
  roll(track, edit trains, edit journal)
  spec rolled = trains
  rearm(track, edit trains)

  // A train that still has some way to go has run into something.
  while trains.find_where(train => train.to_go > 0) is some(index) {
    // Meetings regroup the cars, but move none of them.
    invariant is_unmoved(trains, rolled)
    decreases travel_left(trains)

    collide(track, physics, edit trains, front_of_queue(track, trains, index), edit journal)
  }
}

// Splits trains where uncoupled cars are about to draw apart.
fn separate(track: Track, physics: Physics, edit trains: List<Train>) {
  proved require are_on_rails(track, trains)
  claim are_on_rails(track, trains)
  claim is_unmoved(trains, old trains)
  claim has_nothing_to_report(trains, old trains)

  var parts = List<Train>()
  for index in 0..trains.size {
    invariant every car: Car {
      copies(trains, car) + copies(parts, car) == copies(old trains, car)
    }

    invariant every spot: Spot {
      all_layers(trains, spot) + all_layers(parts, spot) == all_layers(old trains, spot)
    }

    invariant every link: Link {
      (is_closed(trains, link) or is_closed(parts, link)) == is_closed(old trains, link)
    }

    invariant wrecks(trains) == wrecks(old trains) and wrecks(parts) == 0

    invariant every car: Car {
      every spot: Spot {
        (is_front_at(trains, car, spot) or is_front_at(parts, car, spot))
          == is_front_at(old trains, car, spot)
      }
    }

    partings = find_partings(track, physics, trains, index)
    for _, at in reverse partings { parts.push(trains[index].split_off(at)) }
  }

  trains.append(parts)
}

fn find_partings(track: Track, physics: Physics, trains: [Train], index: Int) -> List<Int> {
  claim are_open(trains[index].couplings, result)
    and (result.is_empty() or not trains[index].is_derailed)

  train = trains[index]
  if train.is_derailed { return [] }
  partings = physics.partings(train.cars, train.couplings, train.speed)
  if partings.is_empty() { return [] }

  is_tail_held = look_behind(track, trains, index).is_fixture(trains)
  is_head_held = look_ahead(track, trains, index).is_fixture(trains)
  if is_tail_held and is_head_held { return [] }

  // Where one end is held, a gap only opens if the part on its other side moves away from that end.
  var opening = List<Int>()
  for i, at in partings {
    behind = physics.next_speed(train.cars[(partings.get(i - 1) else 0)..at], train.speed)
    ahead =
      physics.next_speed(train.cars[at..(partings.get(i + 1) else train.cars.size)], train.speed)
    if (is_head_held and behind >= 0) or (is_tail_held and ahead <= 0) { continue }
    opening.push(at)
  }

  opening
}

fn set_off(track: Track, physics: Physics, edit trains: List<Train>) {
  proved require physics.is_valid() and are_on_rails(track, trains)
  claim are_on_rails(track, trains)
  claim is_unmoved(trains, old trains) and has_nothing_to_report(trains, old trains)

  for edit train in trains { train.set_off(physics.next_speed(train.cars, train.speed)) }
}

// Moves each train until it has gone its distance, or something is in its way. That may be a train
// that has yet to move, so they all get another turn until none can use it.
fn roll(track: Track, edit trains: List<Train>, edit journal: Journal) {
  proved require are_on_rails(track, trains) and are_apart(trains)
  claim are_on_rails(track, trains) and are_apart(trains)
  claim every car: Car { copies(trains, car) == copies(old trains, car) }
  claim is_all_reported(trains, journal, old trains, old journal, may_part: track.raised.has(true))
  claim is_within_reach(track, trains, old trains)

  prove every train in trains { has_advanced(track, train, train, 0) } by {
    fronts_exist(track, train)
  }

  var has_moved = true
  while has_moved {
    invariant have_advanced(track, old trains, trains)
    decreases travel_left(trains) + one_if(has_moved)

    spec left = travel_left(trains)
    has_moved = false
    for index in 0..trains.size {
      invariant travel_left(trains) + one_if(has_moved) <= left

      while trains[index].to_go > 0 and look_ahead(track, trains, index) is :clear(leg, room) {
        invariant is_all_reported(
          trains,
          journal,
          old trains,
          old journal,
          may_part: track.raised.has(true),
        )
        invariant travel_left(trains) + one_if(has_moved) <= left
        decreases trains[index].to_go

        spec first = (old trains)[index]
        spec between = trains[index]
        distance = min(room, trains[index].to_go)
        move(track, edit trains, index, leg, distance, edit journal)
        proof rolling_adds_up(
          track,
          first,
          between,
          trains[index],
          first.to_go - between.to_go,
          distance,
        )
        has_moved = true
      }
    }
  }

  proof rolling_stays_within_reach(track, old trains, trains)
}

// Moves a train along one leg, and opens the couplings that pass a raised ramp on the way.
fn move(
  track: Track,
  edit trains: List<Train>,
  index: Int,
  leg: Leg,
  distance: Int,
  edit journal: Journal,
) {
  proved require are_on_rails(track, trains)
    and are_apart(trains)
    and has_room(track, trains, index, leg, distance)
    and distance <= trains[index].to_go
  claim identical(trains, (old trains).with_item_at(index, trains[index]))
  claim has_advanced(track, (old trains)[index], trains[index], distance)
  claim trains[index].to_go == (old trains)[index].to_go - distance
  claim are_on_rails(track, trains) and are_apart(trains)
  claim every car: Car { copies(trains, car) == copies(old trains, car) }
  claim is_all_reported(trains, journal, old trains, old journal, may_part: track.raised.has(true))

  trains[index].advance(leg, distance)
  ramps.uncouple(track, edit trains[index], distance, edit journal)
  proof moving_keeps_apart(track, old trains, index, trains[index], leg, distance)
}

// Lets cars that have drawn apart couple again.
fn rearm(track: Track, edit trains: List<Train>) {
  proved require are_on_rails(track, trains)
  claim are_on_rails(track, trains)
  claim is_unmoved(trains, old trains)
  claim has_nothing_to_report(trains, old trains)

  for index in 0..trains.size {
    if trains[index].is_head_disarmed and not is_head_touching(track, trains, index) {
      trains[index].rearm_head()
    }

    if trains[index].is_tail_disarmed and not is_tail_touching(track, trains, index) {
      trains[index].rearm_tail()
    }
  }
}

// Returns the first of the trains that are held up nose to tail. It has to be dealt with first,
// since that decides how hard the next one hits it. On a circle there may be no first, and any will
// do.
fn front_of_queue(track: Track, trains: [Train], index: Int) -> Int {
  claim result == index or (0 <= result < trains.size and trains[result].to_go > 0)

  var front = index
  for _ in 0..trains.size {
    :train(contact) = look_ahead(track, trains, front) else break
    if contact.is_head_on or trains[contact.index].to_go <= 0 { break }
    front = contact.index
  }

  front
}

fn collide(
  track: Track,
  physics: Physics,
  edit trains: List<Train>,
  index: Int,
  edit journal: Journal,
) {
  proved require trains.get(index)?.is_derailed == false
  proved require are_on_rails(track, trains)
  claim are_on_rails(track, trains)
  claim is_unmoved(trains, old trains)
  claim has_given_up(trains, old trains, index)
  claim is_all_reported(trains, journal, old trains, old journal, may_part: false)

  match look_ahead(track, trains, index) {
    :clear(_, _) => panic("a train rolls for as long as its way is clear")
    :train(contact) => hit_train(track, physics, edit trains, index, contact, edit journal)
    :flank(leg) => hit_flank(edit trains, index, leg, edit journal)
    :buffer_stop => hit_fixture(physics, edit trains[index], none, edit journal)
    :hazard(cause, piece) => derail(edit trains[index], cause, piece, edit journal)
  }
}

fn hit_train(
  track: Track,
  physics: Physics,
  edit trains: List<Train>,
  index: Int,
  contact: Contact,
  edit journal: Journal,
) {
  proved require trains.get(index)?.is_derailed == false
  proved require are_on_rails(track, trains) and is_contact(track, trains, index, contact)
  claim are_on_rails(track, trains)
  claim is_unmoved(trains, old trains)
  claim has_given_up(trains, old trains, index)
  claim is_all_reported(trains, journal, old trains, old journal, may_part: false)

  // This makes the other train face the same way as this one, so that its tail is what was hit.
  if contact.is_head_on { reverse_train(track, edit trains, contact.index) }
  hit_tail(track, physics, edit trains, index, contact.index, edit journal)
}

fn reverse_train(track: Track, edit trains: List<Train>, index: Int) {
  proved require are_on_rails(track, trains)
  claim are_on_rails(track, trains)
  claim is_unmoved(trains, old trains) and has_nothing_to_report(trains, old trains)
  claim has_given_up(trains, old trains, index)

  trains[index].reverse()
}

// Settles what happens when a train runs into the tail of another.
fn hit_tail(
  track: Track,
  physics: Physics,
  edit trains: List<Train>,
  index: Int,
  ahead_index: Int,
  edit journal: Journal,
) {
  proved require trains.get(index)?.is_derailed == false
  proved require are_on_rails(track, trains)
    and is_contact(track, trains, index, Contact { index: ahead_index, is_head_on: false })
  claim are_on_rails(track, trains)
  claim is_unmoved(trains, old trains)
  claim has_given_up(trains, old trains, index)
  claim is_all_reported(trains, journal, old trains, old journal, may_part: false)

  spec behind = (old trains)[index]
  spec ahead = (old trains)[ahead_index]
  spec can_give_way = not is_blocked(track, old trains, ahead_index)
  spec closing = behind.speed - if can_give_way { ahead.speed } else { min(ahead.speed, 0) }
  spec is_new = not (behind.is_head_disarmed or ahead.is_tail_disarmed)

  // Each hard impact is reported once, and nothing else is. A wreck stands like a buffer stop.
  claim not physics.is_valid() or every impact: Impact {
    speed = if ahead.is_derailed { behind.speed } else { closing }
    is_meeting = if ahead.is_derailed { behind.has_rolled } else { is_new }
    is_this =
      impact.car == behind.head_car() and impact.other == ahead.tail_car() and impact.speed == speed
    added(journal, old journal, :hard_impact(impact))
      == one_if(is_this and is_meeting and speed > physics.coupling_speed)
  }

  // Only cars that meet gently couple, and they always do unless they're disarmed or a ramp is up.
  claim every pair: Pair {
    may_couple = pair.car == behind.head_car()
      and pair.other == ahead.tail_car()
      and 0 <= closing <= physics.coupling_speed
      and is_new
      and not ahead.is_derailed
    one_if(may_couple and not track.raised.has(true))
      <= added(journal, old journal, :coupled(pair))
      <= one_if(may_couple)
  }

  // Nothing couples by running fast into a car that can't give way, whatever speed that car has.
  claim if not can_give_way and behind.speed > physics.coupling_speed {
    every pair: Pair { added(journal, old journal, :coupled(pair)) == 0 }
  }

  if trains[ahead_index].is_derailed {
    other = trains[ahead_index].tail_car()
    hit_fixture(physics, edit trains[index], other, edit journal)
    return
  }

  // Cars that haven't drawn apart are still one train, in which one can only push the other.
  is_push = trains[index].is_head_disarmed or trains[ahead_index].is_tail_disarmed

  // A train that has just been struck, or has just arrived, may have a speed but nowhere to go. It
  // keeps that speed to pass the blow on, but whatever meets it finds it standing.
  var speed = trains[index].speed - trains[ahead_index].speed
  if not is_push and trains[ahead_index].speed > 0 and is_blocked(track, trains, ahead_index) {
    speed = trains[index].speed
  }

  // The other train is the faster, and has only lost the rest of this millisecond's travel.
  if speed < 0 {
    trains[index].wait()
    return
  }

  if is_push or physics.severity(speed) is :gentle {
    merge(track, edit trains, index, ahead_index, edit journal)
  } else {
    hit_hard(track, physics, edit trains, index, ahead_index, speed, edit journal)
  }
}

// Reports that a train has hit the tail of another at `speed`, which is too fast to couple.
fn hit_hard(
  track: Track,
  physics: Physics,
  edit trains: List<Train>,
  index: Int,
  ahead_index: Int,
  speed: Int,
  edit journal: Journal,
) {
  proved require trains.get(index)?.is_derailed == false
    and trains.get(ahead_index)?.is_derailed == false
  proved require are_on_rails(track, trains)
    and is_contact(track, trains, index, Contact { index: ahead_index, is_head_on: false })
  claim are_on_rails(track, trains)
  claim is_unmoved(trains, old trains)
  claim has_given_up(trains, old trains, index)
  claim is_all_reported(trains, journal, old trains, old journal, may_part: false)
  claim every report: Report {
    is_this = report is :hard_impact(impact)
      and impact.car == (old trains)[index].head_car()
      and impact.other == (old trains)[ahead_index].tail_car()
      and impact.speed == speed
    report is :derailed(_) or added(journal, old journal, report) == one_if(is_this)
  }

  other = trains[ahead_index].tail_car()
  journal.add(:hard_impact(Impact { car: trains[index].head_car(), other, speed }))
  trains[index].disarm_head()
  if physics.severity(speed) is :derailing {
    crash(track, edit trains, index, ahead_index, edit journal)
  } else if trains[index].speed < trains[ahead_index].speed {
    trains[index].wait()  // They aren't coupled, so the blocked train's speed can't pull this one.
  } else {
    merge(track, edit trains, index, ahead_index, edit journal)
  }
}

// Derails a train, and the one whose tail it has hit.
fn crash(
  track: Track,
  edit trains: List<Train>,
  index: Int,
  ahead_index: Int,
  edit journal: Journal,
) {
  proved require trains.get(index)?.is_derailed == false
    and trains.get(ahead_index)?.is_derailed == false
    and index != ahead_index
  proved require are_on_rails(track, trains)
  claim are_on_rails(track, trains)
  claim is_unmoved(trains, old trains)
  claim has_given_up(trains, old trains, index)
  claim is_all_reported(trains, journal, old trains, old journal, may_part: false)
  claim every report: Report {
    report is :derailed(_) or added(journal, old journal, report) == 0
  }

  reverse_train(track, edit trains, ahead_index)
  wreck(track, edit trains, index, edit journal)
  wreck(track, edit trains, ahead_index, edit journal)
}

fn wreck(track: Track, edit trains: List<Train>, index: Int, edit journal: Journal) {
  proved require are_on_rails(track, trains) and trains.get(index)?.is_derailed == false
  claim are_on_rails(track, trains)
  claim is_unmoved(trains, old trains)
  claim has_given_up(trains, old trains, index)
  claim is_all_reported(trains, journal, old trains, old journal, may_part: false)

  derail(edit trains[index], :impact, trains[index].head_leg().piece, edit journal)
}

// Makes one train of two, and couples them unless a coupler is disarmed or lifted.
fn merge(
  track: Track,
  edit trains: List<Train>,
  index: Int,
  ahead_index: Int,
  edit journal: Journal,
) {
  proved require trains.get(index)?.is_derailed == false
    and trains.get(ahead_index)?.is_derailed == false
  proved require are_on_rails(track, trains)
    and is_contact(track, trains, index, Contact { index: ahead_index, is_head_on: false })
  claim are_on_rails(track, trains)
  claim is_unmoved(trains, old trains)
  claim has_given_up(trains, old trains, index)
  claim is_all_reported(trains, journal, old trains, old journal, may_part: false)
  claim every report: Report {
    may_couple = report == :coupled(Pair {
      car: (old trains)[index].head_car(),
      other: (old trains)[ahead_index].tail_car(),
    }) and not ((old trains)[index].is_head_disarmed or (old trains)[ahead_index].is_tail_disarmed)

    one_if(may_couple and not track.raised.has(true))
      <= added(journal, old journal, report)
      <= one_if(may_couple)
  }

  ahead = trains.remove(ahead_index)
  edit train = trains[if ahead_index < index { index - 1 } else { index }]
  pair = Pair { car: train.head_car(), other: ahead.tail_car() }
  coupling = train.cars.size - 1
  is_armed = not train.is_head_disarmed and not ahead.is_tail_disarmed
  train.join(ahead)
  if is_armed and not ramps.is_lifted(track, train, coupling) {
    train.set_coupling(coupling, true)
    journal.add(:coupled(pair))
  }
}

// Derails a train that's about to enter a crossing by `leg`, and each one that's in its way.
fn hit_flank(edit trains: List<Train>, index: Int, leg: Leg, edit journal: Journal) {
  proved require trains.get(index)?.is_derailed == false
  claim is_unmoved(trains, old trains)
  claim has_given_up(trains, old trains, index)
  claim is_all_reported(trains, journal, old trains, old journal, may_part: false)

  // Every train on the other route ends up derailed, and no bystander does.
  claim trains.size == old trains.size and every i, was in old trains {
    trains[i].is_derailed
      == (was.is_derailed or i == index or any own in was.path { own.crosses(leg) })
  }

  derail(edit trains[index], :sideswipe, leg.piece, edit journal)
  for done, car in derail_across(edit trains, leg) {
    invariant derailments(journal.events) == derailments(old journal.events) + 1 + done

    journal.add(:derailed(Derailment { car, piece: leg.piece, cause: :sideswipe }))
  }
}

// Derails each train that's across `leg` and still on the rails. Returns the car that was hit in
// each, lowest first.
fn derail_across(edit trains: List<Train>, leg: Leg) -> List<Int> {
  claim is_unmoved(trains, old trains)
  claim wrecks(trains) == wrecks(old trains) + result.size

  var cars = List<Int>()
  for edit train in trains {
    invariant wrecks(trains) == wrecks(old trains) + cars.size

    if train.is_derailed { continue }
    car = train.car_across(leg) else continue
    cars.push(car)
    train.derail()
  }

  cars.sorted()
}

// Stops a train at something that can't be moved.
fn hit_fixture(physics: Physics, edit train: Train, other: Int?, edit journal: Journal) {
  claim not physics.is_valid() or every impact: Impact {
    is_this =
      impact.car == train.head_car() and impact.other == other and impact.speed == old train.speed
    is_hard = old train.has_rolled and old train.speed > physics.coupling_speed
    added(journal, old journal, :hard_impact(impact)) == one_if(is_this and is_hard)
  }

  // So it isn't reported again until it has moved.
  claim not train.has_rolled

  // A locomotive that keeps pressing against it mustn't be reported again every millisecond.
  speed = if train.has_rolled { train.speed } else { 0 }
  severity = physics.severity(speed)
  if severity is not :gentle {
    journal.add(:hard_impact(Impact { car: train.head_car(), other, speed }))
    train.disarm_head()
  }

  train.stop()
  if severity is :derailing {
    derail(edit train, :impact, train.head_leg().piece, edit journal)
  }
}

fn derail(edit train: Train, cause: Cause, piece: Int, edit journal: Journal) {
  train.derail()
  journal.add(:derailed(Derailment { car: train.head_car(), piece, cause }))
}
