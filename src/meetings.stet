// Settles what happens to the trains that have run into something in this millisecond.

import ./changes { added, has_nothing_to_report, is_all_reported, is_unmoved, travel_left }
import ./counting { one_if }
import ./events { Cause, Derailment, Impact, Journal, Pair, Report, derailments }
import ./lookout { Contact, is_blocked, is_contact, look_ahead }
import ./physics { Physics, Severity, shared_speed }
import ./ramps
import ./sideswipes { derail_other_route }
import ./track { Leg, Track }
import ./train { Train, are_on_rails }
import ./units { max_speed }

// Says whether the meeting of the train at `index` has been settled, as one of any kind has to be.
// Cars may be regrouped, but none has moved, and each change has been reported. That train has
// given up its travel and no other has gained any, so the meetings come to an end.
spec fn is_settled(
  track: Track,
  trains: [Train],
  journal: Journal,
  before: [Train],
  earlier: Journal,
  index: Int,
) -> Bool {
  are_on_rails(track, trains)
    and is_unmoved(trains, before)
    and is_all_reported(trains, journal, before, earlier, may_part: false)
    and has_given_up(trains, before, index)
}

spec fn has_given_up(trains: [Train], before: [Train], index: Int) -> Bool {
  travel_left(trains) <= travel_left(before) - (before.get(index)?.to_go else 0)
}

// Says whether there's a train at `index`, which hasn't derailed.
spec fn can_run(trains: [Train], index: Int) -> Bool { trains.get(index)?.is_derailed == false }

// Says whether a train that can run has its head against the tail of another.
spec fn is_at_tail(track: Track, trains: [Train], index: Int, ahead_index: Int) -> Bool {
  are_on_rails(track, trains)
    and can_run(trains, index)
    and is_contact(track, trains, index, Contact { index: ahead_index, is_head_on: false })
}

// Deals with each train that has rolled as far as it can, and still has some way to go.
pub fn settle(track: Track, physics: Physics, edit trains: List<Train>, edit journal: Journal) {
  proved require are_on_rails(track, trains)
  claim are_on_rails(track, trains)
  claim is_unmoved(trains, old trains)
  claim is_all_reported(trains, journal, old trains, old journal, may_part: false)

  while trains.find_where(train => train.to_go > 0) is some(index) {
    decreases travel_left(trains)

    collide(track, physics, edit trains, front_of_queue(track, trains, index), edit journal)
  }
}

// Returns the first of the trains that are held up nose to tail. It has to be dealt with first,
// since that decides how hard the next one hits it. On a circle there may be no first, and any will
// do.
fn front_of_queue(track: Track, trains: [Train], index: Int) -> Int {
  claim result == index or (0 <= result < trains.size and trains[result].to_go > 0)

  var front = index
  for _ in 0..trains.size {
    :train(contact) = look_ahead(track, trains, front) else break
    if contact.is_head_on or trains[contact.index].to_go <= 0 { break }
    front = contact.index
  }

  front
}

fn collide(
  track: Track,
  physics: Physics,
  edit trains: List<Train>,
  index: Int,
  edit journal: Journal,
) {
  proved require are_on_rails(track, trains) and can_run(trains, index)
  claim is_settled(track, trains, journal, old trains, old journal, index)

  match look_ahead(track, trains, index) {
    :clear(_, _) => panic("a train rolls for as long as its way is clear")
    :train(contact) => hit_train(track, physics, edit trains, index, contact, edit journal)
    :flank(leg) => hit_flank(track, edit trains, index, leg, edit journal)
    :buffer_stop => hit_fixture(physics, edit trains[index], none, edit journal)
    :hazard(cause, piece) => derail_at_head(edit trains[index], cause, piece, edit journal)
  }
}

fn hit_train(
  track: Track,
  physics: Physics,
  edit trains: List<Train>,
  index: Int,
  contact: Contact,
  edit journal: Journal,
) {
  proved require are_on_rails(track, trains) and can_run(trains, index)
  proved require is_contact(track, trains, index, contact)
  claim is_settled(track, trains, journal, old trains, old journal, index)

  // This makes the other train face the same way as this one, so that its tail is what was hit.
  if contact.is_head_on { reverse_train(track, edit trains, contact.index) }
  hit_tail(track, physics, edit trains, index, contact.index, edit journal)
}

fn reverse_train(track: Track, edit trains: List<Train>, index: Int) {
  proved require are_on_rails(track, trains)
  claim are_on_rails(track, trains)
  claim is_unmoved(trains, old trains) and has_nothing_to_report(trains, old trains)
  claim has_given_up(trains, old trains, index)

  trains[index].reverse()
}

// Settles what happens when a train runs into the tail of another.
fn hit_tail(
  track: Track,
  physics: Physics,
  edit trains: List<Train>,
  index: Int,
  ahead_index: Int,
  edit journal: Journal,
) {
  proved require is_at_tail(track, trains, index, ahead_index)
  claim is_settled(track, trains, journal, old trains, old journal, index)

  spec behind = (old trains)[index]
  spec ahead = (old trains)[ahead_index]
  spec can_give_way = not is_blocked(track, old trains, ahead_index)
  spec closing = behind.speed - if can_give_way { ahead.speed } else { min(ahead.speed, 0) }
  spec is_new = not (behind.is_head_disarmed or ahead.is_tail_disarmed)

  // Each hard impact is reported once, and nothing else is. A wreck stands like a buffer stop.
  claim not physics.is_valid() or every impact: Impact {
    speed = if ahead.is_derailed { behind.speed } else { closing }
    is_meeting = if ahead.is_derailed { behind.has_rolled } else { is_new }
    is_this =
      impact.car == behind.head_car() and impact.other == ahead.tail_car() and impact.speed == speed
    added(journal, old journal, :hard_impact(impact))
      == one_if(is_this and is_meeting and speed > physics.coupling_speed)
  }

  // Only cars that meet gently couple, and they always do unless they're disarmed or a ramp is up.
  claim every pair: Pair {
    may_couple = pair.car == behind.head_car()
      and pair.other == ahead.tail_car()
      and 0 <= closing <= physics.coupling_speed
      and is_new
      and not ahead.is_derailed
    one_if(may_couple and not track.raised.has(true))
      <= added(journal, old journal, :coupled(pair))
      <= one_if(may_couple)
  }

  // Nothing couples by running fast into a car that can't give way, whatever speed that car has.
  claim if not can_give_way and behind.speed > physics.coupling_speed {
    every pair: Pair { added(journal, old journal, :coupled(pair)) == 0 }
  }

  other = trains[ahead_index].tail_car()
  if trains[ahead_index].is_derailed {
    hit_fixture(physics, edit trains[index], other, edit journal)
    return
  }

  meeting = judge(track, physics, trains, index, ahead_index)
  if meeting.severity is not :gentle {
    report_impact(edit trains[index], other, meeting.closing_speed, edit journal)
  }

  prove is_unmoved(trains, old trains) and has_nothing_to_report(trains, old trains)
  prove is_all_reported(trains, journal, old trains, old journal, may_part: false)
  match meeting.outcome(trains[index], trains[ahead_index]) {
    :fall_behind => trains[index].wait()
    :go_on_together(speed) => merge(track, edit trains, index, ahead_index, speed, edit journal)
    :derail => derail_both(track, edit trains, index, ahead_index, edit journal)
  }
}

// How hard a train has run into the tail of another.
data Meeting { closing_speed: Int, severity: Severity }

fn judge(track: Track, physics: Physics, trains: [Train], index: Int, ahead_index: Int) -> Meeting {
  proved require is_at_tail(track, trains, index, ahead_index)

  behind = trains[index]
  ahead = trains[ahead_index]
  if is_push(behind, ahead) {
    return Meeting { closing_speed: behind.speed - ahead.speed, severity: :gentle }
  }

  closing_speed = behind.speed - speed_of_giving_way(track, trains, ahead_index)
  Meeting { closing_speed, severity: physics.severity(closing_speed) }
}

// Says whether two trains have yet to draw apart, so that they can neither couple nor hit hard.
fn is_push(behind: Train, ahead: Train) -> Bool {
  behind.is_head_disarmed or ahead.is_tail_disarmed
}

// Returns how fast a train moves away from whatever meets its tail. One that has just been struck,
// or has just arrived, may have a speed but nowhere to go. It keeps that speed to pass the blow on,
// but it's found standing.
fn speed_of_giving_way(track: Track, trains: [Train], index: Int) -> Int {
  proved require are_on_rails(track, trains) and 0 <= index < trains.size

  speed = trains[index].speed
  if speed > 0 and is_blocked(track, trains, index) { 0 } else { speed }
}

type Outcome =
  // They stay separate, and the train behind loses the rest of this millisecond's travel.
  | fall_behind
  // They become one train, with this speed.
  | go_on_together(Int)
  | derail

fn Meeting.outcome(self, behind: Train, ahead: Train) -> Outcome {
  if @severity is :derailing { return :derail }
  if ahead.speed <= behind.speed {
    return :go_on_together(shared_speed(behind.cars, behind.speed, ahead.cars, ahead.speed))
  }

  // The train ahead is the faster, but never pulls the other along. They only close if it can't
  // give way, and then only join if that's gentle.
  if @closing_speed >= 0 and @severity is :gentle {
    :go_on_together(behind.speed)
  } else {
    :fall_behind
  }
}

// Derails a train, and the one whose tail it has hit.
fn derail_both(
  track: Track,
  edit trains: List<Train>,
  index: Int,
  ahead_index: Int,
  edit journal: Journal,
) {
  proved require can_run(trains, index) and can_run(trains, ahead_index) and index != ahead_index
  proved require are_on_rails(track, trains)
  claim is_settled(track, trains, journal, old trains, old journal, index)
  claim every report: Report {
    report is :derailed(_) or added(journal, old journal, report) == 0
  }

  // A report names the car and the piece at a train's head, so that has to be the end that was hit.
  reverse_train(track, edit trains, ahead_index)
  derail_by_impact(track, edit trains, index, edit journal)
  derail_by_impact(track, edit trains, ahead_index, edit journal)
}

fn derail_by_impact(track: Track, edit trains: List<Train>, index: Int, edit journal: Journal) {
  proved require are_on_rails(track, trains) and can_run(trains, index)
  claim is_settled(track, trains, journal, old trains, old journal, index)

  derail_at_head(edit trains[index], :impact, trains[index].head_leg().piece, edit journal)
}

// Makes one train of two, with the given speed, and couples them unless a coupler is disarmed or
// lifted.
fn merge(
  track: Track,
  edit trains: List<Train>,
  index: Int,
  ahead_index: Int,
  speed: Int,
  edit journal: Journal,
) {
  proved require is_at_tail(track, trains, index, ahead_index) and can_run(trains, ahead_index)
  proved require -max_speed <= speed <= max_speed
  claim is_settled(track, trains, journal, old trains, old journal, index)

  // All that it reports is their coupling, which it always does unless they're disarmed or a ramp
  // is up.
  claim every report: Report {
    may_couple = report == :coupled(Pair {
      car: (old trains)[index].head_car(),
      other: (old trains)[ahead_index].tail_car(),
    }) and not ((old trains)[index].is_head_disarmed or (old trains)[ahead_index].is_tail_disarmed)

    one_if(may_couple and not track.raised.has(true))
      <= added(journal, old journal, report)
      <= one_if(may_couple)
  }

  ahead = trains.remove(ahead_index)
  edit train = trains[if ahead_index < index { index - 1 } else { index }]
  pair = Pair { car: train.head_car(), other: ahead.tail_car() }
  coupling = train.cars.size - 1
  was_push = is_push(train, ahead)
  train.join(ahead, speed)
  if not was_push and not ramps.is_lifted(track, train, coupling) {
    train.set_coupling(coupling, true)
    journal.add(:coupled(pair))
  }
}

// Derails a train that's about to enter a crossing by `leg`, and each one that's in its way.
fn hit_flank(track: Track, edit trains: List<Train>, index: Int, leg: Leg, edit journal: Journal) {
  proved require are_on_rails(track, trains) and can_run(trains, index)
  claim is_settled(track, trains, journal, old trains, old journal, index)

  // Every train on the other route ends up derailed, and no bystander does.
  claim trains.size == old trains.size and every i, was in old trains {
    trains[i].is_derailed
      == (was.is_derailed or i == index or any own in was.path { own.crosses(leg) })
  }

  derail_at_head(edit trains[index], :sideswipe, leg.piece, edit journal)
  for done, car in derail_other_route(edit trains, leg) {
    invariant derailments(journal.events) == derailments(old journal.events) + 1 + done

    journal.add(:derailed(Derailment { car, piece: leg.piece, cause: :sideswipe }))
  }
}

// Stops a train at something that can't be moved.
fn hit_fixture(physics: Physics, edit train: Train, other: Int?, edit journal: Journal) {
  claim not physics.is_valid() or every impact: Impact {
    is_this =
      impact.car == train.head_car() and impact.other == other and impact.speed == old train.speed
    is_hard = old train.has_rolled and old train.speed > physics.coupling_speed
    added(journal, old journal, :hard_impact(impact)) == one_if(is_this and is_hard)
  }

  // So it isn't reported again until it has moved.
  claim not train.has_rolled

  // A locomotive that keeps pressing against it mustn't be reported again every millisecond.
  speed = if train.has_rolled { train.speed } else { 0 }
  severity = physics.severity(speed)
  if severity is not :gentle { report_impact(edit train, other, speed, edit journal) }
  train.stop()
  if severity is :derailing {
    derail_at_head(edit train, :impact, train.head_leg().piece, edit journal)
  }
}

// Reports a hard impact, and disarms the coupler that took it.
fn report_impact(edit train: Train, other: Int?, speed: Int, edit journal: Journal) {
  journal.add(:hard_impact(Impact { car: train.head_car(), other, speed }))
  train.disarm_head()
}

// Derails a train, and names the car at its head in the report.
fn derail_at_head(edit train: Train, cause: Cause, piece: Int, edit journal: Journal) {
  train.derail()
  journal.add(:derailed(Derailment { car: train.head_car(), piece, cause }))
}
