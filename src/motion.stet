// Moves the trains on by one millisecond.

import ./events { Cause, Derailment, Impact, Journal }
import ./lookout { look_ahead }
import ./physics { Physics }
import ./track { Track }
import ./train { Train }

pub fn tick(track: Track, physics: Physics, edit trains: List<Train>, edit journal: Journal) {
  for edit train in trains { train.set_off(physics.next_speed(train.cars, train.speed)) }
  roll(track, edit trains)

  // A train that still has some way to go has run into something.
  while trains.find_where(train => train.to_go > 0) is some(index) {
    collide(track, physics, edit trains, index, edit journal)
  }
}

// Moves each train until it has gone its distance, or something is in its way.
fn roll(track: Track, edit trains: List<Train>) {
  for index in 0..trains.size {
    while trains[index].to_go > 0 and look_ahead(track, trains, index) is :clear(leg, room) {
      trains[index].advance(leg, min(room, trains[index].to_go))
    }
  }
}

fn collide(
  track: Track,
  physics: Physics,
  edit trains: List<Train>,
  index: Int,
  edit journal: Journal,
) {
  match look_ahead(track, trains, index) {
    :clear(_, _) => panic("a train rolls for as long as its way is clear")
    :buffer_stop => hit_fixture(physics, edit trains[index], none, edit journal)
    :hazard(cause, piece) => derail(edit trains[index], cause, piece, edit journal)
  }
}

// Stops a train at something that can't be moved.
fn hit_fixture(physics: Physics, edit train: Train, other: Int?, edit journal: Journal) {
  // A locomotive that keeps pressing against it mustn't be reported again every millisecond.
  speed = if train.has_rolled { train.speed } else { 0 }
  severity = physics.severity(speed)
  if severity is not :gentle {
    journal.add(:hard_impact(Impact { car: train.head_car(), other, speed }))
  }

  train.stop()
  if severity is :derailing {
    derail(edit train, :impact, train.head_leg().piece, edit journal)
  }
}

fn derail(edit train: Train, cause: Cause, piece: Int, edit journal: Journal) {
  train.derail()
  journal.add(:derailed(Derailment { car: train.head_car(), piece, cause }))
}
