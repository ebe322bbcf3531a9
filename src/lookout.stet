// Finds what's directly ahead of a train. Much of a run's time is spent here, and the `look_`
// functions are inline so that handing a Tip down costs nothing.

import ./events { Cause }
import ./spacing { has_no_end_within, has_room }
import ./tips { Tip }
import ./track { Leg, Track }
import ./train { Train, are_on_rails }

// Another train that's touching the head of this one, by its index, and whether that's with its
// head.
pub data Contact { index: Int, is_head_on: Bool }

// Says whether the head of the train at `index` is touching the end that `contact` names.
pub spec fn is_contact(track: Track, trains: [Train], index: Int, contact: Contact) -> Bool {
  train = trains.get(index) else return false
  other = trains.get(contact.index) else return false
  contact.index != index
    and if contact.is_head_on {
      train.is_facing(track, other.head_leg().turned(), other.head_gap)
    } else {
      train.is_facing(track, other.path[0], other.tail_gap)
    }
}

pub type Ahead =
  // The train can go this far on this leg, which is the one that its head is on or the next.
  | clear(Leg, Int)
  | train(Contact)
  // This leg is on a crossing whose other route is in use, perhaps by this train itself.
  | flank(Leg)
  | buffer_stop
  // It would leave the rails at this piece.
  | hazard(Cause, Int)

pub inline fn look_ahead(track: Track, trains: [Train], index: Int) -> Ahead {
  claim if result is :clear(leg, room) and are_on_rails(track, trains) {
    has_room(track, trains, index, leg, room)
  }

  claim if result is :train(contact) { is_contact(track, trains, index, contact) }

  look_past(track, trains[index].head(), trains, index)
}

// Finds what would be ahead of a train if it were reversed.
pub inline fn look_behind(track: Track, trains: [Train], index: Int) -> Ahead {
  look_past(track, trains[index].tail(), trains, index)
}

// Says whether a tip is touching any car, which on a circle may be at its own train's other end.
// It searches the trains as they stand, which suits asking about a few tips while they're moving.
// `Tips.touches` answers the same question from an index, which has to be built first.
pub fn finds_car_at(track: Track, trains: [Train], tip: Tip) -> Bool {
  look_past(track, tip, trains, none) is :train(_)
}

// Says whether the train is against something that can't be pushed.
pub fn Ahead.is_fixture(self, trains: [Train]) -> Bool {
  match self {
    :buffer_stop => true
    :train(contact) => trains[contact.index].is_derailed
    :clear(_, _) | :flank(_) | :hazard(_, _) => false
  }
}

// Says whether a train's head is against something that can't be pushed, directly or through trains
// that touch. Those may fill a circle, so it looks past no more of them than there are.
pub fn is_blocked(track: Track, trains: [Train], index: Int) -> Bool {
  proved require are_on_rails(track, trains) and 0 <= index < trains.size
  claim never panics

  var next = look_ahead(track, trains, index)
  for _ in 0..trains.size {
    if next.is_fixture(trains) { return true }
    :train(contact) = next else break
    if contact.is_head_on {
      next = look_behind(track, trains, contact.index)
    } else {
      next = look_ahead(track, trains, contact.index)

      // That train derails in this millisecond, and just hasn't had its turn yet.
      if trains[contact.index].to_go > 0 and next is :hazard(_, _) | :flank(_) { return true }
    }
  }

  false
}

// Looks out from an end of a train. It doesn't see the ends of the train at `own_index`.
inline fn look_past(track: Track, tip: Tip, trains: [Train], own_index: Int?) -> Ahead {
  if tip.gap > 0 {
    return look_along(tip.leg, tip.leg.length - tip.gap, trains, own_index)
  }

  match track.after(tip.leg) {
    :leg(next) => find_flank(track, trains, next) else look_along(next, 0, trains, own_index)
    :buffer_stop => :buffer_stop
    :open_end => :hazard(:open_end, tip.leg.piece)
    :switch_against(piece) => :hazard(:switch_against, piece)
    :switch_between(piece) => :hazard(:switch_between, piece)
  }
}

// The whole of a crossing counts as shared, so it can be used by only one of its routes at a time.
fn find_flank(track: Track, trains: [Train], leg: Leg) -> Ahead? {
  if track.pieces[leg.piece].shape is not :crossing(_) { return none }
  if not trains.any(train => train.path.any(other => other.crosses(leg))) { return none }
  :flank(leg)
}

// Finds the nearest train on a leg, at or beyond `start`. Trains don't overlap, so only their ends
// can be met. A train can't meet its own tail, which on a circle moves off as fast as it follows.
inline fn look_along(leg: Leg, start: Int, trains: [Train], own_index: Int?) -> Ahead {
  var room = leg.length - start
  for index, other in trains {
    invariant room <= leg.length - start and (room > 0 or start >= leg.length)
    invariant every i in 0..index {
      i == own_index or has_no_end_within(trains[i], leg, start, start + room)
    }

    if index == own_index { continue }
    if other.path[0] == leg and other.tail_gap >= start {
      if other.tail_gap == start { return :train(Contact { index, is_head_on: false }) }
      room = min(room, other.tail_gap - start)
    }

    if other.head_leg() == leg.turned() and other.head_gap >= start {
      if other.head_gap == start { return :train(Contact { index, is_head_on: true }) }
      room = min(room, other.head_gap - start)
    }
  }

  :clear(leg, room)
}
