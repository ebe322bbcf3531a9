// What it means for cars to keep out of each other's way, and the lemmas that show that they do.
// Nothing here is compiled.

import ./counting { one_if }
import ./track { Leg, Track }
import ./train { Train, are_on_rails }

// The nanometer of rail that begins `at` along a leg.
pub data Spot { leg: Leg, at: Int } where 0 <= at < leg.length

// The same nanometer, approached from the other side.
pub spec fn Spot.turned(self) -> Spot { Spot { leg: @leg.turned(), at: @leg.length - 1 - @at } }

pub spec fn Spot.is_within(self, leg: Leg, start: Int, end: Int) -> Bool {
  @leg == leg and start <= @at < end
}

// Returns how many times a path runs over a spot in the spot's direction, leaving out the gaps at
// its two ends.
pub spec fn passes(path: [Leg], tail_gap: Int, head_gap: Int, spot: Spot) -> Int {
  if path.is_empty() { return 0 }
  path.count(leg => leg == spot.leg)
    - one_if(path[0] == spot.leg and spot.at < tail_gap)
    - one_if(path[path.size - 1] == spot.leg and spot.at >= spot.leg.length - head_gap)
}

pub spec fn heading_over(train: Train, spot: Spot) -> Int {
  passes(train.path, train.tail_gap, train.head_gap, spot)
}

// Returns how many times a train lies over a spot, whichever way it's heading.
pub spec fn layers(train: Train, spot: Spot) -> Int {
  heading_over(train, spot) + heading_over(train, spot.turned())
}

pub spec fn all_layers(trains: [Train], spot: Spot) -> Int {
  trains.sum(train => layers(train, spot))
}

// Says whether two legs can both be in use, which they can't if they're different routes of a
// piece.
pub spec fn can_share(leg: Leg, other: Leg) -> Bool {
  leg.piece != other.piece or leg == other or leg == other.turned()
}

// Says whether no spot has more than one car over it, and no piece has cars on two of its routes.
pub spec fn are_apart(trains: [Train]) -> Bool {
  (every spot: Spot { all_layers(trains, spot) <= 1 }) and every spot: Spot {
    every other: Spot {
      if all_layers(trains, spot) > 0 and all_layers(trains, other) > 0 {
        can_share(spot.leg, other.leg)
      }
    }
  }
}

pub spec fn are_clear_of(train: Train, other: Train) -> Bool {
  every spot: Spot {
    every theirs: Spot {
      if layers(train, spot) > 0 and layers(other, theirs) > 0 {
        spot != theirs and can_share(spot.leg, theirs.leg)
      }
    }
  }
}

pub spec fn is_clear_of_itself(train: Train) -> Bool {
  (every spot: Spot { layers(train, spot) <= 1 }) and every leg in train.path {
    every other in train.path { can_share(leg, other) }
  }
}

// Says whether a train has no end that points back along a leg, anywhere from `start` to before
// `end`.
pub spec fn has_no_end_within(train: Train, leg: Leg, start: Int, end: Int) -> Bool {
  not (train.path[0] == leg and start <= train.tail_gap < end)
    and not (train.head_leg() == leg.turned() and start <= train.head_gap < end)
}

// Says whether the train at `index` has `room` ahead of it on a leg, judging only by where the
// other trains end, and by which routes are in use.
pub spec fn has_room(track: Track, trains: [Train], index: Int, leg: Leg, room: Int) -> Bool {
  train = trains.get(index) else return false
  start = train.start_on(leg)
  train.is_facing(track, leg, start)
    and 0 < room <= leg.length - start
    and (every i, other in trains {
      i == index or has_no_end_within(other, leg, start, start + room)
    })
    and (train.head_gap > 0 or every other in trains {
      every each in other.path { can_share(each, leg) }
    })
}

// Says whether a train has gained no more than `distance` along a leg, and has given up as much of
// the leg that its tail was on.
pub spec fn has_moved(was: Train, now: Train, leg: Leg, distance: Int) -> Bool {
  start = was.start_on(leg)
  every spot: Spot {
    gained = one_if(spot.is_within(leg, start, start + distance))
    left = one_if(spot.is_within(was.path[0], was.tail_gap, was.tail_gap + distance))
    heading_over(now, spot) <= heading_over(was, spot) + gained - left
  }
}

// One leg only ever leads to one other, and is only led to by one. So a path enters `next` as often
// as it leaves `leg`.
pub proof fn what_leaves_enters(track: Track, path: [Leg], leg: Leg, next: Leg) {
  require path.size > 0 and track.has_path(path)
  require track.has_route(leg) and track.has_route(next) and track.leads(leg, next)
  claim path.count(each => each == next) - one_if(path[0] == next)
    == path.count(each => each == leg) - one_if(path[path.size - 1] == leg)

  if path.size > 1 { what_leaves_enters(track, path[..path.size - 1], leg, next) }
}

pub proof fn is_never_negative(train: Train, spot: Spot) {
  about heading_over(train, spot)
  claim heading_over(train, spot) >= 0
}

// Returns the spot that's under the very front of a train.
spec fn head_spot(train: Train) -> Spot {
  Spot { leg: train.head_leg(), at: train.head_leg().length - train.head_gap - 1 }
}

proof fn covers_its_head(train: Train) { claim heading_over(train, head_spot(train)) > 0 }

// Whatever is over a spot ahead of a train is also under that train's head, unless it ends between
// the two.
proof fn reaches_back(track: Track, train: Train, other: Train, spot: Spot) {
  spec start = train.start_on(spot.leg)

  require track.has_path(train.path) and track.has_path(other.path)
  require train.is_facing(track, spot.leg, start) and start <= spot.at

  claim heading_over(other, spot)
    <= heading_over(other, head_spot(train))
      + one_if(other.path[0] == spot.leg and start <= other.tail_gap <= spot.at)
      - one_if(other.head_leg() == train.head_leg() and other.head_gap == train.head_gap)
  claim heading_over(other, spot.turned())
    <= heading_over(other, head_spot(train).turned())
      + one_if(other.head_leg() == spot.leg.turned() and start <= other.head_gap <= spot.at)

  if train.head_gap == 0 {
    what_leaves_enters(track, other.path, spot.leg.turned(), train.head_leg().turned())
  }
}

// The only thing that can be in the room ahead of a train is its own tail.
proof fn room_is_empty(track: Track, trains: [Train], index: Int, room: Int, spot: Spot) {
  require are_on_rails(track, trains) and are_apart(trains)
  require has_room(track, trains, index, spot.leg, room)

  spec train = trains[index]
  spec start = train.start_on(spot.leg)

  require start <= spot.at < start + room

  claim all_layers(trains, spot)
    <= one_if(train.path[0] == spot.leg and start <= train.tail_gap <= spot.at)

  head = head_spot(train)
  others = trains.without(index)
  prove every other in others { layers(other, spot) <= layers(other, head) } by {
    reaches_back(track, train, other, spot)
  }

  prove all_layers(others, spot) <= all_layers(others, head)
  reaches_back(track, train, train, spot)
}

proof fn is_on_a_path(trains: [Train], spot: Spot) {
  require all_layers(trains, spot) > 0
  claim any train in trains {
    train.path.has(spot.leg) or train.path.has(spot.leg.turned())
  }
}

pub proof fn moving_keeps_apart(
  track: Track,
  trains: [Train],
  index: Int,
  moved: Train,
  leg: Leg,
  distance: Int,
) {
  require are_on_rails(track, trains) and are_apart(trains)
  require has_room(track, trains, index, leg, distance)
  require has_moved(trains[index], moved, leg, distance)
  claim are_apart(trains.with_item_at(index, moved))

  train = trains[index]
  start = train.start_on(leg)
  after = trains.with_item_at(index, moved)

  // Only the train that moved lies over other spots than before.
  prove every spot: Spot {
    all_layers(after, spot) == all_layers(trains, spot) - layers(train, spot) + layers(moved, spot)
  }

  prove every spot: Spot { all_layers(after, spot) <= 1 } by {
    prove all_layers(trains, spot) == all_layers(trains, spot.turned())
    if spot.is_within(leg, start, start + distance) {
      room_is_empty(track, trains, index, distance, spot)
    }

    if spot.turned().is_within(leg, start, start + distance) {
      room_is_empty(track, trains, index, distance, spot.turned())
    }
  }

  prove every spot: Spot {
    if all_layers(after, spot) > 0 {
      all_layers(trains, spot) > 0 or spot.leg == leg or spot.leg == leg.turned()
    }
  }

  covers_its_head(train)
  prove all_layers(trains, head_spot(train)) > 0
  prove every spot: Spot {
    if all_layers(trains, spot) > 0 { can_share(spot.leg, leg) }
  } by {
    is_on_a_path(trains, spot)
  }
}

// Returns the index of a leg on which a train heads over a spot.
pub spec fn leg_over(train: Train, spot: Spot) -> Int {
  claim if heading_over(train, spot) > 0 {
    0 <= result < train.path.size
      and train.path[result] == spot.leg
      and (result > 0 or spot.at >= train.tail_gap)
      and (result < train.path.size - 1 or spot.at < spot.leg.length - train.head_gap)
  }

  last = train.path.size - 1
  if last == 0 or (train.path[0] == spot.leg and spot.at >= train.tail_gap) { return 0 }
  prove train.path == [train.path[0]] + train.path[1..last] + [train.path[last]]
  if train.path[1..last].find(spot.leg) is some(index) { index + 1 } else { last }
}

pub proof fn adding_keeps_apart(trains: [Train], train: Train) {
  require are_apart(trains) and is_clear_of_itself(train)
  require every other in trains { are_clear_of(other, train) }
  claim are_apart(trains + [train])

  prove every spot: Spot {
    all_layers(trains + [train], spot) == all_layers(trains, spot) + layers(train, spot)
  }

  prove every spot: Spot {
    if all_layers(trains, spot) > 0 {
      any other in trains { layers(other, spot) > 0 }
    }
  }

  prove every spot: Spot {
    if layers(train, spot) > 0 {
      train.path.has(spot.leg) or train.path.has(spot.leg.turned())
    }
  }
}
