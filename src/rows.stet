// Trains that touch make one row, however they came to. This finds the ends at which they do.

import ./tips { Tip }
import ./track { Plan, Track }
import ./train { Position, Train, passes_alike }

// Says whether the leg at `index` of a train's path is between two axles of the row that it's in.
pub spec fn is_between_axles(plan: Plan, trains: [Train], train: Train, index: Int) -> Bool {
  0 <= index < train.path.size
    and (train.has_reached(index) or train.head().is_touching(plan, trains))
    and (not train.has_left(index) or train.tail().is_touching(plan, trains))
}

// Where all the trains end, so that a train's neighbors can be found without looking at each.
pub type Tips { positions: Set<Position> }

pub spec fn Tips.are_of(self, trains: [Train]) -> Bool {
  every position: Position {
    @positions.has(position) == any train in trains {
      train.head().inward() == position or train.tail().inward() == position
    }
  }
}

pub fn Tips.new(trains: [Train]) -> Tips {
  claim result.are_of(trains)

  var positions = Set<Position>()
  positions.reserve(2 * trains.size)
  for train in trains {
    positions.add(train.head().inward())
    positions.add(train.tail().inward())
  }

  Tips { positions }
}

// Says whether a tip is touching any car. It's one lookup, which suits asking about every train,
// but it only holds until a train moves. `lookout.finds_car_at` answers the same question by a
// search.
pub fn Tips.touches(self, track: Track, tip: Tip) -> Bool {
  claim every trains: List<Train> {
    if @are_of(trains) and 0 <= tip.gap { result == tip.is_touching(track.plan(), trains) }
  }

  tip.outward(track) is some(position) and @positions.has(position)
}

pub proof fn rows_are_alike(plan: Plan, trains: [Train], before: [Train], at: Int) {
  require trains.size == before.size and every i, train in trains { train.stands_like(before[i]) }
  require 0 <= at < trains.size
  claim every index: Int {
    is_between_axles(plan, trains, trains[at], index)
      == is_between_axles(plan, before, before[at], index)
  }

  passes_alike(trains[at], before[at])
}
