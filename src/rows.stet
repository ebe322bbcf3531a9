// Trains that touch make one row, however they came to. This finds the ends at which they do.

import ./track { Leg, PieceEnd, Plan, Track }
import ./train { Position, Train, passes_alike }

// An end of a train, which faces out along `leg` and has `gap` of that leg before it.
data Tip { leg: Leg, gap: Int }

fn head(train: Train) -> Tip { Tip { leg: train.head_leg(), gap: train.head_gap } }

fn tail(train: Train) -> Tip { Tip { leg: train.path[0].turned(), gap: train.tail_gap } }

// Returns the end of its piece that the tip faces.
fn Tip.exit(self) -> PieceEnd { PieceEnd { piece: @leg.piece, end: @leg.to } }

// Returns where the tip is, facing into its own train.
fn Tip.inward(self) -> Position {
  Position { piece: @leg.piece, from: @leg.to, distance: @gap }
}

// Returns where the track beyond the tip begins, facing away from its train, if there is any.
fn Tip.outward(self, track: Track) -> Position? {
  if @gap > 0 {
    return Position { piece: @leg.piece, from: @leg.from, distance: @leg.length - @gap }
  }

  next = try track.joined_to(@exit())
  Position { piece: next.piece, from: next.end, distance: 0 }
}

// Says whether two tips face each other with no gap, on one piece or at a joint in the rails.
spec fn Tip.meets(self, plan: Plan, other: Tip) -> Bool {
  if @gap == 0 {
    return other.gap == 0 and plan.are_joined(@exit(), other.exit())
  }

  other.leg.piece == @leg.piece and other.leg.to == @leg.from and @gap + other.gap == @leg.length
}

// Says whether a tip is touching any car, which on a circle may be at its own train's other end.
spec fn Tip.is_touching(self, plan: Plan, trains: [Train]) -> Bool {
  any train in trains { @meets(plan, head(train)) or @meets(plan, tail(train)) }
}

// Says whether the leg at `index` of a train's path is between two axles of the row that it's in.
pub spec fn is_between_axles(plan: Plan, trains: [Train], train: Train, index: Int) -> Bool {
  train.is_passing(
    index,
    tail(train).is_touching(plan, trains),
    head(train).is_touching(plan, trains),
  )
}

// Where all the trains end, so that a train's neighbors can be found without looking at each.
pub type Tips { positions: Set<Position> }

pub spec fn Tips.are_of(self, trains: [Train]) -> Bool {
  every position: Position {
    @positions.has(position) == any train in trains {
      head(train).inward() == position or tail(train).inward() == position
    }
  }
}

pub fn Tips.new(trains: [Train]) -> Tips {
  claim result.are_of(trains)

  var positions = Set<Position>()
  positions.reserve(2 * trains.size)
  for train in trains {
    positions.add(head(train).inward())
    positions.add(tail(train).inward())
  }

  Tips { positions }
}

fn Tips.touches(self, track: Track, tip: Tip) -> Bool {
  tip.outward(track) is some(position) and @positions.has(position)
}

// Returns the legs of a train's path that are between two axles of the row that it's in.
pub fn Tips.wheel_path(self, track: Track, train: Train) -> [Leg] {
  train.wheel_path(@touches(track, tail(train)), @touches(track, head(train)))
}

pub proof fn rows_are_alike(plan: Plan, trains: [Train], before: [Train], at: Int) {
  require trains.size == before.size and every i, train in trains { train.stands_like(before[i]) }
  require 0 <= at < trains.size
  claim every index: Int {
    is_between_axles(plan, trains, trains[at], index)
      == is_between_axles(plan, before, before[at], index)
  }

  train = trains[at]
  passes_alike(
    train,
    before[at],
    tail(train).is_touching(plan, trains),
    head(train).is_touching(plan, trains),
  )
}
