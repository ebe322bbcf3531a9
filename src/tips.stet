// The two ends of a train, and what it means for ends to touch.

import ./track { Leg, PieceEnd, Plan, Track }
import ./train { Position, Train }

// An end of a train, which faces out along `leg` and has `gap` of that leg before it.
pub data Tip { leg: Leg, gap: Int }

// Returns the end of its piece that the tip faces.
fn Tip.exit(self) -> PieceEnd { PieceEnd { piece: @leg.piece, end: @leg.to } }

// Returns where the tip is, facing into its own train.
pub fn Tip.inward(self) -> Position {
  Position { piece: @leg.piece, from: @leg.to, distance: @gap }
}

// Returns where the track beyond the tip begins, facing away from its train, if there is any.
pub fn Tip.outward(self, track: Track) -> Position? {
  if @gap > 0 {
    return Position { piece: @leg.piece, from: @leg.from, distance: @leg.length - @gap }
  }

  next = try track.joined_to(@exit())
  Position { piece: next.piece, from: next.end, distance: 0 }
}

// Says whether two tips face each other with no gap, on one piece or at a joint in the rails.
spec fn Tip.meets(self, plan: Plan, other: Tip) -> Bool {
  if @gap == 0 {
    return other.gap == 0 and plan.are_joined(@exit(), other.exit())
  }

  other.leg.piece == @leg.piece and other.leg.to == @leg.from and @gap + other.gap == @leg.length
}

// Says whether a tip is touching any car, which on a circle may be at its own train's other end.
pub spec fn Tip.is_touching(self, plan: Plan, trains: [Train]) -> Bool {
  any train in trains { @meets(plan, train.head()) or @meets(plan, train.tail()) }
}
