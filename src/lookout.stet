// Finds what's directly ahead of a train.

import ./events { Cause }
import ./track { Leg, Track }
import ./train { Train }

pub type Ahead =
  // The train can go this far on this leg, which is the one that its head is on or the next.
  | clear(Leg, Int)
  | buffer_stop
  // It would leave the rails at this piece.
  | hazard(Cause, Int)

pub fn look_ahead(track: Track, trains: [Train], index: Int) -> Ahead {
  train = trains[index]
  last = train.head_leg()
  if train.head_gap > 0 { return :clear(last, train.head_gap) }

  match track.after(last) {
    :leg(next) => :clear(next, next.length)
    :buffer_stop => :buffer_stop
    :open_end => :hazard(:open_end, last.piece)
    :switch_against(piece) => :hazard(:switch_against, piece)
  }
}
