// Uncoupling ramps. A raised one opens each coupling that's over it, from end to end inclusive.

import ./counting { one_if }
import ./couplers { Link, holds }
import ./events { Journal, Pair, derailments, have_same_signals }
import ./stock { total_length }
import ./track { Track }
import ./train { Train, path_length, row_length }

// Says whether a raised ramp is anywhere from the coupling after the car at `index` to `distance`
// behind it.
pub spec fn has_passed_ramp(track: Track, train: Train, index: Int, distance: Int) -> Bool {
  coupling = train.tail_gap + row_length(train.cars.first_items(max(index + 1, 0)))
  any at, leg in train.path {
    track.raised.get(leg.piece) == true
      and path_length(train.path[..at]) <= coupling
      and coupling - distance <= path_length(train.path[..at + 1])
  }
}

// Says whether the coupling after the car at `index` has been over a raised ramp, during the last
// `distance` that the train moved.
pub fn is_lifted(track: Track, train: Train, index: Int, distance: Int = 0) -> Bool {
  claim result == has_passed_ramp(track, train, index, distance)

  coupling = train.tail_gap + total_length(train.cars[..index + 1])
  var start = 0
  for leg in train.path {
    end = start + leg.length
    if track.raised[leg.piece] and start <= coupling and coupling - distance <= end { return true }
    start = end
  }

  false
}

// Opens each coupling that has been lifted during the last `distance` that the train moved.
pub fn uncouple(track: Track, edit train: Train, distance: Int, edit journal: Journal) {
  claim every index in 0..train.couplings.size {
    train.couplings[index]
      == ((old train.couplings)[index] and not has_passed_ramp(track, old train, index, distance))
  }

  claim track.raised.has(true) or identical(journal, old journal)
  claim train.is_derailed == old train.is_derailed
    and derailments(journal.events) == derailments(old journal.events)
  claim train.cars == old train.cars and train.path == old train.path
  claim train.tail_gap == old train.tail_gap
    and train.head_gap == old train.head_gap
    and train.to_go == old train.to_go
  claim have_same_signals(journal.events, old journal.events)
  claim journal.has_same_arrivals(old journal)
  claim every link: Link {
    (if holds(train, link) { holds(old train, link) })
      and link.closings(journal.events) == link.closings(old journal.events)
      and one_if(holds(old train, link) and not holds(train, link))
        <= link.openings(journal.events) - link.openings(old journal.events)
  }

  if not train.path.any(leg => track.raised[leg.piece]) { return }
  for index in 0..train.couplings.size {
    if train.couplings[index] and is_lifted(track, train, index, distance) {
      train.set_coupling(index, false)
      pair = Pair { car: train.cars[index].car.number, other: train.cars[index + 1].car.number }
      journal.add(:uncoupled(pair))
    }
  }
}
