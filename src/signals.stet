// Reports each change in a section's occupancy, as a layout's feedback modules would.

import ./events { Journal }
import ./track { Track }
import ./train { Train }

pub type Signals {
  // The caller's number for each section, in increasing order.
  sections: List<Int>,
  // For each piece, the index of its section.
  section_of: List<Int?>,
  // For each section, whether it was last reported as occupied.
  reported: List<Bool>,
}

pub fn Signals.new(track: Track) -> Signals {
  var sections = track.pieces.filter_map(piece => piece.section).sorted()
  sections.dedup()
  section_of = track.pieces.map(piece => {
    piece.section.map(number => sections.partition_point(section => section < number))
  })

  Signals { section_of, reported: List.filled(sections.size, false), sections }
}

pub fn Signals.update(edit self, trains: [Train], edit journal: Journal) {
  var occupied = List.filled(@sections.size, false)
  for train in trains {
    for leg in train.wheel_path() {
      if @section_of[leg.piece] is some(index) { occupied[index] = true }
    }
  }

  if occupied == @reported { return }

  // Entries come first, so that a control program never sees a train vanish between two sections.
  for index, section in @sections {
    if occupied[index] and not @reported[index] { journal.add(:occupied(section)) }
  }

  for index, section in @sections {
    if @reported[index] and not occupied[index] { journal.add(:cleared(section)) }
  }

  @reported = occupied
}
