// Reports each change in a section's occupancy, as a layout's feedback modules would.

import ./events { Journal, Report, derailments, times_reported }
import ./spacing { one_if }
import ./track { Piece, Track }
import ./train { Train, passes_alike }

// Says whether, on some piece of a section, an axle of a train has arrived and its last hasn't
// left.
pub spec fn is_in_use(pieces: [Piece], trains: [Train], section: Int) -> Bool {
  any train in trains {
    any index, leg in train.path {
      pieces.get(leg.piece)?.section == section and train.is_passing(index)
    }
  }
}

pub type Signals {
  pub readonly pieces: ProofOnly<List<Piece>>,
  // The caller's number for each section, in increasing order.
  sections: List<Int>,
  // For each piece, the index of its section.
  section_of: List<Int?>,
  // For each section, whether it was last reported as occupied.
  reported: List<Bool>,
}
  claim @section_of.size == @pieces.size and @reported.size == @sections.size
  claim every i in 0..@sections.size {
    every j in 0..i { @sections[j] < @sections[i] }
  }
  claim every piece, at in @section_of {
    if at is some(index) {
      0 <= index < @sections.size and @pieces[piece].section == @sections[index]
    } else {
      @pieces[piece].section is none
    }
  }

  claim every method { @pieces == old @pieces }

// Says whether a section was last reported as occupied.
pub spec fn Signals.shows(self, section: Int) -> Bool {
  any index, number in @sections { number == section and @reported[index] }
}

// Says whether each section was last reported as it is now.
pub spec fn Signals.is_true_of(self, pieces: [Piece], trains: [Train]) -> Bool {
  @pieces == pieces and every section: Int { @shows(section) == is_in_use(pieces, trains, section) }
}

pub fn Signals.new(track: Track) -> Signals {
  claim result.pieces == track.pieces and every section: Int { not result.shows(section) }

  var sections = track.pieces.filter_map(piece => piece.section).sorted()
  sections.dedup()
  section_of = track.pieces.map(piece => {
    piece.section.map(number => sections.partition_point(section => section < number))
  })

  Signals {
    pieces: proof_only(track.pieces),
    section_of,
    reported: List.filled(sections.size, false),
    sections,
  }
}

// Says whether a piece is in a section that was last reported as occupied.
pub fn Signals.is_occupied_at(self, piece: Int) -> Bool {
  claim result == (@pieces[piece].section is some(section) and @shows(section))

  @section_of[piece] is some(index) and @reported[index]
}

pub fn Signals.update(edit self, trains: [Train], edit journal: Journal) {
  claim every section: Int { @shows(section) == is_in_use(@pieces, trains, section) }

  claim derailments(journal.events) == derailments(old journal.events)
  claim journal.has_same_arrivals(old journal)

  // Each change is reported once, and nothing else is.
  claim every report: Report {
    is_due = match report {
      :occupied(section) => @shows(section) and not (old self).shows(section)
      :cleared(section) => (old self).shows(section) and not @shows(section)
      else => false
    }

    times_reported(journal.events, report)
      == times_reported(old journal.events, report) + one_if(is_due)
  }

  var occupied = List.filled(@sections.size, false)
  for done, train in trains {
    invariant every index, section in @sections {
      occupied[index] == is_in_use(@pieces, trains[..done], section)
    }

    wheels = train.wheel_path()
    for at, leg in wheels {
      invariant every index, section in @sections {
        occupied[index]
          == (is_in_use(@pieces, trains[..done], section)
            or any each in wheels[..at] { @pieces.get(each.piece)?.section == section })
      }

      if @section_of[leg.piece] is some(index) { occupied[index] = true }
    }
  }

  if occupied == @reported { return }

  // Entries come first, so that a control program never sees a train vanish between two sections.
  for index, section in @sections {
    invariant every report: Report {
      is_done = report is :occupied(number)
        and any i in 0..index { @sections[i] == number and occupied[i] and not @reported[i] }
      times_reported(journal.events, report)
        == times_reported(old journal.events, report) + one_if(is_done)
    }

    if occupied[index] and not @reported[index] { journal.add(:occupied(section)) }
  }

  spec entries = journal.events
  for index, section in @sections {
    invariant every report: Report {
      is_done = report is :cleared(number)
        and any i in 0..index { @sections[i] == number and @reported[i] and not occupied[i] }
      times_reported(journal.events, report) == times_reported(entries, report) + one_if(is_done)
    }

    if @reported[index] and not occupied[index] { journal.add(:cleared(section)) }
  }

  @reported = occupied
}

pub proof fn standing_still_changes_nothing(pieces: [Piece], trains: [Train], before: [Train]) {
  require trains.size == before.size and every i, train in trains { train.stands_like(before[i]) }
  claim every section: Int {
    is_in_use(pieces, trains, section) == is_in_use(pieces, before, section)
  }

  prove every i, train in trains {
    every index: Int { train.is_passing(index) == before[i].is_passing(index) }
  } by {
    passes_alike(train, before[i])
  }
}
