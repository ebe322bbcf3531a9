// Reports each change in a section's occupancy, as a layout's feedback modules would.

import ./counting { one_if }
import ./events { Journal, Report, derailments, times_reported }
import ./rows { Tips, is_between_axles, rows_are_alike }
import ./track { Leg, Piece, Plan, Track }
import ./train { Train, reaches_before_leaving }

// Says whether some piece of a section is between two axles of a row of cars that touch.
pub spec fn is_in_use(plan: Plan, trains: [Train], section: Int) -> Bool {
  any train in trains { occupies(plan, trains, train, section) }
}

// Says whether that's so under one of the trains.
spec fn occupies(plan: Plan, trains: [Train], train: Train, section: Int) -> Bool {
  any index, leg in train.path {
    plan.pieces.get(leg.piece)?.section == section and is_between_axles(plan, trains, train, index)
  }
}

// Says whether some piece of a section is between two of a train's own axles.
spec fn has_wheels_in(plan: Plan, train: Train, section: Int) -> Bool {
  any index, leg in train.path {
    plan.pieces.get(leg.piece)?.section == section
      and train.has_reached(index)
      and not train.has_left(index)
  }
}

pub type Signals {
  pub readonly pieces: ProofOnly<List<Piece>>,
  // The caller's number for each section, in increasing order.
  sections: List<Int>,
  // For each piece, the index of its section.
  section_of: List<Int?>,
  // For each section, whether it was last reported as occupied.
  reported: List<Bool>,
}
  claim @section_of.size == @pieces.size and @reported.size == @sections.size
  claim every i in 0..@sections.size {
    every j in 0..i { @sections[j] < @sections[i] }
  }
  claim every piece, at in @section_of {
    if at is some(index) {
      0 <= index < @sections.size and @pieces[piece].section == @sections[index]
    } else {
      @pieces[piece].section is none
    }
  }

  claim every method { @pieces == old @pieces }

// Says whether a section was last reported as occupied.
pub spec fn Signals.shows(self, section: Int) -> Bool {
  any index, number in @sections { number == section and @reported[index] }
}

// Says whether each section was last reported as it is now.
pub spec fn Signals.is_true_of(self, plan: Plan, trains: [Train]) -> Bool {
  @pieces == plan.pieces
    and every section: Int { @shows(section) == is_in_use(plan, trains, section) }
}

pub fn Signals.new(track: Track) -> Signals {
  claim result.pieces == track.pieces and every section: Int { not result.shows(section) }

  var sections = track.pieces.filter_map(piece => piece.section).sorted()
  sections.dedup()
  section_of = track.pieces.map(piece => {
    piece.section.map(number => sections.partition_point(section => section < number))
  })

  Signals {
    pieces: proof_only(track.pieces),
    section_of,
    reported: List.filled(sections.size, false),
    sections,
  }
}

// Says whether a piece is in a section that was last reported as occupied.
pub fn Signals.is_occupied_at(self, piece: Int) -> Bool {
  claim result == (@pieces[piece].section is some(section) and @shows(section))

  @section_of[piece] is some(index) and @reported[index]
}

pub fn Signals.update(edit self, track: Track, trains: [Train], edit journal: Journal) {
  proved require @pieces == track.pieces
  claim every section: Int { @shows(section) == is_in_use(track.plan(), trains, section) }

  claim derailments(journal.events) == derailments(old journal.events)
  claim journal.has_same_arrivals(old journal)

  // Each change is reported once, and nothing else is.
  claim every report: Report {
    is_due = match report {
      :occupied(section) => @shows(section) and not (old self).shows(section)
      :cleared(section) => (old self).shows(section) and not @shows(section)
      else => false
    }

    times_reported(journal.events, report)
      == times_reported(old journal.events, report) + one_if(is_due)
  }

  occupied = @find_occupied(track, trains)
  if occupied == @reported { return }

  // Entries come first, so that a control program never sees a train vanish between two sections.
  for index, section in @sections {
    invariant every report: Report {
      is_done = report is :occupied(number)
        and any i in 0..index { @sections[i] == number and occupied[i] and not @reported[i] }
      times_reported(journal.events, report)
        == times_reported(old journal.events, report) + one_if(is_done)
    }

    if occupied[index] and not @reported[index] { journal.add(:occupied(section)) }
  }

  spec entries = journal.events
  for index, section in @sections {
    invariant every report: Report {
      is_done = report is :cleared(number)
        and any i in 0..index { @sections[i] == number and @reported[i] and not occupied[i] }
      times_reported(journal.events, report) == times_reported(entries, report) + one_if(is_done)
    }

    if @reported[index] and not occupied[index] { journal.add(:cleared(section)) }
  }

  @reported = occupied
}

// Returns whether each section is occupied.
fn Signals.find_occupied(self, track: Track, trains: [Train]) -> List<Bool> {
  proved require @pieces == track.pieces
  claim result.size == @sections.size
  claim every index, section in @sections {
    result[index] == is_in_use(track.plan(), trains, section)
  }

  var occupied = List.filled(@sections.size, false)
  for done, train in trains {
    invariant every index, section in @sections {
      occupied[index] == any each in trains[..done] { has_wheels_in(track.plan(), each, section) }
    }

    @mark(edit occupied, train.wheel_path())
  }

  @mark_overhangs(edit occupied, track, trains)
  occupied
}

// Adds the sections under each end that touches another car, since its row runs on from there.
fn Signals.mark_overhangs(self, edit occupied: List<Bool>, track: Track, trains: [Train]) {
  proved require @pieces == track.pieces and occupied.size == @sections.size
  proved require every index, section in @sections {
    occupied[index] == any train in trains { has_wheels_in(track.plan(), train, section) }
  }

  claim occupied.size == @sections.size
  claim every index, section in @sections {
    occupied[index] == is_in_use(track.plan(), trains, section)
  }

  // Finding what touches takes time, and only matters to a train that overhangs a clear section.
  first = trains.find_where(train => not @are_marked(occupied, train.path)) else return
  tips = Tips.new(trains)
  for at in first..trains.size {
    invariant every index, section in @sections {
      occupied[index]
        == ((old occupied)[index]
          or any each in trains[..at] { occupies(track.plan(), trains, each, section) })
    }

    train = trains[at]
    if @are_marked(occupied, train.path) { continue }
    proof reaches_before_leaving(train)
    if tips.touches(track, train.tail()) { @mark(edit occupied, train.tail_overhang()) }
    if tips.touches(track, train.head()) { @mark(edit occupied, train.head_overhang()) }
  }
}

// Says whether every section that the legs are in is marked as occupied.
fn Signals.are_marked(self, occupied: [Bool], legs: [Leg]) -> Bool {
  not legs.any(leg => @section_of[leg.piece] is some(index) and not occupied[index])
}

fn Signals.mark(self, edit occupied: List<Bool>, legs: [Leg]) {
  proved require occupied.size == @sections.size
  claim occupied.size == @sections.size
  claim every index, section in @sections {
    occupied[index]
      == ((old occupied)[index] or any leg in legs { @pieces.get(leg.piece)?.section == section })
  }

  for leg in legs {
    if @section_of[leg.piece] is some(index) { occupied[index] = true }
  }
}

pub proof fn standing_still_changes_nothing(plan: Plan, trains: [Train], before: [Train]) {
  require trains.size == before.size and every i, train in trains { train.stands_like(before[i]) }
  claim every section: Int {
    is_in_use(plan, trains, section) == is_in_use(plan, before, section)
  }

  prove every i, train in trains {
    every index: Int {
      is_between_axles(plan, trains, train, index)
        == is_between_axles(plan, before, before[i], index)
    }
  } by {
    rows_are_alike(plan, trains, before, i)
  }
}

pub proof fn adding_clears_nothing(plan: Plan, trains: [Train], added: Train) {
  claim every section: Int {
    if is_in_use(plan, trains, section) { is_in_use(plan, trains + [added], section) }
  }
}
