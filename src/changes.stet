// What the steps of a millisecond may change, and what they have to report. Nothing here is
// compiled.

import ./couplers { Link, are_changes_reported, is_closed }
import ./events { Journal, Pair, Report, derailments, have_same_signals, times_reported }
import ./spacing { Spot, all_layers }
import ./stock { Car }
import ./travel { is_front_at }
import ./train { Train, copies, wrecks }

// Says whether the same cars are on the same track, though they may be grouped into other trains.
pub spec fn is_unmoved(trains: [Train], before: [Train]) -> Bool {
  (every car: Car { copies(trains, car) == copies(before, car) })
    and every spot: Spot { all_layers(trains, spot) == all_layers(before, spot) }
    and every car: Car {
      every spot: Spot {
        is_front_at(trains, car, spot) == is_front_at(before, car, spot)
      }
    }
}

// Says whether the same ends are coupled, and as many trains are derailed.
pub spec fn has_nothing_to_report(trains: [Train], before: [Train]) -> Bool {
  wrecks(trains) == wrecks(before)
    and every link: Link { is_closed(trains, link) == is_closed(before, link) }
}

// Says whether the journal has been told of each change, but of no section or switch, which
// Signals and Track do.
pub spec fn is_all_reported(
  trains: [Train],
  journal: Journal,
  before: [Train],
  earlier: Journal,
  may_part: Bool,
) -> Bool {
  are_changes_reported(trains, journal.events, before, earlier.events)
    and have_same_signals(journal.events, earlier.events)
    and journal.has_same_arrivals(earlier)
    and wrecks(trains) - wrecks(before) == derailments(journal.events) - derailments(earlier.events)
    and (may_part or every pair: Pair { added(journal, earlier, :uncoupled(pair)) == 0 })
}

// Returns how many times a report has been made since `earlier`.
pub spec fn added(journal: Journal, earlier: Journal, report: Report) -> Int {
  times_reported(journal.events, report) - times_reported(earlier.events, report)
}

// Returns how far all the trains have yet to move in this millisecond.
pub spec fn travel_left(trains: [Train]) -> Int {
  claim result >= 0

  trains.sum(train => train.to_go)
}
