// Helpers for the worked examples in tests/examples/. They're here because only this file can read
// a railway's clock. The layouts and cars are in src/layouts.tests.

import ./src/events { Arrival, Cause, Derailment, Impact, Pair, Report }
import ./src/layouts { Layout, at, engine, join, plain, points }
import ./src/units { mm_per_s }

// Setting up

pub fn build(layout: Layout) -> Railway { Railway.new(layout.pieces, layout.joins, Physics.h0()) }

// Piece 0 leads to the toe of a switch (1), which takes 2 s to move. Its straight route leads on to
// piece 2, and its diverging one to piece 3.
pub fn junction() -> Railway {
  pieces = [plain(1000, 0), points(200, 200, 1), plain(1000, 2), plain(1000, 3)]
  joins = [join(0, :b, 1, :a), join(1, :b, 2, :a), join(1, :c, 3, :a)]
  var railway = Railway.new(pieces, joins, Physics.h0())
  railway.set_throw_time(1, 2000)
  railway
}

// Places the sample engine, running toward that switch. Its front would pass onto it at 6,700 ms.
pub fn approach(edit railway: Railway, piece: Int) {
  start = at(piece, if piece == 0 { :a } else { :b }, 100)
  railway.place(start, [engine(60, 40)])
}

// Places three cars one at a time, and runs the test once for each order of doing so.
pub fn place_in_each_order(edit railway: Railway, cars: [(Position, Vehicle)]) {
  for index in each([0, 1, 2], [0, 2, 1], [1, 0, 2], [1, 2, 0], [2, 0, 1], [2, 1, 0]) {
    railway.place(cars[index].0, [cars[index].1])
  }
}

// Running and reading

pub fn now(railway: Railway) -> Int { railway.journal.now }

// Lets time pass, and returns the reports that aren't about sections.
pub fn run(edit railway: Railway, milliseconds: Int) -> List<Report> {
  railway.advance(milliseconds)
    .map(event => event.report)
    .filter(report => report is not :occupied(_) | :cleared(_))
}

// Lets time pass until the clock reads `time`, and returns the events.
pub fn run_until(edit railway: Railway, time: Int) -> List<Event> {
  railway.advance(time - now(railway))
}

// Returns a switch's stored setting, the one that it has or is heading for, and its contacts.
pub fn readings(railway: Railway, piece: Int) -> (Setting?, Setting, Contacts) {
  (railway.stored_setting(piece), railway.switch_setting(piece), railway.switch_contacts(piece))
}

// Reports and events to expect

pub fn coupled(car: Int, other: Int) -> Report { :coupled(Pair { car, other }) }

pub fn uncoupled(car: Int, other: Int) -> Report { :uncoupled(Pair { car, other }) }

// The speed is in mm/s.
pub fn impact(car: Int, other: Int?, speed: Int) -> Report {
  :hard_impact(Impact { car, other, speed: speed * mm_per_s })
}

pub fn derailed(car: Int, piece: Int, cause: Cause) -> Report {
  :derailed(Derailment { car, piece, cause })
}

pub fn at_time(time: Int, reports: [Report]) -> List<Event> {
  reports.map(report => Event { time, report })
}

pub fn entry(time: Int, section: Int) -> Event { Event { time, report: :occupied(section) } }

pub fn clearing(time: Int, section: Int) -> Event { Event { time, report: :cleared(section) } }

pub fn arrival(time: Int, setting: Setting, piece: Int = 1) -> Event {
  Event { time, report: :switch_arrived(Arrival { piece, setting }) }
}
