// What the railway reports to the control program.

import ./switches { Setting }

pub data Pair { car: Int, other: Int }

pub data Impact {
  // The car that ran into something. If two met head on, it may be either.
  car: Int,
  // The car that it hit, or none for a buffer stop.
  other: Int?,
  // How fast they were closing.
  speed: Int,
}

pub type Cause =
  // It ran off an end that has neither a join nor a buffer stop.
  | open_end
  // It ran into the branch of a switch that was set the other way.
  | switch_against
  // It was in an impact faster than derailing_speed.
  | impact
  // It ran into the side of a train on a crossing, or it's the car that was hit. In each train on
  // the other route, that's the one nearest the middle, or the lower number of two that are as
  // near.
  | sideswipe
  // It ran onto a switch that was between settings.
  | switch_between

// The car leaves the rails, and its whole train stops dead until it's rerailed.
pub data Derailment {
  car: Int,
  // The switch or crossing that it ran into, or else the piece that it was on.
  piece: Int,
  cause: Cause,
}

pub data Arrival { piece: Int, setting: Setting }

pub type Report =
  // This section now reads occupied.
  | occupied(Int)
  // This section now reads free.
  | cleared(Int)
  // The car ran gently into the other.
  | coupled(Pair)
  // A ramp opened the coupling between these two, which are in either order.
  | uncoupled(Pair)
  | hard_impact(Impact)
  | derailed(Derailment)
  // A switch that has a throw time has reached this setting.
  | switch_arrived(Arrival)

pub data Event {
  // Milliseconds since the railway was built.
  time: Int,
  report: Report,
}

pub spec fn times_reported(events: [Event], report: Report) -> Int {
  events.count(event => event.report == report)
}

// Returns how many more times a section has been reported as occupied than as cleared.
pub spec fn balance(events: [Event], section: Int) -> Int {
  times_reported(events, :occupied(section)) - times_reported(events, :cleared(section))
}

pub spec fn derailments(events: [Event]) -> Int {
  events.count(event => event.report is :derailed(_))
}

// Says whether two lists of events have the same number of each report about a section.
pub spec fn have_same_signals(events: [Event], other: [Event]) -> Bool {
  every section: Int {
    times_reported(events, :occupied(section)) == times_reported(other, :occupied(section))
      and times_reported(events, :cleared(section)) == times_reported(other, :cleared(section))
  }
}

// Returns how many times an arrival has been reported, with this time.
pub spec fn times_arrived(events: [Event], arrival: Arrival, time: Int) -> Int {
  events.count(event => event.time == time and event.report == :switch_arrived(arrival))
}

// The clock, and the events that the caller hasn't been given yet.
pub type Journal { pub readonly now: Int = 0, pub readonly events: List<Event> = [] }

// Says whether no time has passed since `earlier`, and no switch has been reported as arriving.
pub spec fn Journal.has_same_arrivals(self, earlier: Journal) -> Bool {
  @now == earlier.now and every arrival: Arrival {
    every time: Int {
      times_arrived(@events, arrival, time) == times_arrived(earlier.events, arrival, time)
    }
  }
}

pub fn Journal.new() -> Journal { Journal {} }

pub fn Journal.tick(edit self) { @now += 1 }

pub fn Journal.add(edit self, report: Report) {
  claim @events == old @events + [Event { time: @now, report }]
  claim every other: Report {
    times_reported(@events, other)
      == times_reported(old @events, other) + if other == report { 1 } else { 0 }
  }

  claim report is :switch_arrived(_) or @has_same_arrivals(old self)

  @events.push(Event { time: @now, report })
}

pub fn Journal.take_events(edit self) -> List<Event> { @events.take() }
