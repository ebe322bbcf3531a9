// What it means for cars to stay coupled in the same order, and facing the same way. Nothing here
// is compiled.

import ./counting { one_if }
import ./events { Event, Pair, times_reported }
import ./stock { Vehicle }
import ./train { Train }

// One end of a car, by the car's number.
pub data Coupler { car: Int, is_front: Bool }

// Two ends that may be coupled. Knowing which those are fixes a train's order, and the way that
// each of its cars faces, without saying which end of the train is its head.
pub data Link { one: Coupler, other: Coupler }

// Says whether a link is the one between two neighbors in a row, in either order.
pub spec fn Link.is_between(self, behind: Vehicle, ahead: Vehicle) -> Bool {
  first = Coupler { car: behind.car.number, is_front: not behind.is_turned }
  second = Coupler { car: ahead.car.number, is_front: ahead.is_turned }
  (@one == first and @other == second) or (@one == second and @other == first)
}

pub spec fn holds(train: Train, link: Link) -> Bool {
  any i in 0..train.couplings.size {
    train.couplings[i] and link.is_between(train.cars[i], train.cars[i + 1])
  }
}

pub spec fn is_closed(trains: [Train], link: Link) -> Bool {
  any train in trains { holds(train, link) }
}

pub spec fn Link.closings(self, events: [Event]) -> Int {
  times_reported(events, :coupled(Pair { car: @one.car, other: @other.car }))
    + times_reported(events, :coupled(Pair { car: @other.car, other: @one.car }))
}

pub spec fn Link.openings(self, events: [Event]) -> Int {
  times_reported(events, :uncoupled(Pair { car: @one.car, other: @other.car }))
    + times_reported(events, :uncoupled(Pair { car: @other.car, other: @one.car }))
}

// Says whether the same ends are coupled as before, but for those that have since been reported.
pub spec fn are_changes_reported(
  trains: [Train],
  events: [Event],
  before: [Train],
  events_before: [Event],
) -> Bool {
  every link: Link {
    change = one_if(is_closed(trains, link)) - one_if(is_closed(before, link))
    change <= link.closings(events) - link.closings(events_before)
      and -change <= link.openings(events) - link.openings(events_before)
  }
}
