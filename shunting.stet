// A model railway that a control program in C can drive while the real one is packed away.

import ./src/counting { one_if }
import ./src/couplers { are_changes_reported }
import ./src/events {
  Arrival, Event, Journal, Pair, Report, balance, derailments, times_arrived, times_reported,
}
import ./src/motion
import ./src/physics { Physics }
import ./src/problem { Problem }
import ./src/ramps
import ./src/signal_box { SignalBox, has_run, is_due_with, must_wait }
import ./src/signals { Signals, adding_clears_nothing, is_in_use, standing_still_changes_nothing }
import ./src/spacing { adding_keeps_apart, are_apart }
import ./src/stock { Car, Vehicle }
import ./src/switches { Contacts, Setting, is_due }
import ./src/track { Join, Piece, Track }
import ./src/train { Position, Train, Whereabouts, are_on_rails, copies, wrecks }
import ./src/travel { is_within_reach }

part src/promises

// A layout and everything on it. Lengths are in nanometers, speeds in micrometers per second,
// accelerations in millimeters per second squared, and times in milliseconds.
pub type Railway {
  track: Track,
  physics: Physics,
  signals: Signals,
  signal_box: SignalBox,
  trains: List<Train> = [],
  journal: Journal = Journal.new(),
  // Every event that `advance` has returned.
  given: ProofOnly<List<Event>> = proof_only([]),
}
  claim @signals.pieces == @track.pieces
  claim @physics.is_valid()

  // The events so far, including those that are yet to be returned, add up to each section's state.
  claim every section: Int {
    is_occupied = is_in_use(@track.plan(), @trains, section)
    @signals.shows(section) == is_occupied
      and balance(@given, section) + balance(@journal.events, section) == one_if(is_occupied)
  }

  claim every pub method except [advance] { @given == old @given }

  // A command is only ever stored for a switch's other setting, while it has something to wait for.
  claim @signal_box.suits(@track)
  claim every piece, stored in @signal_box.stored {
    stored is none or must_wait(@track.plan(), @trains, piece)
  }

  // It stays stored until it's carried out or cancelled.
  claim every pub method except [set_switch, store_switch, advance] {
    @signal_box.stored == old @signal_box.stored
  }

  // A switch only heads for another setting when it's told to, at once or by a stored command.
  claim every pub method except [set_switch, store_switch, advance] {
    every piece, switch in @track.switches {
      switch.setting == (old @track.switches)[piece].setting
    }
  }

  // Otherwise its blades only move as time passes.
  claim every pub method except [set_switch, store_switch, advance] {
    every piece, switch in @track.switches {
      switch.time_left == (old @track.switches)[piece].time_left
    }
  }

  // No other call moves the clock or reports an arrival, or loses one that's yet to be returned.
  claim every pub method except [set_switch, store_switch, advance] {
    @journal.has_same_arrivals(old @journal)
  }

  // Only the caller gives a switch a throw time, or jams it or frees it.
  claim every pub method except [set_throw_time] {
    every piece, switch in @track.switches {
      switch.throw_time == (old @track.switches)[piece].throw_time
    }
  }

  claim every pub method except [set_jammed] {
    every piece, switch in @track.switches {
      switch.is_jammed == (old @track.switches)[piece].is_jammed
    }
  }

  // No part of a car is ever over a switch that's between settings.
  claim every train in @trains {
    every leg in train.path {
      if @track.is_switch(leg.piece) { @track.switches[leg.piece].time_left == 0 }
    }
  }

  // Each train stands on routes that are set, and that are joined end to end.
  claim are_on_rails(@track, @trains)
  // Cars never overlap.
  claim are_apart(@trains)
  // No car is ever lost, doubled or altered.
  claim every pub method except [place] {
    every car: Car { copies(@trains, car) == copies(old @trains, car) }
  }

  // Cars only move as time passes.
  claim every pub method except [advance] {
    @trains.size >= old @trains.size
      and every i, train in old @trains { @trains[i].stands_like(train) }
  }

  // Only time and ramps couple or part the cars that are on the track.
  claim every pub method except [advance, set_ramp] {
    @trains.size >= old @trains.size
      and every i, train in old @trains { @trains[i].couplings == train.couplings }
  }

// Builds an empty layout, with every switch set straight and every ramp lowered.
export fn Railway.new(pieces: [Piece], joins: [Join], physics: Physics) -> Railway fails Problem {
  claim if succeeds {
    result.track.is_built_from(pieces, joins) and result.given == []
  }

  claim if succeeds {
    result.journal.events == []
      and every switch in result.track.switches { switch.throw_time == 0 and not switch.is_jammed }
      and every stored in result.signal_box.stored { stored is none }
  }

  if not physics.is_valid() { fail :bad_physics }
  track = Track.new(pieces, joins)
  Railway { signals: Signals.new(track), signal_box: SignalBox.new(track), track, physics }
}

// Puts a row of coupled cars on the track, at rest. The row begins at `start`, and runs the way
// that it faces, following the switches as they're set.
export fn Railway.place(edit self, start: Position, cars: [Vehicle]) fails Problem {
  claim every car: Car {
    added = if succeeds { cars.count(vehicle => vehicle.car == car) } else { 0 }
    copies(@trains, car) == copies(old @trains, car) + added
  }

  var numbers = Set.of(@trains.flat_map(train => train.cars.map(vehicle => vehicle.car.number)))
  for vehicle in cars {
    if numbers.has(vehicle.car.number) { fail :duplicate_car(vehicle.car.number) }
    numbers.add(vehicle.car.number)
  }

  var train = Train.new(@track, start, cars)
  if @trains.any(other => other.overlaps(train)) { fail :no_room }
  ramps.uncouple(@track, edit train, 0, edit @journal)
  proof adding_keeps_apart(@trains, train)
  proof adding_clears_nothing(@track.plan(), @trains, train)
  @trains.push(train)
  @signals.update(@track, @trains, edit @journal)
}

// Lets time pass, and returns what has been reported since the last call, oldest first.
export fn Railway.advance(edit self, milliseconds: Int) -> List<Event> fails Problem {
  claim succeeds == (milliseconds >= 0)
  claim terminates
  claim if fails { identical(self, old self) }
  claim if succeeds {
    @journal.now == old @journal.now + milliseconds and @journal.events == []
  }

  // The same ends of the same cars stay coupled, unless it's reported that they've coupled or
  // parted.
  claim if succeeds {
    are_changes_reported(@trains, result, old @trains, old @journal.events)
  }

  // No car jumps or turns round. In a longer time it may go anywhere, and round a reversing loop.
  claim if milliseconds == 1 { @has_rolled_on(old self) }

  // With every ramp lowered, none part.
  claim if succeeds and not @track.raised.has(true) {
    every pair: Pair {
      times_reported(result, :uncoupled(pair))
        == times_reported(old @journal.events, :uncoupled(pair))
    }
  }

  // There's one report for each train that derails.
  claim if succeeds {
    derailments(result) - derailments(old @journal.events) == wrecks(@trains) - wrecks(old @trains)
  }

  // Blades never jump, and a stored command is kept until it has nothing to wait for.
  claim @have_switches_run(old self, max(milliseconds, 0))
  claim @are_blades_within(old self, max(milliseconds, 0))
  claim if milliseconds == 1 { @have_commands_waited(old self) }

  // Each arrival is reported once, in its own millisecond, and no other is.
  claim if succeeds { @are_arrivals_in(result, old self, milliseconds) }

  // A caller that follows the events knows just which sections are occupied.
  claim if succeeds {
    @given == old @given + result and every section: Int {
      balance(@given, section) == one_if(is_in_use(@track.plan(), @trains, section))
    }
  }

  if milliseconds < 0 { fail :negative_time }
  for passed in 0..milliseconds {
    invariant @journal.now == old @journal.now + passed
    invariant if passed == 0 { identical(self, old self) }
    invariant if passed == 1 { @has_rolled_on(old self) and @have_commands_waited(old self) }

    // The arrivals follow from how far the switches have run.
    invariant @have_switches_run(old self, passed)
    invariant @are_arrivals_in(@journal.events, old self, passed)

    proof due_times_hold(self, old self, passed)
    @tick()
  }

  @given = proof_only(@given + @journal.events)
  @journal.take_events()
}

// Lets one millisecond pass.
fn Railway.tick(edit self) {
  @journal.tick()
  @track.move_blades(edit @journal)
  motion.tick(@track, @physics, edit @trains, edit @journal)
  prove @track.follows(old @track, 1) and is_within_reach(@track, @trains, old @trains)
  @signals.update(@track, @trains, edit @journal)
  @signal_box.release(@signals, @trains, edit @track, edit @journal)
}

// Puts a car's train back on the rails where it stopped. Its throttles stay as they're set.
export fn Railway.rerail(edit self, number: Int) fails Problem {
  @trains[@find(number).0].rerail()
  proof standing_still_changes_nothing(@track.plan(), @trains, old @trains)
}

// Returns where a car's ends and axles are, and how fast it's going.
export fn Railway.whereabouts(self, number: Int) -> Whereabouts fails Problem {
  (train, index) = @find(number)
  @trains[train].whereabouts(index)
}

// Returns the numbers of the cars that are coupled to one, itself included. They're in order, and
// the first is the farthest in the direction that this car faces.
export fn Railway.coupled_cars(self, number: Int) -> List<Int> fails Problem {
  (train, index) = @find(number)
  @trains[train].coupled_cars(index)
}

// Sets a locomotive's throttle. A positive setting drives it toward its own front.
export fn Railway.set_throttle(edit self, number: Int, throttle: Int) fails Problem {
  (train, index) = @find(number)
  @trains[train].set_throttle(index, throttle)
  proof standing_still_changes_nothing(@track.plan(), @trains, old @trains)
}

// Throws a switch. That's refused while any part of a car is over it, even if no axle is. Asking
// for the setting that it has, or is heading for, always succeeds and changes nothing.
//
// With no throw time it moves at once. Otherwise it's between settings, and has no route, until its
// arrival is reported. The opposite command turns its blades back from where they are.
//
// A command that succeeds cancels any that's stored for the switch.
export fn Railway.set_switch(edit self, piece: Int, setting: Setting) fails Problem {
  // No switch moves under a car.
  claim every train in @trains {
    every leg in train.path {
      @track.switches.get(leg.piece) == (old @track.switches).get(leg.piece)
    }
  }

  // A switch that's neither locked nor jammed always takes the command, and nothing else does.
  claim succeeds
    == (@track.is_switch(piece)
      and ((old @track.switches)[piece].setting == setting or not @is_covered(piece)))
  claim every other, switch in @track.switches {
    if succeeds and other == piece and not (old @track.switches)[other].is_jammed {
      switch.setting == setting
    } else {
      switch == (old @track.switches)[other]
    }
  }

  // Blades that take time never jump, so they turn back from where they are.
  claim @are_blades_within(old self, 0)

  // It reports an arrival just when it turns back blades that haven't moved yet.
  claim @has_reported_command(old self, piece, setting, succeeds)

  // It cancels that switch's stored command, even if it's jammed, unless it's refused.
  claim every other, stored in @signal_box.stored {
    if succeeds and other == piece {
      stored is none
    } else {
      stored == (old @signal_box.stored)[other]
    }
  }

  claim identical(@trains, old @trains)

  is_change = @track.switch_at(piece).setting != setting
  if is_change and @is_covered(piece) { fail :switch_locked(piece) }
  if @track.pieces[piece].section is some(section) { @signal_box.forget(section, piece) }
  if is_change { @track.set_switch(piece, setting, edit @journal) }
}

// Stores a command for a switch, which has to be in a section. It's carried out like `set_switch`
// as soon as that section reads clear and no part of a car is over the switch. That's either at
// once, or at the end of a millisecond, after the trains have moved.
//
// Storing the setting that the switch has, or is heading for, just cancels any stored command.
export fn Railway.store_switch(edit self, piece: Int, setting: Setting) fails Problem {
  claim succeeds == (@track.is_switch(piece) and @track.pieces[piece].section is not none)
  claim if fails { identical(self, old self) }

  // It's either stored or carried out, and other switches are left alone.
  claim if succeeds {
    every other, switch in @track.switches {
      was = (old @track.switches)[other]
      stored = @signal_box.stored[other]
      if other != piece {
        switch == was and stored == (old @signal_box.stored)[other]
      } else if setting != was.setting and must_wait(@track.plan(), @trains, piece) {
        switch == was and stored == setting
      } else {
        switch == was.commanded(setting, 0) and stored is none
      }
    }
  }

  // No switch moves under a car, or while its section reads occupied, and no blades jump.
  claim every other, switch in @track.switches {
    if must_wait(@track.plan(), @trains, other) { switch == (old @track.switches)[other] }
  }

  claim @are_blades_within(old self, 0)

  // Like `set_switch`, it reports an arrival just when it turns back blades that haven't moved yet.
  claim @has_reported_command(old self, piece, setting, succeeds)

  claim identical(@trains, old @trains)

  is_change = @track.switch_at(piece).setting != setting
  section = @track.pieces[piece].section else fail :no_section(piece)
  if is_change and (@signals.is_occupied_at(piece) or @is_covered(piece)) {
    @signal_box.store(section, piece, setting)
  } else {
    @set_switch(piece, setting)
  }
}

// Returns the setting that's stored for a switch, or none if no command is waiting.
export fn Railway.stored_setting(self, piece: Int) -> Setting? fails Problem {
  claim succeeds == @track.is_switch(piece)
  claim if succeeds { result == @signal_box.stored[piece] }

  _ = @track.switch_at(piece)
  @signal_box.stored[piece]
}

// Returns the setting that a switch has, or is heading for.
export fn Railway.switch_setting(self, piece: Int) -> Setting fails Problem {
  claim succeeds == @track.is_switch(piece)
  claim if succeeds { result == @track.switches[piece].setting }

  @track.switch_at(piece).setting
}

// Returns where a switch's blades are, as its motor's end contacts would.
export fn Railway.switch_contacts(self, piece: Int) -> Contacts fails Problem {
  claim succeeds == @track.is_switch(piece)
  claim if succeeds {
    switch = @track.switches[piece]
    match result {
      :straight => switch.time_left == 0 and switch.setting is :straight
      :diverging => switch.time_left == 0 and switch.setting is :diverging
      :between => switch.time_left > 0
    }
  }

  @track.switch_at(piece).contacts()
}

// Sets how long a switch takes to move, from 0 to max_throw_time. At 0, which is how it starts out,
// it moves at once and sends no report. This is refused while it's between settings.
export fn Railway.set_throw_time(edit self, piece: Int, milliseconds: Int) fails Problem {
  claim succeeds
    == (@track.is_switch(piece)
      and 0 <= milliseconds <= 60_000
      and (old @track.switches)[piece].time_left == 0)
  claim if fails { identical(self, old self) }
  claim if succeeds {
    every other, switch in @track.switches {
      switch.throw_time
        == if other == piece { milliseconds } else { (old @track.switches)[other].throw_time }
    }
  }

  @track.set_throw_time(piece, milliseconds)
}

// Jams a switch or frees it, at any time and with no report. While it's jammed, its blades stay
// where they are, and `set_switch` answers as usual but does nothing. Once it's freed, it finishes
// any throw that it was making, in the time that was left.
export fn Railway.set_jammed(edit self, piece: Int, is_jammed: Bool) fails Problem {
  claim succeeds == @track.is_switch(piece)
  claim if fails { identical(self, old self) }
  claim if succeeds {
    every other, switch in @track.switches {
      switch.is_jammed
        == if other == piece { is_jammed } else { (old @track.switches)[other].is_jammed }
    }
  }

  @track.set_jammed(piece, is_jammed)
}

// Raises or lowers an uncoupling ramp. While it's raised, it opens each coupling that's over it or
// passes it. Those cars can still be pushed, and don't couple again until they've drawn apart.
export fn Railway.set_ramp(edit self, piece: Int, is_raised: Bool) fails Problem {
  claim are_changes_reported(@trains, @journal.events, old @trains, old @journal.events)

  @track.set_ramp(piece, is_raised)
  for edit train in @trains { ramps.uncouple(@track, edit train, 0, edit @journal) }
  proof standing_still_changes_nothing(@track.plan(), @trains, old @trains)
}

// Says whether any part of a car is over a piece. A switch is locked for as long as that's so.
export fn Railway.is_covered(self, piece: Int) -> Bool {
  claim result == any train in @trains {
    any leg in train.path { leg.piece == piece }
  }

  @trains.any(train => train.covers(piece))
}

// Says whether a row's first axle has entered the section, and its last axle hasn't yet left. Cars
// that touch are one row, whether or not they're coupled, derailed or moving.
export fn Railway.is_occupied(self, section: Int) -> Bool fails Problem {
  claim succeeds == @track.pieces.any(piece => piece.section == section)
  claim if succeeds { result == is_in_use(@track.plan(), @trains, section) }

  piece =
    @track.pieces.find_where(each => each.section == section) else fail :no_such_section(section)
  @signals.is_occupied_at(piece)
}

// Returns the index of the car's train, and of the car in that train.
fn Railway.find(self, number: Int) -> (Int, Int) {
  for train_index, train in @trains {
    if train.find(number) is some(index) { return (train_index, index) }
  }

  fail Problem.no_such_car(number)
}
