// What the longer claims in shunting.stet mean. In each, `was` is the railway before the call.
// Nothing here is compiled.

part of shunting

// Says whether no car has jumped or turned round in the millisecond since `was`. The routes are
// those that were set as the trains moved, before any stored command closed one.
spec fn Railway.has_rolled_on(self, was: Railway) -> Bool {
  any rails: Track {
    rails.follows(was.track, 1) and is_within_reach(rails, @trains, was.trains)
  }
}

// Says whether each switch's blades have moved at an even pace for this long, until they arrived,
// unless they're jammed. Its stored command has either stayed as it was, or been carried out once,
// at the end of one of these milliseconds.
spec fn Railway.have_switches_run(self, was: Railway, milliseconds: Int) -> Bool {
  @track.pieces == was.track.pieces and every piece, switch in @track.switches {
    release = @signal_box.release_since(was.signal_box, was.journal.now, piece)
    has_run(switch, was.track.switches[piece], release, milliseconds)
      and @signal_box.stored[piece]
        == if release is none { was.signal_box.stored[piece] } else { none }
  }
}

// Says whether, in the millisecond since `was`, no command was carried out for a switch that now
// has its section occupied, or a car over it.
spec fn Railway.have_commands_waited(self, was: Railway) -> Bool {
  @track.pieces == was.track.pieces and every piece, switch in @track.switches {
    if must_wait(@track.plan(), @trains, piece) {
      switch.follows(was.track.switches[piece], 1)
        and @signal_box.stored[piece] == was.signal_box.stored[piece]
    }
  }
}

// Says whether no blades are farther from where they were than they can travel in this long.
spec fn Railway.are_blades_within(self, was: Railway, milliseconds: Int) -> Bool {
  @track.pieces == was.track.pieces and every piece, switch in @track.switches {
    moved = switch.blades() - was.track.switches[piece].blades()
    max(moved, -moved) <= milliseconds
  }
}

// Says whether `events` has gained each arrival that was due in this long, once and with its own
// millisecond, and no other.
spec fn Railway.are_arrivals_in(self, events: [Event], was: Railway, milliseconds: Int) -> Bool {
  every arrival: Arrival {
    release = @signal_box.release_since(was.signal_box, was.journal.now, arrival.piece)
    every time: Int {
      wait = time - was.journal.now
      has_come = wait <= milliseconds and is_due_with(was.track.switches, release, arrival, wait)
      times_arrived(events, arrival, time)
        == times_arrived(was.journal.events, arrival, time) + one_if(has_come)
    }
  }
}

// Says whether a command has reported an arrival just if it was accepted, and turned back blades
// that hadn't moved yet. It takes no time, and reports nothing else.
spec fn Railway.has_reported_command(
  self,
  was: Railway,
  piece: Int,
  setting: Setting,
  is_accepted: Bool,
) -> Bool {
  has_arrived = is_accepted
    and (was.track.switches.get(piece) is some(switch) and switch.time_left > 0)
    and @track.switches.get(piece)?.time_left == 0
  event = Event { time: @journal.now, report: :switch_arrived(Arrival { piece, setting }) }
  @journal.now == was.journal.now
    and if has_arrived {
      @journal.events == was.journal.events + [event]
    } else {
      @journal.events == was.journal.events
    }
}

// The arrivals that are due in the next millisecond are those that were due then all along.
proof fn due_times_hold(now: Railway, was: Railway, passed: Int) {
  require passed >= 0 and now.have_switches_run(was, passed)
  claim every arrival: Arrival {
    release = now.signal_box.release_since(was.signal_box, was.journal.now, arrival.piece)
    is_due(now.track.switches, arrival, 1)
      == is_due_with(was.track.switches, release, arrival, passed + 1)
  }
}
