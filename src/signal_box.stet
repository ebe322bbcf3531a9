// Keeps switch commands until the trains have gone, as a signal box would.

import ./events { Arrival, Journal }
import ./signals { Signals, is_in_use }
import ./switches { Setting, Switch, is_due }
import ./track { Piece, Plan, Track }
import ./train { Train, are_on_rails }

// Says whether a piece's section reads occupied, or any part of a car is over the piece.
pub spec fn must_wait(plan: Plan, trains: [Train], piece: Int) -> Bool {
  (plan.pieces.get(piece)?.section is some(section) and is_in_use(plan, trains, section))
    or is_under(trains, piece)
}

spec fn is_under(trains: [Train], piece: Int) -> Bool {
  any train in trains {
    any leg in train.path { leg.piece == piece }
  }
}

pub type SignalBox {
  pub readonly pieces: ProofOnly<List<Piece>>,
  // For each piece, the setting that's stored for it.
  pub readonly stored: List<Setting?>,
  // The switches that have one, by section, so that those in an occupied section cost no time.
  waiting: Map<Int, Set<Int>> = Map(),
  // For each piece, when `release` last carried out a command for it.
  pub readonly released_at: ProofOnly<List<Int>>,
}
  claim @stored.size == @pieces.size and @released_at.size == @pieces.size
  claim every piece, stored in @stored {
    stored is none or (@pieces[piece].section is some(section) and @lists(section, piece))
  }

  claim every section: Int {
    every piece: Int {
      if @lists(section, piece) { @has(piece) and @pieces[piece].section == section }
    }
  }

  claim every method { @pieces == old @pieces }

spec fn SignalBox.lists(self, section: Int, piece: Int) -> Bool {
  @waiting.get(section) is some(pieces) and pieces.has(piece)
}

pub spec fn SignalBox.has(self, piece: Int) -> Bool {
  0 <= piece < @stored.size and @stored[piece] is not none
}

// Says whether each stored command is for a switch, and for the setting that it isn't heading for.
pub spec fn SignalBox.suits(self, track: Track) -> Bool {
  @pieces == track.pieces and every piece, stored in @stored {
    stored is none or (track.is_switch(piece) and stored != track.switches[piece].setting)
  }
}

// A stored command, and how many milliseconds into a call of `advance` it was carried out.
pub spec data Release { setting: Setting, after: Int }

// Returns the command that a piece has been given since the time `start`, when the box was `was`.
pub spec fn SignalBox.release_since(self, was: SignalBox, start: Int, piece: Int) -> Release? {
  setting = try try was.stored.get(piece)
  if @has(piece) { return none }
  Release { setting, after: try @released_at.get(piece) - start }
}

// Says whether a switch is as `was` would be after some time, with that command or with none.
pub spec fn has_run(switch: Switch, was: Switch, release: Release?, milliseconds: Int) -> Bool {
  Release { setting, after } = release else return switch.follows(was, milliseconds)
  0 < after <= milliseconds and switch.follows(was.commanded(setting, after), milliseconds - after)
}

// Says whether an arrival would come in exactly `wait` milliseconds, with that command or with
// none.
pub spec fn is_due_with(
  switches: [Switch],
  release: Release?,
  arrival: Arrival,
  wait: Int,
) -> Bool {
  if release is some(Release { setting, after }) and wait > after {
    switch = switches.get(arrival.piece) else return false
    return switch.commanded(setting, after).is_due(arrival.setting, wait - after)
  }

  is_due(switches, arrival, wait)
}

pub fn SignalBox.new(track: Track) -> SignalBox {
  claim result.pieces == track.pieces and every stored in result.stored { stored is none }

  SignalBox {
    pieces: proof_only(track.pieces),
    stored: List.filled(track.pieces.size, none),
    released_at: proof_only(List.filled(track.pieces.size, 0)),
  }
}

pub fn SignalBox.store(edit self, section: Int, piece: Int, setting: Setting) {
  proved require @pieces.get(piece)?.section == section
  claim every other, stored in @stored {
    stored == if other == piece { some(setting) } else { (old @stored)[other] }
  }

  @stored[piece] = setting
  @waiting.get_or_insert(section, Set()).add(piece)
}

// Drops a switch's stored command, if it has one.
pub fn SignalBox.forget(edit self, section: Int, piece: Int) {
  proved require @pieces.get(piece)?.section == section
  claim every other, stored in @stored {
    if other == piece { stored is none } else { stored == (old @stored)[other] }
  }

  edit pieces = @waiting.get(section) else return
  @stored[piece] = none
  _ = pieces.swap_remove(piece)
  if pieces.is_empty() { _ = @waiting.swap_remove(section) }
}

// Carries out each stored command that has nothing more to wait for.
pub fn SignalBox.release(
  edit self,
  signals: Signals,
  trains: [Train],
  edit track: Track,
  edit journal: Journal,
) {
  proved require @suits(track) and are_on_rails(track, trains)
  proved require signals.is_true_of(track.plan(), trains)

  // Blades have just moved if they could, so none can be turned back before they have.
  proved require every switch in track.switches {
    not switch.is_moving() or switch.time_left < switch.throw_time
  }

  claim succeeds
  claim @suits(track) and are_on_rails(track, trains) and identical(journal, old journal)
  claim every piece, switch in track.switches {
    was = (old track.switches)[piece]
    if (old @stored)[piece] is some(setting) and not must_wait(track.plan(), trains, piece) {
      switch == was.commanded(setting, 0)
        and @stored[piece] is none
        and @released_at[piece] == journal.now
    } else {
      switch == was
        and @stored[piece] == (old @stored)[piece]
        and @released_at[piece] == (old @released_at)[piece]
    }
  }

  ready = @find_ready(track, signals, trains)
  for piece in ready {
    invariant @suits(track) and are_on_rails(track, trains) and identical(journal, old journal)
    invariant every other, switch in track.switches {
      was = (old track.switches)[other]
      if (old @stored)[other] is some(setting) and ready.has(other) and not _rest.has(other) {
        switch == was.commanded(setting, 0)
          and @stored[other] is none
          and @released_at[other] == journal.now
      } else {
        switch == was
          and @stored[other] == (old @stored)[other]
          and @released_at[other] == (old @released_at)[other]
      }
    }

    setting = @stored[piece] else panic("a switch that's waiting has a stored setting")
    section = track.pieces[piece].section else panic("a switch that's waiting is in a section")
    @forget(section, piece)
    track.set_switch(piece, setting, edit journal)
    @released_at = proof_only(@released_at[..piece] + [journal.now] + @released_at[piece + 1..])
  }
}

fn SignalBox.find_ready(self, track: Track, signals: Signals, trains: [Train]) -> Set<Int> {
  proved require @pieces == track.pieces and signals.is_true_of(track.plan(), trains)
  claim every piece: Int {
    result.has(piece) == (@has(piece) and not must_wait(track.plan(), trains, piece))
  }

  var ready = Set<Int>()
  for section, pieces in @waiting {
    invariant every other: Int {
      ready.has(other)
        == (@has(other)
          and @pieces[other].section is some(its)
          and not _rest.has(its)
          and not signals.shows(its))
    }

    spec earlier = ready
    for piece in pieces {
      invariant every other: Int {
        ready.has(other)
          == (earlier.has(other)
            or (pieces.has(other) and not _rest.has(other) and not signals.shows(section)))
      }

      if signals.is_occupied_at(piece) { break }  // The rest are in the same section.
      ready.add(piece)
    }
  }

  if ready.is_empty() { return ready }

  // An overhang can lock a switch whose section reads clear.
  spec in_clear_sections = ready
  for done, train in trains {
    invariant every piece: Int {
      ready.has(piece) == (in_clear_sections.has(piece) and not is_under(trains[..done], piece))
    }

    for at, leg in train.path {
      invariant every piece: Int {
        ready.has(piece)
          == (in_clear_sections.has(piece)
            and not is_under(trains[..done], piece)
            and every each in train.path[..at] { each.piece != piece })
      }

      if @stored[leg.piece] is not none { _ = ready.swap_remove(leg.piece) }
    }
  }

  ready
}
