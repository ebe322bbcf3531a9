// Keeps switch commands until the trains have gone, as a signal box would.

import ./events { Journal }
import ./signals { Signals }
import ./switches { Setting }
import ./track { Track }
import ./train { Train }

pub type SignalBox {
  // For each piece, the setting that's stored for it.
  pub readonly stored: List<Setting?>,
  // The switches that have one, by section, so that those in an occupied section cost no time.
  waiting: Map<Int, Set<Int>> = Map(),
}

pub fn SignalBox.new(track: Track) -> SignalBox {
  SignalBox { stored: List.filled(track.pieces.size, none) }
}

pub fn SignalBox.store(edit self, section: Int, piece: Int, setting: Setting) {
  @stored[piece] = setting
  @waiting.get_or_insert(section, Set()).add(piece)
}

// Drops a switch's stored command, if it has one.
pub fn SignalBox.forget(edit self, track: Track, piece: Int) {
  section = track.pieces[piece].section else return
  edit pieces = @waiting.get(section) else return
  @stored[piece] = none
  _ = pieces.swap_remove(piece)
  if pieces.is_empty() { _ = @waiting.swap_remove(section) }
}

// Carries out each stored command that has nothing more to wait for.
pub fn SignalBox.release(
  edit self,
  signals: Signals,
  trains: [Train],
  edit track: Track,
  edit journal: Journal,
) {
  for piece in @find_ready(signals, trains) {
    setting = @stored[piece] else panic("a switch that's waiting has a stored setting")
    @forget(track, piece)
    track.set_switch(piece, setting, edit journal)
  }
}

fn SignalBox.find_ready(self, signals: Signals, trains: [Train]) -> Set<Int> {
  var ready = Set<Int>()
  for _, pieces in @waiting {
    for piece in pieces {
      if signals.is_occupied_at(piece) { break }  // The rest are in the same section.
      ready.add(piece)
    }
  }

  if ready.is_empty() { return ready }

  // An overhang can lock a switch whose section reads clear.
  for train in trains {
    for leg in train.path {
      if @stored[leg.piece] is not none { _ = ready.swap_remove(leg.piece) }
    }
  }

  ready
}
