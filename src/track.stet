// The track: which pieces there are, how they're joined, and where each leads now.

import ./problem { Problem }
import ./units { Length }

// One end of a piece. Shape says which ends each kind of piece has.
pub type End = a | b | c | d

// The lengths of a piece's two routes. The first is the one from a to b.
pub data Routes { first: Int, second: Int }

// What kind of piece it is, and its length along the rails.
pub type Shape =
  // Straight or curved track, from a to b.
  | plain(Int)
  // Track from a to a buffer stop at b, where nothing can be joined.
  | buffer_stop(Int)
  // An uncoupling ramp, from a to b, which acts over its whole length.
  | ramp(Int)
  // A switch, from its toe at a to either b (straight) or c (diverging).
  | points(Routes)
  // A diamond crossing, where a route from a to b crosses one from c to d.
  | crossing(Routes)

// A piece is known by its index in the layout. Any pieces may share a section.
pub data Piece { shape: Shape, section: Int? = none }

pub data PieceEnd { piece: Int, end: End }

// Any end may be joined to any other, so reversing loops and triangles need nothing special.
pub data Join { first: PieceEnd, second: PieceEnd }

pub type Setting = straight | diverging

// One route over one piece, in one direction.
pub data Leg { piece: Int, from: End, to: End, length: Length }

pub fn Leg.turned(self) -> Leg { Leg { ..self, from: @to, to: @from } }

// Says whether two legs are on different routes over the same piece.
pub fn Leg.crosses(self, other: Leg) -> Bool {
  @piece == other.piece and self != other and self != other.turned()
}

// What comes after a leg.
pub type Onward = leg(Leg) | buffer_stop | open_end | switch_against(Int)

pub type Track {
  pub readonly pieces: List<Piece>,
  // For each piece, what each of its ends is joined to.
  links: List<[PieceEnd?; 4]>,
  // One for each piece, though only a switch's ever changes.
  pub readonly settings: List<Setting>,
  // The same, for ramps.
  pub readonly raised: List<Bool>,
} where links.size == pieces.size and settings.size == pieces.size and raised.size == pieces.size

// Every switch starts out straight, and every ramp lowered.
pub fn Track.new(pieces: [Piece], joins: [Join]) -> Track {
  if pieces.find_where(piece => not piece.shape.has_valid_lengths()) is some(index) {
    fail Problem.bad_piece(index)
  }

  unjoined: [PieceEnd?; 4] = [none; 4]
  var links = List.filled(pieces.size, unjoined)
  for index, join in joins {
    for (here, there) in [(join.first, join.second), (join.second, join.first)] {
      piece = pieces.get(here.piece) else fail Problem.bad_join(index)
      if not can_join(piece.shape, here.end) { fail Problem.bad_join(index) }

      edit link = links[here.piece][Int(here.end)]
      if link is not none { fail Problem.joined_twice(index) }
      link = there
    }
  }

  settings = List.filled(pieces.size, Setting.straight)
  Track { pieces, links, settings, raised: List.filled(pieces.size, false) }
}

fn Shape.has_valid_lengths(self) -> Bool {
  match self {
    :plain(length) | :buffer_stop(length) | :ramp(length) => Length.of(length) is not none
    :points(routes) | :crossing(routes) =>
      Length.of(routes.first) is not none and Length.of(routes.second) is not none
  }
}

table can_join(shape: Shape, end: End) -> Bool {
  _               | :a => true
  :buffer_stop(_) | _  => false
  _               | :b => true
  :points(_)      | :c => true
  :crossing(_)    | _  => true
  _               | _  => false
}

// Returns the leg that starts at an end. It's none if there's no such end, or if that's the branch
// of a switch that's set the other way.
pub fn Track.leg_from(self, start: PieceEnd) -> Leg? {
  piece = try @pieces.get(start.piece)
  route: (End, End, Int) = match piece.shape {
    :plain(length) | :buffer_stop(length) | :ramp(length) => (:a, :b, length)
    :points(routes) if @settings[start.piece] is :straight => (:a, :b, routes.first)
    :points(routes) => (:a, :c, routes.second)
    :crossing(routes) if start.end is :a | :b => (:a, :b, routes.first)
    :crossing(routes) => (:c, :d, routes.second)
  }

  leg = Leg { piece: start.piece, from: route.0, to: route.1, length: route.2 }
  if start.end == leg.from { leg } else if start.end == leg.to { leg.turned() } else { none }
}

pub fn Track.after(self, leg: Leg) -> Onward {
  if @pieces[leg.piece].shape is :buffer_stop(_) and leg.to is :b { return :buffer_stop }
  start = @links[leg.piece][Int(leg.to)] else return :open_end
  :leg(@leg_from(start) else return :switch_against(start.piece))
}

pub fn Track.setting(self, piece: Int) -> Setting {
  if @pieces.get(piece)?.shape is not some(:points(_)) { fail Problem.not_a_switch(piece) }
  @settings[piece]
}

// The track doesn't know where the cars are, so the caller has to check that the switch is clear.
pub fn Track.set_switch(edit self, piece: Int, setting: Setting) {
  _ = @setting(piece)
  @settings[piece] = setting
}

pub fn Track.set_ramp(edit self, piece: Int, is_raised: Bool) {
  if @pieces.get(piece)?.shape is not some(:ramp(_)) { fail Problem.not_a_ramp(piece) }
  @raised[piece] = is_raised
}
