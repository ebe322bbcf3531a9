// The track: which pieces there are, how they're joined, and where each leads now.

import ./counting { one_if }
import ./events { Arrival, Journal, Report, derailments, times_arrived, times_reported }
import ./problem { Problem }
import ./switches { Setting, Switch, ThrowTime, is_due }
import ./units { Length }

// One end of a piece. Shape says which ends each kind of piece has.
pub type End = a | b | c | d

// The lengths of a piece's two routes. The first is the one from a to b.
pub data Routes { first: Int, second: Int }

// What kind of piece it is, and its length along the rails.
pub type Shape =
  // Straight or curved track, from a to b.
  | plain(Int)
  // Track from a to a buffer stop at b, where nothing can be joined.
  | buffer_stop(Int)
  // An uncoupling ramp, from a to b, which acts over its whole length.
  | ramp(Int)
  // A switch, from its toe at a to either b (straight) or c (diverging).
  | points(Routes)
  // A diamond crossing, where a route from a to b crosses one from c to d.
  | crossing(Routes)

// A piece is known by its index in the layout. Any pieces may share a section.
pub data Piece { shape: Shape, section: Int? = none }

pub data PieceEnd { piece: Int, end: End }

// Any end may be joined to any other, so reversing loops and triangles need nothing special.
pub data Join { first: PieceEnd, second: PieceEnd }

// One route over one piece, in one direction.
pub data Leg { piece: Int, from: End, to: End, length: Length } where from != to

pub fn Leg.turned(self) -> Leg { Leg { ..self, from: @to, to: @from } }

// Says whether two legs are on different routes over the same piece.
pub fn Leg.crosses(self, other: Leg) -> Bool {
  @piece == other.piece and self != other and self != other.turned()
}

// What comes after a leg.
pub type Onward = leg(Leg) | buffer_stop | open_end | switch_against(Int) | switch_between(Int)

pub type Track {
  pub readonly pieces: List<Piece>,
  // For each piece, what each of its ends is joined to.
  links: List<[PieceEnd?; 4]>,
  // One for each piece, though only a switch's ever changes.
  pub readonly switches: List<Switch>,
  // The same, for ramps.
  pub readonly raised: List<Bool>,
  // The switches whose blades are moving, lowest first, so that the others cost no time.
  moving: List<Int> = [],
} where links.size == pieces.size and switches.size == pieces.size and raised.size == pieces.size
  claim every piece in @pieces { piece.shape.has_valid_lengths() }
  claim are_paired(@pieces, @links)
  claim lists_moving(@moving, @switches)
  claim every method { @pieces == old @pieces and @links == old @links }

spec fn is_rising(pieces: [Int]) -> Bool {
  every i in 0..pieces.size {
    every j in 0..i { pieces[j] < pieces[i] }
  }
}

spec fn lists_moving(moving: [Int], switches: [Switch]) -> Bool {
  is_rising(moving) and every piece: Int {
    moving.has(piece) == (switches.get(piece) is some(switch) and switch.is_moving())
  }
}

spec fn link_at(links: [[PieceEnd?; 4]], end: PieceEnd) -> PieceEnd? {
  if 0 <= end.piece < links.size { links[end.piece][Int(end.end)] } else { none }
}

// Says whether each end that's joined may be, and is joined to another that leads back to it.
spec fn are_paired(pieces: [Piece], links: [[PieceEnd?; 4]]) -> Bool {
  pieces.size == links.size and every here: PieceEnd {
    if link_at(links, here) is some(there) {
      there != here
        and link_at(links, there) == here
        and can_join(pieces[here.piece].shape, here.end)
    }
  }
}

// The part of a track that never changes.
pub spec data Plan { pieces: List<Piece>, links: List<[PieceEnd?; 4]> }

pub spec fn Track.plan(self) -> Plan { Plan { pieces: @pieces, links: @links } }

pub spec fn Plan.are_joined(self, end: PieceEnd, other: PieceEnd) -> Bool {
  link_at(@links, end) == other
}

pub spec fn Track.is_switch(self, piece: Int) -> Bool {
  @pieces.get(piece)?.shape is some(:points(_))
}

// Says whether `next` begins where `leg` ends.
pub spec fn Track.leads(self, leg: Leg, next: Leg) -> Bool {
  @plan().are_joined(
    PieceEnd { piece: leg.piece, end: leg.to },
    PieceEnd { piece: next.piece, end: next.from },
  )
}

// Says whether a leg is one of its piece's routes, and for a switch, the one that's set. A switch
// that's between settings has none.
pub spec fn Track.has_route(self, leg: Leg) -> Bool {
  piece = @pieces.get(leg.piece) else return false
  match piece.shape {
    :plain(length) | :buffer_stop(length) | :ramp(length) => leg.runs(:a, :b, length)
    :points(_) if @switches[leg.piece].is_between() => false
    :points(routes) if @switches[leg.piece].setting is :straight => leg.runs(:a, :b, routes.first)
    :points(routes) => leg.runs(:a, :c, routes.second)
    :crossing(routes) => leg.runs(:a, :b, routes.first) or leg.runs(:c, :d, routes.second)
  }
}

spec fn Leg.runs(self, one: End, other: End, length: Int) -> Bool {
  @length == length and ((@from == one and @to == other) or (@from == other and @to == one))
}

// Says whether a train could run along the legs in turn, as the switches are set.
pub spec fn Track.has_path(self, path: [Leg]) -> Bool {
  (every leg in path { @has_route(leg) })
    and every i in 1..path.size { @leads(path[i - 1], path[i]) }
}

// Says whether the track is as `was` would be, after some time with no commands.
pub spec fn Track.follows(self, was: Track, milliseconds: Int) -> Bool {
  @pieces == was.pieces
    and @links == was.links
    and every piece, switch in @switches { switch.follows(was.switches[piece], milliseconds) }
}

// Every switch starts out straight, and every ramp lowered.
pub fn Track.new(pieces: [Piece], joins: [Join]) -> Track {
  claim if succeeds { result.is_built_from(pieces, joins) }
  claim if succeeds {
    every switch in result.switches { switch == Switch.new() }
  }

  if pieces.find_where(piece => not piece.shape.has_valid_lengths()) is some(index) {
    fail Problem.bad_piece(index)
  }

  unjoined: [PieceEnd?; 4] = [none; 4]
  var links = List.filled(pieces.size, unjoined)
  for index, join in joins {
    invariant are_paired(pieces, links)
    invariant every end: PieceEnd {
      every other: PieceEnd {
        (link_at(links, end) == other) == has_join(joins[..index], end, other)
      }
    }

    link(pieces, edit links, join.first, join.second, index)
    link(pieces, edit links, join.second, join.first, index)
  }

  switches = List.filled(pieces.size, Switch.new())
  Track { pieces, links, switches, raised: List.filled(pieces.size, false) }
}

// Says whether the track has these pieces, and just these joins.
pub spec fn Track.is_built_from(self, pieces: [Piece], joins: [Join]) -> Bool {
  @pieces == pieces and every end: PieceEnd {
    every other: PieceEnd {
      @plan().are_joined(end, other) == has_join(joins, end, other)
    }
  }
}

spec fn has_join(joins: [Join], end: PieceEnd, other: PieceEnd) -> Bool {
  joins.has(Join { first: end, second: other }) or joins.has(Join { first: other, second: end })
}

// Makes one half of the join at `index`.
fn link(
  pieces: [Piece],
  edit links: List<[PieceEnd?; 4]>,
  here: PieceEnd,
  there: PieceEnd,
  index: Int,
) {
  piece = pieces.get(here.piece) else fail Problem.bad_join(index)
  if not can_join(piece.shape, here.end) { fail Problem.bad_join(index) }

  edit joined = links[here.piece][Int(here.end)]
  if joined is not none { fail Problem.joined_twice(index) }
  joined = there
}

fn Shape.has_valid_lengths(self) -> Bool {
  match self {
    :plain(length) | :buffer_stop(length) | :ramp(length) => Length.of(length) is not none
    :points(routes) | :crossing(routes) =>
      Length.of(routes.first) is not none and Length.of(routes.second) is not none
  }
}

table can_join(shape: Shape, end: End) -> Bool {
  _               | :a => true
  :buffer_stop(_) | _  => false
  _               | :b => true
  :points(_)      | :c => true
  :crossing(_)    | _  => true
  _               | _  => false
}

// Returns the leg that starts at an end. It's none if there's no such end, or if it's on a switch
// that's set the other way or is between settings.
pub fn Track.leg_from(self, start: PieceEnd) -> Leg? {
  claim every leg: Leg {
    (result == leg) == (@has_route(leg) and leg.piece == start.piece and leg.from == start.end)
  }

  piece = try @pieces.get(start.piece)
  route: (End, End, Int) = match piece.shape {
    :plain(length) | :buffer_stop(length) | :ramp(length) => (:a, :b, length)
    :points(_) if @switches[start.piece].is_between() => return none
    :points(routes) if @switches[start.piece].setting is :straight => (:a, :b, routes.first)
    :points(routes) => (:a, :c, routes.second)
    :crossing(routes) if start.end is :a | :b => (:a, :b, routes.first)
    :crossing(routes) => (:c, :d, routes.second)
  }

  leg = Leg { piece: start.piece, from: route.0, to: route.1, length: route.2 }
  if start.end == leg.from { leg } else if start.end == leg.to { leg.turned() } else { none }
}

pub fn Track.joined_to(self, end: PieceEnd) -> PieceEnd? {
  claim result == link_at(@links, end)
  claim if result is some(other) { 0 <= other.piece < @pieces.size }

  @links[end.piece][Int(end.end)]
}

pub fn Track.after(self, leg: Leg) -> Onward {
  claim every next: Leg {
    (result == :leg(next)) == (@has_route(next) and @leads(leg, next))
  }

  if @pieces[leg.piece].shape is :buffer_stop(_) and leg.to is :b { return :buffer_stop }
  start = @joined_to(PieceEnd { piece: leg.piece, end: leg.to }) else return :open_end
  if @leg_from(start) is some(next) { return :leg(next) }
  if @switches[start.piece].is_between() { return :switch_between(start.piece) }
  :switch_against(start.piece)
}

pub fn Track.switch_at(self, piece: Int) -> Switch {
  if @pieces.get(piece)?.shape is not some(:points(_)) { fail Problem.not_a_switch(piece) }
  @switches[piece]
}

// The track doesn't know where the cars are, so the caller has to check that the switch is clear.
pub fn Track.set_switch(edit self, piece: Int, setting: Setting, edit journal: Journal) {
  _ = @switch_at(piece)
  if @switches[piece].command(setting) { journal.add(:switch_arrived(Arrival { piece, setting })) }
  update_moving(edit @moving, piece, @switches[piece].is_moving())
}

pub fn Track.set_throw_time(edit self, piece: Int, milliseconds: Int) {
  switch = @switch_at(piece)
  throw_time = ThrowTime.of(milliseconds) else fail Problem.bad_throw_time(piece)
  if switch.is_between() { fail Problem.switch_between(piece) }
  @switches[piece].set_throw_time(throw_time)
}

pub fn Track.set_jammed(edit self, piece: Int, is_jammed: Bool) {
  _ = @switch_at(piece)
  @switches[piece].set_jammed(is_jammed)
  update_moving(edit @moving, piece, @switches[piece].is_moving())
}

// Moves the switches' blades on by one millisecond, and reports those that arrive.
pub fn Track.move_blades(edit self, edit journal: Journal) {
  claim every piece, switch in @switches { switch.follows((old @switches)[piece], 1) }
  claim every report: Report {
    report is :switch_arrived(_)
      or times_reported(journal.events, report) == times_reported(old journal.events, report)
  }

  claim derailments(journal.events) == derailments(old journal.events)
    and journal.now == old journal.now
  claim every arrival: Arrival {
    every time: Int {
      times_arrived(journal.events, arrival, time)
        == times_arrived(old journal.events, arrival, time)
          + one_if(time == journal.now and is_due(old @switches, arrival, 1))
    }
  }

  for at, piece in @moving {
    invariant every other, switch in @switches {
      switch.follows((old @switches)[other], one_if(@moving[..at].has(other)))
    }

    invariant every arrival: Arrival {
      every time: Int {
        is_done = @moving[..at].has(arrival.piece) and is_due(old @switches, arrival, 1)
        times_arrived(journal.events, arrival, time)
          == times_arrived(old journal.events, arrival, time)
            + one_if(time == journal.now and is_done)
      }
    }

    edit switch = @switches[piece]
    switch.tick()
    if not switch.is_between() {
      journal.add(:switch_arrived(Arrival { piece, setting: switch.setting }))
    }
  }

  @moving.retain(piece => @switches[piece].is_moving())
}

// Adds a piece to a sorted list or removes it, unless that's been done already.
fn update_moving(edit moving: List<Int>, piece: Int, is_moving: Bool) {
  proved require is_rising(moving)
  claim is_rising(moving)
  claim every other: Int {
    moving.has(other) == if other == piece { is_moving } else { (old moving).has(other) }
  }

  at = moving.partition_point(other => other < piece)
  is_listed = moving.get(at) == piece
  if is_moving and not is_listed { moving.insert(at, piece) }
  if is_listed and not is_moving { moving.remove(at) }
}

pub fn Track.set_ramp(edit self, piece: Int, is_raised: Bool) {
  if @pieces.get(piece)?.shape is not some(:ramp(_)) { fail Problem.not_a_ramp(piece) }
  @raised[piece] = is_raised
}
