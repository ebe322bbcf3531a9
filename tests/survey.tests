// A second, plain reading of the track, which the random tests check the library against. It knows
// only the layout's description, and what the library tells any caller.

import /shunting { Railway }
import /src/layouts { Layout }
import /src/switches { Contacts }
import /src/track { End, Piece, PieceEnd }
import /src/train { Position }

// Part of a route over a piece, from `start` to `end` as measured from the end `from`.
pub data Span { piece: Int, from: End, to: End, length: Int, start: Int, end: Int }

// A piece that isn't a switch has no contacts.
pub data Survey { layout: Layout, contacts: List<Contacts?> }

pub fn Survey.new(layout: Layout, railway: Railway) -> Survey {
  contacts = List.filled_by(layout.pieces.size, piece => {
    if layout.pieces[piece].shape is :points(_) {
      some(railway.switch_contacts(piece))
    } else {
      none
    }
  })

  Survey { layout, contacts }
}

// Returns the far end and the length of the route that starts at an end, if it's open.
fn Survey.route(self, piece: Int, from: End) -> (End, Int)? {
  routes: List<(End, End, Int)> = match @layout.pieces[piece].shape {
    :plain(length) | :buffer_stop(length) | :ramp(length) => [(:a, :b, length)]
    :points(_) if @contacts[piece] is some(:between) => []
    :points(both) if @contacts[piece] is some(:diverging) => [(:a, :c, both.second)]
    :points(both) => [(:a, :b, both.first)]
    :crossing(both) => [(:a, :b, both.first), (:c, :d, both.second)]
  }

  for (one, other, length) in routes {
    if from == one { return (other, length) }
    if from == other { return (one, length) }
  }

  none
}

fn Survey.joined_to(self, end: PieceEnd) -> PieceEnd? {
  for join in @layout.joins {
    if join.first == end { return join.second }
    if join.second == end { return join.first }
  }

  none
}

// Returns the same point, facing the other way.
pub fn Survey.turn(self, position: Position) -> Position {
  (to, length) = @route(position.piece, position.from) else panic("a car is on a closed route")
  Position { piece: position.piece, from: to, distance: length - position.distance }
}

// Returns the track from `near` to `far` ahead of a position, or as much of it as there is. A piece
// that's only touched gets an empty span.
pub fn Survey.walk(self, position: Position, near: Int, far: Int) -> List<Span> {
  var spans = List<Span>(), entry = PieceEnd { piece: position.piece, end: position.from }
  var reached = -position.distance
  while reached <= far {
    (to, length) = @route(entry.piece, entry.end) else break
    (start, end) = (max(near - reached, 0), min(far - reached, length))
    if start <= end {
      spans.push(Span { piece: entry.piece, from: entry.end, to, length, start, end })
    }

    reached += length
    entry = @joined_to(PieceEnd { piece: entry.piece, end: to }) else break
  }

  spans
}

// Says whether a position is on the span, and faces along it.
pub fn Span.holds(self, position: Position) -> Bool {
  position.piece == @piece and position.from == @from and @start <= position.distance <= @end
}

// Says whether two spans have some of the same rail.
pub fn Span.overlaps(self, other: Span) -> Bool {
  if @piece != other.piece { return false }
  if @from == other.from { return max(@start, other.start) < min(@end, other.end) }
  @from == other.to and max(@start, @length - other.end) < min(@end, @length - other.start)
}

// Says whether two cars on these spans would be in each other's way.
pub fn Span.fouls(self, other: Span) -> Bool {
  if @piece != other.piece or @start == @end or other.start == other.end { return false }
  @overlaps(other) or (@from != other.from and @from != other.to)
}
