import ./layouts { Layout, buffer_stop, join, line, plain, points, reversing_loop }
import ./units { max_length, mm }

fn build(layout: Layout) -> Track { Track.new(layout.pieces, layout.joins) }

fn leg(piece: Int, from: End, to: End, length: Int) -> Leg {
  Leg { piece, from, to, length: length * mm }
}

test "track leads on in both directions, as far as its open ends" {
  track = build(line([plain(100), plain(200)]))
  expect track.after(leg(0, :a, :b, 100)) == :leg(leg(1, :a, :b, 200))
  expect track.after(leg(1, :b, :a, 200)) == :leg(leg(0, :b, :a, 100))
  expect track.after(leg(1, :a, :b, 200)) == :open_end
}

test "a switch leads the way that it's set, and bars its other branch" {
  var track = build(reversing_loop(900))
  expect track.after(leg(0, :b, :a, 1000)) == :leg(leg(1, :a, :b, 100))
  expect track.after(leg(2, :a, :b, 900)) == :switch_against(1)

  var journal = Journal.new()
  track.set_switch(1, :diverging, edit journal)
  expect track.after(leg(0, :b, :a, 1000)) == :leg(leg(1, :a, :c, 110))
  expect track.after(leg(2, :a, :b, 900)) == :leg(leg(1, :c, :a, 110))
  expect track.after(leg(2, :b, :a, 900)) == :switch_against(1)
  expect track.after(leg(0, :a, :b, 1000)) == :buffer_stop
}

test "only a switch can be set" {
  var track = build(reversing_loop(900))
  piece = each(-1, 0, 2, 3)
  var journal = Journal.new()
  expect track.set_switch(piece, :diverging, edit journal) fails :not_a_switch(_)
}

test "a piece with an impossible length is refused" {
  length = each(-1, 0, max_length + 1)
  shape = each(Shape.plain(length), Shape.points(Routes { first: 1, second: length }))
  expect Track.new([plain(1), Piece { shape }], []) fails :bad_piece(1)
}

test "a join needs two free ends that exist" {
  pieces = [plain(100), buffer_stop(100), points(100, 100)]
  missing = each(join(0, :a, 3, :a), join(-1, :a, 0, :a), join(0, :c, 2, :a), join(0, :a, 1, :b))
  expect Track.new(pieces, [missing]) fails :bad_join(0)
  expect Track.new(pieces, [join(0, :a, 2, :c), join(1, :a, 0, :a)]) fails :joined_twice(1)
  expect Track.new(pieces, [join(0, :a, 0, :a)]) fails :joined_twice(0)
}
