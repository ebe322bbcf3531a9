// Layouts and cars for the tests, with lengths given in millimeters.

import ./stock { Car, Motor, Vehicle }
import ./train { Position }
import ./track { End, Join, Piece, PieceEnd, Routes }
import ./units { max_speed, mm, mm_per_s }

pub data Layout { pieces: List<Piece>, joins: List<Join> }

pub fn plain(length: Int, section: Int? = none) -> Piece {
  Piece { shape: :plain(length * mm), section }
}

pub fn buffer_stop(length: Int, section: Int? = none) -> Piece {
  Piece { shape: :buffer_stop(length * mm), section }
}

pub fn ramp(length: Int, section: Int? = none) -> Piece {
  Piece { shape: :ramp(length * mm), section }
}

pub fn points(straight: Int, diverging: Int, section: Int? = none) -> Piece {
  Piece { shape: :points(Routes { first: straight * mm, second: diverging * mm }), section }
}

pub fn crossing(length: Int, section: Int? = none) -> Piece {
  Piece { shape: :crossing(Routes { first: length * mm, second: length * mm }), section }
}

pub fn join(piece: Int, end: End, other_piece: Int, other_end: End) -> Join {
  Join { first: PieceEnd { piece, end }, second: PieceEnd { piece: other_piece, end: other_end } }
}

// Joins each piece's b to the next one's a.
pub fn line(pieces: [Piece]) -> Layout {
  Layout { pieces, joins: List.filled_by(pieces.size - 1, i => join(i, :b, i + 1, :a)) }
}

// A stub (0) leads to a switch (1), whose two branches are joined by a loop (2).
pub fn reversing_loop(loop_length: Int) -> Layout {
  Layout {
    pieces: [buffer_stop(1000, 10), points(100, 110, 11), plain(loop_length, 12)],
    joins: [join(0, :a, 1, :a), join(1, :b, 2, :a), join(2, :b, 1, :c)],
  }
}

// Two loops (1 and 2) that meet at a crossing (0).
pub fn figure_of_eight(loop_length: Int) -> Layout {
  Layout {
    pieces: [crossing(40), plain(loop_length), plain(loop_length)],
    joins: [join(0, :b, 1, :a), join(1, :b, 0, :c), join(0, :d, 2, :a), join(2, :b, 0, :a)],
  }
}

pub fn circle(pieces: [Piece]) -> Layout {
  Layout { pieces, joins: line(pieces).joins + [join(pieces.size - 1, :b, 0, :a)] }
}

// It's 100 mm long, with axles 20 mm from its front and 10 mm from its rear.
pub fn wagon(number: Int) -> Vehicle {
  Vehicle { car: Car { number, length: 100 * mm, axles: [20 * mm, 90 * mm], mass: 100 } }
}

// It's the size of a wagon and three times as heavy. Each step of its throttle is 10 mm/s, and it
// gains or loses that much in 10 ms.
pub fn loco(number: Int, throttle: Int = 0) -> Vehicle {
  motor = Motor { top_speed: 1260 * mm_per_s, acceleration: 1000 }
  Vehicle { car: Car { ..wagon(number).car, mass: 300, motor }, throttle }
}

// It's a loco whose motor starts and reverses at once.
pub fn sharp_loco(number: Int, throttle: Int, mass: Int = 300) -> Vehicle {
  motor = Motor { top_speed: 1260 * mm_per_s, acceleration: max_speed }
  Vehicle { car: Car { ..loco(number).car, mass, motor }, throttle }
}

// The sample engine of hosts/c/shorthand.h. Each step of its throttle is 3 mm/s.
pub fn engine(number: Int, throttle: Int = 0, acceleration: Int = 300) -> Vehicle {
  motor = Motor { top_speed: 378 * mm_per_s, acceleration }
  axles: List<Int> = [35 * mm, 56 * mm, 85 * mm]
  Vehicle { car: Car { number, length: 120 * mm, axles, mass: 180, motor }, throttle }
}

// The sample van of hosts/c/shorthand.h.
pub fn van(number: Int) -> Vehicle {
  Vehicle { car: Car { number, length: 122 * mm, axles: [26 * mm, 96 * mm], mass: 55 } }
}

pub fn turned(vehicle: Vehicle) -> Vehicle { Vehicle { ..vehicle, is_turned: true } }

pub fn at(piece: Int, from: End, distance: Int) -> Position {
  Position { piece, from, distance: distance * mm }
}
