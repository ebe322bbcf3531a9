// Runs an engine into the side of random rows of cars, and judges the reports from where they
// stand.
//
// The rows are on a ring, which is one route of a crossing (0) and a loop (1), so a row may be over
// the crossing with both its ends. Every place is a distance round the ring from the crossing's end
// a.

import random
import /shunting { Railway }
import /src/events { Derailment, Report }
import /src/layouts { at, join, loco, plain }
import /src/physics { Physics }
import /src/stock { Car, Vehicle }
import /src/track { Piece, Routes }
import /src/train { Position }
import /src/units { mm }

// It's in the middle of the other cars' numbers, which are all even.
const engine = 5

data Standing { vehicle: Vehicle, start: Int, end: Int }

data Ring { length: Int, route_length: Int, rows: List<List<Standing>> }

fn random_ring(edit rng: random.Rng) -> Ring {
  var numbers = List.filled_by(2 + rng.below(6), i => 2 * i)
  rng.shuffle(edit numbers)

  // Cars often end within a nanometer of the crossing's middle or its edge.
  first = -10 * mm * rng.below(10) + rng.below(3) - 1
  var rows = List<List<Standing>>(), row = List<Standing>(), start = first
  for index, number in numbers {
    car = Car { number, length: 10 * mm * (1 + rng.below(3)), axles: [mm, 9 * mm], mass: 50 }
    vehicle = Vehicle { car, is_turned: rng.below(2) == 0 }
    row.push(Standing { vehicle, start, end: start + car.length })
    start += car.length
    if index == numbers.size - 1 or rng.below(3) == 0 {
      rows.push(row.take())
      start += 10 * mm * rng.below(3)
    }
  }

  rng.shuffle(edit rows)
  length = start - first
  route_length = 10 * mm * (1 + rng.below(length / (10 * mm) - 1)) + rng.below(2)
  Ring { length, route_length, rows }
}

fn Ring.build(self) -> Railway {
  pieces = [
    Piece { shape: :crossing(Routes { first: @route_length, second: 33 * mm }) },
    Piece { shape: :plain(@length - @route_length) },
    plain(100),
  ]

  Railway.new(pieces, [join(0, :b, 1, :a), join(1, :b, 0, :a), join(2, :b, 0, :c)], Physics.h0())
}

fn Ring.position(self, place: Int, is_backward: Bool) -> Position {
  along = place.floor_mod(@length)
  (piece, start, end) = if along < @route_length {
    (0, 0, @route_length)
  } else {
    (1, @route_length, @length)
  }

  if is_backward {
    Position { piece, from: :b, distance: end - along }
  } else {
    Position { piece, from: :a, distance: along - start }
  }
}

fn Ring.place(self, edit railway: Railway, row: [Standing], is_backward: Bool) {
  cars = row.map(car => Vehicle { ..car.vehicle, is_turned: car.vehicle.is_turned != is_backward })
  if is_backward {
    railway.place(@position(row[row.size - 1].end, is_backward), cars.reversed())
  } else {
    railway.place(@position(row[0].start, is_backward), cars)
  }
}

// Returns how many half nanometers a car is from the crossing's middle, by the shorter way round.
fn Ring.distance(self, car: Standing) -> Int {
  past_start = (@route_length - 2 * car.start).floor_mod(2 * @length)
  past_end = past_start - 2 * (car.end - car.start)
  if past_end <= 0 { 0 } else { min(past_end, 2 * @length - past_start) }
}

// Returns the car that should be named in a row, or none if it's clear of the crossing.
fn Ring.car_hit(self, row: [Standing]) -> Int? {
  (distance, number) = try row.map(car => (@distance(car), car.vehicle.car.number)).min()
  if distance < @route_length { number } else { none }
}

fn check_sideswipe(edit rng: random.Rng) {
  ring = random_ring(edit rng)
  var railway = ring.build()
  for row in ring.rows {
    ring.place(edit railway, row, is_backward: rng.below(2) == 0)
  }

  railway.place(at(2, :a, 0), [loco(engine, 1)])

  var named = ring.rows.filter_map(row => ring.car_hit(row)).sorted()
  if not named.is_empty() { named.insert(0, engine) }
  expect railway.advance(10).map(event => event.report)
    == named.map(car => Report.derailed(Derailment { car, piece: 0, cause: :sideswipe }))
  for row in ring.rows {
    for car in row {
      expect railway.whereabouts(car.vehicle.car.number).is_derailed
        == (ring.car_hit(row) is not none)
    }
  }
}

test "a sideswipe derails and names the right cars, however they were placed" (seed: u32) {
  var rng = random.new(seed)
  for _ in 0..50 { expect check_sideswipe(edit rng) succeeds }
}
