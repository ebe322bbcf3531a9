// A crowded straight track with many ramps, on which every place is just a distance from the left
// end. It knows only what the library tells any caller.

import random
import /shunting { Railway }
import /src/events { Report }
import /src/physics { Physics }
import /src/stock { Car, Motor, Vehicle }
import /src/track { Join, Piece, PieceEnd, Shape }
import /src/train { Position }
import /src/units { mm, mm_per_s }

// How far each end of a car is from its nearest axle.
pub const overhang = 5 * mm

// What a caller can see of a car. A positive speed is to the right.
pub data Sighting { left: Int, right: Int, speed: Int, is_derailed: Bool }

// A piece, from `left` to `right`. It's in the section of its own number.
data Plot { left: Int, right: Int, is_ramp: Bool, is_raised: Bool = false }

pub type Yard {
  railway: Railway,
  plots: List<Plot>,
  pub readonly physics: Physics,
  // From left to right, and each car's number is its index. One that isn't turned faces right.
  pub readonly cars: List<Vehicle>,
  // Whether each car was placed coupled to the next.
  pub readonly placed_coupled: List<Bool>,
  // Each end of the track has a buffer stop, or else it's open.
  pub readonly has_left_stop: Bool,
  pub readonly has_right_stop: Bool,
}

fn pick(edit rng: random.Rng, choices: [Int]) -> Int { choices[rng.below(choices.size)] }

// Many gaps are nothing, or less than a millisecond's travel, so that things happen all at once.
fn random_gap(edit rng: random.Rng) -> Int {
  rng.below(pick(edit rng, [1, 1, 1, 2000, mm, 30 * mm, 30 * mm]))
}

fn random_vehicle(edit rng: random.Rng, number: Int, top_acceleration: Int) -> Vehicle {
  motor: Motor? = if rng.below(3) > 0 {
    Motor { top_speed: 630 * mm_per_s, acceleration: top_acceleration / (1 + rng.below(4)) }
  } else {
    none
  }

  axles: List<Int> = [overhang, 30 * mm - overhang]
  car = Car { number, length: 30 * mm, axles, mass: 20 + rng.below(300), motor }
  Vehicle { car, is_turned: rng.below(2) == 0 }
}

pub fn Yard.new(edit rng: random.Rng) -> Yard {
  physics = Physics { ..Physics.h0(), coupling_speed: pick(edit rng, [0, 2000, 60_000, 60_000]) }
  top_acceleration = pick(edit rng, [400, 4000, 4000, 100_000])
  cars = List.filled_by(2 + rng.below(4), i => random_vehicle(edit rng, i, top_acceleration))
  placed_coupled = List.filled_by(cars.size - 1, _ => rng.below(3) > 0)

  var lefts = List<Int>(), length = 0
  for index, vehicle in cars {
    if placed_coupled.get(index - 1) != true { length += random_gap(edit rng) }
    lefts.push(length)
    length += vehicle.car.length
  }

  length += random_gap(edit rng)

  var plots = List<Plot>(), left = 0
  while left < length {
    right = min(left + pick(edit rng, [1, 10 * mm, 10 * mm, 20 * mm]), length)
    plots.push(Plot { left, right, is_ramp: 0 < left and right < length and rng.below(4) > 0 })
    left = right
  }

  (has_left_stop, has_right_stop) = (rng.below(5) > 0, rng.below(5) > 0)
  railway = build(plots, has_left_stop, has_right_stop, physics)
  var yard = Yard { railway, plots, physics, cars, placed_coupled, has_left_stop, has_right_stop }
  yard.place(edit rng, lefts)
  yard
}

// Each piece has its end a on the left, but for the first, whose b may be a buffer stop.
fn build(plots: [Plot], has_left_stop: Bool, has_right_stop: Bool, physics: Physics) -> Railway {
  pieces = List.filled_by(plots.size, index => {
    length = plots[index].right - plots[index].left
    is_stop = (index == 0 and has_left_stop) or (index == plots.size - 1 and has_right_stop)
    shape: Shape = if is_stop {
      :buffer_stop(length)
    } else if plots[index].is_ramp {
      :ramp(length)
    } else {
      :plain(length)
    }

    Piece { shape, section: index }
  })

  joins = List.filled_by(plots.size - 1, piece => Join {
    first: PieceEnd { piece, end: if piece == 0 { :a } else { :b } },
    second: PieceEnd { piece: piece + 1, end: :a },
  })

  Railway.new(pieces, joins, physics)
}

// The library deals with trains in the order that they were placed, so that's random too.
fn Yard.place(edit self, edit rng: random.Rng, lefts: [Int]) {
  var firsts = List.filled_by(@cars.size, i => i).filter(i => @placed_coupled.get(i - 1) != true)
  rng.shuffle(edit firsts)
  for first in firsts {
    last = first + (@placed_coupled[first..].find(false) else (@cars.size - 1 - first))
    piece = @plots.partition_point(plot => plot.right <= lefts[first])
    distance = lefts[first] - @plots[piece].left
    start = Position { piece, from: if piece == 0 { :b } else { :a }, distance }
    @railway.place(start, @cars[first..last + 1])
  }
}

pub fn Yard.length(self) -> Int { @plots[@plots.size - 1].right }

fn Yard.distance(self, position: Position) -> Int {
  plot = @plots[position.piece]
  is_from_left = (position.from is :a) != (position.piece == 0)
  if is_from_left { plot.left + position.distance } else { plot.right - position.distance }
}

pub fn Yard.look(self) -> List<Sighting> {
  @cars.map(vehicle => {
    place = @railway.whereabouts(vehicle.car.number)
    (rear, front) = (@distance(place.rear), @distance(place.front))
    if vehicle.is_turned {
      Sighting { left: front, right: rear, speed: -place.speed, is_derailed: place.is_derailed }
    } else {
      Sighting { left: rear, right: front, speed: place.speed, is_derailed: place.is_derailed }
    }
  })
}

pub fn Yard.is_coupled(self, car: Int, other: Int) -> Bool { @railway.coupled_cars(car).has(other) }

// Says whether a raised ramp is anywhere from one place to another.
pub fn Yard.has_raised_ramp(self, one: Int, other: Int) -> Bool {
  @plots.any(
    plot => plot.is_raised and plot.left <= max(one, other) and min(one, other) <= plot.right
  )
}

// Returns the sections that are anywhere from `left` to `right`.
pub fn Yard.sections(self, left: Int, right: Int) -> List<Int> {
  first = @plots.partition_point(plot => plot.right < left)
  List.filled_by(@plots.partition_point(plot => plot.left <= right) - first, i => first + i)
}

pub fn Yard.is_occupied(self, section: Int) -> Bool { @railway.is_occupied(section) }

pub fn Yard.give_command(edit self, edit rng: random.Rng) {
  match rng.below(4) {
    0 => @railway.rerail(rng.below(@cars.size))
    1 => {
      is_raised = rng.below(3) == 0
      for piece in 0..@plots.size {
        if not @plots[piece].is_ramp or rng.below(4) == 0 { continue }
        @plots[piece].is_raised = is_raised
        @railway.set_ramp(piece, is_raised)
      }
    }
    else => {
      // Often they're all sent the same way, so that they run nose to tail.
      limit = pick(edit rng, [2, 12, 60, 126])
      rightward = rng.below(2 * limit + 1) - limit
      is_for_all = rng.below(2) == 0
      for edit vehicle in @cars {
        if vehicle.car.motor is none or (not is_for_all and rng.below(2) == 0) { continue }
        vehicle.throttle = if vehicle.is_turned { -rightward } else { rightward }
        @railway.set_throttle(vehicle.car.number, vehicle.throttle)
      }
    }
  }
}

pub fn Yard.advance(edit self, milliseconds: Int) -> List<Report> {
  @railway.advance(milliseconds).map(event => event.report)
}
