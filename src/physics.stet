// How fast cars go, and what happens when they meet. Nothing here depends on where they are.

import ./stock { Vehicle, full_throttle, total_mass }
import ./units { max_speed, mm_per_s }

// Each of these is from 0 to max_speed.
pub data Physics {
  // Cars that meet at up to this speed couple. Anything faster is a hard impact.
  coupling_speed: Int,
  // An impact faster than this derails. It can't be less than coupling_speed.
  derailing_speed: Int,
  // How quickly cars with no motor slow down, as an acceleration.
  drag: Int,
}

// Values that suit H0, where 60 mm/s is about 19 km/h and 400 mm/s is about 125.
export fn Physics.h0() -> Physics {
  Physics { coupling_speed: 60 * mm_per_s, derailing_speed: 400 * mm_per_s, drag: 100 }
}

pub fn Physics.is_valid(self) -> Bool {
  0 <= @coupling_speed <= @derailing_speed <= max_speed and 0 <= @drag <= max_speed
}

// Returns the speed of a row of cars a millisecond later, where a positive one is along the row.
//
// A model's worm gear sets its speed whatever the load. So motors that share a row head for the
// mean of what their throttles ask, at the pace of the slowest, and a row with none rolls to a
// stop.
pub fn Physics.next_speed(self, cars: [Vehicle], speed: Int) -> Int {
  spec is_sane = @is_valid() and every vehicle in cars {
    vehicle.car.is_valid() and vehicle.car.accepts(vehicle.throttle)
  }

  claim if is_sane and -max_speed <= speed <= max_speed { -max_speed <= result <= max_speed }

  var motors = 0, asked = 0, acceleration = max_speed
  for vehicle in cars {
    invariant if is_sane {
      motors >= 0 and acceleration >= 0 and asked.abs() <= motors * full_throttle * max_speed
    }

    motor = vehicle.car.motor else continue
    motors += 1
    asked += motor.top_speed * if vehicle.is_turned { -vehicle.throttle } else { vehicle.throttle }
    acceleration = min(acceleration, motor.acceleration)
  }

  if motors == 0 { return approach(speed, 0, @drag) }
  approach(speed, asked / (motors * full_throttle), acceleration)
}

fn approach(speed: Int, target: Int, step: Int) -> Int {
  if speed < target { min(speed + step, target) } else { max(speed - step, target) }
}

// Says whether the partings are in order, and each is just after a coupling that's open.
pub spec fn are_open(couplings: [Bool], partings: [Int]) -> Bool {
  (every at in partings { couplings.get(at - 1) == false }) and every i in 0..partings.size {
    every j in 0..i { partings[j] < partings[i] }
  }
}

// Returns where a row comes apart, as the index of the first car of each part but the first. Cars
// that aren't coupled stay together for as long as those behind would otherwise catch up.
pub fn Physics.partings(self, cars: [Vehicle], couplings: [Bool], speed: Int) -> List<Int> {
  claim are_open(couplings, result)

  var partings = List<Int>()
  for end in 1..=cars.size {
    invariant are_open(couplings, partings) and every at in partings { at < end }

    if end < cars.size and couplings[end - 1] { continue }

    // Once the part that ends here is being pushed, it may in turn be pushed by the one behind
    // that.
    while partings.last() is some(start) {
      behind = cars[(partings.get(partings.size - 2) else 0)..start]
      if @next_speed(behind, speed) < @next_speed(cars[start..end], speed) { break }
      partings.pop()
    }

    if end < cars.size { partings.push(end) }
  }

  partings
}

// Returns the speed that keeps the momentum of two rows, once they move as one.
pub fn shared_speed(cars: [Vehicle], speed: Int, other_cars: [Vehicle], other_speed: Int) -> Int {
  mass = total_mass(cars)
  other_mass = total_mass(other_cars)
  (mass * speed + other_mass * other_speed) / (mass + other_mass)
}

pub type Severity = gentle | hard | derailing

pub fn Physics.severity(self, closing_speed: Int) -> Severity {
  if closing_speed <= @coupling_speed { return :gentle }
  if closing_speed <= @derailing_speed { :hard } else { :derailing }
}
