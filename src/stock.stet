// Rolling stock, as the caller describes it.

import ./units { Length, max_speed }

// The heaviest car, in grams. It keeps a train's momentum far from overflow.
export const max_mass = 1_000_000

// The least distance from a car's first axle to its last, which is 5 mm. No car moves farther than
// that in a millisecond, so none can cross a section unseen.
export const min_wheelbase = max_speed

// A throttle goes from this in reverse to this forward, like the speed steps of DCC.
export const full_throttle = 126

// Both of these are from 1 to max_speed.
pub data Motor {
  // The speed at full throttle. Lower settings give speeds in proportion.
  top_speed: Int,
  // This applies to braking too.
  acceleration: Int,
}

fn Motor.is_valid(self) -> Bool {
  1 <= @top_speed <= max_speed and 1 <= @acceleration <= max_speed
}

pub data Car {
  // The caller's name for it, which no other car on the railway may have.
  number: Int,
  // From the face of one coupler to the other's.
  length: Int,
  // How far each axle is behind the front, in increasing order, and strictly between the two ends.
  // The first and the last are at least min_wheelbase apart.
  axles: List<Int>,
  // In grams.
  mass: Int,
  motor: Motor? = none,
}

pub fn Car.is_valid(self) -> Bool {
  [first, .., last] = @axles else return false
  if @motor is some(motor) and not motor.is_valid() { return false }
  Length.of(@length) is not none
    and 1 <= @mass <= max_mass
    and every i in 1..@axles.size { @axles[i - 1] < @axles[i] }
    and 0 < first < last < @length
    and last - first >= min_wheelbase
}

pub fn Car.accepts(self, throttle: Int) -> Bool {
  if @motor is none { throttle == 0 } else { -full_throttle <= throttle <= full_throttle }
}

// A car in a row of cars. It faces along the row, away from the row's start, unless it's turned.
pub data Vehicle {
  car: Car,
  is_turned: Bool = false,
  // A positive setting drives the car toward its own front.
  throttle: Int = 0,
}

// Returns how far along the row a point of the car is, from where the car begins.
pub fn Vehicle.along(self, behind_front: Int) -> Int {
  if @is_turned { behind_front } else { @car.length - behind_front }
}

// Returns how far along the row its two outermost axles are, with the nearer first.
pub fn Vehicle.axle_range(self) -> (Int, Int) {
  front = @along(@car.axles[0])
  rear = @along(@car.axles[@car.axles.size - 1])
  if @is_turned { (front, rear) } else { (rear, front) }
}

pub fn total_mass(cars: [Vehicle]) -> Int { cars.sum(vehicle => vehicle.car.mass) }

pub fn total_length(cars: [Vehicle]) -> Int { cars.sum(vehicle => vehicle.car.length) }
