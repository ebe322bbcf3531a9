// Which legs of a train's path are between its axles, and which only have an overhang over them.

part of train

// Returns how far a point of the car at `index` is from the start of the path.
spec fn Train.point_at(self, index: Int, behind_front: Int) -> Int {
  start = @tail_gap + row_length(@cars.first_items(index))
  vehicle = @cars.get(index) else return start
  start + if vehicle.is_turned { behind_front } else { vehicle.car.length - behind_front }
}

// Says whether some axle has reached the leg at `index`.
pub spec fn Train.has_reached(self, index: Int) -> Bool {
  0 <= index < @path.size and any i, vehicle in @cars {
    any axle in vehicle.car.axles { @point_at(i, axle) >= path_length(@path[..index]) }
  }
}

// Says whether every axle has left the leg at `index`.
pub spec fn Train.has_left(self, index: Int) -> Bool {
  0 <= index < @path.size and every i, vehicle in @cars {
    every axle in vehicle.car.axles { @point_at(i, axle) > path_length(@path[..index + 1]) }
  }
}

// Returns the legs from the last axle to the first. A wheel on a joint in the rails touches both.
pub fn Train.wheel_path(self) -> [Leg] {
  claim every leg: Leg {
    result.has(leg)
      == any index, own in @path { own == leg and @has_reached(index) and not @has_left(index) }
  }

  @path[@last_axle_leg()..@first_axle_leg() + 1]
}

// Returns the legs behind those, which only the tail's overhang is over.
pub fn Train.tail_overhang(self) -> [Leg] {
  claim every leg: Leg {
    result.has(leg) == any index, own in @path { own == leg and @has_left(index) }
  }

  @path[..@last_axle_leg()]
}

// Returns the legs that only the head's overhang is over.
pub fn Train.head_overhang(self) -> [Leg] {
  claim every leg: Leg {
    result.has(leg) == any index, own in @path { own == leg and not @has_reached(index) }
  }

  @path[@first_axle_leg() + 1..]
}

// Returns the index of the leg under the axle that's nearest the tail.
fn Train.last_axle_leg(self) -> Int {
  claim 0 <= result < @path.size
  claim every index in 0..@path.size { @has_left(index) == (index < result) }

  @locate(@last_axle(), :tailward).0
}

// Returns the index of the leg under the axle that's nearest the head.
fn Train.first_axle_leg(self) -> Int {
  claim 0 <= result < @path.size
  claim every index in 0..@path.size { @has_reached(index) == (index <= result) } by {
    path_grows(@path, index, result)
  }

  @locate(@first_axle(), :headward).0
}

// Returns how far the axle that's nearest the tail is ahead of the tail.
fn Train.last_axle(self) -> Int {
  claim any axle in @cars[0].car.axles { result == @point_at(0, axle) - @tail_gap }
  claim every i, vehicle in @cars {
    every axle in vehicle.car.axles { result <= @point_at(i, axle) - @tail_gap }
  }

  prove every i in 1..@cars.size { @cars[0].car.length <= row_length(@cars[..i]) }

  @cars[0].axle_range().0
}

// Returns how far the axle that's nearest the head is ahead of the tail.
fn Train.first_axle(self) -> Int {
  claim any axle in @cars[@cars.size - 1].car.axles {
    result == @point_at(@cars.size - 1, axle) - @tail_gap
  }

  claim every i, vehicle in @cars {
    every axle in vehicle.car.axles { @point_at(i, axle) - @tail_gap <= result }
  }

  last = @cars.size - 1
  prove every i in 0..last {
    row_length(@cars[..i]) + @cars[i].car.length <= row_length(@cars[..last])
  }

  total_length(@cars[..last]) + @cars[last].axle_range().1
}
