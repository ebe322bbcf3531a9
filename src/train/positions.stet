// Tells the caller where a car is.

part of train

// A point on the track, and a direction. It's `distance` into the piece from the end `from`, by the
// route that's set, and it faces away from that end.
pub data Position { piece: Int, from: End, distance: Int }

// Where a car is, and what it's doing. Each position faces the way that the car does.
pub data Whereabouts {
  front: Position,
  rear: Position,
  // In the same order as the Car's.
  axles: List<Position>,
  // It's negative if the car is going backward.
  speed: Int,
  // Whether it's in a train that has derailed.
  is_derailed: Bool,
}

// Says whether a position is that of the point `behind_front` on the car at `index`, and faces the
// way that the car does.
spec fn Train.is_point(self, position: Position, index: Int, behind_front: Int) -> Bool {
  vehicle = @cars.get(index) else return false
  any at, leg in @path {
    along = if vehicle.is_turned { leg.length - position.distance } else { position.distance }
    position.piece == leg.piece
      and position.from == (if vehicle.is_turned { leg.to } else { leg.from })
      and 0 <= along <= leg.length
      and path_length(@path[..at]) + along == @point_at(index, behind_front)
  }
}

pub fn Train.whereabouts(self, index: Int) -> Whereabouts {
  claim @is_point(result.front, index, 0) and @is_point(result.rear, index, @cars[index].car.length)
  claim result.axles.size == @cars[index].car.axles.size
  claim every i, axle in @cars[index].car.axles { @is_point(result.axles[i], index, axle) }
  claim @covers(result.front.piece) and @covers(result.rear.piece)
  claim every axle in result.axles { @covers(axle.piece) }

  vehicle = @cars[index]
  start = total_length(@cars[..index])
  Whereabouts {
    front: @position(vehicle, start, 0),
    rear: @position(vehicle, start, vehicle.car.length),
    axles: vehicle.car.axles.map(axle => @position(vehicle, start, axle)),
    speed: if vehicle.is_turned { -@speed } else { @speed },
    is_derailed: @is_derailed,
  }
}

// Returns the position of a point of a car that begins `start` ahead of the tail. On a joint in the
// rails, that's on the piece in front of the point, or for the very front, the one under the car.
fn Train.position(self, vehicle: Vehicle, start: Int, behind_front: Int) -> Position {
  side: Side = if vehicle.is_turned == (behind_front == 0) { :headward } else { :tailward }
  (index, distance) = @locate(start + vehicle.along(behind_front), side)
  leg = @path[index]
  if vehicle.is_turned {
    Position { piece: leg.piece, from: leg.to, distance: leg.length - distance }
  } else {
    Position { piece: leg.piece, from: leg.from, distance }
  }
}
