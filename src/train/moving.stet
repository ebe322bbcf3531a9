// Moves one train along its path, and swaps its ends when it has to go the other way.

part of train

// Swaps the head and the tail. Nothing moves on the track.
pub fn Train.reverse(edit self) {
  claim every car: Car {
    every spot: Spot { has_front(self, car, spot) == has_front(old self, car, spot) }
  }

  claim is_mirrored(@cars, old @cars) and @couplings == (old @couplings).reversed()
  claim every car: Car { @copies(car) == (old self).copies(car) }
  claim @path == (old @path).reversed().map(leg => leg.turned())
  claim @tail_gap == old @head_gap and @head_gap == old @tail_gap
  claim every link: Link { holds(self, link) == holds(old self, link) }
  claim every spot: Spot {
    heading_over(self, spot) == heading_over(old self, spot.turned())
  }

  claim every track: Track {
    if track.has_path(old @path) { track.has_path(@path) }
  }

  @cars.reverse()
  for edit vehicle in @cars { vehicle.is_turned = not vehicle.is_turned }
  @couplings.reverse()
  @path = @path.reversed().map(leg => leg.turned())
  swap(edit @tail_gap, edit @head_gap)
  swap(edit @is_tail_disarmed, edit @is_head_disarmed)
  @speed = -@speed
  @to_go = 0
  proof reversing_moves_nothing(old self, self)
}

// Begins a millisecond at the given speed, with the head as the leading end.
pub fn Train.set_off(edit self, speed: Int) {
  proved require -max_speed <= speed <= max_speed
  claim every car: Car {
    every spot: Spot { has_front(self, car, spot) == has_front(old self, car, spot) }
  }

  claim @cars == old @cars or is_mirrored(@cars, old @cars)
  claim @is_derailed == old @is_derailed
  claim every spot: Spot { layers(self, spot) == layers(old self, spot) }
  claim every link: Link { holds(self, link) == holds(old self, link) }
  claim every car: Car { @copies(car) == (old self).copies(car) }
  claim every track: Track {
    if track.has_path(old @path) { track.has_path(@path) }
  }

  if @is_derailed { return }
  @speed = speed
  if @speed < 0 { @reverse() }
  if @speed == 0 { @has_rolled = false }
  @to_go = @speed
}

// Moves the head along `leg`, which is the next one if the head is at the end of its own.
pub fn Train.advance(edit self, leg: Leg, distance: Int) {
  require 0 < distance <= if @head_gap == 0 { leg.length } else { @head_gap }
  proved require distance <= @to_go
  claim @to_go == old @to_go - distance
  claim every track: Track {
    if track.has_path(old @path) and (old @head_gap > 0 or (old self).is_facing(track, leg, 0)) {
      has_advanced(track, old self, self, distance)
    }
  }

  claim if old @head_gap == 0 or leg == (old self).head_leg() {
    has_moved(old self, self, leg, distance)
  }

  claim every track: Track {
    if track.has_path(old @path) and (old @head_gap > 0 or (old self).is_facing(track, leg, 0)) {
      track.has_path(@path)
    }
  }

  if @head_gap == 0 {
    @path.push(leg)
    @head_gap = leg.length
  }

  @head_gap -= distance
  @tail_gap += distance
  spec path = @path
  spec tail_gap = @tail_gap
  while @tail_gap >= @path[0].length {
    invariant @path.size <= path.size and path[path.size - @path.size..] == @path
    invariant path_length(path[..path.size - @path.size]) + @tail_gap == tail_gap
    invariant every spot: Spot {
      passes(@path, @tail_gap, @head_gap, spot) <= passes(path, tail_gap, @head_gap, spot)
    }

    @tail_gap -= @path.remove(0).length
  }

  @to_go -= distance
  @has_rolled = true

  prove every track: Track {
    if track.has_path(old @path) and (old @head_gap > 0 or (old self).is_facing(track, leg, 0)) {
      has_advanced(track, old self, self, distance)
    }
  } by {
    advancing_rolls(
      track,
      old self,
      self,
      path[..path.size - @path.size],
      path[(old @path).size..],
      distance,
    )
  }
}
