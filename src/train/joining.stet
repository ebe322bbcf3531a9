// Makes one train of two, and two of one.

part of train

// Adds a train whose tail is touching this one's head, without coupling to it. The two go on at
// the given speed.
pub fn Train.join(edit self, take ahead: Train, speed: Int) {
  proved require -max_speed <= speed <= max_speed
  require if @head_gap == 0 {
    ahead.tail_gap == 0
  } else {
    ahead.path[0] == @head_leg() and ahead.tail_gap + @head_gap == @head_leg().length
  }

  claim @cars == old @cars + ahead.cars
  claim @couplings == old @couplings + [false] + ahead.couplings
  claim every car: Car {
    every spot: Spot {
      has_front(self, car, spot) == (has_front(old self, car, spot) or has_front(ahead, car, spot))
    }
  }

  claim @is_derailed == old @is_derailed
  claim ahead.has_rolled or not @has_rolled
  claim every link: Link {
    holds(self, link) == (holds(old self, link) or holds(ahead, link))
  }

  claim every spot: Spot {
    heading_over(self, spot) == heading_over(old self, spot) + heading_over(ahead, spot)
  }

  claim every track: Track {
    is_touching = (old self).is_facing(track, ahead.path[0], ahead.tail_gap)
    if is_touching and track.has_path(old @path) and track.has_path(ahead.path) {
      track.has_path(@path)
    }
  }

  @speed = speed
  @to_go = 0
  @has_rolled = @has_rolled and ahead.has_rolled

  // Unless they meet on a joint in the rails, both paths have the leg where they do.
  if @head_gap > 0 { @path.pop() }
  @path.extend(ahead.path)
  @head_gap = ahead.head_gap
  @is_head_disarmed = ahead.is_head_disarmed
  @couplings.push(false)
  @couplings.extend(ahead.couplings)
  @cars.extend(ahead.cars)
  proof parts_make_the_whole(old self, ahead, self)
}

// Removes the cars from `index` on, and returns them as a train of their own.
pub fn Train.split_off(edit self, index: Int) -> Train {
  require 0 < index < @cars.size
  proved require @couplings.get(index - 1) == false
  claim every link: Link {
    (holds(self, link) or holds(result, link)) == holds(old self, link)
  }

  claim @cars == (old @cars)[..index] and result.cars == (old @cars)[index..]
  claim @couplings == (old @couplings)[..index - 1]
    and result.couplings == (old @couplings)[index..]
  claim every car: Car {
    every spot: Spot {
      has_front(old self, car, spot) == (has_front(self, car, spot) or has_front(result, car, spot))
    }
  }

  claim @is_derailed == old @is_derailed and result.is_derailed == @is_derailed
  claim result.has_rolled == old @has_rolled
  claim every spot: Spot {
    heading_over(self, spot) + heading_over(result, spot) == heading_over(old self, spot)
  }

  claim every track: Track {
    if track.has_path(old @path) { track.has_path(@path) and track.has_path(result.path) }
  }

  distance = total_length(@cars[..index])
  (last, end) = @locate(distance, :tailward)
  (first, start) = @locate(distance, :headward)
  ahead = Train {
    cars: @cars.split_off(index),
    couplings: @couplings.split_off(index),
    path: copy @path[first..],
    tail_gap: start,
    head_gap: @head_gap,
    speed: @speed,
    has_rolled: @has_rolled,
    is_derailed: @is_derailed,
    is_head_disarmed: @is_head_disarmed,
  }

  @is_head_disarmed = true
  @couplings.pop()
  @path.truncate(last + 1)
  @head_gap = @path[last].length - end
  proof parts_make_the_whole(self, ahead, old self)
  ahead
}
