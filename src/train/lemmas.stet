// Lemmas about trains. Nothing here is compiled.

part of train

proof fn path_grows(path: [Leg], near: Int, far: Int) {
  claim if 0 <= near <= far <= path.size { path_length(path[..near]) <= path_length(path[..far]) }
}

proof fn stretches_settle_it(train: Train, other: Train) {
  require every i in 0..train.path.size {
    every j in 0..other.path.size { not train.stretch(i).overlaps(other.stretch(j)) }
  }

  claim are_clear_of(train, other)

  prove every spot: Spot {
    every theirs: Spot {
      if layers(train, spot) > 0 and layers(other, theirs) > 0 {
        spot != theirs and can_share(spot.leg, theirs.leg)
      }
    }
  } by {
    own = if heading_over(train, spot) > 0 { spot } else { spot.turned() }
    their = if heading_over(other, theirs) > 0 { theirs } else { theirs.turned() }
    prove not train.stretch(leg_over(train, own)).overlaps(other.stretch(leg_over(other, their)))
  }
}

pub proof fn passes_alike(train: Train, other: Train) {
  require train.stands_like(other)
  claim every index: Int {
    train.has_reached(index) == other.has_reached(index)
      and train.has_left(index) == other.has_left(index)
  }

  prove every i in 0..train.cars.size {
    every axle: Int { train.point_at(i, axle) == other.point_at(i, axle) }
  }
}

pub proof fn reaches_before_leaving(train: Train) {
  claim every index: Int {
    if train.has_left(index) { train.has_reached(index) }
  }
}
