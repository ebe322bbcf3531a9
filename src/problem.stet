// Why a call was refused. A call that's refused changes nothing.
pub type Problem =
  // This piece's length isn't from 1 to max_length.
  | bad_piece(Int)
  // The join at this index names a piece or an end that doesn't exist.
  | bad_join(Int)
  // The join at this index uses an end that's already in use.
  | joined_twice(Int)
  | not_a_switch(Int)
  | not_a_ramp(Int)
  // The car with this number breaks a rule that's given in Car.
  | bad_car(Int)
  | duplicate_car(Int)
  | no_such_car(Int)
  | no_cars
  // There's no such place, or it's on a switch that's set the other way or is between settings.
  | bad_position
  // The cars would run out of track, or overlap other cars or each other.
  | no_room
  // Some part of a car is over this switch.
  | switch_locked(Int)
  | no_such_section(Int)
  | bad_physics
  // A throttle is beyond full_throttle, or isn't 0 on a car with no motor. This is the car.
  | bad_throttle(Int)
  | negative_time
  // The throw time for this switch isn't from 0 to max_throw_time.
  | bad_throw_time(Int)
  // This switch is between settings, so its throw time can't be set.
  | switch_between(Int)
  // This switch is in no section, so a command can't be stored for it.
  | no_section(Int)

// Describes the problem in English.
export fn Problem.message(self) -> Text {
  match self {
    :bad_piece(piece) => "piece {piece} has an impossible length"
    :bad_join(index) => "join {index} names an end that doesn't exist"
    :joined_twice(index) => "join {index} uses an end that's already joined"
    :not_a_switch(piece) => "piece {piece} isn't a switch"
    :not_a_ramp(piece) => "piece {piece} isn't an uncoupling ramp"
    :bad_car(number) => "car {number} has impossible measurements"
    :duplicate_car(number) => "there's already a car {number}"
    :no_such_car(number) => "there's no car {number}"
    :no_cars => "there are no cars to place"
    :bad_position => "that position isn't on a route that's set"
    :no_room => "the cars don't fit there"
    :switch_locked(piece) => "a car is over switch {piece}"
    :no_such_section(section) => "no piece is in section {section}"
    :bad_physics => "the speeds or the drag are out of range"
    :bad_throttle(number) => "car {number} can't take that throttle setting"
    :negative_time => "time can't run backward"
    :bad_throw_time(piece) => "switch {piece} can't take that throw time"
    :switch_between(piece) => "switch {piece} is between settings"
    :no_section(piece) => "switch {piece} isn't in a section"
  }
}
