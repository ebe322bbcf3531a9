// Why a call was refused. A call that's refused changes nothing.
pub type Problem =
  // This piece's length isn't from 1 to max_length.
  | bad_piece(Int)
  // The join at this index names a piece or an end that doesn't exist.
  | bad_join(Int)
  // The join at this index uses an end that's already in use.
  | joined_twice(Int)
  | not_a_switch(Int)

// Describes the problem in English.
export fn Problem.message(self) -> Text {
  match self {
    :bad_piece(piece) => "piece {piece} has an impossible length"
    :bad_join(index) => "join {index} names an end that doesn't exist"
    :joined_twice(index) => "join {index} uses an end that's already joined"
    :not_a_switch(piece) => "piece {piece} isn't a switch"
  }
}
