// Lengths are whole nanometers and time passes in milliseconds, so motion is exact and repeatable.
// A speed is the nanometers covered in a millisecond, and an acceleration is the change of speed in
// a millisecond, which makes it millimeters per second squared.

// A length of one millimeter. C would get it as an int, and overflow at 2.2 m, so it isn't
// exported.
pub const mm = 1_000_000

// The longest piece or car, which is 100 m. It keeps sums of lengths far from overflow.
export const max_length = 100_000 * mm

pub type Length = Int where 1 <= it <= max_length

// A speed of one millimeter per second.
pub const mm_per_s = 1000

// The highest speed, which is 5 m/s. That's 400 km/h even on a garden railway.
export const max_speed = 5000 * mm_per_s
