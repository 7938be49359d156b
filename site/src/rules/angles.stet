// The rules count angles in whole thousandths of a degree, so that a limit is kept exactly.

pub const degree = 1000
pub const right_angle = 90 * degree
pub const half_turn = 180 * degree
pub const full_turn = 360 * degree

// Azimuth runs from north through east.
pub type Azimuth = Int where 0 <= it < full_turn
pub type Altitude = Int where -right_angle <= it <= right_angle

// A place in the sky, as it's seen from the ground.
pub data Direction { azimuth: Azimuth, altitude: Altitude }

pub fn in_degrees(angle: Int) -> F64 { F64(angle) / F64(degree) }

pub fn from_degrees(degrees: F64) -> Int {
  (degrees * F64(degree)).round().to_int() else panic("an angle is a finite number")
}
