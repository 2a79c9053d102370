// The part of the playa that the picture shows. All painting is in meters.
import ../rules/point { Point, meter }

pub const west = -57.0
pub const top = -53.0
pub const width = 114.0
pub const height = 92.0
pub const horizon = -39.0

pub data Spot { x: F64 = 0.0, y: F64 = 0.0 }
pub Spot is vector

pub fn spot_of(point: Point) -> Spot { Spot { x: F64(point.x), y: F64(point.y) } / F64(meter) }
pub fn Spot.length(self) -> F64 { @x.hypot(@y) }
pub fn Spot.unit(self) -> Spot { self / max(@length(), 0.0001) }
pub fn Spot.turned_right(self) -> Spot { Spot { x: -@y, y: @x } }
pub fn at_angle(angle: F64) -> Spot { Spot { x: angle.cos(), y: angle.sin() } }

// A number from 0 to 1 that looks random, but is the same for the same arguments in every frame.
pub fn noise(a: Int, b: Int) -> F64 {
  var bits = (u32.wrap(a) *% 0x9e3779b1) ^ (u32.wrap(b) *% 0x85ebca6b +% 0x27d4eb2f)
  bits = (bits ^ (bits >> 15)) *% 0x2c1b3c6d
  bits = (bits ^ (bits >> 13)) *% 0x297a2d39
  F64(bits >> 8) / 16_777_216.0
}

// The same, from -1 to 1.
pub fn jitter(a: Int, b: Int) -> F64 { 2.0 * noise(a, b) - 1.0 }

test "noise stays between 0 and 1" (a: Int, b: Int) { expect 0.0 <= noise(a, b) < 1.0 }
