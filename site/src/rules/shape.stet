// Where the strings are in the harp's picture. The drawing and the pointer both go by this.
import ./strings { StringNumber }

// The picture is a square of this size, with the bass on the left.
pub const size = 800.0
pub const spacing = 12.0

const lowest_x = 136.0

pub data Point { x: F64, y: F64 }

pub fn string_x(string: StringNumber) -> F64 { lowest_x + spacing * F64(string) }

// The strings hang from the neck, which dips toward the treble and then rises to the knee.
pub fn neck_y(x: F64) -> F64 {
  112.0 - 16.0 * ease(x, 60.0, 210.0) + 128.0 * ease(x, 190.0, 560.0) - 40.0 * ease(x, 540.0, 740.0)
}

pub fn soundboard_y(x: F64) -> F64 { 706.0 - 0.79 * (x - lowest_x) }

// Rises smoothly from 0 at `start` to 1 at `end`.
fn ease(x: F64, start: F64, end: F64) -> F64 {
  t = ((x - start) / (end - start)).clamp(0.0, 1.0)
  t * t * (3.0 - 2.0 * t)
}
