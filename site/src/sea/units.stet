// The sea's measures. x counts columns from the left, y counts down from the surface in units of
// the same length, and time is in seconds.
import vectors
import ../rules/sediment { Column, column_count }

pub type Point = vectors.Vec2<F64>

pub const step_seconds = 1.0 / 30.0
pub const right_edge = F64(column_count - 1)

// The rules give speeds in centimeters a second, and this is the scale for those.
pub const centimeters_per_unit = 10.0

// How much one grain raises the column that it lands on.
pub const grain_height = 1.0 / 36.0

pub fn column_at(x: F64) -> Column { (x + 0.5).to_int_clamped(0, column_count - 1) }

// Eases from 0 to 1 as x goes from `from` to `to`.
pub fn ease(from: F64, to: F64, x: F64) -> F64 {
  part = ((x - from) / (to - from)).clamp(0.0, 1.0)
  part * part * (3.0 - 2.0 * part)
}

// A bell curve that's 1 at its center.
pub fn bell(center: F64, width: F64, x: F64) -> F64 { (-((x - center) / width).powi(2)).exp() }
