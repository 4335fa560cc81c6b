// Shapes for shaders to cut out. Each function gives how far inside its shape a point is, which is
// negative outside it.
import shading { Rgb, Rgba, Vec2, saturate }

pub fn box(at: Vec2, center: Vec2, half_size: Vec2) -> F32 {
  room = half_size - (at - center).abs()
  min(room.x, room.y)
}

pub fn stroke(at: Vec2, from: Vec2, to: Vec2, radius: F32) -> F32 {
  along = saturate((at - from).dot(to - from) / max((to - from).length_squared(), 0.0001))
  radius - (at - from.mix(to, along)).length()
}

// This is only exact near the ends of the shorter axis.
pub fn oval(at: Vec2, center: Vec2, radii: Vec2) -> F32 {
  (1 - ((at - center) / radii).length()) * min(radii.x, radii.y)
}

// Paints over a premultiplied color.
pub fn paint(under: Rgba, color: Rgb, coverage: F32) -> Rgba { under.mix(color.opaque(), coverage) }
