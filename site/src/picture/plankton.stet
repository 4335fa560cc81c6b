// Plankton, which drift with the water and glow when it's fast. They show how the clear water moves
// around a slide. They're only scenery, and live on the GPU.
import gpu
import graphics { RenderPass }
import shading { Quad, Vec2, abs, direction, modulo, random, rgb, smoothstep, vec2 }
import ./cloud { Velocities, extent }

pub const drifter_count = 3000

data Drifter { at: Vec2, size: F32, velocity: Vec2 = Vec2.zero(), glow: F32 = 0 }

pub type Plankton { drifters: gpu.Buffer<Drifter> }

pub fn birthplace(k: Size) -> Vec2 { vec2(random(3 * k), random(3 * k + 1)) * extent }

pub fn Plankton.new() -> Plankton {
  Plankton {
    drifters: gpu.Buffer.of(List.filled_by(drifter_count, k => Drifter {
      at: birthplace(k),
      size: 0.1 + random(3 * k + 2).powi(5) * 0.14,
    })),
  }
}

pub fn Plankton.drift(edit self, velocities: Velocities, seconds: F32) {
  @drifters.each((k, edit drifter) => {
    drifter.velocity = velocities.at(drifter.at + drifter.velocity * (seconds / 2))
    drifter.glow = max(drifter.glow - seconds * 0.5, smoothstep(1, 6.5, drifter.velocity.length()))
    moved = drifter.at + (drifter.velocity + direction(F32(k)) * 0.35) * seconds
    drifter.at = vec2(modulo(moved.x, extent.x), modulo(moved.y, extent.y))
  })
}

pub fn Plankton.draw(self, edit pass: RenderPass) {
  pass.draw_quads(
    @drifters,
    :add,
    drifter => Quad.stroke(drifter.at - drifter.velocity * 0.18 - 0.01, drifter.at, drifter.size),
    (pixel, drifter) => {
      light = rgb(0.3, 0.45, 0.55).mix(rgb(0.4, 3.2, 3.6), drifter.glow) * drifter.size
      streak = smoothstep(0.6, 0.1, abs(pixel.uv.y - 0.5)) * (0.3 + pixel.uv.x)
      light.with_alpha(streak * 0.75 * smoothstep(1, 14, drifter.at.y))
    },
  )
}
