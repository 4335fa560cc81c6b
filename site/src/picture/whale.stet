// A sperm whale that crosses in the distance now and then. The time alone says where it is.
import gpu
import graphics { RenderPass }
import shading { Quad, Vec2, abs, cos, modulo, rgb, saturate, sin, smoothstep, sqrt, vec2 }

const size = vec2(24, 10)

pub fn place_at(time: F32) -> Vec2 {
  vec2(270 - modulo(time * 2.2 + 62, 420), 23 + sin(time * 0.07) * 6)
}

pub fn draw(edit pass: RenderPass, time: F32) {
  pass.draw_quads(
    gpu.Buffer.of([place_at(time)]),
    :alpha,
    center => Quad.rectangle(center, size, cos(time * 0.07) * -0.15),
    (pixel, _) => rgb(0.003, 0.035, 0.085)
      .with_alpha(smoothstep(-0.15, 0.15, inside(pixel.uv, time)) * 0.72),
  )
}

// The nose is at the left of the quad. Each stroke travels down the body, and grows as it goes.
fn inside(uv: Vec2, time: F32) -> F32 {
  along = uv.x
  y = (uv.y - 0.5) * size.y - sin(time * 1.3 - along * 4) * along * along * 1.3
  snout = sqrt(sqrt(saturate(along / 0.1) * (2 - saturate(along / 0.1))))
  body = snout * (0.3 + 1.9 * smoothstep(0.94, 0.36, along)) * smoothstep(1, 0.9, along)
  hump = smoothstep(0.06, 0, abs(along - 0.62)) * saturate(-y) * 0.45
  flukes = min((along - 0.86) * 16 - abs(y), (0.94 - along) * 24 + abs(y) * 0.6)
  flipper = 0.42
    - (
      (vec2(along * size.x, y) - vec2(8.6, 2.4)).rotate(vec2(0.75, -0.66)) * vec2(0.35, 1)
    ).length()
  max(body + hump - abs(y), max(flukes, flipper))
}
