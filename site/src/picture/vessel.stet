// The ship, and the pipe that it pours through.
import gpu
import graphics { RenderPass }
import shading {
  Quad, Rgba, Vec2, abs, clamp, direction, fract, smoothstep, srgb, transparent, vec2,
}
import ../sea/ship { Ship }
import ./scene { Scene }
import ./shapes { box, paint, stroke }

const hull_paint = srgb(0xc8402e)
const keel_paint = srgb(0x1d4a5c)
const cabin_paint = srgb(0xfffaf0)
const steel = srgb(0x27354a)

pub fn draw(edit pass: RenderPass, scene: Scene, ship: Ship) {
  (x, pipe) = (F32(ship.x), F32(ship.pipe))
  middle = vec2(x, scene.swell(x) * 0.6)
  pitch =
    (scene.swell(x - 6) - scene.swell(x + 6)) / 16 + clamp(F32(ship.speed) * 0.001, -0.08, 0.08)
  pass.draw_quads(
    gpu.Buffer.of([middle]),
    :premultiplied,
    center => Quad.rectangle(center + vec2(0, pipe / 2 - 4), vec2(26, pipe + 16), 0),
    (pixel, center) => {
      at = pixel.position_2d() - center
      with_ship(pipe_at(scene, at, pipe), scene, at.rotate(direction(pitch)))
    },
  )
}

fn pipe_at(scene: Scene, at: Vec2, depth: F32) -> Rgba {
  inside = max(
    box(at, vec2(0, depth / 2), vec2(0.35, depth / 2)),
    box(at, vec2(0, depth), vec2(0.75, 0.5)),
  )
  paint(
    transparent,
    steel.mix(cabin_paint, smoothstep(-0.3, 1.2, at.x) * 0.6),
    scene.coverage(inside),
  )
}

// `at` is measured from the middle of the waterline, and the bow is on the right.
fn with_ship(under: Rgba, scene: Scene, at: Vec2) -> Rgba {
  cabin = max(box(at, vec2(3.6, -2.7), vec2(3.4, 1.1)), box(at, vec2(4.3, -4.5), vec2(2, 0.9)))
  windows = min(box(at, vec2(4.5, -4.6), vec2(1.5, 0.3)), 0.34 - abs(fract(at.x) - 0.5))
  portholes =
    min(box(at, vec2(3.5, -3), vec2(2.5, 1)), 0.2 - vec2(fract(at.x) - 0.5, at.y + 3).length())
  deck = -1.6 - smoothstep(2, 11, at.x)
  hull = min(min(at.y - deck, 1.5 - at.y), min(9.4 - at.y * 0.8 - at.x, at.x + 9.4 - at.y * 0.3))

  var color = paint(under, steel, scene.coverage(rigging(at)))
  color = paint(color, cabin_paint, scene.coverage(cabin))
  color = paint(color, steel, scene.coverage(max(windows, portholes)))
  paint(color, hull_paint.mix(keel_paint, scene.coverage(at.y - 0.1)), scene.coverage(hull))
}

fn rigging(at: Vec2) -> F32 {
  mast =
    max(stroke(at, vec2(4, -5), vec2(4, -9), 0.12), stroke(at, vec2(3, -7.6), vec2(5, -7.6), 0.1))
  funnel = box(at, vec2(1.2, -4.5), vec2(0.55, 1))
  crane = max(
    stroke(at, vec2(-3, -1), vec2(-3, -4), 0.3),
    stroke(at, vec2(-3, -3.6), vec2(-8.4, -6.8), 0.2),
  )
  max(max(mast, funnel), max(crane, stroke(at, vec2(-8.4, -6.8), vec2(-8.4, -4), 0.06)))
}
