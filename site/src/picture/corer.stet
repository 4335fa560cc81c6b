// The place that the core comes from, and the core on its way up to the ship.
import gpu
import graphics { RenderPass }
import shading { Quad, Rgba, Vec2, abs, mix, smoothstep, transparent, vec2, white }
import ../sea/survey { Survey, hauling_seconds }
import ./ground { Ground }
import ./scene { Scene }
import ./shapes { box, paint }

const half_width: F32 = 1.1

pub fn draw(edit pass: RenderPass, scene: Scene, ground: Ground, survey: Survey) {
  bedrock = F32(survey.sea.terrain.bedrock[survey.core_site])
  hauled = F32(survey.since_coring / hauling_seconds)
  pass.draw_quads(
    gpu.Buffer.of([F32(survey.core_site)]),
    :premultiplied,
    x => Quad.stroke(vec2(x, 0), vec2(x, bedrock), 2.5),
    (pixel, x) => {
      at = pixel.position_2d()
      marker = marker_at(scene, ground, x, at)
      if hauled < 1 { with_barrel(marker, scene, ground, x, at, hauled) } else { marker }
    },
  )
}

// A frame around the column, with an arrowhead over it.
fn marker_at(scene: Scene, ground: Ground, x: F32, at: Vec2) -> Rgba {
  frame = scene.pixel * 0.6 - abs(inside_column(ground, x, at))
  above = ground.sounding_at(x).floor - 1.2 - at.y
  arrowhead = min(above * 0.65 - abs(at.x - x), 2.6 - above)
  paint(transparent, white, scene.coverage(max(frame, arrowhead)))
}

fn inside_column(ground: Ground, x: F32, at: Vec2) -> F32 {
  here = ground.sounding_at(x)
  box(
    at,
    vec2(x, (here.floor + here.bedrock) / 2),
    vec2(half_width, (here.bedrock - here.floor) / 2 + 0.2),
  )
}

// A copy of the column rises on a wire, as `hauled` goes from 0 to 1.
fn with_barrel(under: Rgba, scene: Scene, ground: Ground, x: F32, at: Vec2, hauled: F32) -> Rgba {
  floor = ground.sounding_at(x).floor
  source = at + vec2(0, floor * smoothstep(0.1, 1, hauled))
  inside = inside_column(ground, x, source)
  wire = min(scene.pixel * 0.5 - abs(at.x - x), min(floor - source.y, at.y))

  casing = paint(under, white, scene.coverage(max(wire, inside + 0.25)))
  full = paint(casing, ground.color_at(scene, vec2(x, source.y)).rgb(), scene.coverage(inside))
  under.mix(full, smoothstep(1, 0.85, hauled))
}
