// Rings of light that spread from a poke, and fainter ones that invite one.
import gpu
import graphics { RenderPass }
import shading { Quad, Vec2, exp, fract, rgb, vec2 }
import ../sea/sea { Sea }
import ../sea/terrain { loading_spot }
import ./scene { Scene }

// A ring grows to `radius` and fades, as `age` goes from 0 to 1.
data Ring { center: Vec2, radius: F32, age: F32 }

pub fn draw(edit pass: RenderPass, scene: Scene, sea: Sea) {
  pass.draw_quads(
    gpu.Buffer.of(rings_in(sea, scene.time)),
    :add,
    ring => Quad.square(ring.center, ring.radius),
    (pixel, ring) => {
      inside =
        ring.radius * ring.age * (2 - ring.age) - (pixel.position_2d() - ring.center).length()
      rgb(1, 0.95, 0.8)
        .with_alpha(scene.coverage(inside) * exp(-max(inside, 0) * 1.1) * (1 - ring.age))
    },
  )
}

fn rings_in(sea: Sea, time: F32) -> List<Ring> {
  if sea.is_collapsing() and sea.slides.last() is some(slide) and slide.began is some(began) {
    return [Ring { center: on_floor(sea, slide.x), radius: 26, age: min(time - F32(began), 1) }]
  }

  if not sea.is_shelf_loaded() or sea.ship.order is not none { return [] }
  [Ring { center: on_floor(sea, loading_spot), radius: 8, age: fract(time * 0.6 + 0.3) }]
}

fn on_floor(sea: Sea, x: F64) -> Vec2 { vec2(F32(x), F32(sea.terrain.floor_at(x))) }
