// Three shoals that graze over the floor, and bolt when a slide comes. They're only scenery.
import gpu
import graphics { Fragment, RenderPass }
import shading {
  Quad, Rgba, Vec2, abs, direction, random, rgb, saturate, sign, sin, smoothstep, sqrt, vec2,
}
import ../sea/sea { Sea }
import ./shapes { oval }

const shoal_count = 3

// `place` is where in its shoal the fish likes to be.
pub data Fish { shoal: F32, place: Vec2, at: Vec2, velocity: Vec2 = vec2(2, 0) }

pub fn hatch(sea: Sea) -> List<Fish> {
  List.filled_by(shoal_count * 34, k => {
    place = direction(F32(k) * 2.4) * sqrt(random(k)) * vec2(11, 4)
    shoal = F32(k % shoal_count)
    Fish { shoal, place, at: pasture(shoal, sea) + place }
  })
}

// The middle of a shoal, which wanders to and fro.
fn pasture(shoal: F32, sea: Sea) -> Vec2 {
  time = F32(sea.time)
  x = 92 + shoal * 52 + sin(time * (0.09 + shoal * 0.02) + shoal * 2.5) * 26
  vec2(x, F32(sea.terrain.floor_at(F64(x))) * (0.68 + sin(time * 0.13 + shoal * 4) * 0.12))
}

pub fn Fish.swim(edit self, sea: Sea, seconds: F32) {
  water = sea.water.flow.velocity_at(@at.to_f64()).to_f32()
  murk = F32(sea.water.cloud.sample((@at + vec2(-2, 5)).to_f64()))
  fright = saturate(murk * 3 + smoothstep(3, 8, water.length()))
  wander = direction(F32(sea.time) * 0.7 + @place.x * 9) * 0.3
  homeward = pasture(@shoal, sea) + @place + wander - @at
  wanted = (homeward * (7 / (homeward.length() + 7))).mix(vec2(@place.x, -14), fright)

  @velocity = @velocity.mix(wanted, seconds * 2.5)
  moved = @at + (@velocity + water * 0.6) * seconds
  @at = vec2(moved.x, max(min(moved.y, F32(sea.terrain.floor_at(F64(moved.x))) - 1), 3))
}

pub fn draw(edit pass: RenderPass, shoals: [Fish]) {
  pass.draw_quads(
    gpu.Buffer.of(shoals),
    :alpha,
    fish => fish.quad(),
    (pixel, fish) => fish.color_at(pixel),
  )
}

// Its back stays on top whichever way it swims.
fn Fish.quad(self) -> Quad {
  forward = (@velocity * vec2(1, 0.5)).normalize_or_zero()
  Quad { center: @at, across: forward, down: forward.perpendicular() * (0.36 * sign(forward.x)) }
}

// Its flank flashes when it's in a hurry.
fn Fish.color_at(self, pixel: Fragment) -> Rgba {
  at = (pixel.uv - 0.5) * vec2(2, 0.72)
  body = oval(at, vec2(0.2, 0), vec2(0.78, 0.25))
  tail = (-0.42 - at.x) * 0.5 - abs(at.y)
  flank = rgb(0.36, 0.6, 0.7) * (1 + smoothstep(4, 12, @velocity.length()))
  rgb(0.03, 0.14, 0.24)
    .mix(flank, smoothstep(-0.25, 0.05, at.y))
    .with_alpha(smoothstep(-0.08, 0.08, max(body, tail)))
}
