// All that's behind the action: the sky, the open water, and distant slopes that fade into it.
import shading { Rgb, Vec2, abs, exp, noise, rgb, smoothstep, srgb, vec2 }
import ./scene { Scene }

const zenith = srgb(0x79b4d6)
const horizon = srgb(0xffe3bd)
const shallows = srgb(0x2fb5b4)
const twilight = srgb(0x0e5a86)
const abyss = srgb(0x07132f)
const sun = vec2(190, -9)

pub fn color_at(scene: Scene, at: Vec2) -> Rgb {
  depth = at.y - scene.swell(at.x)
  if depth < -1 { return sky(scene, at) }
  below = water(scene, at)
  if depth > 3 { return below }

  foam = rgb(0.5, 0.55, 0.45) * exp(-abs(depth) * 2.6)
  sky(scene, at).mix(below + foam, scene.coverage(depth))
}

fn sky(scene: Scene, at: Vec2) -> Rgb {
  from_sun = (at - sun).length()
  glare = rgb(1, 0.62, 0.28) * (exp(-from_sun / 16) * 0.5 + smoothstep(3.4, 2.8, from_sun))
  blown = vec2(at.x * 0.022 + scene.time * 0.01, at.y * 0.17)
  wisps = noise(blown) * 0.62 + noise(blown * 2.7) * 0.26 + noise(blown * 7.1) * 0.12
  cloud = smoothstep(0.52, 0.78, wisps) * smoothstep(-2, -12, at.y)
  zenith.mix(horizon, exp(min(at.y, 0) / 15)).mix(rgb(1, 0.9, 0.82), cloud * 0.7) + glare
}

fn water(scene: Scene, at: Vec2) -> Rgb {
  depth = max(at.y, 0)
  var color = abyss.mix(twilight, exp(-depth * depth / 2400)).mix(shallows, exp(-depth / 11))
  for range in 0..3 {
    inside = at.y - distant_floor(at.x, F32(range))
    color = color.mix(color * 0.6 + abyss * 0.2, smoothstep(-0.5, 0.9, inside) * 0.5)
  }

  color + rgb(0.2, 0.42, 0.38) * scene.sunbeams(vec2(at.x, depth))
}

// The depth of the slope farther along the coast. Range 0 is the farthest.
fn distant_floor(x: F32, range: F32) -> F32 {
  slope = smoothstep(50 - range * 8, 190 - range * 26, x)
  crags = noise(vec2(x * 0.05, range * 9)) * 15 + noise(vec2(x * 0.19, range * 5)) * 3.5
  9 + range * 3 + slope * (38 + range * 5) + crags * (0.35 + slope * 0.65)
}
