// The sea floor, cut open to show its beds and the rock under them.
import gpu
import graphics { Grid }
import shading {
  Rgb, Rgba, Vec2, abs, black, exp, floor, mix, noise, saturate, smoothstep, srgb, transparent,
  vec2,
}
import ../rules/sediment { column_count }
import ../sea/sea { Sea }
import ../sea/units { grain_height }
import ./palette { Blend }
import ./scene { Scene }
import ./strata { Spotlight, Strata, mark_of, most_levels }

const weathered_rock = srgb(0x39415a)
const deep_rock = srgb(0x12151f)

// The depths of a column's floor and bedrock.
pub data Sounding { floor: F32, bedrock: F32 }
pub Sounding is vector

// Beds that don't have the mark `lit` are darkened, as `dimming` goes from 0 to 1.
pub type Ground { soundings: Grid<Sounding>, strata: Strata, lit: F32 = 0, dimming: F32 = 0 }

pub fn Ground.new() -> Ground {
  soundings = Grid.filled(column_count, 1, Sounding { floor: 0, bedrock: 0 })
  Ground { soundings, strata: Strata() }
}

pub fn Ground.follow(edit self, sea: Sea) {
  @strata.follow(sea.sediment)
  @soundings.cells = gpu.Buffer.of(List.filled_by(column_count, column => Sounding {
    floor: F32(sea.terrain.floor[column]),
    bedrock: F32(sea.terrain.bedrock[column]),
  }))
}

pub fn Ground.light(edit self, spotlight: Spotlight?) {
  if spotlight is some(chosen) { @lit = mark_of(chosen.slide) }
  @dimming = saturate(@dimming + (if spotlight is none { -0.25 } else { 0.25 }))
}

pub fn Ground.sounding_at(self, x: F32) -> Sounding {
  @soundings.sample(vec2((x + 0.5) / F32(column_count), 0.5), (a, b, t) => a + (b - a) * t)
}

pub fn Ground.color_at(self, scene: Scene, at: Vec2) -> Rgba {
  here = @sounding_at(at.x)
  if at.y < here.floor - 1 { return transparent }

  var color = rock(at, at.y - here.bedrock)
  thickness = here.bedrock - here.floor
  if at.y < here.bedrock + 1 and thickness > 0.01 {
    share = scene.coverage(here.bedrock - at.y) * saturate(thickness / scene.pixel)
    color = color.mix(@beds(at, (here.bedrock - at.y) / thickness, scene.pixel / thickness), share)
  }

  color.with_alpha(scene.coverage(at.y - here.floor))
}

// `height` runs from 0 at the bedrock to 1 at the floor, and a pixel covers `span` of that. Reading
// the columns on both sides at the same height joins their layers up.
fn Ground.beds(self, at: Vec2, height: F32, span: F32) -> Rgb {
  left = floor(at.x)
  var blend: Blend = black, lit_share: F32 = 0
  for tap in 0..4 {
    tap_height = height + (F32(tap) - 1.5) * span * 0.3
    (near, far) = (@grain_at(left, tap_height), @grain_at(left + 1, tap_height))
    blend += near.rgb().mix(far.rgb(), at.x - left) / 4
    lit_share += (saturate(1 - abs(near.a - @lit)) + saturate(1 - abs(far.a - @lit))) / 8
  }

  // Coarse beds are speckled, and packed mud is darker than it is in the water.
  speckle = (noise(at * 3.1) - 0.5) * (blend.r * 0.9 + blend.g * 0.25)
  palette.color_of(blend) * (0.9 + speckle - blend.b * 0.5)
    * mix(1, mix(0.11, 1.15 + blend.b * 1.5, lit_share), @dimming)
}

fn Ground.grain_at(self, column: F32, height: F32) -> Rgba {
  index = column.to_int_clamped(0, column_count - 1)
  here = @soundings.at(index, 0)
  count = (here.bedrock - here.floor) / F32(grain_height)
  @strata.texture.load(index, min(height * count, count - 0.5).to_int_clamped(0, most_levels - 1))
}

// The bedrock's own seams are dark and steeply tilted, so that they aren't taken for beds.
fn rock(at: Vec2, buried: F32) -> Rgb {
  fold = at.y * 0.7 + at.x * 0.55 + noise(at * 0.03) * 22 + noise(at * 0.3) * 0.9
  seams = smoothstep(0.4, 0.6, noise(vec2(at.x * 0.02, fold * 0.4)))
  grit = noise(at * 2.6)
  deep_rock.mix(weathered_rock, exp(-max(buried, 0) / 13)) * (0.76 + seams * 0.24 + grit * 0.16)
}
