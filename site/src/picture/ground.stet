// The sea floor, cut open to show what's under it.
import gpu
import graphics { Grid }
import shading { Rgb, Rgba, Vec2, exp, floor, noise, smoothstep, srgb, vec2 }
import ../rules/sediment { column_count }
import ../sea/sea { Sea }
import ./scene { Scene }

const weathered_rock = srgb(0x39415a)
const deep_rock = srgb(0x12151f)

// The depths of a column's floor and bedrock.
pub data Sounding { floor: F32, bedrock: F32 }
pub Sounding is vector

pub type Ground { soundings: Grid<Sounding> }

pub fn Ground.new() -> Ground {
  Ground { soundings: Grid.filled(column_count, 1, Sounding { floor: 0, bedrock: 0 }) }
}

pub fn Ground.follow(edit self, sea: Sea) {
  @soundings.cells = gpu.Buffer.of(List.filled_by(column_count, column => Sounding {
    floor: F32(sea.terrain.floor[column]),
    bedrock: F32(sea.terrain.bedrock[column]),
  }))
}

pub fn Ground.sounding_at(self, x: F32) -> Sounding {
  @soundings.sample(vec2((x + 0.5) / F32(column_count), 0.5), (a, b, t) => a + (b - a) * t)
}

pub fn Ground.color_at(self, scene: Scene, at: Vec2) -> Rgba {
  here = @sounding_at(at.x)
  rock(at, at.y - here.bedrock).with_alpha(scene.coverage(at.y - here.floor))
}

// The bedrock has faint folds of its own, which are dark so that they aren't taken for beds.
fn rock(at: Vec2, buried: F32) -> Rgb {
  fold = buried * 0.55 + at.y * 0.45 + noise(at * 0.035) * 9 + noise(at * 0.3) * 0.5
  seams = smoothstep(0.35, 0.65, noise(vec2(at.x * 0.012, fold * 0.55)))
  grit = noise(at * 2.6)
  deep_rock.mix(weathered_rock, exp(-max(buried, 0) / 15)) * (0.72 + seams * 0.36 + grit * 0.14)
}
