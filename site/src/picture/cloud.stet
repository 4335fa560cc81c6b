// The cloudy water. Each grain is blurred into a soft puff, and the flow draws the puffs out into
// wisps from one frame to the next.
import gpu
import graphics { Fragment, Frame, Grid, Texture }
import shading {
  Camera2d, Quad, Rgba, Vec2, exp, noise, rgb, saturate, smoothstep, transparent, vec2,
}
import vectors
import ../rules/grains { Grain }
import ../rules/sediment { column_count }
import ../sea/field { row_count }
import ../sea/sea { Sea }
import ./palette
import ./scene { Scene, daylight }

// The cloud's textures cover all of the water, whatever the window shows.
pub const extent = vec2(F32(column_count), F32(row_count))

pub data Speck { at: Vec2, grain: Grain }

// Frames come more often than steps, so each grain is drawn where it will be in `lead` seconds.
pub fn specks_of(sea: Sea, lead: F64) -> gpu.Buffer<Speck> {
  gpu.Buffer.of(sea.sediment.motes.map(mote => Speck {
    at: (mote.drift.at + mote.drift.velocity * lead).to_f32(),
    grain: mote.grain,
  }))
}

// The water's velocity, at every other point of its grid.
pub type Velocities { grid: Grid<Vec2> }

pub fn Velocities.new() -> Velocities {
  Velocities { grid: Grid.filled(column_count / 2, row_count / 2, Vec2.zero()) }
}

pub fn Velocities.follow(edit self, sea: Sea) {
  width = @grid.width
  @grid.cells = gpu.Buffer.of(List.filled_by(width * @grid.height, cell => {
    center = vectors.vec2(F64(cell % width * 2 + 1), F64(cell / width * 2 + 1))
    sea.water.flow.velocity_at(center).to_f32()
  }))
}

pub fn Velocities.at(self, point: Vec2) -> Vec2 {
  @grid.sample(point / extent, (a, b, t) => a.mix(b, t))
}

// Returns a texture whose color is the blend of grains in the water. Its alpha is a pattern that
// the flow has stretched, as in marbled paper. `seconds` have passed since the last frame. That
// frame may be another sea's, or lost with its GPU, so a first one is made from the puffs alone.
pub fn billow(
  edit frame: Frame,
  scene: Scene,
  specks: gpu.Buffer<Speck>,
  velocities: Velocities,
  seconds: F32,
  is_first: Bool,
) -> Texture {
  puffs = frame.render_to_texture(column_count * 2, row_count * 2, transparent, (edit pass) => {
    pass.camera = Camera2d { top_left: Vec2.zero(), size: extent }
    pass.draw_quads(
      specks,
      :add,
      speck => Quad.square(speck.at, puff_radius(speck.grain)),
      (pixel, speck) => {
        palette.blend_of(speck.grain)
          .with_alpha(smoothstep(0.5, 0, (pixel.uv - 0.5).length()) * 0.12)
      },
    )
  })

  frame.render_to_persistent_texture(0, column_count * 5, row_count * 5, (edit pass, before) => {
    pass.fill_with_alpha(:replace, pixel => {
      at = pixel.uv * extent
      velocity = velocities.at(at)
      swirled = velocity + swirl(at, scene.time) * (1.5 + velocity.length() * 0.7)
      upstream = pixel.sample(before, (at - swirled * seconds) / extent)
      puffed = pixel.sample(puffs, pixel.uv).rgb()
      carried = if is_first { puffed.with_alpha(0) } else { upstream }
      pattern = noise(at * 0.55 + vec2(0, scene.time * 0.2)) + noise(at * 1.4) * 0.6 - 0.8
      blend = puffed.mix(carried.rgb(), exp(-seconds * 2.6))
      blend.with_alpha(
        carried.a * exp(-seconds * 1.2) + pattern * seconds * (1 + velocity.length() * 0.6)
      )
    })
  })
}

table puff_radius(grain: Grain) -> F32 {
  :gravel => 1.3
  :sand   => 1.9
  :mud    => 3.0
}

// Small eddies that are only for show. They run along the contours of some noise, so they don't
// bunch the cloud up.
fn swirl(at: Vec2, time: F32) -> Vec2 {
  place = at.rotate(vec2(0.28, 0.17)) - vec2(time * 0.9, time * 0.5)
  here = noise(place)
  vec2(noise(place + vec2(0, 0.1)) - here, here - noise(place + vec2(0.1, 0))) * 10
}

pub fn color_at(cloud: Texture, at: Vec2) -> Rgba {
  texel = cloud.sample(at / extent)
  if at.y < 0 or palette.total(texel.rgb()) < 0.002 { return transparent }

  // A part is bright if the cloud thins toward the sun, and dark if much of it is in the way.
  sunward = vec2(0.45, -0.9)
  here = thickness(cloud, at)
  relief = (here - thickness(cloud, at + sunward * 0.7)) / (here + 0.25)
  overhead = thickness(cloud, at + sunward * 2) + thickness(cloud, at + sunward * 4.5)
  sunlit = saturate(0.26 + exp(-overhead * 0.33) * 0.72 + relief * 0.42)
  light = rgb(0.34, 0.25, 0.34).mix(rgb(2.1, 1.85, 1.25), sunlit) * daylight(at.y)
  (palette.color_of(texel.rgb()) * light).with_alpha(
    (1 - exp(-here * 1.3)) * smoothstep(0, 2, at.y)
  )
}

fn thickness(cloud: Texture, at: Vec2) -> F32 {
  texel = cloud.sample(at / extent)
  amount = palette.total(texel.rgb()) * (0.45 + smoothstep(-0.6, 0.6, texel.a) * 1.1)
  amount * amount / (amount + 0.25)
}

table speck_radius(grain: Grain) -> F32 {
  :gravel => 0.27
  :sand   => 0.14
  :mud    => 0
}

// Gravel and sand are also drawn one by one. Mud is too fine for that.
pub fn Speck.quad(self) -> Quad { Quad.square(@at, speck_radius(@grain)) }

pub fn Speck.color_at(self, pixel: Fragment) -> Rgba {
  color = palette.color_of(palette.blend_of(@grain)) * (1.25 - pixel.uv.y * 0.7)
  color.with_alpha(smoothstep(0.55, 0.3, (pixel.uv - 0.5).length()) * 0.8)
}
