// A core, split open. Beside it is the outline that geologists draw, which juts out where the
// grains are coarse. Places here are in CSS pixels, with y running up from the bedrock.
import browser
import gpu
import graphics { Frame }
import shading { Camera2d, Rgb, Vec2, black, floor, noise, random, smoothstep, srgb, vec2 }
import ../rules/core { Core }
import ./palette { Blend }

const paper = srgb(0x0e121c)
const empty_tube = srgb(0x12304a)

// The tube takes this much of the picture's width, and the outline has the rest.
const tube_share: F32 = 68.0 / 118.0

// Specks and pebbles stop growing at this scale, so that a thin band isn't lost in its neighbors'.
const coarsest_scale: F32 = 5

// How many grains the tube's height stands for. A long core is shrunk to fit.
pub fn capacity(length: Int) -> Int { max(length, 300) }

// `scale` is the height of one grain.
type Tube { blends: gpu.Buffer<Blend>, length: F32, scale: F32, width: F32 }

pub fn draw(canvas: HTMLCanvasElement, core: Core) {
  room = capacity(core.length())
  draw_part(canvas, core, 0, room, F32(max(canvas.client_height, 1)) / F32(room))
}

// Fills the canvas with the grains from level `lowest` up to `highest`.
pub fn draw_part(canvas: HTMLCanvasElement, core: Core, lowest: Int, highest: Int, scale: F32) {
  size = vec2(F32(max(canvas.client_width, 1)), F32(highest - lowest) * scale)
  corner = vec2(0, F32(lowest) * scale)
  grains = core.grains()

  // The extra blend at the top gives a core of bare rock something to read.
  blends = gpu.Buffer.of(grains.map(palette.blend_of) + [black])
  tube = Tube { blends, length: F32(grains.size), scale, width: size.x * tube_share }
  Frame.new(canvas).render_to_screen(paper, (edit pass) => pass.fill(pixel => {
    at = corner + vec2(pixel.uv.x, 1 - pixel.uv.y) * size
    if at.x < tube.width { tube.face(at) * sheen(at.x / tube.width) } else { tube.outline(at) }
  }))
}

fn Tube.blend_at(self, y: F32) -> Blend {
  @blends.items()[min(y / @scale, @length - 0.5).to_int_clamped(0, @blends.size - 1)]
}

fn Tube.coarseness(self) -> F32 { min(@scale, coarsest_scale) }

fn sheen(across: F32) -> F32 {
  0.45 + 0.5 * smoothstep(0, 0.22, across) * smoothstep(1.05, 0.55, across)
}

// Each speck reads a grain a little above or below it, so a mixture looks mixed and not striped.
fn Tube.face(self, at: Vec2) -> Rgb {
  if at.y > @length * @scale { return empty_tube }

  speck = noise(at * 0.8) - 0.5
  blend = @blend_at(at.y + speck * @coarseness() * 5)
  laminae = noise(vec2(at.x * 0.02, at.y * 0.45)) - 0.5
  shade = blend.r * 0.3 + blend.g * (1 + speck * 0.6) + blend.b * (0.5 + laminae * 0.16)
  @with_pebbles(palette.color_of(blend) * shade, at)
}

// The face is divided into squares, and each has a pebble if there's gravel at the pebble's height.
fn Tube.with_pebbles(self, matrix: Rgb, at: Vec2) -> Rgb {
  spacing = 3.5 + @coarseness() * 2.6
  var color = matrix
  for neighbor in 0..9 {
    square = (at / spacing).map(floor) + vec2(F32(neighbor % 3) - 1, F32(neighbor / 3) - 1)
    seed = (square.y * 50 + square.x + 99).to_int_clamped(0, 1_000_000) * 3
    center = (square + vec2(random(seed), random(seed + 1))) * spacing
    offset = (at - center) / (vec2(1.15, 0.85) * spacing * (0.4 + random(seed + 2) * 0.3))
    lit = palette.gravel * (0.65 + random(seed) * 0.5 + (offset.y - offset.x * 0.5) * 0.4)
    color = color.mix(lit, smoothstep(1.1, 0.85, offset.length()) * @blend_at(center.y).r)
  }

  color
}

fn Tube.outline(self, at: Vec2) -> Rgb {
  across = at.x - @width - 5
  if across < 0 or at.y > @length * @scale { return paper }

  var blend = black
  for tap in -6..=6 {
    blend += @blend_at(at.y + F32(tap) * @coarseness() * 0.8) * (F32(7 - tap.abs()) / 49)
  }

  width = (blend.r * 42 + blend.g * 25 + blend.b * 7) * @width / 68
  paper.mix(palette.color_of(blend) * 0.3, smoothstep(0.8, -0.8, across - width))
}
