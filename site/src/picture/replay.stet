// The ghost of a slide: the paths that its tagged grains took, with a spark running along each.
import gpu
import graphics { RenderPass }
import shading { Quad, Vec2, abs, exp, modulo, smoothstep }
import ../rules/grains { Grain }
import ../sea/tracks { Tracks, track_interval }
import ./palette
import ./scene { Scene }
import ./strata { Spotlight }

// The sparks run faster than the grains did, and a new wave of them sets off this often.
const speedup: F32 = 1.6
const wave_seconds: F32 = 9

// `time` is how long after the poke the grain came by.
data Leg { from: Vec2, to: Vec2, grain: Grain, time: F32 }

pub fn draw(edit pass: RenderPass, scene: Scene, tracks: Tracks, spotlight: Spotlight) {
  pass.draw_quads(
    gpu.Buffer.of(legs_of(tracks, spotlight)),
    :add,
    leg => leg.quad(scene),
    (pixel, leg) => {
      passed = leg.time + pixel.uv.x * F32(track_interval)
      spark = exp(-modulo(scene.time * speedup - passed, wave_seconds) * 2.2)
      across = smoothstep(0.5, 0.1, abs(pixel.uv.y - 0.5))
      (palette.color_of(palette.blend_of(leg.grain)) * (0.14 + spark * 2.4)).with_alpha(across)
    },
  )
}

fn legs_of(tracks: Tracks, spotlight: Spotlight) -> List<Leg> {
  var legs = List<Leg>()
  for track in tracks.all {
    if track.slide != spotlight.slide { continue }
    for fix in 1..track.path.size {
      time = F32(track.delay + F64(fix) * track_interval)
      (from, to) = (smoothed(track.path, fix - 1), smoothed(track.path, fix))
      legs.push(Leg { from, to, grain: track.grain, time })
    }
  }

  legs
}

// Averages away the jitter of the small eddies, which leaves the curl of the billows.
fn smoothed(path: [Vec2], fix: Size) -> Vec2 {
  var sum = Vec2.zero()
  for offset in -3..=3 {
    sum += path[(fix + offset).clamp(0, path.size - 1)] * F32(4 - offset.abs())
  }

  sum / 16
}

// Its ends are square, since round ones would overlap and make the line beaded.
fn Leg.quad(self, scene: Scene) -> Quad {
  half = (@to - @from) / 2
  Quad {
    center: @from + half,
    across: half,
    down: half.normalize_or_zero().perpendicular() * max(scene.pixel * 1.2, 0.2),
  }
}
