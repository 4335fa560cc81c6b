// What every shader needs to know: the time, the part of the sea that's in view, and the light.
import shading { Camera2d, Rgb, Vec2, exp, noise, rgb, sin, smoothstep, vec2 }
import ../sea/units { right_edge }

// The view always takes in this much, from the top of the ship's mast to the rock under the basin.
const highest: F32 = -15
const least_height: F32 = 122

// `pixel` is the height of one pixel, in the sea's units.
pub data Scene { camera: Camera2d, pixel: F32, time: F32 }

pub fn Scene.new(width: Int, height: Int, time: F64) -> Scene {
  camera = camera_for(F32(width) / F32(height))
  Scene { camera, pixel: camera.size.y / F32(height), time: F32(time) }
}

// The sea always fills the width. A tall window gets more sky and rock, and a very wide one is
// squashed to fit.
pub fn camera_for(aspect: F32) -> Camera2d {
  height = max(F32(right_edge) / aspect, least_height)
  Camera2d {
    top_left: vec2(0, highest - (height - least_height) * 0.25),
    size: vec2(F32(right_edge), height),
  }
}

// How much of a pixel a shape covers, given how far inside the shape its center is.
pub fn Scene.coverage(self, inside: F32) -> F32 { smoothstep(-0.7, 0.7, inside / @pixel) }

// How far the waves have lowered the surface.
pub fn Scene.swell(self, x: F32) -> F32 {
  sin(x * 0.21 + @time * 1.1) * 0.3 + sin(x * 0.57 - @time * 1.7) * 0.13
}

// The slanting shafts of sunlight, from 0 to 1.
pub fn Scene.sunbeams(self, at: Vec2) -> F32 {
  slant = (at.x - 190) / (at.y + 120)
  broad = noise(vec2(slant * 11, @time * 0.13))
  broad * broad * noise(vec2(slant * 37, @time * 0.3 + 7)) * exp(-at.y / 24)
}

// The light that falls on things in the water. Real water this deep is black, so this is kinder.
pub fn daylight(depth: F32) -> Rgb {
  rgb(0.72, 0.76, 0.92).mix(rgb(1.0, 1.08, 1.0), exp(-max(depth, 0) / 45))
}
