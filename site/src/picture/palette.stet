// The colors that several parts of the picture share. style.css has the grains' colors too.
import shading { Rgb, srgb }
import ../rules/grains { Grain }

pub const gravel = srgb(0xd9583b)
pub const sand = srgb(0xf5c768)
pub const mud = srgb(0x9d86a3)

// A texture's red, green and blue are used for amounts of gravel, sand and mud.
pub type Blend = Rgb

pub table blend_of(grain: Grain) -> Blend {
  :gravel => Rgb { r: 1, g: 0, b: 0 }
  :sand   => Rgb { r: 0, g: 1, b: 0 }
  :mud    => Rgb { r: 0, g: 0, b: 1 }
}

pub fn total(blend: Blend) -> F32 { blend.r + blend.g + blend.b }

pub fn color_of(blend: Blend) -> Rgb {
  (gravel * blend.r + sand * blend.g + mud * blend.b) / max(total(blend), 0.0001)
}
