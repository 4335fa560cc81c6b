// A copy of the bed on the GPU, as a texture with one pixel for each grain. A pixel has the grain's
// blend, and its slide's number in place of alpha. Row 0 lies on the bedrock.
import gpu
import graphics { Texture }
import shading { Rgba }
import ../rules/sediment { Sediment, SlideNumber, column_count }
import ./palette

// This many grains would reach from the deepest bedrock to well above the waves.
pub const most_levels = 8192

pub type Strata { pub readonly texture: Texture, landings_seen: Int = 0 }

// A column's levels from `lowest` up to `top` are new, and start at `first` in the list of pixels.
data Patch { lowest: i32, top: i32, first: i32 }

// Picks out the beds of one slide, or with none, all that was poured.
pub data Spotlight { slide: SlideNumber? }

pub fn mark_of(slide: SlideNumber?) -> F32 { F32(slide else 0) }

pub fn Strata.new() -> Strata {
  Strata { texture: graphics.create_writable_texture(column_count, most_levels) }
}

// Sends only the grains that have landed since the last call. Each stack is in order of landing, so
// those are all at its top.
pub fn Strata.follow(edit self, sediment: Sediment) {
  var patches = List<Patch>(), pixels = List<Rgba>()
  for stack in sediment.bed {
    lowest = stack.partition_point(deposit => deposit.landing < @landings_seen)
    patches.push(Patch { lowest: i32(lowest), top: i32(stack.size), first: i32(pixels.size) })
    for deposit in stack[lowest..] {
      pixels.push(palette.blend_of(deposit.grain).with_alpha(mark_of(deposit.slide)))
    }
  }

  @landings_seen = sediment.landings
  if not pixels.is_empty() { @paint(patches, gpu.Buffer.of(pixels)) }
}

fn Strata.paint(self, patches: [Patch], pixels: gpu.Buffer<Rgba>) {
  tallest = Int(patches.map(patch => patch.top).max() else 0)
  sent = gpu.Buffer.of(patches)
  @texture.fill_part(0, 0, column_count, min(tallest, most_levels), (column, row) => {
    (patch, level) = (sent.items()[column], i32(row))
    if patch.lowest <= level < patch.top {
      pixels.items()[patch.first + level - patch.lowest]
    } else {
      none
    }
  })
}
