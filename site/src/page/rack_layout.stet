// Where things go in the rack's chart, in pixels from the top left corner under its headings.
import ../rules/rack { Rack }

// Each core has a ruler in the margin to its left, and then its picture and its labels.
pub const ruler_width = 48.0
pub const core_width = 220.0
pub const pitch = core_width + 72.0

const margin_above = 16.0
const margin_below = 44.0

// At this many pixels to a centimeter, the thinnest band has room for its whole label.
const closest_scale = 32.0

// `scale` is the height of one grain, and `span` is how many the chart has room for.
pub data Layout { scale: F64, span: Int }

// The cores just fit in `room` pixels, unless they're very short.
pub fn Layout.new(rack: Rack, room: F64) -> Layout {
  span = rack.cores.map(kept => kept.core.length()).max() else 0
  fit = max(room - margin_above - margin_below, 1.0) / F64(max(span, 1))
  Layout { scale: min(fit, closest_scale), span }
}

pub fn left_of(place: Int) -> F64 { ruler_width + F64(place) * pitch }

pub fn Layout.height(self) -> F64 { @y_of(@span) + margin_below }

pub fn Layout.y_of(self, depth: Int) -> F64 { margin_above + F64(depth) * @scale }
