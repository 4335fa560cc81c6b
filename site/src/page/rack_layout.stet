// Where things go in the rack's chart, in pixels from the top left corner under its headings.
import ../rules/correlation { depth_of_level }
import ../rules/rack { Rack }

// Each core has a ruler in the margin to its left, and then its picture and its labels.
pub const ruler_width = 48.0
pub const picture_width = 74.0
pub const core_width = 220.0
const pitch = core_width + 72.0

const margin_above = 16.0
const margin_below = 44.0

// At this many pixels to a centimeter, the thinnest band has room for its whole label.
const closest_scale = 32.0

// `scale` is the height of one grain, and `span` is how many the chart has room for. `room` is how
// much of the chart's height shows at once. Each core's top, and the level if they're lined up on a
// slide, are given as depths below the highest top.
pub data Layout {
  scale: F64,
  span: Int,
  room: F64,
  can_zoom_out: Bool,
  tops: List<Int>,
  level: Int?,
}

// It's at the scale that's `wanted`, but no smaller than it takes for the cores to fit.
pub fn Layout.new(rack: Rack, room: F64, wanted: F64) -> Layout {
  depths = rack.cores.map(kept => depth_of_level(kept, rack.datum))
  level = depths.max() else 0
  tops = depths.map(depth => level - depth)
  var span = 0
  for place, kept in rack.cores { span = max(span, tops[place] + kept.core.length()) }
  fit = max(room - margin_above - margin_below, 1.0) / F64(max(span, 1))
  scale = min(max(wanted, fit), closest_scale)
  line = if rack.datum is :slide(_) { some(level) } else { none }
  Layout { scale, span, room, can_zoom_out: scale > fit, tops, level: line }
}

pub fn Layout.can_zoom_in(self) -> Bool { @scale < closest_scale }

pub fn left_of(place: Int) -> F64 { ruler_width + F64(place) * pitch }

pub fn Layout.height(self) -> F64 { @y_of(@span) + margin_below }

pub fn Layout.y_of(self, depth: Int) -> F64 { margin_above + F64(depth) * @scale }

fn Layout.depth_at(self, y: F64) -> F64 { (y - margin_above) / @scale }

// Where to scroll to in the `zoomed` layout, so that what's in the middle of the view stays there.
// But the level keeps its place if it's in view, and otherwise a chart that's at its top stays
// there.
pub fn Layout.scroll_for(self, zoomed: Layout, scrolled: F64) -> F64 {
  if @level is some(level) and scrolled <= @y_of(level) <= scrolled + @room {
    return scrolled + zoomed.y_of(level) - @y_of(level)
  }

  if scrolled <= 0.0 { return 0.0 }
  middle = @room / 2.0
  margin_above + @depth_at(scrolled + middle) * zoomed.scale - middle
}

// A zoomed core is far taller than a canvas can be, so only the depths that are in view, or within
// a screen of it, are drawn. They change by a screen at a time.
pub fn Layout.depths_near(self, scrolled: F64, place: Int, length: Int) -> (Int, Int) {
  screen = max(@room, 1.0)
  y = (scrolled / screen).floor() * screen - F64(@tops[place]) * @scale
  (
    @depth_at(y - screen).floor().to_int_clamped(0, length),
    @depth_at(y + 3.0 * screen).ceil().to_int_clamped(0, length),
  )
}
