// The ribbons between neighboring cores in the rack.
import vectors { vec2 }
import ../rules/correlation { Bed, level_for, tapering, ties_between }
import ../rules/rack { Kept, Rack, SeaNumber }
import ../rules/sediment { SlideNumber }
import ../sea/units { Point }
import ./rack_layout { Layout, core_width, left_of, picture_width }
import ./reading { title_of }
import ./station

// A taper goes this far across its gap, so those from the two sides never meet.
const taper_reach = 0.48

type Shape = tie | taper

data Ribbon { key title: Text, shape: Shape, slide: SlideNumber, outline: List<Point> }

// One side of a gap. `top` is its core's depth in the chart, and ribbons set off from the core's
// picture at `start`, and go straight on to `edge`, behind any labels.
data Side { kept: read Kept, top: Int, start: F64, edge: F64 }

fn Side.y_of(self, layout: Layout, level: Int) -> F64 {
  layout.y_of(@top + @kept.core.length() - level)
}

// The corners of a ribbon's end, from the top of the bed round to its base.
fn Side.end(self, layout: Layout, bed: Bed) -> List<Point> {
  (top, base) = (@y_of(layout, bed.top), @y_of(layout, bed.base))
  [vec2(@edge, top), vec2(@start, top), vec2(@start, base), vec2(@edge, base)]
}

// A taper points to where its slide would lie in the neighbor, or as near to that as it can without
// crossing a tie. Each of `ties` has the bed on this side first.
fn Side.tapers(self, layout: Layout, to: Side, ties: [(Bed, Bed)]) -> List<Ribbon> {
  tapering(@kept, to.kept).map(bed => {
    var aim = level_for(to.kept.core, bed.slide)
    for (near, far) in ties {
      aim = if near.index < bed.index { max(aim, far.top) } else { min(aim, far.base) }
    }

    middle = vec2(@edge, (@y_of(layout, bed.top) + @y_of(layout, bed.base)) / 2.0)
    point = middle + (vec2(to.edge, to.y_of(layout, aim)) - middle) * taper_reach
    Ribbon {
      title: "{title_of(bed.slide)} tapers from {@kept.letter.title} toward {to.kept.letter.title}",
      shape: :taper,
      slide: bed.slide,
      outline: @end(layout, bed) + [point],
    }
  })
}

// The ribbons in the gap after the core at `place`.
fn ribbons_after(rack: Rack, layout: Layout, place: Int) -> List<Ribbon> {
  (x, next_x) = (left_of(place), left_of(place + 1))
  left = Side {
    kept: rack.cores[place],
    top: layout.tops[place],
    start: x + picture_width,
    edge: x + core_width,
  }

  right = Side {
    kept: rack.cores[place + 1],
    top: layout.tops[place + 1],
    start: next_x,
    edge: next_x,
  }

  ties = ties_between(left.kept, right.kept)
  ribbons = ties.map(tie => Ribbon {
    title: "{title_of(tie.left.slide)} ties {left.kept.letter.title} to {right.kept.letter.title}",
    shape: :tie,
    slide: tie.left.slide,
    outline: left.end(layout, tie.left) + right.end(layout, tie.right).reversed(),
  })

  ribbons
    + left.tapers(layout, right, ties.map(tie => (tie.left, tie.right)))
    + right.tapers(layout, left, ties.map(tie => (tie.right, tie.left)))
}

pub view Ribbons(rack: Rack, layout: Layout) {
  <svg class="ribbons">
    for place in 0..rack.cores.size - 1 {
      for ribbon in ribbons_after(rack, layout, place) {
        <RibbonShape ribbon={ribbon} sea={rack.cores[place].sea}/>
      }
    }
  </svg>
}

view RibbonShape(ribbon: Ribbon, sea: SeaNumber) {
  <polygon
    class="ribbon {ribbon.shape.name}"
    class.dimmed={station.is_dimmed(sea, ribbon.slide)}
    role="img"
    aria-label={ribbon.title}
    points={ribbon.outline.map(corner => "{corner.x},{corner.y}").join(" ")}
    style.color="hsl({ribbon.slide * 137 % 360} 60% 60%)"
  />
}
