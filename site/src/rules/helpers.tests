// What tests share for making beds, cores and racks.
import vectors { Vec2 }
import ./core { Core }
import ./grains { Grain }
import ./rack { SlideId }
import ./sediment { Column, Drift, Sediment, SlideNumber }

// Lays grains from the hold on top of a column, with a slide's mark or as poured.
pub fn lay(edit sediment: Sediment, column: Column, slide: SlideNumber?, grain: Grain, count: Int) {
  for _ in 0..count {
    expect sediment.pour(grain, Drift { at: Vec2.zero(), slide })
    sediment.settle(sediment.motes.size - 1, column)
  }
}

// A core with these bands from the bottom up. Each is a slide, or 0 for poured, and a thickness.
pub fn made_up(bands: [(Int, Int)], column: Column = 5) -> Core {
  var sediment = Sediment()
  for (number, count) in bands {
    lay(edit sediment, column, if number == 0 { none } else { some(number) }, :sand, count)
  }

  Core(sediment, column)
}

pub fn slide_of(number: Int, sea: Int = 1) -> SlideId { SlideId { sea, number } }

// The slides from 1 to this one.
pub fn up_to(last: SlideNumber) -> Set<SlideNumber> {
  Set.of(List.filled_by(last, index => index + 1))
}
