// What's on the floor before the student arrives: the beds of a few old slides, and a load on the
// shelf. Their shapes come from formulas, but their grains come out of the hold like any others.
import vectors { vec2 }
import ../rules/grains { Grain }
import ../rules/sediment { Column, Drift, Sediment, SlideNumber, column_count, count_laid }
import ./dice { Dice }
import ./slide { Slide }
import ./terrain { Terrain, loading_spot }
import ./units { bell, ease }

const old_slide_count = 3

// The water is clear, and the bed has no marks but those of the old slides.
spec fn is_all_history(sediment: Sediment) -> Bool {
  sediment.motes.is_empty() and every number: SlideNumber {
    1 <= number <= old_slide_count
      or every column: Column { count_laid(sediment.bed[column], number) == 0 }
  }
}

pub fn lay_old_beds(edit sediment: Sediment, terrain: Terrain, edit dice: Dice) -> List<Slide> {
  claim every index, slide in result { slide.number == index + 1 }
  claim result.size == old_slide_count
  claim if is_all_history(old sediment) { is_all_history(sediment) }

  var slides = List<Slide>()
  for number in 1..=old_slide_count {
    (size, shift) = (dice.between(0.8, 1.3), dice.jitter(9.0))
    var slide = Slide { number, x: loading_spot + shift, began: none }
    for grain in Grain.all {
      for column in 0..column_count {
        count = whole(size * ponding(terrain, F64(column)) * old_bed(grain, F64(column) + shift))
        lay(edit sediment, column, grain, number, count)
        slide.released.add(grain, count)
      }
    }

    slides.push(slide)
  }

  slides
}

// How many grains a slide leaves in a column. The finer they are, the farther they get.
fn old_bed(grain: Grain, x: F64) -> F64 {
  match grain {
    :gravel => 36.0 * bell(116.0, 30.0, x)
    :sand => 34.0 * bell(150.0, 62.0, x) * ease(80.0, 112.0, x)
    :mud => 26.0 * ease(44.0, 130.0, x)
  }
}

// Beds are thicker in the basins, and thin out over the ridges.
fn ponding(terrain: Terrain, x: F64) -> F64 {
  surroundings = (terrain.floor_at(x - 14.0) + terrain.floor_at(x + 14.0)) / 2.0
  0.2 + 1.5 * ease(-13.0, 13.0, terrain.floor_at(x) - surroundings)
}

pub fn lay_first_load(edit sediment: Sediment) {
  claim if is_all_history(old sediment) { is_all_history(sediment) }

  for column in 0..column_count {
    heap = ease(25.0, -2.0, (F64(column) - loading_spot).abs())
    for _ in 0..3 {
      lay(edit sediment, column, :gravel, none, whole(heap * 34.0))
      lay(edit sediment, column, :sand, none, whole(heap * 66.0))
      lay(edit sediment, column, :mud, none, whole(heap * 60.0))
    }
  }
}

fn lay(edit sediment: Sediment, column: Column, grain: Grain, slide: SlideNumber?, count: Int) {
  proved require if slide is some(number) { 1 <= number <= old_slide_count }
  claim if is_all_history(old sediment) { is_all_history(sediment) }

  for _ in 0..count {
    if sediment.pour(grain, Drift { at: vec2(F64(column), 0.0), slide }) {
      sediment.settle(sediment.motes.size - 1, column)
    }
  }
}

fn whole(count: F64) -> Int { count.round().to_int_clamped() }
