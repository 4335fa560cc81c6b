// A slide: the collapse that starts it, and the record that's kept of it afterward.
import vectors { vec2 }
import ../rules/grains { Grain, Tally }
import ../rules/sediment {
  Column, Deposit, Drift, Sediment, SlideNumber, adds_motes_of, column_count, lays_nothing,
  marks_at_most,
}
import ./dice { Dice }
import ./field { bottom_edge }
import ./flow { Flow }
import ./terrain { Terrain }
import ./units { ease, grain_height, step_seconds }
import ./water { has_room, most_motes }

// `x` is where it broke loose. `began` is the time, or none if that was before the student came.
// `swept` is how many poured grains it has churned up and made its own.
pub data Slide {
  number: SlideNumber,
  x: F64,
  began: F64?,
  released: Tally = Tally {},
  scoured: Int = 0,
  swept: Int = 0,
}

// The sum of the counts in its story.
pub spec fn Slide.accounted(self) -> Int { @released.total() + @scoured + @swept }

// A poke takes a bite of this depth, in grains, out of the bed. It tapers to nothing at the reach.
const deepest_bite = 720.0
const bite_reach = 44.0

// The crack runs outward at this speed, and each column that it has passed crumbles from the top.
const crack_speed = 34.0
const crumbs_per_step = 5

// The slumping heap speeds up the water over it at this rate.
const shove = 7.0

// Out to this column, at 3 km, a poke bites into any bed, so that the shelf stays clear. Beyond it,
// a poke takes only the load, and a drape of at most this many slides' grains. The claims here and
// on `Sea.poke` say 60, 61 and 40 instead of using these, so that a slip in either fails a proof.
const last_cleared_column = 60
const thickest_drape = 40

// A heap is at least this many poured grains, among this many at the top of a column. The rest of
// those leave room for a thin drape of mud.
const thinnest_heap = 40
const heap_search_depth = 80

// A bite of fewer grains than this makes no slide.
const least_bite = 100

// `owed` is how many grains each column has yet to give up, and `spared` is how many at its bottom
// are out of bounds, even if a current gets to the others first.
pub type Collapse {
  pub readonly slide: SlideNumber,
  owed: List<Int>,
  pub readonly spared: List<Size>,
  pub readonly age: F64 = 0.0,
} where owed.size == column_count and spared.size == column_count

// A heap is a load that's thick enough to point out, by the hint, the headline and the ring of
// light. This never decides what a poke takes, which is `is_load`, and may be a single grain.
pub fn has_heap(stack: [Deposit]) -> Bool {
  top = stack[max(stack.size - heap_search_depth, 0)..]
  top.count(deposit => deposit.slide is none) >= thinnest_heap
}

// The load goes down to the last poured grain with at most 40 cm of slides' grains over it, in all.
spec fn is_load(stack: [Deposit], level: Int) -> Bool {
  stack[level].slide is none and stack[level..].count(deposit => deposit.slide is not none) <= 40
}

// The level is that of the load's lowest grain, or the top of a stack that has no load.
pub spec fn is_foot_of_load(stack: [Deposit], foot: Int) -> Bool {
  0 <= foot <= stack.size
    and (foot == stack.size or is_load(stack, foot))
    and every level in 0..foot { not is_load(stack, level) }
}

fn spared_in(sediment: Sediment, column: Column) -> Size {
  claim if column <= 60 { result == 0 } else { is_foot_of_load(sediment.bed[column], result) }

  if column <= last_cleared_column { return 0 }
  stack = sediment.bed[column]
  var foot = stack.size, drape = 0
  for level in reverse 0..stack.size {
    invariant drape == stack[level..].count(deposit => deposit.slide is not none) <= 40
    invariant level <= foot <= stack.size and (foot == stack.size or is_load(stack, foot))
    invariant every passed in level..foot { stack[passed].slide is not none }

    if stack[level].slide is none { foot = level } else { drape += 1 }
    if drape > thickest_drape { break }
  }

  foot
}

// How many grains a poke at x would take from each column. It stops at the bottom of the water's
// grid.
fn bite_at(sediment: Sediment, terrain: Terrain, x: F64) -> List<Int> {
  claim result.size == column_count
  claim every column in 0..column_count {
    result[column] <= sediment.bed[column].size - spared_in(sediment, column)
  }

  List.filled_by(column_count, column => {
    bite = deepest_bite * ease(bite_reach, 6.0, (F64(column) - x).abs())
    room = max(bottom_edge - terrain.floor[column], 0.0) / grain_height
    min(sediment.bed[column].size - spared_in(sediment, column), min(bite, room).to_int_clamped())
  })
}

pub fn can_slide(sediment: Sediment, terrain: Terrain, x: F64) -> Bool {
  bite_at(sediment, terrain, x).sum() >= least_bite
}

pub fn Collapse.of(sediment: Sediment, terrain: Terrain, slide: Slide) -> Collapse? {
  // Beyond 3 km, every grain in the bite is part of the load or lies over it.
  claim if result is some(collapse) {
    every column in 61..column_count {
      (stack, owed) = (sediment.bed[column], collapse.owed[column])
      owed <= 0
        or any level in 0..stack.size { is_load(stack, level) and owed <= stack.size - level }
    }
  }

  if not can_slide(sediment, terrain, slide.x) { return none }
  spared = List.filled_by(column_count, column => spared_in(sediment, column))
  Collapse { slide: slide.number, owed: bite_at(sediment, terrain, slide.x), spared }
}

pub fn Collapse.is_over(self) -> Bool { @owed.all(count => count == 0) }

// How many grains of a size have been shaken loose during the call that a claim is about.
pub spec fn loosened(grain: Grain) -> Int {
  Sediment.loosen.calls.count(call => call.result == some(some(grain)))
}

spec fn is_release_booked(before: Slide, after: Slide) -> Bool {
  identical(after, Slide { ..before, released: after.released }) and every grain: Grain {
    after.released.of(grain) == before.released.of(grain) + loosened(grain)
  }
}

// Each column has given up a grain for each that it no longer owes, or has only what's spared.
spec fn is_paid_in_grains(was: Collapse, before: Sediment, owed: [Int], after: Sediment) -> Bool {
  every column in 0..column_count {
    after.bed[column].size <= was.spared[column]
      or was.owed[column] - owed[column] == before.bed[column].size - after.bed[column].size
  }
}

// The grains of a stack that are under a level.
pub spec fn under(stack: [Deposit], level: Size) -> [Deposit] { stack[..min(level, stack.size)] }

pub spec fn Collapse.spares(self, before: Sediment, after: Sediment) -> Bool {
  every column in 0..column_count {
    after.bed[column].starts_with(under(before.bed[column], @spared[column]))
  }
}

pub fn Collapse.step(
  edit self,
  edit slide: Slide,
  edit sediment: Sediment,
  terrain: Terrain,
  edit dice: Dice,
) {
  proved require has_room(sediment)

  // The grains that break loose travel with the slide, and each is added to its record once.
  claim is_release_booked(old slide, slide)
  claim adds_motes_of(slide.number, old sediment, sediment)
  claim marks_at_most(
    slide.accounted() - old slide.accounted(),
    slide.number,
    old sediment,
    sediment,
  )
  claim lays_nothing(old sediment, sediment)
  claim sediment.motes.size <= most_motes

  // None of the bite is written off, unless a current has already taken those grains.
  claim is_paid_in_grains(old self, old sediment, @owed, sediment)

  // It takes nothing from under the levels that were fixed when the poke was made.
  claim @spared == old @spared and (old self).spares(old sediment, sediment)

  @age += step_seconds
  for column in 0..column_count {
    invariant sediment.motes.size <= old sediment.motes.size + column * crumbs_per_step
    invariant adds_motes_of(slide.number, old sediment, sediment)

    if (F64(column) - slide.x).abs() > @age * crack_speed { continue }

    for crumb in 0..min(@owed[column], crumbs_per_step) {
      invariant sediment.motes.size <= old sediment.motes.size + column * crumbs_per_step + crumb
      invariant is_paid_in_grains(old self, old sediment, @owed, sediment)

      @owed[column] -= 1
      at = vec2(F64(column) + dice.jitter(0.5), terrain.floor[column] - dice.between(0.5, 6.0))
      if sediment.bed[column].size <= @spared[column] { continue }
      if sediment.loosen(column, Drift { at, churn: 26.0, slide: slide.number }) is some(grain) {
        slide.released.add(grain, 1)
      }
    }
  }
}

// A heap that gives way slumps downhill, and drags the water over it along.
pub fn Collapse.drag_water(self, slide: Slide, edit flow: Flow, terrain: Terrain) {
  downhill = if terrain.floor_at(slide.x + bite_reach) < terrain.floor_at(slide.x - bite_reach) {
    -1.0
  } else {
    1.0
  }

  for column, floor in terrain.floor {
    share = ease(bite_reach, 10.0, (F64(column) - slide.x).abs())
    flow.shear(
      vec2(F64(column), max(floor - 13.0, floor / 3.0)),
      downhill * shove * share * step_seconds,
    )
  }
}
