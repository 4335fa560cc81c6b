// A slide: the collapse that starts it, and the record that's kept of it afterward.
import vectors { vec2 }
import ../rules/grains { Grain, Tally }
import ../rules/sediment {
  Deposit, Drift, Sediment, SlideNumber, adds_motes_of, column_count, lays_nothing,
}
import ./dice { Dice }
import ./field { bottom_edge }
import ./flow { Flow }
import ./terrain { Terrain }
import ./units { ease, grain_height, step_seconds }
import ./water { has_room, most_motes }

// `x` is where it broke loose. `began` is the time, or none if that was before the student came.
pub data Slide {
  number: SlideNumber,
  x: F64,
  began: F64?,
  released: Tally = Tally {},
  scoured: Int = 0,
}

// A poke takes a bite of this depth, in grains, out of the bed. It tapers to nothing at the reach.
const deepest_bite = 720.0
const bite_reach = 44.0

// The crack runs outward at this speed, and each column that it has passed crumbles from the top.
const crack_speed = 34.0
const crumbs_per_step = 5

// The slumping heap speeds up the water over it at this rate.
const shove = 7.0

// `owed` is how many grains each column has yet to give up.
pub type Collapse { pub readonly slide: SlideNumber, owed: List<Int>, pub readonly age: F64 = 0.0 }
  where owed.size == column_count

// A poured grain with at most 40 cm of slides' grains over it, in all.
spec fn is_load(stack: [Deposit], level: Int) -> Bool {
  stack[level].slide is none and stack[level..].count(deposit => deposit.slide is not none) <= 40
}

// The bite stops at the bottom of the water's grid. It's none if there's too little within reach to
// make a slide.
pub fn Collapse.of(sediment: Sediment, terrain: Terrain, slide: Slide) -> Collapse? {
  // Beyond 3 km, every grain in the bite is part of the load or lies over it.
  claim if result is some(collapse) {
    every column in 61..column_count {
      (stack, owed) = (sediment.bed[column], collapse.owed[column])
      owed == 0
        or any level in 0..stack.size { is_load(stack, level) and owed <= stack.size - level }
    }
  }

  owed = List.filled_by(column_count, column => {
    bite = deepest_bite * ease(bite_reach, 6.0, (F64(column) - slide.x).abs())
    room = max(bottom_edge - terrain.floor[column], 0.0) / grain_height
    min(sediment.bed[column].size, min(bite, room).to_int_clamped())
  })

  if owed.sum() < 100 { none } else { Collapse { slide: slide.number, owed } }
}

pub fn Collapse.is_over(self) -> Bool { @owed.all(count => count == 0) }

// How many grains of a size have been shaken loose during the call that a claim is about.
pub spec fn loosened(grain: Grain) -> Int {
  Sediment.loosen.calls.count(call => call.result == some(some(grain)))
}

spec fn is_release_booked(before: Slide, after: Slide) -> Bool {
  identical(after, Slide { ..before, released: after.released }) and every grain: Grain {
    after.released.of(grain) == before.released.of(grain) + loosened(grain)
  }
}

// Each column has given up a grain for each that it no longer owes, or else is bare.
spec fn is_paid_in_grains(was_owed: [Int], before: Sediment, owed: [Int], after: Sediment) -> Bool {
  every column in 0..column_count {
    after.bed[column].is_empty()
      or was_owed[column] - owed[column] == before.bed[column].size - after.bed[column].size
  }
}

pub fn Collapse.step(
  edit self,
  edit slide: Slide,
  edit sediment: Sediment,
  terrain: Terrain,
  edit dice: Dice,
) {
  proved require has_room(sediment)

  // The grains that break loose travel with the slide, and each is added to its record once.
  claim is_release_booked(old slide, slide)
  claim adds_motes_of(slide.number, old sediment, sediment)
  claim lays_nothing(old sediment, sediment)
  claim sediment.motes.size <= most_motes

  // None of the bite is written off, unless a current has already taken those grains.
  claim is_paid_in_grains(old @owed, old sediment, @owed, sediment)

  @age += step_seconds
  for column in 0..column_count {
    invariant sediment.motes.size <= old sediment.motes.size + column * crumbs_per_step
    invariant adds_motes_of(slide.number, old sediment, sediment)

    if (F64(column) - slide.x).abs() > @age * crack_speed { continue }

    for crumb in 0..min(@owed[column], crumbs_per_step) {
      invariant sediment.motes.size <= old sediment.motes.size + column * crumbs_per_step + crumb
      invariant is_paid_in_grains(old @owed, old sediment, @owed, sediment)

      @owed[column] -= 1
      at = vec2(F64(column) + dice.jitter(0.5), terrain.floor[column] - dice.between(0.5, 6.0))
      if sediment.loosen(column, Drift { at, churn: 26.0, slide: slide.number }) is some(grain) {
        slide.released.add(grain, 1)
      }
    }
  }
}

// A heap that gives way slumps downhill, and drags the water over it along.
pub fn Collapse.drag_water(self, slide: Slide, edit flow: Flow, terrain: Terrain) {
  downhill = if terrain.floor_at(slide.x + bite_reach) < terrain.floor_at(slide.x - bite_reach) {
    -1.0
  } else {
    1.0
  }

  for column, floor in terrain.floor {
    share = ease(bite_reach, 10.0, (F64(column) - slide.x).abs())
    flow.shear(
      vec2(F64(column), max(floor - 13.0, floor / 3.0)),
      downhill * shove * share * step_seconds,
    )
  }
}
