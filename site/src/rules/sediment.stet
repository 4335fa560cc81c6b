// Where every grain is: in the ship's hold, in the water or in the bed. Other modules can only move
// a grain through these methods, so the rules here hold whatever the water does.
import vectors { Vec2 }
import ./grains { Grain, Speed, Tally }

// The bed is a row of columns, and each is a stack that's one grain wide.
pub const column_count = 240
pub type Column = Int where 0 <= it < column_count

// Slides are numbered from 1, in the order that they broke loose. Where a grain, a band or a row of
// the table has none in place of a slide, it was poured.
pub type SlideNumber = Int

// How a grain is traveling. `slide` is the one that carries it, or none if it was only poured.
// `churn` is the speed of the small eddies around it, which outlast the current that made them.
// A grain whose path is being recorded has a `tag`.
pub data Drift {
  at: Vec2<F64>,
  velocity: Vec2<F64> = Vec2.zero(),
  churn: F64 = 0.0,
  slide: SlideNumber? = none,
  tag: Size? = none,
}

// A grain in the water.
pub data Mote { grain: Grain, drift: Drift }

// A grain in the bed. `landing` is how many landings there had been, anywhere, before its own.
pub data Deposit { grain: Grain, slide: SlideNumber?, landing: Int }

// Each column of the bed is listed from the bottom up.
pub type Sediment {
  pub readonly hold: Tally,
  pub readonly motes: List<Mote>,
  pub readonly bed: List<List<Deposit>>,
  pub readonly landings: Int,
} where bed.size == column_count
  // The count of each size never changes, and the hold never lends a grain that it doesn't have.
  claim every grain: Grain {
    @hold.of(grain) + count_adrift(@motes, grain) + count_buried(@bed, grain) == grain.supply
  }
  claim every grain: Grain { @hold.of(grain) >= 0 }
  // No grain ever lies under one that landed before it.
  claim every stack in @bed { is_oldest_first(stack) }
  claim every stack in @bed {
    every deposit in stack { deposit.landing < @landings }
  }

pub spec fn count_adrift(motes: [Mote], grain: Grain) -> Int {
  motes.count(mote => mote.grain == grain)
}

pub spec fn count_buried(bed: [List<Deposit>], grain: Grain) -> Int {
  bed.sum(stack => stack.count(deposit => deposit.grain == grain))
}

pub spec fn is_oldest_first(stack: [Deposit]) -> Bool {
  every upper in 0..stack.size {
    every lower in 0..upper { stack[lower].landing < stack[upper].landing }
  }
}

pub spec fn count_laid(stack: [Deposit], number: SlideNumber) -> Int {
  stack.count(deposit => deposit.slide == number)
}

pub spec fn count_carried(motes: [Mote], number: SlideNumber) -> Int {
  motes.count(mote => mote.drift.slide == number)
}

// None of these slides has more grains adrift than it had.
pub spec fn feeds_none_of(slides: Set<SlideNumber>, before: Sediment, after: Sediment) -> Bool {
  every number: SlideNumber {
    not slides.has(number)
      or count_carried(after.motes, number) <= count_carried(before.motes, number)
  }
}

// How many grains bear a slide's mark, in the water and in the bed.
pub spec fn count_marked(sediment: Sediment, number: SlideNumber) -> Int {
  sediment.motes.count(mote => mote.drift.slide == number)
    + sediment.bed.sum(stack => count_laid(stack, number))
}

// At most this many more grains bear one slide's mark, and no more bear any other's.
pub spec fn marks_at_most(
  count: Int,
  slide: SlideNumber?,
  before: Sediment,
  after: Sediment,
) -> Bool {
  every number: SlideNumber {
    count_marked(after, number)
      <= count_marked(before, number) + if slide == number { count } else { 0 }
  }
}

// The grains that were adrift keep their slides, and any new ones travel with this one.
pub spec fn adds_motes_of(slide: SlideNumber?, before: Sediment, after: Sediment) -> Bool {
  after.motes.size >= before.motes.size and every index, mote in after.motes {
    mote.drift.slide
      == if index < before.motes.size { before.motes[index].drift.slide } else { slide }
  }
}

// No slide's bed is any thicker, in any column.
pub spec fn lays_nothing(before: Sediment, after: Sediment) -> Bool {
  every column: Column {
    every number: SlideNumber {
      count_laid(after.bed[column], number) <= count_laid(before.bed[column], number)
    }
  }
}

pub fn Sediment.new() -> Sediment {
  hold = Tally.by(grain => grain.supply)
  Sediment { hold, motes: [], bed: List.filled(column_count, List<Deposit>()), landings: 0 }
}

// Tips a grain from the hold into the water, unless that size has run out.
pub fn Sediment.pour(edit self, grain: Grain, drift: Drift) -> Bool {
  claim result == (old @hold.of(grain) > 0)
  claim if result {
    identical(@motes, old @motes + [Mote { grain, drift }])
  } else {
    identical(self, old self)
  }

  claim @bed == old @bed

  if @hold.of(grain) == 0 { return false }
  @hold.add(grain, -1)
  @motes.push(Mote { grain, drift })
  true
}

// Changes how a mote is traveling, which can't change its size.
pub fn Sediment.steer(edit self, index: Size, drift: Drift) {
  require index < @motes.size
  claim @hold == old @hold and @bed == old @bed
  claim @motes.size == old @motes.size
  claim identical(@motes[index], Mote { grain: old @motes[index].grain, drift })
  claim every other in 0..@motes.size {
    other == index or identical(@motes[other], (old @motes)[other])
  }

  claim marks_at_most(
    if drift.slide == old @motes[index].drift.slide { 0 } else { 1 },
    drift.slide,
    old self,
    self,
  )

  @motes[index].drift = drift
}

// Lays a mote on top of a column, marked with the slide that carried it. The last mote takes its
// place in the list.
pub fn Sediment.settle(edit self, index: Size, column: Column) {
  require index < @motes.size
  spec landed = old @motes[index]
  claim @bed[column]
    == old @bed[column]
      + [Deposit { grain: landed.grain, slide: landed.drift.slide, landing: old @landings }]
  claim every other in 0..column_count { other == column or @bed[other] == (old @bed)[other] }
  claim @landings == old @landings + 1
  claim @hold == old @hold
  claim @motes.size == old @motes.size - 1
  claim every other in 0..@motes.size {
    identical(@motes[other], (old @motes)[if other == index { @motes.size } else { other }])
  }

  claim marks_at_most(0, none, old self, self)

  mote = @motes.swap_remove(index)
  @bed[column].push(Deposit { grain: mote.grain, slide: mote.drift.slide, landing: @landings })
  @landings += 1
}

// A current lifts the exposed grain of a column, if it's fast enough for a grain of that size.
pub fn Sediment.scour(edit self, column: Column, speed: Speed, drift: Drift) -> Grain? {
  spec before = old @bed[column]
  claim (result is not none) == (before.last() is some(top) and speed >= top.grain.scour_speed)
  claim if result is none { identical(self, old self) }
  claim if result is some(grain) {
    grain == before[before.size - 1].grain and @bed[column] == before[..before.size - 1]
  }

  claim if result is some(grain) { identical(@motes, old @motes + [Mote { grain, drift }]) }
  claim @hold == old @hold
  claim every other in 0..column_count { other == column or @bed[other] == (old @bed)[other] }

  // Whatever the thresholds are, still water takes nothing, and no current reaches a buried grain.
  claim if speed <= 0 { result is none }
  claim every level in 0..before.size - 1 { @bed[column].get(level) == before[level] }

  exposed = try @bed[column].last()
  if speed < exposed.grain.scour_speed { return none }
  @lift(column, drift)
}

// A poke shakes the exposed grain of a column into the water, whatever its size.
pub fn Sediment.loosen(edit self, column: Column, drift: Drift) -> Grain? {
  spec before = old @bed[column]
  claim result == before.last()?.grain
  claim if result is none { identical(self, old self) }
  claim if result is some(grain) {
    @bed[column] == before[..before.size - 1]
      and identical(@motes, old @motes + [Mote { grain, drift }])
  }

  claim @hold == old @hold
  claim every other in 0..column_count { other == column or @bed[other] == (old @bed)[other] }

  @lift(column, drift)
}

// A current doesn't call `loosen`, so that the sea's claims can tell it from a poke.
fn Sediment.lift(edit self, column: Column, drift: Drift) -> Grain? {
  exposed = try @bed[column].pop()
  @motes.push(Mote { grain: exposed.grain, drift })
  exposed.grain
}

pub data Census { aboard: Tally, adrift: Tally, buried: Tally }

// The bed is too large to count ten times a second, but it's proved to have all the rest.
pub fn Sediment.census(self) -> Census {
  claim result.aboard == @hold
  claim every grain: Grain { result.adrift.of(grain) == count_adrift(@motes, grain) }
  claim every grain: Grain { result.buried.of(grain) == count_buried(@bed, grain) }

  adrift = Tally.by(grain => @motes.count(mote => mote.grain == grain))
  buried = Tally.by(grain => grain.supply - @hold.of(grain) - adrift.of(grain))
  Census { aboard: @hold, adrift, buried }
}
