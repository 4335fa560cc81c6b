// The whole simulation. It runs on the CPU, and knows nothing of how it's drawn.
import vectors { vec2 }
import ../rules/grains { Grain, Speed, Tally }
import ../rules/sediment {
  Column, Deposit, Sediment, SlideNumber, adds_motes_of, column_count, count_carried, count_laid,
  count_marked, feeds_none_of, lays_nothing,
}
import ./dice { Dice }
import ./history
import ./ship { Order, Ship, full_load }
import ./slide { Collapse, Slide, can_slide, has_heap, is_foot_of_load, loosened, under }
import ./terrain { Terrain, loading_spot }
import ./tracks { Tracks }
import ./units { Point, column_at, step_seconds }
import ./water { Water, credits_no_stranger, has_room, most_motes }

part spent

// About how long the crust takes to sink under a new bed.
const subsiding_seconds = 20.0

// The share of a slide's grains whose paths are recorded.
const tagged_share = 0.005

pub type Sea {
  pub readonly sediment: Sediment,
  pub readonly terrain: Terrain,
  pub readonly water: Water,
  pub ship: Ship = Ship(),
  pub readonly slides: List<Slide>,
  pub readonly tracks: Tracks = Tracks(),
  pub readonly time: F64 = 0.0,
  collapse: Collapse? = none,
  dice: Dice,
}
  claim @sediment.motes.size <= most_motes
  // A sea starts with its old slides, so there's always one to be foremost.
  claim not @slides.is_empty()
  // No two slides share a number, so a band can only be linked to one story.
  claim every index, slide in @slides { slide.number == index + 1 }
  // No grain is marked with a slide that has no story.
  claim if @collapse is some(collapse) { 1 <= collapse.slide <= @slides.size }
  claim every number: SlideNumber {
    1 <= number <= @slides.size
      or (@water.is_clear_of(@sediment, number)
        and every column: Column { count_laid(@sediment.bed[column], number) == 0 })
  }

pub fn Sea.new(seed: u16) -> Sea {
  var dice = Dice(seed)
  var terrain = Terrain(edit dice), sediment = Sediment()
  slides = history.lay_old_beds(edit sediment, terrain, edit dice)
  history.lay_first_load(edit sediment)
  terrain.subside(sediment, 1.0)
  Sea { sediment, terrain, water: Water(seed), slides, dice }
}

// The ship keeps a little inshore, since the heap spreads seaward as it grows.
pub fn Sea.load_shelf(edit self, mix: Tally, amount: Int = full_load) {
  @ship.pour(Order {
    at: vec2(loading_spot - 9.0, @terrain.floor_at(loading_spot)),
    mix,
    amount,
    weave: 12.0,
  })
}

// Whether there's a heap here, with enough around it that could come loose to make a slide.
pub fn Sea.invites_poke_at(self, x: F64) -> Bool {
  has_heap(@sediment.bed[column_at(x)]) and can_slide(@sediment, @terrain, x)
}

pub fn Sea.is_shelf_loaded(self) -> Bool { has_heap(@sediment.bed[column_at(loading_spot)]) }

pub fn Sea.is_collapsing(self) -> Bool { @collapse is not none }

pub spec fn Sea.is_breaking_loose(self, number: SlideNumber) -> Bool { @collapse?.slide == number }

// It's breaking loose, or has a grain adrift, or a current that hasn't faded. So a slide is still
// in the water for a while after it's spent.
pub spec fn Sea.is_in_water(self, number: SlideNumber) -> Bool {
  @is_breaking_loose(number) or not @water.is_clear_of(@sediment, number)
}

spec fn Sea.has_no_slide_but(self, number: SlideNumber) -> Bool {
  every other: SlideNumber { other == number or not @is_in_water(other) }
}

// Starts a slide, unless too little could come loose there or the last one is still breaking loose.
pub fn Sea.poke(edit self, x: F64) {
  claim if @is_collapsing() and not old @is_collapsing() {
    @is_breaking_loose(@slides.size)
      and identical(@slides, old @slides + [Slide { number: @slides.size, x, began: @time }])
  } else {
    identical(self, old self)
  }

  claim if old @invites_poke_at(x) { @is_collapsing() }
  claim every number: SlideNumber { @is_spent(number) == old @is_spent(number) }

  // Beyond 3 km, it sets out to spare all that's under the load.
  claim if @collapse is some(collapse) and not old @is_collapsing() {
    every column in 61..column_count {
      is_foot_of_load(@sediment.bed[column], collapse.spared[column])
    }
  }

  if @is_collapsing() { return }
  slide = Slide { number: @slides.size + 1, x, began: @time }
  @collapse = Collapse.of(@sediment, @terrain, slide)
  if @collapse is not none { @slides.push(slide) }
}

// Drags the water along, as a paddle does, which leaves an eddy on each side. A long jump is a
// pointer that has come back from elsewhere, and hasn't been through the water.
pub fn Sea.stir(edit self, from: Point, to: Point) {
  length = (to - from).length()
  if length > 12.0 { return }

  side = (to - from).normalize_or_zero().perpendicular() * 3.0
  @water.flow.add_eddy(to + side, min(length, 3.0) * 0.4)
  @water.flow.add_eddy(to - side, min(length, 3.0) * -0.4)
}

// A stack still has all that it had, or all but an exposed grain that this speed is enough to lift.
spec fn is_only_scoured(before: [Deposit], after: [Deposit], speed: Speed) -> Bool {
  after.starts_with(before)
    or (before.last() is some(top)
      and speed >= top.grain.scour_speed
      and after == before[..before.size - 1])
}

// How many grains a slide's current has lifted during the call that a claim is about.
spec fn scoured_by(number: SlideNumber) -> Int {
  Water.scour.calls.count(call => call.result == some(some(number)))
}

// A slide's story has grown by at least as much as the grains that bear its mark.
spec fn keeps_up(was: Slide, before: Sediment, slide: Slide, after: Sediment) -> Bool {
  count_marked(after, slide.number) - count_marked(before, slide.number)
    <= slide.accounted() - was.accounted()
}

// No spent slide has gained a grain in the water, and each has the same story.
spec fn leaves_alone(spent: Set<SlideNumber>, before: Sea, after: Sea) -> Bool {
  feeds_none_of(spent, before.sediment, after.sediment)
    and after.slides.size == before.slides.size
    and every index, slide in before.slides {
      not spent.has(slide.number) or identical(after.slides[index], slide)
    }
}

pub fn Sea.step(edit self) {
  // With no poke under way, it lifts grains only by scouring.
  claim never uses Sediment.lift except [Sediment.scour, Sediment.loosen]
  claim never uses Sediment.scour except [Water.scour]
  claim before Sediment.loosen { old @is_collapsing() }

  // So whatever it calls, no column loses a grain that's buried, or that its water is too slow for.
  claim if not old @is_collapsing() {
    every column in 0..column_count {
      speed = @water.speed_over(column, old @terrain)
      is_only_scoured((old @sediment).bed[column], @sediment.bed[column], speed)
    }
  }

  // During a poke, the same goes for the grains that it set out to spare.
  claim if old @collapse is some(collapse) {
    every column in 0..column_count {
      spared = under((old @sediment).bed[column], collapse.spared[column])
      is_only_scoured(spared, @sediment.bed[column], @water.speed_over(column, old @terrain))
    }
  }

  // Nor does a poke start by itself, or change what it spares.
  claim if @is_collapsing() { old @is_collapsing() }
  claim if @collapse is some(collapse) { (old @collapse)?.spared == collapse.spared }

  // Each grain that's scoured is booked once, to the slide that lifted it.
  claim @slides.size == old @slides.size
  claim every index, slide in @slides {
    slide.scoured == (old @slides)[index].scoured + scoured_by(slide.number)
  }

  // So is each that the poke shakes loose.
  claim every index, slide in @slides {
    every grain: Grain {
      slide.released.of(grain) - (old @slides)[index].released.of(grain)
        == if old @is_breaking_loose(slide.number) { loosened(grain) } else { 0 }
    }
  }

  // While a slide has the water to itself, its story accounts for each grain that comes to bear its
  // mark.
  claim every index, slide in @slides {
    if old @has_no_slide_but(slide.number) {
      keeps_up((old @slides)[index], old @sediment, slide, @sediment)
    }
  }

  // A slide that's spent stays spent, and its story never changes.
  claim @keeps_spent_slides_of(old self)

  // Every grain that lands or changes hands is marked by the rules that Water's methods claim.
  claim never uses Sediment.settle except [Water.land]
  claim never uses Sediment.steer except [Water.carry, Tracks.tag]

  // A slide that has left the water, or hasn't begun, is never credited with a grain.
  claim every number: SlideNumber {
    if not old @is_in_water(number) {
      not @is_in_water(number) and every column: Column {
        count_laid(@sediment.bed[column], number) <= count_laid((old @sediment).bed[column], number)
      }
    }
  }

  spent = @standings().spent
  @time += step_seconds
  if has_room(@sediment) and @collapse.take() is some(collapse) { @crumble(collapse) }
  @ship.step(edit @sediment, @terrain, edit @dice)

  // Saying these halfway keeps the proof quick.
  prove every number: SlideNumber { old @is_in_water(number) or not @is_in_water(number) }
  prove leaves_alone(spent, old self, self)

  @move_water(spent)
  prove old @is_collapsing() or every column in 0..column_count {
    @sediment.bed[column].starts_with((old @sediment).bed[column])
  }

  @scour_floor(spent)
  prove leaves_alone(spent, old self, self) and @sediment.motes.size <= most_motes
  @terrain.subside(@sediment, step_seconds / subsiding_seconds)
  @tracks.follow(@sediment.motes, @time)
}

fn Sea.crumble(edit self, take collapse: Collapse) {
  proved require 1 <= collapse.slide <= @slides.size and has_room(@sediment)
  claim adds_motes_of(old collapse.slide, old @sediment, @sediment)
  claim lays_nothing(old @sediment, @sediment)
  claim (old collapse).spares(old @sediment, @sediment)
  claim every index, slide in old @slides {
    slide.number == old collapse.slide or identical(@slides[index], slide)
  }

  claim every index, slide in @slides {
    keeps_up((old @slides)[index], old @sediment, slide, @sediment)
  }

  first_crumb = @sediment.motes.size
  edit slide = @slides[collapse.slide - 1]
  collapse.step(edit slide, edit @sediment, @terrain, edit @dice)
  collapse.drag_water(slide, edit @water.flow, @terrain)
  for crumb in first_crumb..@sediment.motes.size {
    invariant adds_motes_of(collapse.slide, old @sediment, @sediment)

    if @dice.roll() < tagged_share { @tracks.tag(edit @sediment, crumb, collapse.age) }
  }

  if not collapse.is_over() { @collapse = collapse }
}

fn Sea.move_water(edit self, spent: Set<SlideNumber>) {
  claim leaves_alone(spent, old self, self)
  claim @slides.size == old @slides.size
  claim every index, slide in @slides {
    identical(slide, Slide { ..(old @slides)[index], swept: slide.swept })
  }

  claim every index, slide in @slides {
    if old @water.has_no_slide_but(old @sediment, slide.number) {
      keeps_up((old @slides)[index], old @sediment, slide, @sediment)
    }
  }

  sweepers = @water.step(edit @sediment, @terrain, spent)
  for edit slide in @slides {
    slide.swept += sweepers.count(number => number == slide.number)
  }
}

fn Sea.scour_floor(edit self, spent: Set<SlideNumber>) {
  claim leaves_alone(spent, old self, self)
  claim every index, slide in @slides {
    keeps_up((old @slides)[index], old @sediment, slide, @sediment)
  }

  claim credits_no_stranger(old @water, old @sediment, @water, @sediment)
  claim @slides.size == old @slides.size
  claim every index, slide in @slides {
    slide.scoured == (old @slides)[index].scoured + scoured_by(slide.number)
  }

  claim every column in 0..column_count {
    speed = @water.speed_over(column, @terrain)
    is_only_scoured((old @sediment).bed[column], @sediment.bed[column], speed)
  }

  for column in 0..column_count {
    // The claims hold of the columns that are done, and the flow and the others are untouched.
    invariant @slides.size == old @slides.size
    invariant every index, slide in @slides {
      slide.scoured == (old @slides)[index].scoured + scoured_by(slide.number)
    }

    invariant every index, slide in @slides {
      keeps_up((old @slides)[index], old @sediment, slide, @sediment)
    }

    invariant credits_no_stranger(old @water, old @sediment, @water, @sediment)
    invariant leaves_alone(spent, old self, self)
    invariant identical(@water.flow, old @water.flow)
    invariant every ahead in column..column_count {
      @sediment.bed[ahead] == (old @sediment).bed[ahead]
    }

    invariant every done in 0..column {
      speed = @water.speed_over(done, @terrain)
      is_only_scoured((old @sediment).bed[done], @sediment.bed[done], speed)
    }

    number = @water.scour(edit @sediment, column, @terrain, spent) else continue
    @slides[number - 1].scoured += 1
  }
}
