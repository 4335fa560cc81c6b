// How the water carries grains, drops them and picks them up again.
import vectors { vec2 }
import ../rules/grains { Grain, Speed }
import ../rules/sediment {
  Column, Drift, Mote, Sediment, SlideNumber, column_count, count_carried, count_laid, count_marked,
  feeds_none_of, marks_at_most,
}
import ./currents { Currents }
import ./dice { Dice }
import ./field { Field }
import ./flow { Flow }
import ./resting { hollow_near, prominence, way_to_roll }
import ./terrain { Terrain }
import ./units { Point, centimeters_per_unit, column_at, ease, right_edge, step_seconds }

// No more grains are put into water that has this many, so that a step stays quick.
pub const most_motes = 36_000

// The other claims read the limit from here, so this holds it to the one in README.md.
claim most_motes == 36_000

// In one step, a poke shakes up to five grains from each of the 240 columns, and the ship pours far
// fewer. `Collapse.step` and `Ship.step` are proved to fit in this much room.
const most_added_at_once = 1200

// A poke and the ship each wait until the water can take all that they might add.
pub fn has_room(sediment: Sediment) -> Bool {
  sediment.motes.size <= most_motes - most_added_at_once
}

// A grain within this height of the floor is part of the current that runs over it.
const current_height = 4.0

// The share of their speed that eddies lose each second.
const calming = 0.4

// Poured grains drag little water with them, or no load would stay on the shelf. But one becomes
// part of a slide once that has churned it this fast, which is 0.6 m/s. A claim on `Water.carry`
// says 6.0 instead of using this, so that lowering it by a slip fails a proof.
const poured_weight = 0.006
const joining_churn = 6.0

// The chance that a current tries to scour a column in a step, which sets how fast beds wear away.
const scouring_chance = 0.35

// A column whose `prominence` is less than this is a hollow, and is sheltered from scouring. It's
// over a grain lower than its neighbors, on average, so a current can't dig a pit there.
const least_exposed_prominence = -2

// `cloud` is the weight of the grains around each point.
pub type Water {
  pub flow: Flow = Flow(),
  pub readonly cloud: Field = Field(),
  currents: Currents = Currents(),
  dice: Dice,
}

pub fn Water.new(seed: u16) -> Water { Water { dice: Dice(seed) } }

spec fn lifts_nothing(before: Sediment, after: Sediment) -> Bool {
  every column in 0..column_count { after.bed[column].starts_with(before.bed[column]) }
}

// The slide has no grain adrift, and its current has faded everywhere.
pub spec fn Water.is_clear_of(self, sediment: Sediment, number: SlideNumber) -> Bool {
  sediment.motes.all(mote => mote.drift.slide != number) and @currents.is_clear_of(number)
}

pub spec fn Water.has_no_slide_but(self, sediment: Sediment, number: SlideNumber) -> Bool {
  every other: SlideNumber { other == number or @is_clear_of(sediment, other) }
}

// A slide that isn't in the water doesn't get into it, and no column gains a grain with its mark.
pub spec fn credits_no_stranger(
  was: Water,
  before: Sediment,
  water: Water,
  after: Sediment,
) -> Bool {
  every number: SlideNumber {
    if was.is_clear_of(before, number) {
      water.is_clear_of(after, number) and every column: Column {
        count_laid(after.bed[column], number) <= count_laid(before.bed[column], number)
      }
    }
  }
}

// For each poured grain that's swept up, this lists the slide that it has joined. A slide that's
// `spent` sweeps up none.
pub fn Water.step(
  edit self,
  edit sediment: Sediment,
  terrain: Terrain,
  spent: Set<SlideNumber>,
) -> List<SlideNumber> {
  claim feeds_none_of(spent, old sediment, sediment) and result.all(number => not spent.has(number))
  claim lifts_nothing(old sediment, sediment)
  claim credits_no_stranger(old self, old sediment, self, sediment)
  claim sediment.motes.size <= old sediment.motes.size

  // A slide that's alone in the water gains only the grains that it sweeps up.
  claim every number: SlideNumber {
    if (old self).has_no_slide_but(old sediment, number) {
      count_marked(sediment, number)
        <= count_marked(old sediment, number) + result.count(sweeper => sweeper == number)
    }
  }

  @weigh(sediment.motes, terrain)
  @shed_eddies(sediment.motes)
  @flow.step(terrain.floor, @cloud)

  var sweepers = List<SlideNumber>()

  // Settling moves the last mote into the gap, so going backward visits each one once.
  for index in reverse 0..sediment.motes.size {
    if @carry(edit sediment, index, terrain, spent) is some(number) { sweepers.push(number) }
  }

  sweepers
}

fn Water.weigh(edit self, motes: [Mote], terrain: Terrain) {
  claim every number: SlideNumber {
    if motes.all(mote => mote.drift.slide != number) and old @currents.is_clear_of(number) {
      @currents.is_clear_of(number)
    }
  }

  @cloud.clear()
  @currents.fade()
  for mote in motes {
    (at, column) = (mote.drift.at, column_at(mote.drift.at.x))
    @cloud.spread(at, if mote.drift.slide is none { poured_weight } else { weight(mote.grain) })
    if at.y > terrain.floor[column] - current_height { @currents.count(column, mote.drift.slide) }
  }
}

// A real current is always tripping over itself. Without that, a slide rolls up into one tidy ball.
fn Water.shed_eddies(edit self, motes: [Mote]) {
  for _ in 0..min(motes.size / 1500, 6) {
    drift = motes[@dice.below(motes.size)].drift

    // In the shallows, eddies would scatter a slide before it had left the shelf.
    strength = min(drift.churn, 14.0) * 0.24 * ease(26.0, 44.0, drift.at.y)
    @flow.add_eddy(drift.at, @dice.jitter(strength))
  }
}

// Takes a grain through one step. If a slide has just swept it up, this returns that slide.
fn Water.carry(
  edit self,
  edit sediment: Sediment,
  index: Size,
  terrain: Terrain,
  spent: Set<SlideNumber>,
) -> SlideNumber? {
  claim feeds_none_of(spent, old sediment, sediment)
  claim if result is some(number) { not spent.has(number) }
  claim credits_no_stranger(old self, old sediment, self, sediment)
  claim lifts_nothing(old sediment, sediment)

  // Only a poured grain is swept up, and a slide that's alone gains no other.
  claim result is none or (old sediment).motes[index].drift.slide is none
  claim every number: SlideNumber {
    if (old self).has_no_slide_but(old sediment, number) {
      count_marked(sediment, number)
        <= count_marked(old sediment, number) + if result == number { 1 } else { 0 }
    }
  }

  // Once a slide has a grain, it keeps it for as long as it's adrift.
  claim if sediment.motes.size == old sediment.motes.size
      and (old sediment).motes[index].drift.slide is some(number) {
    sediment.motes[index].drift.slide == number
  }

  // A poured grain only becomes a slide's in water that churns it, whether or not it then lands.
  claim before Sediment.steer(_, _, steered) {
    (old sediment).motes[index].drift.slide is not none
      or steered.slide is none
      or (last Water.drifted returned moved and moved.churn > 6.0)
  }

  // And it never becomes a spent slide's.
  claim before Sediment.steer(_, _, steered) {
    (old sediment).motes[index].drift.slide is not none
      or if steered.slide is some(number) { not spent.has(number) }
  }

  (grain, start) = (sediment.motes[index].grain, sediment.motes[index].drift.at.x)
  var drift = @drifted(sediment.motes[index], terrain)
  column = column_at(drift.at.x)
  prove if drift.slide is some(own) { not @is_clear_of(sediment, own) }

  sweeper = @sweeper_of(drift, column, spent)
  if sweeper is not none { drift.slide = sweeper }

  is_landing = @meet_floor(grain, edit drift, column, terrain)
  sediment.steer(index, drift)
  if is_landing { @land(edit sediment, index, column, start, terrain) }
  sweeper
}

// A poured grain that's churned fast enough joins the slide whose current is over its column,
// unless that's spent.
inline fn Water.sweeper_of(
  self,
  drift: Drift,
  column: Column,
  spent: Set<SlideNumber>,
) -> SlideNumber? {
  if not (drift.slide is none and drift.churn > joining_churn) { return none }
  current = @currents.over(column)
  slide = try current.slide
  if current.lead > 0 and not spent.has(slide) { slide } else { none }
}

// Returns whether the grain lands. Where the floor won't hold it, it rolls a little way instead.
inline fn Water.meet_floor(
  edit self,
  grain: Grain,
  edit drift: Drift,
  column: Column,
  terrain: Terrain,
) -> Bool {
  is_down = drift.at.y >= terrain.floor_at(drift.at.x) and @lets_rest(grain, drift)
  if not is_down { return false }

  way = way_to_roll(grain, column, terrain) else return true
  drift.at.x += way * @dice.between(0.2, 0.6)
  drift.at.y = terrain.floor_at(drift.at.x)
  false
}

// The slower a grain sinks, the gentler the eddies that can keep it off the floor.
fn Water.lets_rest(edit self, grain: Grain, drift: Drift) -> Bool {
  drift.churn < @dice.roll() * (2.6 + 4.6 * sinking_speed(grain))
}

fn sinking_speed(grain: Grain) -> F64 { F64(grain.fall_speed) / centimeters_per_unit }

// Where a mote is after one step. Eddies that are too small for the grid scatter it. Those only
// bounce it off the floor, so it has to sink to get there, and each size settles at its own rate.
fn Water.drifted(edit self, mote: Mote, terrain: Terrain) -> Drift {
  Drift { at, velocity, churn, slide, tag } = mote.drift
  water = @flow.velocity_at(at + velocity * (step_seconds / 2.0))
  scatter = 0.07 + churn * scattering(mote.grain)
  x = off_walls(at.x + water.x * step_seconds + @dice.jitter(scatter))
  y = at.y + water.y * step_seconds + @dice.jitter(scatter)
  (floor, fall) = (terrain.floor_at(x), sinking_speed(mote.grain))
  Drift {
    at: vec2(x, max(floor - (floor - y).abs(), 0.5) + fall * step_seconds),
    velocity: vec2(water.x, water.y + fall),
    churn: max(water.length_squared().sqrt(), churn * (1.0 - calming * step_seconds)),
    slide,
    tag,
  }
}

// A grain skids a little way under its current and stops in a hollow, which keeps the beds smooth.
// The skid is measured from `start`, which is how far out it was before this step.
fn Water.land(
  edit self,
  edit sediment: Sediment,
  index: Size,
  column: Column,
  start: F64,
  terrain: Terrain,
) {
  // A slide's grain is marked with the slide whose current is over the column, or if none is, with
  // its own.
  spec current = old @currents.over(column)
  spec own = old sediment.motes[index].drift.slide
  spec credited = if own is not none and current.lead > 0 and current.slide is not none {
    current.slide
  } else {
    own
  }

  claim before Sediment.settle(steered, settling, _) {
    settling == index and steered.motes[index].drift.slide == credited
  }

  // However the credit is shared out, a grain is marked as poured just if no slide brought it.
  claim before Sediment.settle(steered, _, _) {
    (steered.motes[index].drift.slide is none) == (own is none)
  }

  // So a slide can only gain a grain here from another slide.
  claim every number: SlideNumber {
    if own is none or own == number {
      count_marked(sediment, number) <= count_marked(old sediment, number)
    }
  }

  // And it only gains that grain in the bed, so taking the credit can't revive a spent slide.
  claim every number: SlideNumber {
    count_carried(sediment.motes, number) <= count_carried(old sediment.motes, number)
  }

  Mote { grain, drift } = sediment.motes[index]
  @currents.count(column, drift.slide)
  leader = @currents.over(column).slide
  skidded = column_at(off_walls(start + @dice.jitter(5.0) + @dice.jitter(5.0)))
  can_stop =
    @currents.over(skidded).slide == leader and way_to_roll(grain, skidded, terrain) is none
  stop = if can_stop { skidded } else { column }

  if drift.slide is not none and leader is not none {
    sediment.steer(index, Drift { ..drift, slide: leader })
  }

  sediment.settle(index, hollow_near(sediment, stop))
}

// A slide's current tries to lift a grain now and then, except from a hollow, which is sheltered,
// and until it's `spent`. Whether it's fast enough is for the Sediment to say. This returns the
// slide if it lifted one.
pub fn Water.scour(
  edit self,
  edit sediment: Sediment,
  column: Column,
  terrain: Terrain,
  spent: Set<SlideNumber>,
) -> SlideNumber? {
  spec before = old sediment.bed[column]
  claim if result is none { identical(sediment, old sediment) }
  claim if result is not none {
    before.last() is some(top)
      and @speed_over(column, terrain) >= top.grain.scour_speed
      and sediment.bed[column] == before[..before.size - 1]
  }

  // The grain joins the slide whose current is over the column, which is the one that's returned.
  claim if result is some(lifter) {
    @currents.over(column).slide == lifter
      and @currents.over(column).lead > 0
      and not spent.has(lifter)
      and sediment.motes.last() is some(mote)
      and mote.drift.slide == lifter
      and identical(sediment.motes, old sediment.motes + [mote])
  }

  // Nothing that's torn out of a bed can pass for a grain from the ship.
  claim if result is not none { sediment.motes.last()?.drift.slide is not none }

  claim every other in 0..column_count {
    other == column or sediment.bed[other] == (old sediment).bed[other]
  }

  claim identical(@flow, old @flow)
  claim feeds_none_of(spent, old sediment, sediment)
  claim marks_at_most(1, result, old sediment, sediment)

  current = @currents.over(column)
  slide = try current.slide
  if current.lead == 0 or sediment.motes.size >= most_motes { return none }
  if @dice.roll() > scouring_chance or prominence(sediment, column) < least_exposed_prominence {
    return none
  }

  at = vec2(F64(column), terrain.floor[column] - @dice.between(0.2, 2.0))

  // The dice are rolled first, so that being spent doesn't change where a slide's last grains land.
  if spent.has(slide) { return none }
  lifted = sediment.scour(column, @speed_over(column, terrain), Drift { at, slide })
  if lifted is none { none } else { slide }
}

pub fn Water.speed_over(self, column: Column, terrain: Terrain) -> Speed {
  claim never panics

  velocity = @flow.velocity_at(vec2(F64(column), terrain.floor[column] - 0.5))
  (velocity.length_squared().sqrt() * centimeters_per_unit).to_int_clamped(0, 10_000)
}

// Bounces a place that's just beyond either end of the sea back into it.
fn off_walls(x: F64) -> F64 { right_edge - (right_edge - x.abs()).abs() }

// Mud weighs little, so once the sand has dropped out, it's left hanging over the whole basin.
table weight(grain: Grain) -> F64 {
  :gravel => 1.5
  :sand   => 1.4
  :mud    => 0.5
}

// How far an eddy throws a grain in one step, for each unit of its speed.
table scattering(grain: Grain) -> F64 {
  :mud => 0.036
  else => 0.02
}
