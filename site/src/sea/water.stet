// How the water carries grains, drops them and picks them up again.
import vectors { vec2 }
import ../rules/grains { Grain, Speed }
import ../rules/sediment { Column, Drift, Mote, Sediment, column_count }
import ./currents { Currents }
import ./dice { Dice }
import ./field { Field }
import ./flow { Flow }
import ./terrain { Terrain }
import ./units { Point, centimeters_per_unit, column_at, ease, right_edge, step_seconds }

// No more grains are put into water that has this many, so that a step stays quick.
pub const most_motes = 36_000

// A grain within this height of the floor is part of the current that runs over it.
const current_height = 4.0

// A grain bounces on until the current falls to this share of the speed that would lift it.
const resting_share = 0.7

// `cloud` is the number of grains around each point.
pub type Water {
  pub readonly flow: Flow = Flow(),
  pub readonly cloud: Field = Field(),
  currents: Currents = Currents(),
  dice: Dice,
}

pub fn Water.new(seed: u16) -> Water { Water { dice: Dice(seed) } }

pub fn Water.step(edit self, edit sediment: Sediment, terrain: Terrain) {
  @weigh(sediment.motes, terrain)
  @flow.step(terrain.floor, @cloud)

  // Settling moves the last mote into the gap, so going backward visits each one once.
  for index in reverse 0..sediment.motes.size { @carry(edit sediment, index, terrain) }
  for column in 0..column_count { @scour(edit sediment, column, terrain) }
}

fn Water.weigh(edit self, motes: [Mote], terrain: Terrain) {
  @cloud.clear()
  @currents.fade()
  for mote in motes {
    (at, column) = (mote.drift.at, column_at(mote.drift.at.x))

    // Poured grains drag little water with them, or no load would stay on the shelf.
    @cloud.spread(at, if mote.drift.slide is none { 0.03 } else { 1.0 })
    if at.y > terrain.floor[column] - current_height { @currents.count(column, mote.drift.slide) }
  }
}

fn Water.carry(edit self, edit sediment: Sediment, index: Size, terrain: Terrain) {
  grain = sediment.motes[index].grain
  var drift = @drifted(sediment.motes[index])
  (column, floor) = (column_at(drift.at.x), terrain.floor_at(drift.at.x))
  if drift.at.y >= floor {
    speed = F64(@speed_over(column, terrain))
    if speed > F64(grain.scour_speed) * resting_share {
      drift.at.y = floor - @dice.roll() * speed * 0.015
    } else if way_to_roll(grain, column, terrain) is some(way) {
      drift.at.x += way * @dice.between(0.2, 0.6)
      drift.at.y = terrain.floor_at(drift.at.x)
    } else {
      return @land(edit sediment, index, column)
    }
  }

  sediment.steer(index, drift)
}

// Where a mote is after one step. Eddies that are too small for the grid scatter it, and hold it up
// while the water is fast.
fn Water.drifted(edit self, mote: Mote) -> Drift {
  water = @flow.velocity_at(mote.drift.at + mote.drift.velocity * (step_seconds / 2.0))
  speed = water.length_squared().sqrt()
  fall = F64(mote.grain.fall_speed) / centimeters_per_unit * (1.0 - 0.6 * ease(4.0, 14.0, speed))
  velocity = vec2(water.x, water.y + fall)
  scatter = 0.05 + speed * 0.01
  x = mote.drift.at.x + velocity.x * step_seconds + @dice.jitter(scatter)
  y = mote.drift.at.y + velocity.y * step_seconds + @dice.jitter(scatter)
  Drift { ..mote.drift, at: vec2(x.clamp(0.0, right_edge), max(y, 0.5)), velocity }
}

fn Water.land(edit self, edit sediment: Sediment, index: Size, column: Column) {
  drift = sediment.motes[index].drift
  @currents.count(column, drift.slide)
  sediment.steer(index, Drift { ..drift, slide: @currents.over(column).slide })

  // It comes to rest in the nearest hollow, which keeps the beds smooth.
  var lowest = column
  for nearby in max(column - 1, 0)..=min(column + 1, column_count - 1) {
    if prominence(sediment, nearby) < prominence(sediment, lowest) { lowest = nearby }
  }

  sediment.settle(index, lowest)
}

// Each column is tried now and then, but a hollow is sheltered. Whether the current is fast enough
// is for the Sediment to say.
fn Water.scour(edit self, edit sediment: Sediment, column: Column, terrain: Terrain) {
  current = @currents.over(column)
  if current.lead == 0 or sediment.motes.size >= most_motes { return }
  if @dice.roll() > 0.6 or prominence(sediment, column) < -2 { return }

  at = vec2(F64(column), terrain.floor[column] - @dice.between(0.2, 2.0))
  _ = sediment.scour(column, @speed_over(column, terrain), Drift { at, slide: current.slide })
}

pub fn Water.speed_over(self, column: Column, terrain: Terrain) -> Speed {
  velocity = @flow.velocity_at(vec2(F64(column), terrain.floor[column] - 0.5))
  (velocity.length_squared().sqrt() * centimeters_per_unit).to_int_clamped(0, 10_000)
}

// How many grains a column stands above its two neighbors, counting both.
fn prominence(sediment: Sediment, column: Column) -> Int {
  (left, right) = (max(column - 1, 0), min(column + 1, column_count - 1))
  2 * sediment.bed[column].size - sediment.bed[left].size - sediment.bed[right].size
}

table steepest_rest(grain: Grain) -> F64 {
  :gravel => 0.55
  :sand   => 0.65
  :mud    => 1.0
}

// It's -1 for left or 1 for right, if the floor is too steep for the grain to rest on.
fn way_to_roll(grain: Grain, column: Column, terrain: Terrain) -> F64? {
  left = terrain.floor[max(column - 1, 0)]
  right = terrain.floor[min(column + 1, column_count - 1)]
  if max(left, right) - terrain.floor[column] <= steepest_rest(grain) { return none }
  if left > right { -1.0 } else { 1.0 }
}
