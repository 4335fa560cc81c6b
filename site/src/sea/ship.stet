// The research ship, which pours grains from its hold down a pipe.
import vectors { vec2 }
import ../rules/grains { Grain, Tally }
import ../rules/sediment { Drift, Sediment, adds_motes_of, marks_at_most }
import ./dice { Dice }
import ./terrain { Terrain }
import ./units { Point, right_edge, step_seconds }
import ./water { has_room, most_motes }

pub const full_load = 10_000
const grains_per_step = 70

// The ship won't pour where the water is shallower than this.
const least_depth = 7.0

// It starts to pour once it's this near to where it's bound. An aimed scoop has to land on its
// place, but any other order may be for a place that keeps moving, which the ship always trails.
const aimed_leeway = 1.0
const trailing_leeway = 16.0

// `mix` gives the proportions of the three sizes, and `amount` is how many grains are left to pour.
// The ship sails `weave` units to each side as it pours, to spread the load. It starts as it draws
// near, unless the order `is_aimed`, and then it waits until it's right over the place.
pub data Order { at: Point, mix: Tally, amount: Int, weave: F64 = 0.0, is_aimed: Bool = false }

// `pipe` is the depth of the pipe's mouth.
pub type Ship {
  pub readonly x: F64 = 96.0,
  pub readonly speed: F64 = 0.0,
  pub readonly pipe: F64 = 0.0,
  pub readonly order: Order? = none,
  bound_for: F64 = 96.0,
}

pub fn Ship.new() -> Ship { Ship {} }

pub fn Ship.pour(edit self, order: Order) { @order = order }

// An order to pour comes first.
pub fn Ship.sail_to(edit self, x: F64) { @bound_for = x }

pub fn Ship.step(edit self, edit sediment: Sediment, terrain: Terrain, edit dice: Dice) {
  claim adds_motes_of(none, old sediment, sediment) and sediment.bed == old sediment.bed
  claim sediment.motes.size <= max(old sediment.motes.size, most_motes)
  claim marks_at_most(0, none, old sediment, sediment)

  if @order is some(order) {
    @bound_for = order.at.x + order.weave * (F64(order.amount) / 900.0).sin()
  }

  @speed += ((@bound_for - @x) * 16.0 - @speed * 8.0) * step_seconds
  @x += @speed * step_seconds

  leeway = if @order is some(order) and order.is_aimed { aimed_leeway } else { trailing_leeway }
  is_there = (@bound_for - @x).abs() < leeway
  wanted_pipe = if @order is some(order) and is_there { max(order.at.y, 3.0) } else { 0.0 }
  clearance = max(terrain.floor_at(@x) - 5.0, 0.0)
  @pipe += (min(wanted_pipe, clearance) - @pipe) * 8.0 * step_seconds
  if is_there and has_room(sediment) { @pour_some(edit sediment, terrain, edit dice) }
}

// A size that has run out is left out of the load, and isn't made up for.
fn Ship.pour_some(edit self, edit sediment: Sediment, terrain: Terrain, edit dice: Dice) {
  order = @order else return
  count = min(order.amount, grains_per_step)
  @order = if count < order.amount { Order { ..order, amount: order.amount - count } } else { none }
  for _ in 0..count {
    // What the ship pours belongs to no slide.
    invariant adds_motes_of(none, old sediment, sediment)
    invariant marks_at_most(0, none, old sediment, sediment)

    grain = pick(order.mix, edit dice) else return

    // The grains leave the pipe in a fan.
    drop = dice.between(0.0, 4.0)
    x = (@x + (dice.jitter(1.0) + dice.jitter(1.0)) * (0.4 + drop * 1.6)).clamp(0.0, right_edge)
    if terrain.floor_at(x) < least_depth { continue }
    _ = sediment.pour(grain, Drift { at: vec2(x, @pipe + drop), churn: 2.0 })
  }
}

fn pick(mix: Tally, edit dice: Dice) -> Grain? {
  if mix.total() == 0 { return none }
  lot = dice.below(mix.total())
  if lot < mix.gravel { :gravel } else if lot < mix.gravel + mix.sand { :sand } else { :mud }
}
