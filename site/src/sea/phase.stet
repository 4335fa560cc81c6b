// What's going on in the sea, in a word.
import ../rules/grains { Grain, Speed }
import ../rules/sediment { SlideNumber, column_count }
import ./sea { Sea, Standings }
import ./water { has_room, most_motes }

// A slide that's running has the speed of its fastest water at the floor. In water that's `full`, a
// poke or the ship is waiting for room. A slide's grains settle, and poured ones sink.
pub type Phase = running(Speed) | full | pouring | loaded | settling | sinking | quiet | emptied

// The claims on `phase_by` say 90, 34,000 and 1,400 instead of using the constants here, so that
// loosening one by a slip fails a proof.

// A slide that has broken loose only runs while the water is this fast somewhere along the floor.
const least_running_speed: Speed = 90

// This is a little short of where the waiting starts, so that the phase doesn't flicker each time
// that a few grains land.
const nearly_full = most_motes - 2000

// More of the slides' grains than this make a cloud, even if each of those slides is spent.
const most_adrift_without_cloud = 700

// With more grains than this, of any kind, the water hasn't cleared.
const most_adrift_when_clear = 1400

pub fn phase_of(sea: Sea) -> Phase { phase_by(sea, sea.standings()) }

pub fn phase_by(sea: Sea, standings: Standings) -> Phase {
  proved require standings.are_true_of(sea)

  // An empty hold is announced as soon as there's no slide to watch or load to poke, and no sooner.
  spec is_hold_empty = every grain: Grain { sea.sediment.hold.of(grain) == 0 }
  claim (result is :emptied)
    == (is_hold_empty
      and not sea.is_shelf_loaded()
      and result is not :running(_)
      and not sea.is_collapsing())
  claim if sea.is_collapsing() { result is :running(_) | :full }
  claim if result is :running(_) { sea.is_collapsing() or not sea.sediment.motes.is_empty() }

  // The slide that a headline says is running is never a spent one.
  claim if result is :running(_) {
    every number: SlideNumber { not (sea.is_foremost(number) and sea.is_spent(number)) }
  }

  // Nobody is told of clear water that's cloudy, or of a ship or a slide that can't be moving.
  claim if result is :full { sea.sediment.motes.size > 34_000 }
  claim if result is :quiet { sea.sediment.motes.size <= 1400 }
  claim if result is :pouring {
    has_room(sea.sediment)
      and sea.ship.order is some(order)
      and any grain: Grain { order.mix.of(grain) > 0 and sea.sediment.hold.of(grain) > 0 }
  }

  claim if result is :running(speed) {
    speed >= 90 or (sea.is_collapsing() and has_room(sea.sediment))
  }

  speed = top_speed(sea)
  if is_foremost_running(sea, standings, speed) { return :running(speed) }
  if is_nearly_full(sea) and (sea.is_collapsing() or has_grains_to_pour(sea)) { return :full }
  if sea.sediment.hold.total() == 0 and not sea.is_shelf_loaded() { return :emptied }
  if has_grains_to_pour(sea) { return :pouring }
  if sea.is_shelf_loaded() { return :loaded }
  if is_cloudy(standings) { return :settling }
  if sea.sediment.motes.size > most_adrift_when_clear { :sinking } else { :quiet }
}

fn is_foremost_running(sea: Sea, standings: Standings, speed: Speed) -> Bool {
  is_fast = speed >= least_running_speed
  if not sea.is_collapsing() {
    return is_fast and not standings.spent.has(standings.foremost)
  }

  // A slide that's breaking loose counts at once, before it has any speed. But in full water it may
  // be waiting for room, so there it only counts if there's a fast cloud to see.
  not is_nearly_full(sea) or (is_fast and is_cloudy(standings))
}

fn is_cloudy(standings: Standings) -> Bool { standings.carried > most_adrift_without_cloud }

fn is_nearly_full(sea: Sea) -> Bool { sea.sediment.motes.size > nearly_full }

fn has_grains_to_pour(sea: Sea) -> Bool {
  order = sea.ship.order else return false
  Grain.all.any(grain => order.mix.of(grain) > 0 and sea.sediment.hold.of(grain) > 0)
}

fn top_speed(sea: Sea) -> Speed {
  var fastest = 0
  for column in 0..column_count {
    fastest = max(fastest, sea.water.speed_over(column, sea.terrain))
  }

  fastest
}
