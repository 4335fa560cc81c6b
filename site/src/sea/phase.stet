// What's going on in the sea, in a word.
import ../rules/grains { Speed }
import ../rules/sediment { column_count }
import ./sea { Sea }

// A slide that's rushing has the speed of its fastest water at the floor.
pub type Phase = rushing(Speed) | pouring | loaded | settling | quiet | spent

// A slide is over once it has fewer grains adrift than this.
const last_wisps = 700
const least_rush: Speed = 90

pub fn phase_of(sea: Sea) -> Phase {
  is_cloudy = sea.sediment.motes.count(mote => mote.drift.slide is not none) > last_wisps
  speed = top_speed(sea)
  if sea.is_collapsing() or (is_cloudy and speed >= least_rush) { return :rushing(speed) }
  if sea.sediment.hold.total() == 0 and not sea.is_shelf_loaded() { return :spent }
  if sea.ship.order is not none { return :pouring }
  if sea.is_shelf_loaded() { return :loaded }
  if is_cloudy { :settling } else { :quiet }
}

fn top_speed(sea: Sea) -> Speed {
  var fastest = 0
  for column in 0..column_count {
    fastest = max(fastest, sea.water.speed_over(column, sea.terrain))
  }

  fastest
}
