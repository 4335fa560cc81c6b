// Where on the floor a grain can come to rest.
import ../rules/grains { Grain }
import ../rules/sediment { Column, Sediment, column_count }
import ./terrain { Terrain }

// Waves wash grains off any floor that's shallower than this, so no heap breaks the surface.
const wave_depth = 6.0

table steepest_rest(grain: Grain) -> F64 {
  :gravel => 0.62
  :sand   => 0.72
  :mud    => 1.0
}

// It's -1 for left or 1 for right, if the floor is too steep or too shallow for the grain to rest
// on.
pub fn way_to_roll(grain: Grain, column: Column, terrain: Terrain) -> F64? {
  if terrain.floor[column] < wave_depth {
    return if column < column_count / 2 { 1.0 } else { -1.0 }
  }

  left = terrain.floor[max(column - 1, 0)]
  right = terrain.floor[min(column + 1, column_count - 1)]
  if max(left, right) - terrain.floor[column] <= steepest_rest(grain) { return none }
  if left > right { -1.0 } else { 1.0 }
}

pub fn hollow_near(sediment: Sediment, column: Column) -> Column {
  var lowest = column
  for nearby in max(column - 1, 0)..=min(column + 1, column_count - 1) {
    if prominence(sediment, nearby) < prominence(sediment, lowest) { lowest = nearby }
  }

  lowest
}

// How many grains a column stands above its two neighbors, counting both.
pub fn prominence(sediment: Sediment, column: Column) -> Int {
  (left, right) = (max(column - 1, 0), min(column + 1, column_count - 1))
  2 * sediment.bed[column].size - sediment.bed[left].size - sediment.bed[right].size
}
