// The shape of the sea floor: a shelf on the left, then a slope, and two ridges across the deep.
import ../rules/sediment { Column, Sediment, column_count }
import ./dice { Dice }
import ./units { bell, ease, grain_height, right_edge }

const shelf_edge = 46.0

// A load that's heaped here just stays on the shelf.
pub const loading_spot = 34.0

// `bedrock` and `floor` are the depths of the bottom and the top of each column of the bed.
// `unloaded` is where the bedrock would be with nothing on it.
pub type Terrain {
  pub readonly bedrock: List<F64>,
  pub readonly floor: List<F64>,
  unloaded: List<F64>,
}
  claim @floor.size == column_count

pub fn Terrain.new(edit dice: Dice) -> Terrain {
  (near_x, near_height) = (dice.between(128.0, 142.0), dice.between(9.0, 13.0))
  (far_x, far_height) = (dice.between(182.0, 198.0), dice.between(8.0, 13.0))
  bedrock = List.filled_by(column_count, column => {
    x = F64(column)
    margin_depth(x) - near_height * bell(near_x, 11.0, x) - far_height * bell(far_x, 10.0, x)
  })

  Terrain { bedrock, floor: bedrock, unloaded: bedrock }
}

fn margin_depth(x: F64) -> F64 {
  shelf = 7.0 + 18.0 * ease(-24.0, 26.0, x) + x * 0.1
  shelf + 40.0 * ease(shelf_edge - 12.0, 106.0, x) - 12.0 * ease(216.0, 256.0, x)
}

// Brings the floor up to date with the grains that have come and gone.
fn Terrain.follow(edit self, sediment: Sediment) {
  for column, stack in sediment.bed {
    @floor[column] = @bedrock[column] - F64(stack.size) * grain_height
  }
}

// The deep floor sinks under the weight of its beds, as real basins do. That makes room for more,
// and keeps the slope steep. The bedrock goes `share` of the way to where it will end up.
pub fn Terrain.subside(edit self, sediment: Sediment, share: F64) {
  for column in 0..column_count {
    sag = 0.9 * load_around(sediment, column)
      * ease(shelf_edge - 6.0, shelf_edge + 24.0, F64(column))
    @bedrock[column] += (@unloaded[column] + min(sag, deepest_sag) - @bedrock[column]) * share
  }

  @follow(sediment)
}

// However much is piled on it, the crust sinks no farther than this.
const deepest_sag = 120.0

// The crust is stiff, so it feels the average thickness of the beds for this far to each side.
const stiffness = 26

fn load_around(sediment: Sediment, column: Column) -> F64 {
  var grains = 0.0
  for offset in -stiffness..=stiffness {
    stack = sediment.bed[(column + offset).clamp(0, column_count - 1)]
    grains += F64(stack.size) * F64(stiffness - offset.abs())
  }

  grains / F64(stiffness * stiffness) * grain_height
}

pub fn Terrain.floor_at(self, x: F64) -> F64 {
  left = x.to_int_clamped(0, column_count - 2)
  @floor[left] + (@floor[left + 1] - @floor[left]) * (x.clamp(0.0, right_edge) - F64(left))
}
