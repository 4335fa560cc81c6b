// The shape of the sea floor: a shelf on the left, then a slope, and two ridges across the deep.
import ../rules/sediment { Sediment, column_count }
import ./dice { Dice }
import ./units { bell, ease, grain_height, right_edge }

pub const shelf_edge = 46.0

// A load that's heaped here just stays on the shelf.
pub const loading_spot = 34.0

// `bedrock` and `floor` are the depths of the bottom and the top of each column of the bed.
pub type Terrain { pub readonly bedrock: List<F64>, pub readonly floor: List<F64> }

pub fn Terrain.new(edit dice: Dice) -> Terrain {
  (near_x, near_height) = (dice.between(128.0, 142.0), dice.between(9.0, 13.0))
  (far_x, far_height) = (dice.between(182.0, 198.0), dice.between(8.0, 13.0))
  bedrock = List.filled_by(column_count, column => {
    x = F64(column)
    margin_depth(x) - near_height * bell(near_x, 11.0, x) - far_height * bell(far_x, 10.0, x)
  })

  Terrain { bedrock, floor: bedrock }
}

fn margin_depth(x: F64) -> F64 {
  shelf = 7.0 + 19.0 * ease(-40.0, 50.0, x) + x * 0.1
  shelf + 39.0 * ease(shelf_edge - 14.0, 108.0, x) - 12.0 * ease(216.0, 256.0, x)
}

// Brings the floor up to date with the grains that have come and gone.
pub fn Terrain.follow(edit self, sediment: Sediment) {
  for column, stack in sediment.bed {
    @floor[column] = @bedrock[column] - F64(stack.size) * grain_height
  }
}

pub fn Terrain.floor_at(self, x: F64) -> F64 {
  left = x.to_int_clamped(0, column_count - 2)
  @floor[left] + (@floor[left + 1] - @floor[left]) * (x.clamp(0.0, right_edge) - F64(left))
}
