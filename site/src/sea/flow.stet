// How the water moves. Heavy water beside light water sets it spinning, the spin is carried along,
// and the velocity is worked out from the spin. A textbook calls this the vorticity and stream
// function method. Nothing here knows about slides: they run downhill and billow by themselves.
import vectors { vec2 }
import ../rules/sediment { Column, column_count }
import ./field { Field, Row, row_count }
import ./units { Point, ease, step_seconds }

// The downward pull on water that has one grain in each square unit, and the most on any water.
const pull_per_grain = 1.3
const most_pull = 26.0

// The share of its spin that water loses each second.
const friction = 0.08

// How hard the deep floor drags on the water that runs over it. The shelf is smooth.
const roughness = 0.012

// This keeps the sums stable, whatever is dropped into the sea.
const most_spin = 22.0

// Each step improves on the last step's stream function, so a few passes are enough.
const passes = 8
const overshoot = 1.85

// Water runs along the contours of `stream`, which is 0 all round its edge, so none can leak out.
// `share` is the weight that a point gives to each neighbor, which is less beside the floor.
pub type Flow {
  rightward: Field = Field(),
  downward: Field = Field(),
  spin: Field = Field(),
  spare_spin: Field = Field(),
  stream: Field = Field(),
  share: Field = Field(),
}

pub fn Flow.new() -> Flow { Flow {} }

pub inline fn Flow.velocity_at(self, point: Point) -> Point {
  vec2(@rightward.sample(point), @downward.sample(point))
}

// `cloud` is the weight of the grains around each point.
pub fn Flow.step(edit self, floor: [F64], cloud: Field) {
  @carry_spin(floor)
  @add_spin(floor, cloud)
  @drag_on(floor)
  @fit_to(floor)
  for _ in 0..passes {
    @relax(floor, 0)
    @relax(floor, 1)
  }

  for column in 1..column_count - 1 { @find_velocity(floor, column) }
  @slide_along_walls()
}

// The deepest row that's in the water.
fn last_row(floor: F64) -> Row { (floor - 0.05).to_int_clamped(1, row_count - 2) }

fn Flow.carry_spin(edit self, floor: [F64]) {
  @spare_spin.clear()
  for column in 1..column_count - 1 {
    last = last_row(floor[column])
    for row in 1..=last {
      velocity = vec2(@rightward.at(column, row), @downward.at(column, row))
      spin = @spin.sample_sharply(vec2(F64(column), F64(row)) - velocity * step_seconds)
      @spare_spin.set(
        column,
        row,
        spin.clamp(-most_spin, most_spin) * (1.0 - friction * step_seconds),
      )
    }
  }

  swap(edit @spin, edit @spare_spin)
}

fn Flow.add_spin(edit self, floor: [F64], cloud: Field) {
  for column in 1..column_count - 1 {
    // A neighbor that's in the ground counts as the water just above it, and not as clear water.
    (last_left, last_right) = (last_row(floor[column - 1]), last_row(floor[column + 1]))
    for row in 1..=last_row(floor[column]) {
      left = pull(cloud.at(column - 1, min(row, last_left)))
      right = pull(cloud.at(column + 1, min(row, last_right)))
      @spin.add(column, row, (right - left) / 2.0 * step_seconds)
    }
  }
}

inline fn pull(grains: F64) -> F64 { most_pull * grains / (grains + most_pull / pull_per_grain) }

// The floor holds back the water that touches it, which spins that water against the current. It
// peels off behind ridges, and lifts billows.
fn Flow.drag_on(edit self, floor: [F64]) {
  for column in 1..column_count - 1 {
    last = last_row(floor[column])
    speed = @rightward.at(column, last)
    above = vec2(F64(column), floor[column] - 1.5)
    @shear(above, -roughness * ease(26.0, 60.0, floor[column]) * speed * speed.abs() * step_seconds)
  }
}

// Sets a small eddy turning, clockwise if `spin` is positive.
pub fn Flow.add_eddy(edit self, center: Point, spin: F64) {
  for across in -3..=3 {
    for down in -3..=3 {
      offset = vec2(F64(across), F64(down))
      @spin.spread(center + offset, spin * ease(14.0, 0.0, offset.length_squared()))
    }
  }
}

// Sets the water below a point moving to the right, `speed` faster than the water above it.
pub fn Flow.shear(edit self, point: Point, speed: F64) { @spin.spread(point, -speed) }

// How far it is from a point to the next one in a column beside it, or to the floor if that's
// nearer. Measuring this keeps a slope from acting as a staircase.
inline fn gap_beside(floor: F64, next_floor: F64, row: Row) -> F64 {
  if next_floor > F64(row) {
    1.0
  } else {
    ((floor - F64(row)) / max(floor - next_floor, 0.05)).clamp(0.05, 1.0)
  }
}

inline fn gap_below(floor: F64, row: Row) -> F64 { (floor - F64(row)).clamp(0.05, 1.0) }

fn Flow.fit_to(edit self, floor: [F64]) {
  for column in 1..column_count - 1 {
    (here, last) = (floor[column], last_row(floor[column]))
    for row in 1..=last {
      left = gap_beside(here, floor[column - 1], row)
      right = gap_beside(here, floor[column + 1], row)
      @share.set(column, row, 1.0 / (1.0 + 1.0 / left + 1.0 / right + 1.0 / gap_below(here, row)))
    }

    for row in last + 1..row_count { @stream.set(column, row, 0.0) }
  }
}

// Moves the points on one color of a checkerboard toward what their neighbors and their spin ask.
fn Flow.relax(edit self, floor: [F64], color: u8) {
  for column in 1..column_count - 1 {
    for row in 1 + (column + color) % 2..=last_row(floor[column]) by 2 {
      beside = @stream.at(column - 1, row) + @stream.at(column + 1, row)
      around = beside + @stream.at(column, row - 1) + @stream.at(column, row + 1)
      wanted = (around + @spin.at(column, row)) * @share.at(column, row)
      @stream.add(column, row, (wanted - @stream.at(column, row)) * overshoot)
    }
  }
}

fn Flow.find_velocity(edit self, floor: [F64], column: Column) {
  (here, last) = (floor[column], last_row(floor[column]))
  for row in 1..=last {
    width = gap_beside(here, floor[column - 1], row) + gap_beside(here, floor[column + 1], row)
    height = 1.0 + gap_below(here, row)
    @rightward.set(
      column,
      row,
      (@stream.at(column, row + 1) - @stream.at(column, row - 1)) / height,
    )
    @downward.set(column, row, (@stream.at(column - 1, row) - @stream.at(column + 1, row)) / width)
  }

  // A sample near the surface or the floor takes in points beyond it, so they slide along it.
  @rightward.set(column, 0, @rightward.at(column, 1))
  slope = (floor[column + 1] - floor[column - 1]) / 2.0
  along = (@rightward.at(column, last) + @downward.at(column, last) * slope) / (1.0 + slope * slope)
  for row in last + 1..row_count {
    @rightward.set(column, row, along)
    @downward.set(column, row, along * slope)
  }
}

fn Flow.slide_along_walls(edit self) {
  for row in 0..row_count {
    @downward.set(0, row, @downward.at(1, row))
    @downward.set(column_count - 1, row, @downward.at(column_count - 2, row))
  }
}
