// A number for each point of a grid that covers the sea, with one point to a unit each way.
import ../rules/sediment { Column, column_count }
import ./units { Point, right_edge }

pub const row_count = 100
pub type Row = Int where 0 <= it < row_count

pub const bottom_edge = F64(row_count - 1)

// The values go down the first column, and then down the next.
pub type Field { values: List<F64> } where values.size == column_count * row_count

pub fn Field.new() -> Field { Field { values: List.filled(column_count * row_count, 0.0) } }

pub inline fn Field.at(self, column: Column, row: Row) -> F64 { @values[column * row_count + row] }

pub inline fn Field.set(edit self, column: Column, row: Row, value: F64) {
  @values[column * row_count + row] = value
}

pub inline fn Field.add(edit self, column: Column, row: Row, amount: F64) {
  @values[column * row_count + row] += amount
}

pub fn Field.clear(edit self) { @values.fill(0.0) }

// The square of the grid that a point is in, and how far across it and down it the point is.
data Cell { column: Column, row: Row, across: F64, down: F64 }

inline fn cell_of(point: Point) -> Cell {
  (x, y) = (point.x.clamp(0.0, right_edge), point.y.clamp(0.0, bottom_edge))
  (column, row) = (x.to_int_clamped(0, column_count - 2), y.to_int_clamped(0, row_count - 2))
  Cell { column, row, across: x - F64(column), down: y - F64(row) }
}

// Blends the four nearest values.
pub inline fn Field.sample(self, point: Point) -> F64 {
  Cell { column, row, across, down } = cell_of(point)
  left = @at(column, row) * (1.0 - down) + @at(column, row + 1) * down
  right = @at(column + 1, row) * (1.0 - down) + @at(column + 1, row + 1) * down
  left * (1.0 - across) + right * across
}

// Fits a curve through the sixteen nearest values. Sampling again and again blurs a field, and this
// blurs it far less, which is what lets a billow last.
pub inline fn Field.sample_sharply(self, point: Point) -> F64 {
  Cell { column, row, across, down } = cell_of(point)
  curve(
    @curve_down(max(column - 1, 0), row, down),
    @curve_down(column, row, down),
    @curve_down(column + 1, row, down),
    @curve_down(min(column + 2, column_count - 1), row, down),
    across,
  )
}

inline fn Field.curve_down(self, column: Column, row: Row, part: F64) -> F64 {
  (above, below) = (max(row - 1, 0), min(row + 2, row_count - 1))
  curve(@at(column, above), @at(column, row), @at(column, row + 1), @at(column, below), part)
}

// Catmull and Rom's curve through four values, `part` of the way from b to c.
inline fn curve(a: F64, b: F64, c: F64, d: F64, part: F64) -> F64 {
  (bend, twist) = (2.0 * a - 5.0 * b + 4.0 * c - d, 3.0 * (b - c) + d - a)
  b + 0.5 * part * (c - a + part * (bend + part * twist))
}

// Shares an amount among the four nearest values.
pub inline fn Field.spread(edit self, point: Point, amount: F64) {
  Cell { column, row, across, down } = cell_of(point)
  @add(column, row, amount * (1.0 - across) * (1.0 - down))
  @add(column, row + 1, amount * (1.0 - across) * down)
  @add(column + 1, row, amount * across * (1.0 - down))
  @add(column + 1, row + 1, amount * across * down)
}
