// One round print of a tool. A stroke is a row of these.
import ./cell { Cell, Pressure, Touch, full_pressure }
import ./paper { Paper }
import ./point { Point }

// The pressure fades to nothing over the outermost `rim` cells of the radius.
pub data Dab { touch: Touch, center: Point, radius: F64, rim: F64 = 1.0 } where rim > 0.0

// Whether the middle of a cell is inside a circle.
pub spec fn is_in_reach(column: Int, row: Int, center: Point, radius: F64) -> Bool {
  (across, down) = (F64(column) + 0.5 - center.x, F64(row) + 0.5 - center.y)
  (across * across + down * down).sqrt() < radius
}

// Whether every cell beyond a circle is just as it was.
pub spec fn is_same_outside(
  center: Point,
  radius: F64,
  before: [Cell],
  after: [Cell],
  width: Int,
) -> Bool {
  width > 0 and after.size == before.size and every i in 0..after.size {
    after[i] == before[i] or is_in_reach(i % width, i / width, center, radius)
  }
}

pub fn Dab.all_over(paper: Paper, touch: Touch) -> Dab {
  Dab { touch, center: paper.center(), radius: F64(paper.width + paper.height) }
}

pub fn Dab.pressure_at(self, column: Int, row: Int) -> Pressure {
  claim result == 0 or is_in_reach(column, row, @center, @radius)

  depth = @radius - @center.distance_to(Point(F64(column) + 0.5, F64(row) + 0.5))
  (depth / @rim * F64(full_pressure)).to_int_clamped(0, full_pressure)
}

// The first column that it may reach and the one after the last, on a sheet of this width.
pub fn Dab.columns(self, width: Size) -> (Size, Size) { span(@center.x, @radius, width) }

pub fn Dab.rows(self, height: Size) -> (Size, Size) { span(@center.y, @radius, height) }

fn span(middle: F64, radius: F64, limit: Size) -> (Size, Size) {
  ((middle - radius).to_int_clamped(0, limit), (middle + radius + 1.0).to_int_clamped(0, limit))
}

test "the pressure is full in the middle, and fades across the rim" {
  dab = Dab { touch: :wax, center: Point(10.5, 10.5), radius: 5.0, rim: 2.0 }
  expect List.filled_by(7, i => dab.pressure_at(10 + i, 10)) == [256, 256, 256, 256, 128, 0, 0]
  expect dab.columns(100) == (5, 16) and dab.rows(12) == (5, 12)
}
