// A place on the sheet, in cells from its top left corner.
pub data Point { x: F64, y: F64 }

pub fn Point.new(x: F64, y: F64) -> Point { Point { x, y } }

pub fn Point.distance_to(self, other: Point) -> F64 {
  (dx, dy) = (other.x - @x, other.y - @y)
  (dx * dx + dy * dy).sqrt()
}

// The point that's `share` of the way to `other`.
pub fn Point.toward(self, other: Point, share: F64) -> Point {
  Point(@x + (other.x - @x) * share, @y + (other.y - @y) * share)
}

// `heading` is in radians, clockwise from east.
pub fn Point.moved(self, heading: F64, distance: F64) -> Point {
  Point(@x + heading.cos() * distance, @y + heading.sin() * distance)
}

expect Point(1.0, 2.0).distance_to(Point(4.0, 6.0)) == 5.0
expect Point(1.0, 2.0).toward(Point(5.0, 10.0), 0.25) == Point(2.0, 4.0)
expect Point(1.0, 2.0).moved(0.0, 3.0) == Point(4.0, 2.0)
