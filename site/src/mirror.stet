// Where a tool works when it's mirrored.
import ./paper { Side }
import ./point { Point }

// Every stroke has a wing under the hand, and a mirrored one has another across the sheet's middle.
pub type Wing = hand | mirror

// Where this wing is, on a sheet of this width.
pub fn Wing.place(self, hand: Point, width: Side) -> Point {
  if self == :mirror { Point(F64(width) - hand.x, hand.y) } else { hand }
}

// A place on the line between two cells is in the right one, and so is its mirrored place. So it's
// the hand's column that's mirrored, or one wing could begin on wax and the other beside it.
pub fn Wing.column(self, hand_column: Int, width: Side) -> Int {
  if self == :mirror { width - 1 - hand_column } else { hand_column }
}

expect Wing.mirror.place(Point(100.0, 30.0), 540) == Point(440.0, 30.0)
expect Wing.mirror.column(100, 540) == 439
