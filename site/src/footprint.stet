// The terms in which claims say where a tool has worked, when it's pressed or dragged. None of this
// is built into the page.
import ./dab { is_in_reach }
import ./mirror { Wing }
import ./paper { Side }
import ./point { Point }
import ./sheet { Sheet }
import ./tool { Grip, is_fair_use }

// Whether cell `i` is under a tool, or under its mirrored place if it's mirrored.
pub spec fn is_under(grip: Grip, at: Point, i: Int, width: Side) -> Bool {
  is_under_wing(:hand, grip, at, i, width)
    or (grip.is_mirrored and is_under_wing(:mirror, grip, at, i, width))
}

pub spec fn is_under_wing(wing: Wing, grip: Grip, at: Point, i: Int, width: Side) -> Bool {
  center = if wing == :mirror { Point(F64(width) - at.x, at.y) } else { at }
  is_in_reach(i % width, i / width, center, grip.radius())
}

// Whether a tool has only done its own job, and only to the cells under it.
pub spec fn is_fair_press(grip: Grip, at: Point, before: Sheet, after: Sheet) -> Bool {
  after.paper == before.paper and every i in 0..after.cells.size {
    is_fair_use(grip.tool, before.cells[i], after.cells[i])
      and (after.cells[i] == before.cells[i] or is_under(grip, at, i, before.paper.width))
  }
}

// The same for a tool that's drawn from one place toward another.
pub spec fn is_fair_drag(grip: Grip, from: Point, to: Point, before: Sheet, after: Sheet) -> Bool {
  width = before.paper.width
  after.paper == before.paper and every i in 0..after.cells.size {
    is_fair_use(grip.tool, before.cells[i], after.cells[i])
      and (after.cells[i] == before.cells[i]
        or (grip.tool == :wash and is_under(grip, to, i, width))
        or any paces: Paces {
          is_under(grip, walked(paces, grip.radius() / 4.0, from, to), i, width)
        })
  }
}

// Unlike an Int, this count has no limit.
pub spec data Paces { count: Int }

// Where so many paces of this length lead, each straight toward `to`.
pub spec fn walked(paces: Paces, length: F64, from: Point, to: Point) -> Point {
  decreases paces.count

  if paces.count <= 0 { return from }
  at = walked(Paces { count: paces.count - 1 }, length, from, to)
  if at.distance_to(to) >= length { at.toward(to, length / at.distance_to(to)) } else { at }
}
