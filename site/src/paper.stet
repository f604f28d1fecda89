// Blank paper, which is a web of fibers that grows from a seed.
import bytes { Bytes }
import math { tau }
import random
import ./point { Point }

// `pulp` is how well two cells are joined where no fiber runs between them. `fiber_length` is in
// cells, and there's one fiber for every `cells_per_fiber`.
pub table Kind | label: Str | pulp: Int | fiber_length: Int | cells_per_fiber: Int {
  cotton       | "Cotton"   | 72        | 20                | 28
  mulberry     | "Mulberry" | 36        | 46                | 44
  filter       | "Filter"   | 170       | 6                 | 14
}

pub Kind is Bytes

pub type Seed = Int where 1 <= it <= 9999, "Choose a number from 1 to 9999."

// The length of a sheet's side, in cells.
pub type Side = Int where 1 <= it <= 1024

// Equal papers have the very same fibers.
pub data Paper { kind: Kind, seed: Seed, width: Side, height: Side }
pub Paper is Bytes

// A fiber's points are one cell apart. `wick` is how much it adds to each link that it runs along.
pub data Fiber { points: List<Point>, wick: Int }

// How well each cell is joined to the cell on its right, and to the one below it.
pub data Web { across: List<u8>, down: List<u8> }

// How much a cell's fibers stand out from the pulp. Any stout fiber is the most prominent.
pub const most_prominent = 80
pub type Prominence = Int where 0 <= it <= most_prominent

pub fn Web.prominence(self, at: Int, kind: Kind) -> Prominence {
  (Int(max(@across[at], @down[at])) - kind.pulp).clamp(0, most_prominent)
}

pub fn Paper.cell_count(self) -> Int { @width * @height }

pub fn Paper.center(self) -> Point { Point(F64(@width) / 2.0, F64(@height) / 2.0) }

// The column and row of the cell under a point, or none if that's off the paper.
pub fn Paper.cell_under(self, point: Point) -> (Int, Int)? {
  (column, row) = (try point.x.floor().to_int(), try point.y.floor().to_int())
  if 0 <= column < @width and 0 <= row < @height { (column, row) } else { none }
}

pub fn Paper.fibers(self) -> List<Fiber> {
  var rng = random.stream(@seed, 0), fibers = List<Fiber>()
  for _ in 0..@cell_count() / @kind.cells_per_fiber { fibers.push(@grow_fiber(edit rng)) }
  fibers
}

fn Paper.grow_fiber(self, edit rng: random.Rng) -> Fiber {
  var at = Point(rng.float() * F64(@width), rng.float() * F64(@height))
  var heading = rng.float() * tau, points = List<Point>()
  curl = (rng.float() - 0.5) * 0.08
  for _ in 0..rng.between(@kind.fiber_length / 2, @kind.fiber_length * 3 / 2) {
    points.push(at)
    at = at.moved(heading, 1.0)
    heading += curl + (rng.float() - 0.5) * 0.25
  }

  Fiber { points, wick: rng.between(30, 160) }
}

pub fn Paper.web(self) -> Web {
  var web = Web { across: @pulp(1), down: @pulp(2) }
  for fiber in @fibers() { @lay(fiber, edit web) }
  web
}

fn Paper.pulp(self, stream: Int) -> List<u8> {
  var rng = random.stream(@seed, stream)
  List.filled_by(@cell_count(), _ => u8(@kind.pulp + rng.below(32)))
}

// Water only passes through a cell's sides, so a slanting fiber is laid as a staircase.
fn Paper.lay(self, fiber: Fiber, edit web: Web) {
  for i in 1..fiber.points.size {
    (from_column, from_row) = @cell_under(fiber.points[i - 1]) else continue
    (column, row) = @cell_under(fiber.points[i]) else continue
    if column != from_column {
      widen(edit web.across[from_row * @width + min(from_column, column)], fiber.wick)
    }

    if row != from_row {
      widen(edit web.down[min(from_row, row) * @width + column], fiber.wick)
    }
  }
}

fn widen(edit link: u8, wick: Int) { link = u8(min(Int(link) + wick, 255)) }
