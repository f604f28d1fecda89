// Steps that paint by the commands that the page sends, and read the cells of a sheet of any size.
import ./cell { Cell }
import ./easel { Easel }
import ./packing { pack, unpack }
import ./paper { Paper }
import ./point { Point }
import ./sheet { Sheet }
import ./tool { Grip }

pub const full = Paper { kind: :cotton, seed: 7, width: 540, height: 360 }

pub fn draw(edit easel: Easel, grip: Grip, path: [(Int, Int)], held_ticks: Int = 1) {
  points = path.map(((x, y)) => Point(F64(x), F64(y)))
  easel.run(:press(grip, points[0]))
  for point in points { easel.run(:drag(point)) }
  pass(edit easel, held_ticks)
  easel.run(:lift)
}

pub fn pass(edit easel: Easel, ticks: Int) {
  for _ in 0..ticks { easel.run(:tick) }
}

pub fn easel_with(sheet: Sheet) -> Easel {
  var easel = Easel(sheet.paper)
  expect easel.restore(pack(sheet))
  easel
}

pub fn sheet_of(easel: Easel) -> Sheet {
  unpack(easel.packed()) else panic("an easel's sheet can be unpacked")
}

pub fn cells_of(easel: Easel) -> List<Cell> { sheet_of(easel).cells }

// `is_wanted` is given each cell's column and row.
pub fn cells_where(easel: Easel, is_wanted: fn(Int, Int) -> Bool) -> List<Cell> {
  width = easel.paper().width
  var found = List<Cell>()
  for i, cell in cells_of(easel) {
    if is_wanted(i % width, i / width) { found.push(cell) }
  }

  found
}

pub fn cell_at(easel: Easel, column: Int, row: Int) -> Cell {
  cells_where(easel, (x, y) => (x, y) == (column, row))[0]
}

pub type Percent = Int where 0 <= it <= 100

// A place for a test to generate, which is so far across a box and so far down it.
pub data Spot { across: Percent, down: Percent }

pub fn Spot.between(self, top_left: Point, bottom_right: Point) -> Point {
  Point(
    top_left.x + (bottom_right.x - top_left.x) * F64(@across) / 100.0,
    top_left.y + (bottom_right.y - top_left.y) * F64(@down) / 100.0,
  )
}

test "cells are found by column and row on a sheet of any width" {
  var easel = Easel(Paper { ..full, width: 30, height: 20 })
  draw(edit easel, Grip { tool: :wax, size: 1 }, [(25, 15)])
  expect cell_at(easel, 25, 15).is_waxed and not cell_at(easel, 15, 15).is_waxed
  expect cells_where(easel, (_, y) => y == 15).size == 30
}
