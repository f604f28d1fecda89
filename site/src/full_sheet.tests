// Steps that paint by the commands that the page sends, on a sheet of full size.
import ./cell { Cell }
import ./easel { Easel }
import ./packing { unpack }
import ./paper { Paper }
import ./point { Point }
import ./tool { Grip }

pub const full = Paper { kind: :cotton, seed: 7, width: 540, height: 360 }

pub fn draw(edit easel: Easel, grip: Grip, path: [(Int, Int)], held_ticks: Int = 1) {
  points = path.map(((x, y)) => Point(F64(x), F64(y)))
  easel.run(:press(grip, points[0]))
  for point in points { easel.run(:drag(point)) }
  pass(edit easel, held_ticks)
  easel.run(:lift)
}

pub fn pass(edit easel: Easel, ticks: Int) {
  for _ in 0..ticks { easel.run(:tick) }
}

pub fn cells_where(easel: Easel, is_wanted: fn(Int, Int) -> Bool) -> List<Cell> {
  sheet = unpack(easel.packed()) else panic("an easel's sheet can be unpacked")
  var found = List<Cell>()
  for i, cell in sheet.cells {
    if is_wanted(i % 540, i / 540) { found.push(cell) }
  }

  found
}

pub fn cell_at(easel: Easel, column: Int, row: Int) -> Cell {
  cells_where(easel, (x, y) => (x, y) == (column, row))[0]
}
