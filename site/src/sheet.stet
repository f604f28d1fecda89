// A sheet of paper and all that's on it. Only this module can change one.
import ./cell { Cell, is_fair_touch }
import ./dab { Dab }
import ./dye { dye_count }
import ./paper { Paper, Web }
import ./point { Point }

// Units of each dye, in the order of `Dye.all`.
pub type Totals = [Int; dye_count]

// The cells are in rows, from the top left.
pub type Sheet {
  pub readonly paper: Paper,
  pub readonly cells: List<Cell>,
  pub readonly inked: Totals = [0; dye_count],
  pub readonly blotted: Totals = [0; dye_count],
  web: Web,
}
  claim @cells.size == @paper.width * @paper.height
  // Every unit of dye that was put on the sheet is still there, unless it has been blotted off.
  claim every d in 0..dye_count { units_in(@cells, d) == @inked[d] - @blotted[d] }
  // There's never any water on wax.
  claim every cell in @cells {
    if cell.is_waxed { cell.water == 0 }
  }

pub spec fn units_in(cells: [Cell], d: Int) -> Int {
  require 0 <= d < dye_count

  cells.sum(cell => Int(cell.dyes[d]))
}

pub fn Sheet.new(paper: Paper) -> Sheet {
  Sheet { paper, cells: List.filled(paper.cell_count(), Cell {}), web: paper.web() }
}

pub fn Sheet.cell_at(self, point: Point) -> Cell? {
  (column, row) = try @paper.cell_under(point)
  @cells[row * @paper.width + column]
}

pub fn Sheet.dab(edit self, dab: Dab) {
  claim @paper == old @paper
  claim every i in 0..@cells.size { is_fair_touch(old @cells[i], @cells[i], dab.touch) }
  claim dab.touch is :blot or @blotted == old @blotted
  claim dab.touch is :ink(_, _) or @inked == old @inked

  (left, right) = dab.columns(@paper.width)
  (top, bottom) = dab.rows(@paper.height)
  for row in top..bottom {
    for column in left..right {
      @touch(row * @paper.width + column, dab.touch, dab.pressure_at(column, row))
    }
  }
}

fn Sheet.touch(edit self, at: Int, touch: cell.Touch, pressure: cell.Pressure) {
  before = copy @cells[at]
  @cells[at].touch(touch, pressure)
  for d in 0..dye_count {
    gained = Int(@cells[at].dyes[d]) - before.dyes[d]
    if gained > 0 { @inked[d] += gained } else { @blotted[d] -= gained }
  }
}
