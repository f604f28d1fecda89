// The islands that wax makes, painted by the commands that the page sends, on a sheet of full size.
import ./cell { Cell }
import ./dye { no_dyes }
import ./easel { Easel }
import ./easel_steps { cells_of, cell_at, cells_where, draw, full, pass }
import ./point { Point }
import ./tool { Grip, Tool }
import ./wash { Wash }

const wax = Grip { tool: :wax, size: 4 }
const brush = Grip { tool: :water, size: 8 }
const pen = Grip { tool: :ink, size: 4 }

fn with_box() -> Easel {
  var easel = Easel(full)
  draw(edit easel, wax, [(230, 130), (310, 130), (310, 210), (230, 210), (230, 130)])
  easel
}

fn inside(easel: Easel) -> List<Cell> {
  cells_where(easel, (x, y) => 237 <= x <= 302 and 137 <= y <= 202)
}

fn outside(easel: Easel) -> List<Cell> {
  cells_where(easel, (x, y) => not (230 <= x <= 310 and 130 <= y <= 210))
}

fn is_all_wet(cells: [Cell]) -> Bool { cells.all(it => it.is_waxed or not it.is_dry()) }

const untouched: List<Cell> = List.filled(4356, Cell {})

test "water and ink go around the box and over it, and leave its inside untouched" {
  set_time_limit(2m)
  var easel = with_box()
  draw(edit easel, brush, [(215, 115), (325, 115), (325, 225), (215, 225), (215, 115)])
  expect inside(easel) == untouched and not cell_at(easel, 220, 170).is_dry()
  for grip in [brush, pen] { draw(edit easel, grip, [(40, 170), (500, 170)]) }
  expect cell_at(easel, 200, 170).dyes != no_dyes and cell_at(easel, 340, 170).dyes != no_dyes
  expect inside(easel) == untouched
  pass(edit easel, 100)
  expect inside(easel) == untouched
}

test "Wash keeps off the box and its wax, and stays in it if it's pressed there" {
  set_time_limit(2m)
  var easel = with_box()
  draw(edit easel, Grip { tool: :wash, size: 8, mix: [0, 0, 0, 0, 9] }, [(40, 170), (500, 170)])
  expect cell_at(easel, 200, 170).dyes[4] > 0 and cell_at(easel, 340, 170).dyes[4] > 0
  for ticks in [0, 100] {
    pass(edit easel, ticks)
    box = cells_where(easel, (x, y) => 230 <= x <= 310 and 130 <= y <= 210)
    expect box.all(it => it.is_dry() and it.dyes == no_dyes)
    expect cells_of(easel).all(it => not it.is_waxed or it.dyes == no_dyes)
  }

  easel.run(:dry)
  before = outside(easel)
  glaze = Grip { tool: :wash, size: 8, mix: [0, 0, 0, 9, 0], wash: Wash { is_damp: true } }
  draw(edit easel, glaze, [(270, 170), (400, 170)])
  expect cell_at(easel, 270, 170).dyes == [0, 0, 0, 540, 0] and outside(easel) == before
}

test "Wash that's pressed on the wax or off the sheet leaves a damp island as it is" {
  var easel = with_box()
  draw(edit easel, pen, [(250, 170), (290, 170)])
  before = inside(easel)
  draw(edit easel, Grip { tool: :wash }, [(each(230, -5), 170), (500, 170)], held_ticks: 0)
  expect inside(easel) == before and cell_at(easel, 340, 170).dyes != no_dyes
}

test "a stroke that begins in the box stays in it, and Wet it all stays out" {
  set_time_limit(2m)
  var easel = with_box()
  draw(edit easel, brush, [(270, 170), (400, 170)], held_ticks: 40)
  expect not cell_at(easel, 270, 170).is_dry() and outside(easel).all(it => it.is_dry())
  easel.run(:dry)
  easel.run(:soak)
  expect is_all_wet(outside(easel)) and inside(easel) == untouched
}

test "a brush that's held over the box makes no puddle there, if it was pressed outside" {
  set_time_limit(2m)
  var easel = with_box()
  draw(edit easel, brush, [(100, 170), (240, 170)], held_ticks: 40)
  expect inside(easel) == untouched and outside(easel).any(it => it.water > 5800)
}

test "ink that's pressed on the wax marks only the outside" {
  var easel = with_box()
  draw(edit easel, Grip { tool: :ink, size: 9 }, [(230, 170)])
  expect cell_at(easel, 222, 170).dyes != no_dyes and cell_at(easel, 238, 170).dyes == no_dyes
}

test "a stroke that's pressed off the sheet marks all but the islands" {
  var easel = with_box()
  draw(edit easel, wax, [(100, 0), (100, 360)])
  draw(edit easel, pen, [(-5, 170), (500, 170)])
  expect cell_at(easel, 50, 170).dyes != no_dyes and cell_at(easel, 400, 170).dyes != no_dyes
  expect inside(easel) == untouched
}

test "wax from edge to edge stops a brush, but makes no island" {
  var easel = Easel(full)
  draw(edit easel, wax, [(0, 180), (540, 180)])
  draw(edit easel, brush, [(100, 160), (100, 260)])
  expect not cell_at(easel, 100, 160).is_dry()
  expect cells_where(easel, (_, y) => y >= 180).all(it => it.is_dry())
  easel.run(:soak)
  expect is_all_wet(cells_of(easel))
}

test "the middle of a border is too large to be an island" {
  var easel = Easel(full)
  draw(edit easel, wax, [(10, 10), (530, 10), (530, 350), (10, 350), (10, 10)])
  easel.run(:soak)
  expect is_all_wet(cells_of(easel))
}

test "Wet it all leaves a damp island just as damp" {
  var easel = with_box()
  draw(edit easel, pen, [(250, 170), (290, 170)])
  before = inside(easel)
  easel.run(:soak)
  expect inside(easel) == before and before != untouched
}

test "a pen that's dragged off a dry island into a wash leaves no puddle behind it" {
  var easel = with_box()
  easel.run(:soak)
  draw(edit easel, Grip { tool: :ink, size: 9 }, [(291, 170), (340, 170)], held_ticks: 0)
  expect cells_of(easel).filter(it => it.dyes != no_dyes).map(it => it.water).max() == 2700
}

test "the other tools reach into the box from outside" {
  set_time_limit(2m)
  var easel = with_box()
  draw(edit easel, pen, [(270, 170)])
  for tool in [Tool.dryer, :blotter, :wax] {
    before = cell_at(easel, 270, 170)
    easel.run(:press(Grip { tool }, Point(100.0, 170.0)))
    easel.run(:drag(Point(400.0, 170.0)))
    expect cell_at(easel, 270, 170) != before
    if tool == :dryer { draw(edit easel, pen, [(270, 170)]) }
    if tool == :blotter { easel.run(:dry) }
  }
}
