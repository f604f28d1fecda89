import ./cell { Cell }
import ./easel { Easel }
import ./full_sheet { cell_at, cells_where, draw, full, pass }
import ./paper { Kind }
import ./point { Point }
import ./tool { Grip }

const blue: Mix = [0, 0, 0, 0, 9]
const yellow: Mix = [0, 0, 0, 9, 0]
const across = [(100, 100), (400, 100)]

fn wet(mix: Mix) -> Grip { Grip { tool: :wash, size: 8, mix } }

fn all_cells(easel: Easel) -> List<Cell> { cells_where(easel, (_, _) => true) }

test "a coat is 20 units a drop, times the strength, on top of the dye that's there" {
  var easel = Easel(full)
  draw(edit easel, wet([1, 2, 0, 4, 9]), across, held_ticks: 0)
  expect cell_at(easel, 250, 100) == Cell { water: 5800, dyes: [60, 120, 0, 240, 540] }
  draw(edit easel, Grip { ..wet(blue), wash: Wash { strength: 9 } }, across, held_ticks: 0)
  expect cell_at(easel, 250, 100) == Cell { water: 5800, dyes: [60, 120, 0, 240, 2160] }
}

test "a wet brush that's held still makes no puddle, and doesn't replace the dye that runs off" {
  var easel = Easel(Paper { ..full, width: 60, height: 40 })
  easel.run(:press(Grip { ..wet(blue), size: 3 }, Point(30.0, 20.0)))
  pressed = easel.report()
  pass(edit easel, 300)
  expect easel.report().on_sheet == pressed.on_sheet
    and easel.report().wet_cells > pressed.wet_cells
  expect all_cells(easel).all(cell => cell.water <= 5800)
}

test "Wet leaves just the water that a moving Water brush does" {
  var washed = Easel(full), wetted = Easel(full)
  draw(edit washed, wet([0; 5]), [(-60, 100), (600, 130)], held_ticks: 0)
  draw(edit wetted, Grip { tool: :water, size: 8 }, [(-60, 100), (600, 130)], held_ticks: 0)
  expect all_cells(washed) == all_cells(wetted) and washed.report().on_sheet == [0; 5]
}

test "Wet wakes a dry line of ink" {
  set_time_limit(5m)
  var easel = Easel(full)
  draw(edit easel, Grip { tool: :ink, size: 4 }, across)
  easel.run(:dry)
  expect cell_at(easel, 250, 108).dyes[4] == 0
  draw(edit easel, wet(yellow), across)
  pass(edit easel, 500)
  expect cell_at(easel, 250, 108).dyes[4] > 0
}

fn blue_in_row(easel: Easel, row: Int) -> List<Int> {
  cells_where(easel, (x, y) => 100 <= x <= 400 and y == row).map(cell => Int(cell.dyes[4]))
}

test "the largest brush leaves only three cells short of a coat, wherever they fall" {
  var easel = Easel(full)
  y = 100.0 + F64(each(0..4)) / 4.0
  easel.run(:press(Grip { ..wet(blue), size: 9 }, Point(100.0, y)))
  easel.run(:drag(Point(400.0, y)))
  last_whole_row = (y + 57.0 - 0.5).to_int_clamped()
  expect blue_in_row(easel, last_whole_row).all(units => units == 540)
}

test "the edge goes further along the fibers, and a later pass leaves no seam" {
  paper = Paper { ..full, kind: each(Kind.cotton, :mulberry, :filter) }
  var easel = Easel(paper)
  easel.run(:press(wet(blue), Point(100.0, 100.0)))
  easel.run(:drag(Point(400.0, 100.0)))

  // These cells are a cell and a half inside the brush. No link of bare pulp is 32 above the least.
  (edge, web) = (blue_in_row(easel, 143), paper.web())
  var on_fibers = List<Int>(), on_pulp = List<Int>()
  for i, units in edge {
    link = Int(max(web.across[143 * 540 + 100 + i], web.down[143 * 540 + 100 + i]))
    if link >= paper.kind.pulp + 62 { on_fibers.push(units) }
    if link < paper.kind.pulp + 32 { on_pulp.push(units) }
  }

  expect on_fibers.size > 30 and on_pulp.size > 30
  expect on_fibers.all(more => on_pulp.all(less => more > less))
  for x in [400.0, 100.0] { easel.run(:drag(Point(x, 180.0))) }
  for row in 130..150 { expect blue_in_row(easel, row).all(units => units == 540) }
}
