import ./cell { Cell }
import ./easel { Easel }
import ./full_sheet { cell_at, cells_where, draw, full, pass }
import ./point { Point }
import ./tool { Grip }

const blue: Mix = [0, 0, 0, 0, 9]
const yellow: Mix = [0, 0, 0, 9, 0]
const across = [(100, 100), (400, 100)]

fn wet(mix: Mix) -> Grip { Grip { tool: :wash, size: 8, mix } }

fn all_cells(easel: Easel) -> List<Cell> { cells_where(easel, (_, _) => true) }

test "a coat is 20 units a drop, times the strength, on top of the dye that's there" {
  var easel = Easel(full)
  draw(edit easel, wet([1, 2, 0, 4, 9]), across, held_ticks: 0)
  expect cell_at(easel, 250, 100) == Cell { water: 5800, dyes: [60, 120, 0, 240, 540] }
  draw(edit easel, Grip { ..wet(blue), wash: Wash { strength: 9 } }, across, held_ticks: 0)
  expect cell_at(easel, 250, 100) == Cell { water: 5800, dyes: [60, 120, 0, 240, 2160] }
}

test "a wet brush that's held still makes no puddle, and doesn't replace the dye that runs off" {
  var easel = Easel(Paper { ..full, width: 60, height: 40 })
  easel.run(:press(Grip { ..wet(blue), size: 3 }, Point(30.0, 20.0)))
  pressed = easel.report()
  pass(edit easel, 300)
  expect easel.report().on_sheet == pressed.on_sheet
    and easel.report().wet_cells > pressed.wet_cells
  expect all_cells(easel).all(cell => cell.water <= 5800)
}

test "Wet leaves just the water that a moving Water brush does" {
  var washed = Easel(full), wetted = Easel(full)
  draw(edit washed, wet([0; 5]), [(-60, 100), (600, 130)], held_ticks: 0)
  draw(edit wetted, Grip { tool: :water, size: 8 }, [(-60, 100), (600, 130)], held_ticks: 0)
  expect all_cells(washed) == all_cells(wetted) and washed.report().on_sheet == [0; 5]
}

test "Wet wakes a dry line of ink" {
  set_time_limit(5m)
  var easel = Easel(full)
  draw(edit easel, Grip { tool: :ink, size: 4 }, across)
  easel.run(:dry)
  expect cell_at(easel, 250, 108).dyes[4] == 0
  draw(edit easel, wet(yellow), across)
  pass(edit easel, 500)
  expect cell_at(easel, 250, 108).dyes[4] > 0
}
