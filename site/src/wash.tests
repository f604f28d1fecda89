import ./cell { Cell }
import ./easel { Easel }
import ./easel_steps { cells_of, cell_at, cells_where, draw, full, pass }
import ./ink { Ink }
import ./paper { Kind }
import ./picture { color_of }
import ./point { Point }
import ./tool { Grip, ToolSize }

const blue: Mix = [0, 0, 0, 0, 9]
const yellow: Mix = [0, 0, 0, 9, 0]
const across = [(100, 100), (400, 100)]

fn wet(mix: Mix) -> Grip { Grip { tool: :wash, size: 8, mix } }

fn damp(mix: Mix, strength: Strength = 3) -> Grip {
  Grip { ..wet(mix), wash: Wash { strength, is_damp: true } }
}

test "a coat is 20 units a drop, times the strength, on top of the dye that's there" {
  var easel = Easel(full)
  draw(edit easel, wet([1, 2, 0, 4, 9]), across, held_ticks: 0)
  expect cell_at(easel, 250, 100) == Cell { water: 5800, dyes: [60, 120, 0, 240, 540] }
  draw(edit easel, Grip { ..wet(blue), wash: Wash { strength: 9 } }, across, held_ticks: 0)
  expect cell_at(easel, 250, 100) == Cell { water: 5800, dyes: [60, 120, 0, 240, 2160] }
}

test "a wet brush that's held still makes no puddle, and doesn't replace the dye that runs off" {
  var easel = Easel(Paper { ..full, width: 60, height: 40 })
  easel.run(:press(Grip { ..wet(blue), size: 3 }, Point(30.0, 20.0)))
  pressed = easel.report()
  pass(edit easel, 300)
  expect easel.report().on_sheet == pressed.on_sheet
    and easel.report().wet_cells > pressed.wet_cells
  expect cells_of(easel).all(cell => cell.water <= 5800)
}

test "Wet leaves just the water that a moving Water brush does" {
  var washed = Easel(full), wetted = Easel(full)
  draw(edit washed, wet([0; 5]), [(-60, 100), (600, 130)], held_ticks: 0)
  draw(edit wetted, Grip { tool: :water, size: 8 }, [(-60, 100), (600, 130)], held_ticks: 0)
  expect cells_of(washed) == cells_of(wetted) and washed.report().on_sheet == [0; 5]
}

test "Wet wakes a dry line of ink" {
  set_time_limit(5m)
  var easel = Easel(full)
  draw(edit easel, Grip { tool: :ink, size: 4 }, across)
  easel.run(:dry)
  expect cell_at(easel, 250, 108).dyes[4] == 0
  draw(edit easel, wet(yellow), across)
  pass(edit easel, 500)
  expect cell_at(easel, 250, 108).dyes[4] > 0
}

fn blue_in_row(easel: Easel, row: Int) -> List<Int> {
  cells_where(easel, (x, y) => 100 <= x <= 400 and y == row).map(cell => Int(cell.dyes[4]))
}

test "the largest brush leaves only three cells short of a coat, wherever they fall" {
  var easel = Easel(full)
  y = 100.0 + F64(each(0..4)) / 4.0
  easel.run(:press(Grip { ..wet(blue), size: 9 }, Point(100.0, y)))
  easel.run(:drag(Point(400.0, y)))
  last_whole_row = (y + 57.0 - 0.5).to_int_clamped()
  expect blue_in_row(easel, last_whole_row).all(units => units == 540)
}

test "the edge goes further along the fibers, and a later pass leaves no seam" {
  paper = Paper { ..full, kind: each(Kind.cotton, :mulberry, :filter) }
  var easel = Easel(paper)
  easel.run(:press(wet(blue), Point(100.0, 100.0)))
  easel.run(:drag(Point(400.0, 100.0)))

  // These cells are a cell and a half inside the brush. No link of bare pulp is 32 above the least.
  (edge, web) = (blue_in_row(easel, 143), paper.web())
  var on_fibers = List<Int>(), on_pulp = List<Int>()
  for i, units in edge {
    link = Int(max(web.across[143 * 540 + 100 + i], web.down[143 * 540 + 100 + i]))
    if link >= paper.kind.pulp + 62 { on_fibers.push(units) }
    if link < paper.kind.pulp + 32 { on_pulp.push(units) }
  }

  expect on_fibers.size > 30 and on_pulp.size > 30
  expect on_fibers.all(more => on_pulp.all(less => more > less))
  for x in [400.0, 100.0] { easel.run(:drag(Point(x, 180.0))) }
  for row in 130..150 { expect blue_in_row(easel, row).all(units => units == 540) }
}

test "a Damp stroke that crosses itself and then rests leaves one flat coat" {
  set_time_limit(5m)
  var easel = Easel(full)
  path = [(100, 100), (400, 100), (400, 140), (100, 140), (100, 100), (400, 140)]
  easel.run(:press(damp(blue), Point(100.0, 100.0)))
  for (x, y) in path { easel.run(:drag(Point(F64(x), F64(y)))) }
  expect middle_of(easel).all(cell => not cell.is_dry())
  pass(edit easel, 200)
  easel.run(:lift)
  lifted = cells_of(easel).map(cell => cell.dyes)
  expect middle_of(easel).all(cell => cell.dyes == [0, 0, 0, 0, 540])
  expect lifted.all(dyes => dyes[4] <= 540) and cell_at(easel, 250, 40) == Cell {}
  pass(edit easel, 400)
  expect easel.report().is_still() and cells_of(easel).map(cell => cell.dyes) == lifted
}

fn middle_of(easel: Easel) -> List<Cell> {
  cells_where(easel, (x, y) => 100 <= x <= 400 and 80 <= y <= 160)
}

test "each stroke glazes another coat, and yellow over blue looks green" {
  var easel = Easel(full)
  draw(edit easel, damp(blue), across)
  if each(false, true) { easel.run(:dry) }
  easel.run(:remember)
  draw(edit easel, damp(blue), across)
  expect cell_at(easel, 250, 100).dyes == [0, 0, 0, 0, 1080]
  easel.run(:undo)
  expect cell_at(easel, 250, 100).dyes == [0, 0, 0, 0, 540]
  draw(edit easel, damp(yellow), [(250, 40), (250, 250)])
  expect cell_at(easel, 250, 100).dyes == [0, 0, 0, 540, 540]
  expect cell_at(easel, 250, 220).dyes == [0, 0, 0, 540, 0]
  seen = color_of(cell_at(easel, 250, 100))
  expect seen[1] > max(seen[0], seen[2]) + 30
}

test "Damp glazes a dry line of ink without smearing it" {
  set_time_limit(5m)
  var easel = Easel(full)
  draw(edit easel, Grip { tool: :ink, size: 4 }, across)
  easel.run(:dry)
  before = cells_of(easel)
  draw(edit easel, damp(yellow), across)
  pass(edit easel, 400)
  expect easel.report().is_still() and cell_at(easel, 250, 100).dyes[3] == 540
  for i, cell in cells_of(easel) {
    for d in [0, 1, 2, 4] { expect cell.dyes[d] == before[i].dyes[d] }
  }
}

test "neither Wet nor Damp takes water from a puddle" {
  var easel = Easel(Paper { ..full, width: 20, height: 20 })
  draw(edit easel, Grip { tool: :water, size: 8 }, [(10, 10)], held_ticks: 60)
  before = cells_of(easel)
  easel.run(:press(if each(false, true) { damp(blue) } else { wet(blue) }, Point(10.0, 10.0)))
  expect before.all(cell => cell.water > 5800)
  expect cells_of(easel) == before.map(cell => Cell { ..cell, dyes: [0, 0, 0, 0, 540] })
}

test "a full cell takes what fits, and only that is counted" {
  set_time_limit(2m)
  var easel = Easel(full)
  for _ in 0..40 { draw(edit easel, damp(blue, strength: 9), [(270, 180)]) }
  expect cell_at(easel, 270, 180).dyes[4] == 64_800
  draw(edit easel, damp(blue, strength: 9), [(270, 180)])
  expect cell_at(easel, 270, 180).dyes[4] == 65_535
  expect easel.report().on_sheet[4] == cells_of(easel).sum(cell => Int(cell.dyes[4]))
}

fn graded(mix: Mix, strength: Strength) -> Grip {
  Grip { ..wet(mix), wash: Wash { strength, is_damp: true, is_graded: true } }
}

test "a graded coat falls evenly from the row where it was pressed, and then leaves only water" {
  var easel = Easel(full)
  draw(edit easel, graded(blue, 9), [(270, 20), (270, 300)])
  column = cells_where(easel, (x, _) => x == 270)
  expect [20, 10, 30, 110, 199].map(row => column[row].dyes[4]) == [1620, 1530, 1530, 810, 9]
  expect column[200..301].all(cell => not cell.is_dry() and cell.dyes == no_dyes)
}

test "each dye of a graded coat is rounded down" {
  var easel = Easel(full)
  draw(edit easel, graded(Ink.black.mix, 1), [(270, 20), (270, 300)])
  expect cell_at(easel, 270, 120).dyes == [35, 0, 80, 0, 53]
}

test "a graded stroke may be pressed off the sheet, however far" {
  (y, units) = each((-0.5, 1611), (-20.0, 1440), (-1e30, 0), (1e30, 0))
  coat = Coat(Wash { strength: 9, is_graded: true }, blue, full, Point(0.0, y))
  expect coat.in_row(0, 360)[4] == units
}

// README.md's rule for a flat or graded coat, worked out in another way than the code's.
fn expected_coat(mix: Mix, wash: Wash, rows_away: Int, height: Int) -> List<Int> {
  share = if wash.is_graded { max(1.0 - F64(rows_away) / (F64(height) / 2.0), 0.0) } else { 1.0 }
  mix.map(drops => (F64(20 * drops * wash.strength) * share + 1e-6).to_int_clamped())
}

data Move { x: u8, y: u8, ticks: u8 }

test "however a stroke is moved or held, it comes to exactly one coat once it has been everywhere" (
  mix: Mix,
  wash: Wash,
  size: ToolSize,
  start: (u8, u8),
  moves: List<Move>,
) {
  set_time_limit(2m)
  paper = Paper { ..full, width: 20, height: 15 }
  var easel = Easel(paper)
  pressed_row = Int(start.1 % 25) - 5
  origin = Point(F64(start.0 % 30) - 5.0, F64(pressed_row) + 0.75)
  easel.run(:press(Grip { tool: :wash, size, mix, wash }, origin))
  for move in moves {
    easel.run(:drag(Point(F64(move.x) / 8.0 - 5.0, F64(move.y) / 10.0 - 5.0)))
    pass(edit easel, move.ticks % 8)
  }

  for y in 0..=15 by 3 {
    for x in [0.0, 20.0] { easel.run(:drag(Point(x, F64(y)))) }
  }

  coats = List.filled_by(300, i => expected_coat(mix, wash, (i / 20 - pressed_row).abs(), 15))
  for d in 0..dye_count {
    expect easel.report().on_sheet[d] == coats.sum(coat => coat[d])
  }

  if wash.is_damp {
    expect cells_of(easel).map(cell => cell.dyes.map(units => Int(units))) == coats
  }
}
