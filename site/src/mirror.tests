// Mirrored strokes, painted by the commands that the page sends.
import fnv
import ./cell { Cell }
import ./easel { Easel }
import ./easel_steps { Spot, cell_at, cells_of, cells_where, draw, easel_with, full, sheet_of }
import ./paper { Paper }
import ./point { Point }
import ./reach { mainland }
import ./sheet { Sheet }
import ./tool { Grip, Tool, ToolSize }
import ./wash { Wash }

// Each hash is of the whole sheet after one more tool's strokes. They guard every cell of a plain
// stroke against a change to Mirror or to any other code, so renew one only if a tool is meant to
// paint differently.
test "with Mirror off, every tool leaves exactly its recorded marks" {
  var easel = Easel(Paper { ..full, width: 90, height: 60 }), hashes = List<u32>()
  draw(edit easel, Grip { tool: :wax, size: 1 }, [(55, 15), (80, 15), (80, 45), (55, 45), (55, 15)])
  for i, tool in Tool.all {
    draw(edit easel, Grip { tool, size: 3 }, [(10, 5 + 9 * i), (70, 30), (95, 50)], held_ticks: 30)
    draw(edit easel, Grip { tool, size: 1 }, [(62, 20 + 4 * i), (30, 55)])
    hashes.push(fnv.hash_32(easel.packed()))
  }

  expect hashes == [3835293438, 1201215341, 3964916930, 3109760912, 940739896, 2058672127]
}

const pen = Grip { tool: :ink, size: 4, is_mirrored: true }
const wax = Grip { tool: :wax, size: 4, is_mirrored: true }
const wet_blue = Grip { tool: :wash, size: 8, mix: [0, 0, 0, 0, 9], is_mirrored: true }
const damp_blue = Grip { ..wet_blue, wash: Wash { is_damp: true } }
const left_box = [(80, 130), (160, 130), (160, 210), (80, 210), (80, 130)]
const right_box = [(380, 130), (460, 130), (460, 210), (380, 210), (380, 130)]

fn blue_at(easel: Easel, places: [(Int, Int)]) -> List<Int> {
  places.map(((x, y)) => Int(cell_at(easel, x, y).dyes[4]))
}

test "Wash lays the same coat on both sides, flat or graded" {
  var flat = Easel(full), graded = Easel(full)
  draw(edit flat, damp_blue, [(60, 100), (160, 100)])
  expect blue_at(flat, [(110, 100), (429, 100)]) == [540, 540]
  expect cell_at(flat, 270, 100) == Cell {}
  wash = Wash { strength: 9, is_damp: true, is_graded: true }
  draw(edit graded, Grip { ..damp_blue, wash }, [(100, 20), (100, 300)])
  expect blue_at(graded, [(100, 110), (439, 110)]) == [810, 810]
}

test "Wash leaves one coat where its two sides overlap or cross" {
  var easel = Easel(full)
  draw(edit easel, damp_blue, [(each(100, 260, 270), 100), (400, 100)], held_ticks: 5)
  expect blue_at(easel, [(139, 100), (269, 100), (270, 100), (400, 100)]) == [540, 540, 540, 540]
  expect cells_of(easel).all(cell => cell.dyes[4] <= 540)
}

test "one loop of wax makes two islands" {
  var easel = Easel(full)
  draw(edit easel, wax, left_box)
  easel.run(:soak)
  expect [80, 459].all(x => cell_at(easel, x, 170).is_waxed)
  expect [120, 419].all(x => cell_at(easel, x, 170).is_dry())
  expect not cell_at(easel, 270, 170).is_dry()
}

test "the blotter, Water and the hair dryer work on both sides" {
  set_time_limit(5m)
  var easel = Easel(full)
  draw(edit easel, wet_blue, [(100, 100)])
  (before, total) = (blue_at(easel, [(100, 100), (439, 100)]), easel.report().on_sheet[4])
  draw(edit easel, Grip { tool: :blotter, size: 7, is_mirrored: true }, [(100, 100)])
  for i, units in blue_at(easel, [(100, 100), (439, 100)]) { expect units < before[i] }
  expect easel.report().on_sheet[4] + easel.report().blotted[4] == total

  draw(edit easel, Grip { tool: :water, size: 4, is_mirrored: true }, [(100, 280)])
  expect [100, 439].all(x => not cell_at(easel, x, 280).is_dry())
  dryer = Grip { tool: :dryer, size: 6, is_mirrored: true }
  draw(edit easel, dryer, [(100, 280)], held_ticks: 200)
  expect [100, 439].all(x => cell_at(easel, x, 280).is_dry())
}

test "each side keeps to the area that it began in, though both cross the island" {
  var easel = Easel(full)
  draw(edit easel, Grip { ..wax, is_mirrored: false }, left_box)

  // One side begins in the box and leaves it. The other ends in it, lower down.
  path = [(120, 150), (270, 150), (270, 190), (420, 190)]
  grip = Grip { ..each(pen, damp_blue), size: 2 }
  is_hand_in_box = each(false, true)
  draw(edit easel, grip, if is_hand_in_box { path } else { path.map(((x, y)) => (540 - x, y)) })
  in_box: List<(Int, Int)> = [(140, 150)]
  beside_box: List<(Int, Int)> = [(200, 150), (339, 190)]
  (painted, bare) = if is_hand_in_box { (in_box, beside_box) } else { (beside_box, in_box) }
  expect blue_at(easel, painted + [(399, 150), (200, 190)]).all(units => units > 0)
  expect (bare + [(140, 190)]).all(((x, y)) => cell_at(easel, x, y) == Cell {})
}

fn inside_right_box(easel: Easel) -> List<Cell> {
  cells_where(easel, (x, y) => 380 <= x <= 460 and 130 <= y <= 210).filter(it => not it.is_waxed)
}

test "a press on open paper leaves the island under its mirrored place alone, and paints beside it" {
  var easel = Easel(full)
  draw(edit easel, Grip { ..wax, is_mirrored: false }, right_box)
  draw(edit easel, damp_blue, [(120, 170), (260, 170)])
  expect blue_at(easel, [(120, 170), (200, 170), (339, 170), (419, 170)]) == [540, 540, 540, 0]
  expect inside_right_box(easel).all(cell => cell == Cell {})
}

test "Water and Ink leave that island alone too, whether they're dragged or tapped" {
  set_time_limit(2m)
  var easel = Easel(full)
  draw(edit easel, Grip { ..wax, is_mirrored: false }, right_box)
  grip = each(pen, Grip { tool: :water, size: 8, is_mirrored: true })
  is_dragged = each(false, true)
  draw(edit easel, grip, if is_dragged { [(120, 170), (260, 170)] } else { [(120, 170)] })
  expect inside_right_box(easel).all(cell => cell == Cell {})
  expect [120, 339].map(x => cell_at(easel, x, 170).is_dry()) == [false, not is_dragged]
}

test "a press inside one of two mirrored loops paints both, and nothing else" {
  var easel = Easel(full)
  draw(edit easel, wax, right_box)
  draw(edit easel, damp_blue, [(120, 170), (270, 170)])
  expect blue_at(easel, [(120, 170), (419, 170), (200, 170), (339, 170)]) == [540, 540, 0, 0]
}

test "each side keeps to its own half of a sheet that wax divides" {
  var easel = Easel(full)
  draw(edit easel, Grip { ..wax, is_mirrored: false }, [(270, 0), (270, 360)])
  draw(edit easel, damp_blue, [(200, 100), (400, 100)])
  expect blue_at(easel, [(220, 100), (319, 100), (130, 100), (409, 100)]) == [540, 540, 0, 0]
}

test "a press just inside the wax, on the line between two cells, begins inside on both sides" {
  var easel = Easel(full)
  draw(edit easel, wax, left_box)
  row = cells_where(easel, (x, y) => x >= 80 and y == 170)
  wax_cells = row.find_where(cell => not cell.is_waxed) else panic("the box is hollow")
  draw(edit easel, damp_blue, [(80 + wax_cells, 170)])
  expect blue_at(easel, [(100, 170), (439, 170), (60, 170), (479, 170)]) == [540, 540, 0, 0]
}

test "each pen feels the water on its own side" {
  var easel = Easel(full)
  wet_x = each(100, 439)
  draw(edit easel, Grip { tool: :water }, [(wet_x, 100)])
  draw(edit easel, pen, [(100, 100)], held_ticks: 0)
  expect [wet_x, 539 - wet_x].map(x => cell_at(easel, x, 100).water) == [44_000, 2700]
}

test "wax that slides on the mirrored side alone is reported" {
  var easel = Easel(full)
  draw(edit easel, Grip { tool: :water }, [(439, 100)])
  is_mirrored = each(false, true)
  easel.run(:press(Grip { ..wax, is_mirrored }, Point(100.0, 100.0)))
  expect easel.has_wax_slid() == is_mirrored
}

// A damp sheet with a little ink, a lopsided island and a fence.
fn lopsided() -> Sheet {
  var easel = Easel(Paper { ..full, width: 61, height: 40 })
  thin = Grip { tool: :wax, size: 1 }
  draw(edit easel, thin, [(4, 4), (36, 4), (22, 34), (4, 34), (4, 4)])
  draw(edit easel, thin, [(50, -1), (45, 41)])
  draw(edit easel, Grip { tool: :ink, size: 5 }, [(-1, 25), (62, 20)], held_ticks: 0)
  sheet_of(easel)
}

fn after_stroke(sheet: Sheet, grip: Grip, path: [Point]) -> List<Cell> {
  var easel = easel_with(sheet)
  easel.run(:press(grip, path[0]))
  for point in path { easel.run(:drag(point)) }
  cells_of(easel)
}

// The cell under a place, if it's on an island.
fn island_cell(sheet: Sheet, place: Point) -> Int? {
  at = try sheet.index_at(place)
  if sheet.cells[at].is_waxed or mainland(sheet.cells, 61)[at] { none } else { at }
}

// What the mirrored side would do by itself. If it alone would begin on an island, that cell is
// waxed for the length of the stroke.
fn after_far_side(sheet: Sheet, grip: Grip, path: [Point]) -> List<Cell> {
  far = path.map(point => Point(61.0 - point.x, point.y))
  start = island_cell(sheet, far[0]) else return after_stroke(sheet, grip, far)
  if grip.tool is :wax | :blotter | :dryer or island_cell(sheet, path[0]) is not none {
    return after_stroke(sheet, grip, far)
  }

  var cells = copy sheet.cells
  cells[start] = Cell { is_waxed: true }
  waxed = Sheet.restored(sheet.paper, cells, sheet.blotted) else panic("wax may be anywhere")
  cells = after_stroke(waxed, grip, far)
  cells[start] = sheet.cells[start]
  cells
}

test "a mirrored stroke does what two plain ones would, each by itself" (
  size: ToolSize,
  wash: Wash,
  corners: [Spot; 3],
) {
  set_time_limit(5m)

  // This box takes in the sheet and a margin, and has no spot on a line between two cells.
  path = corners.map(spot => spot.between(Point(-3.01, -3.01), Point(64.12, 44.16)))
  sheet = lopsided()
  before = sheet.cells
  for tool in Tool.all {
    plain = Grip { tool, size, mix: [1, 9, 0, 4, 0], wash }
    near = after_stroke(sheet, plain, path)
    far = after_far_side(sheet, plain, path)
    for i, cell in after_stroke(sheet, Grip { ..plain, is_mirrored: true }, path) {
      if near[i] == before[i] {
        expect cell == far[i]
      } else if far[i] == before[i] {
        expect cell == near[i]
      } else if tool is :blotter | :dryer {
        expect cell.water <= min(near[i].water, far[i].water)
      } else {
        expect cell.water == max(near[i].water, far[i].water) and cell.is_waxed == near[i].is_waxed
        for d, units in cell.dyes { expect units == max(near[i].dyes[d], far[i].dyes[d]) }
      }
    }
  }
}
