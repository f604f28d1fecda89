import random
import ./cell { Touch }
import ./paper { Kind }

const scrap = Paper { kind: :cotton, seed: 7, width: 40, height: 30 }
const ink = Touch.ink(20_000, [5000, 0, 9000, 0, 7000])

fn dab_at(touch: Touch, x: F64, y: F64, radius: F64) -> Dab {
  Dab { touch, center: Point(x, y), radius, rim: 0.01 }
}

fn Sheet.counted(self) -> List<Int> {
  List.filled_by(dye_count, d => @cells.sum(cell => Int(cell.dyes[d])))
}

test "a dab reaches just the cells under it" {
  var sheet = Sheet(scrap)
  sheet.dab(dab_at(ink, 30.5, 4.5, 1.2))
  wet = List.filled_by(1200, i => i).filter(i => not sheet.cells[i].is_dry())
  expect wet == [150, 189, 190, 191, 230]
  expect sheet.cell_at(Point(30.5, 4.5))?.water == 20_000
}

// Lengths are in eighths of a cell here, so that whole numbers say exactly what's under the dab.
test "a dab of any size and place misses no cell under it" (x: u8, y: u8, radius: u8) {
  var sheet = Sheet(Paper { ..scrap, width: 24, height: 18 })
  (middle_x, middle_y) = (Int(x) - 32, Int(y) - 32)
  sheet.dab(dab_at(:wax, F64(middle_x) / 8.0, F64(middle_y) / 8.0, F64(radius) / 8.0))
  for i, cell in sheet.cells {
    (across, down) = (i % 24 * 8 + 4 - middle_x, i / 24 * 8 + 4 - middle_y)
    expect cell.is_waxed == (across * across + down * down < Int(radius) * radius)
  }
}

test "a dab that hangs over the edge doesn't come round the other side" {
  var sheet = Sheet(scrap)
  sheet.dab(dab_at(ink, 39.5, 0.5, 1.2))
  sheet.dab(dab_at(ink, -500.0, 1e30, 20.0))
  expect sheet.cells.count(cell => not cell.is_dry()) == 3
}

test "the sheet counts the dye that's put on and blotted off" {
  var sheet = Sheet(scrap)
  sheet.dab(dab_at(ink, 30.5, 4.5, 1.2))
  sheet.dab(dab_at(:blot, 30.5, 4.5, 0.5))
  expect sheet.inked == [25_000, 0, 45_000, 0, 35_000]
  expect sheet.blotted == [4500, 0, 8100, 0, 6300]
  expect sheet.counted() == [20_500, 0, 36_900, 0, 28_700]
}

fn Sheet.wait(edit self, ticks: Int) {
  for _ in 0..ticks { @tick() }
}

// How far from a point the average unit of a dye is.
fn Sheet.reach(self, d: Int, center: Point) -> F64 {
  var distance = 0.0
  for i, cell in @cells {
    place = Point(F64(i % @paper.width) + 0.5, F64(i / @paper.width) + 0.5)
    distance += center.distance_to(place) * F64(cell.dyes[d])
  }

  distance / F64(@counted()[d])
}

test "on wet paper each dye gets further than the one before it, and none is lost" {
  var sheet = Sheet(Paper { ..scrap, kind: each(:cotton, :mulberry, :filter) })
  sheet.dab(dab_at(:water(5000), 20.0, 15.0, 50.0))
  sheet.dab(dab_at(:ink(20_000, [6000; dye_count]), 20.0, 15.0, 2.0))
  sheet.wait(80)
  reaches = List.filled_by(dye_count, d => sheet.reach(d, Point(20.0, 15.0)))
  for d in 1..dye_count { expect reaches[d] > reaches[d - 1] * 1.1 }
  expect sheet.counted() == List.filled(dye_count, 12 * 6000)
}

test "water spreads in all four directions, as far as the last row and column" {
  var sheet = Sheet(Paper { ..scrap, width: each(8, 9), height: each(8, 9) })
  sheet.dab(dab_at(:water(60_000), 4.0, 4.0, 3.0))
  sheet.wait(60)
  expect sheet.cells.all(cell => not cell.is_dry())
}

test "a slanting line of wax that's one cell thick holds back a flood" {
  var sheet = Sheet(Paper { ..scrap, width: 20, height: 20 })
  for i in 0..20 { sheet.dab(dab_at(:wax, F64(i) + 0.5, F64(i) + 0.5, 0.4)) }
  sheet.dab(dab_at(:ink(65_535, [65_535; dye_count]), 15.0, 5.0, 6.0))
  sheet.wait(500)
  for i, cell in sheet.cells {
    (column, row) = (i % 20, i / 20)
    if column < row { expect cell == Cell {} }
    if column > row { expect not cell.is_dry() }
  }
}

test "a sheet dries by itself and then stays as it is, until water wakes the ink" {
  var sheet = Sheet(Paper { ..scrap, width: 16, height: 16 })
  sheet.dab(dab_at(:ink(2500, [6000; dye_count]), 8.0, 8.0, 2.0))
  sheet.wait(700)
  expect sheet.cells.all(cell => cell.is_dry())
  dried = copy sheet.cells
  sheet.wait(50)
  expect sheet.cells == dried

  reach = sheet.reach(4, Point(8.0, 8.0))
  sheet.dab(dab_at(:water(5000), 8.0, 8.0, 20.0))
  sheet.wait(50)
  expect sheet.reach(4, Point(8.0, 8.0)) > reach * 1.5
}

data Move { touch: Touch, x: u8, y: u8, radius: u8, heat: u8 }

test "whatever is done to a sheet, its count of the dye is right" (moves: List<Move>) {
  var sheet = Sheet(Paper { ..scrap, width: 8, height: 6 })
  for move in moves {
    sheet.dab(dab_at(move.touch, F64(move.x % 10), F64(move.y % 8), F64(move.radius % 5)))
    sheet.tick(heat: move.heat)
    expect sheet.counted() == List.filled_by(dye_count, d => sheet.inked[d] - sheet.blotted[d])
  }
}

// A sheet that's all wax, but for a line of cells that begins `margin` cells from its corner. Gives
// that line after a tick.
fn ticked_in_wax(line: [Cell], kind: Kind, is_upright: Bool, margin: Int) -> List<Cell> {
  paper = Paper { ..scrap, kind, width: 12, height: 12 }
  places = List.filled_by(line.size, i => margin * 13 + i * (if is_upright { 12 } else { 1 }))
  var cells = List.filled(paper.cell_count(), Cell { is_waxed: true })
  for i, at in places { cells[at] = line[i] }
  var sheet = Sheet.restored(paper, cells, [0; dye_count]) else panic("the wax is dry")
  sheet.tick()
  places.map(at => sheet.cells[at])
}

test "after a whole tick, the wetter of two deep puddles is still the wetter" {
  pair = [Cell { water: 44_000 }, Cell { water: 32_000 }]
  (is_upright, margin) = (each(false, true), each(1, 2))
  forward = ticked_in_wax(pair, :cotton, is_upright, margin)
  backward = ticked_in_wax(pair.reversed(), :cotton, is_upright, margin)
  expect 43_000 > forward[0].water >= forward[1].water > 33_000
  expect 43_000 > backward[1].water >= backward[0].water > 33_000
}

test "after a whole tick, no blue has passed over a dry cell" {
  line = [Cell { water: 1500, dyes: [0, 0, 0, 0, 1000] }, Cell {}, Cell { water: 1500 }]
  after = [Cell { ..line[0], water: 1494 }, Cell {}, Cell { water: 1494 }]
  (is_upright, margin) = (each(false, true), each(1, 2))
  expect ticked_in_wax(line, :cotton, is_upright, margin) == after
  expect ticked_in_wax(line.reversed(), :cotton, is_upright, margin) == after.reversed()
}

type Margin = Int where 0 <= it <= 3

test "no tick makes the drier of two cells the wetter, beyond what evaporates" (
  levels: (u16, u16),
  kind: Kind,
  is_upright: Bool,
  margin: Margin,
) {
  // Small numbers are drawn most often, so they're tried as gaps from the deepest water too.
  for (a, b) in [levels, (u16.max_value() - levels.0, u16.max_value() - levels.1)] {
    after = ticked_in_wax([Cell { water: a }, Cell { water: b }], kind, is_upright, margin)
    lead = Int(after[0].water) - after[1].water
    expect (if a > b { lead } else { -lead }) >= -Int(most_evaporated)
  }
}

test "a tick takes no dye past a cell that it leaves dry" (
  seed: u16,
  kind: Kind,
  is_upright: Bool,
  margin: Margin,
) {
  var rng = random.new(seed), line = List<Cell>()
  for _ in 0..9 {
    water = [0, 0, 1500, 2100, 2500, 44_000][rng.below(6)]
    line.push(Cell { water: u16(water), dyes: [u16(rng.below(3) * 1000); dye_count] })
  }

  after = ticked_in_wax(line, kind, is_upright, margin)
  for dry, cell in after {
    if not cell.is_dry() { continue }
    for d in 0..dye_count {
      expect after[..dry].sum(it => Int(it.dyes[d])) == line[..dry].sum(it => Int(it.dyes[d]))
    }
  }
}
