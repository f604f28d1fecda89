import ./cell { Touch }

const scrap = Paper { kind: :cotton, seed: 7, width: 40, height: 30 }
const ink = Touch.ink(20_000, [5000, 0, 9000, 0, 7000])

fn dab_at(touch: Touch, x: F64, y: F64, radius: F64) -> Dab {
  Dab { touch, center: Point(x, y), radius, rim: 0.01 }
}

fn Sheet.counted(self) -> List<Int> {
  List.filled_by(dye_count, d => @cells.sum(cell => Int(cell.dyes[d])))
}

test "a dab reaches just the cells under it" {
  var sheet = Sheet(scrap)
  sheet.dab(dab_at(ink, 30.5, 4.5, 1.2))
  wet = List.filled_by(1200, i => i).filter(i => not sheet.cells[i].is_dry())
  expect wet == [150, 189, 190, 191, 230]
  expect sheet.cell_at(Point(30.5, 4.5))?.water == 20_000
}

test "a dab that hangs over the edge doesn't come round the other side" {
  var sheet = Sheet(scrap)
  sheet.dab(dab_at(ink, 39.5, 0.5, 1.2))
  sheet.dab(dab_at(ink, -500.0, 1e30, 20.0))
  expect sheet.cells.count(cell => not cell.is_dry()) == 3
}

test "the sheet counts the dye that's put on and blotted off" {
  var sheet = Sheet(scrap)
  sheet.dab(dab_at(ink, 30.5, 4.5, 1.2))
  sheet.dab(dab_at(:blot, 30.5, 4.5, 0.5))
  expect sheet.inked == [25_000, 0, 45_000, 0, 35_000]
  expect sheet.blotted == [2750, 0, 4950, 0, 3850]
  expect sheet.counted() == [22_250, 0, 40_050, 0, 31_150]
}
