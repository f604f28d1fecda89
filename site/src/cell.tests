fn touched(take cell: Cell, touch: Touch, pressure: Pressure = full_pressure) -> Cell {
  cell.touch(touch, pressure)
  cell
}

test "a brush tops the water up, and never lowers it" {
  expect touched(Cell { water: 100 }, :water(5000)) == Cell { water: 5000 }
  expect touched(Cell {}, :water(5000), pressure: 128) == Cell { water: 2500 }
  expect touched(Cell { water: 9000 }, :water(5000)) == Cell { water: 9000 }
}

test "a second ink joins the dyes of the first" {
  first = Cell { dyes: [900, 0, 50, 0, 0] }
  expect touched(first, :ink(3000, [100, 0, 400, 0, 70]))
    == Cell { water: 3000, dyes: [900, 0, 400, 0, 70] }
}

test "wax sticks to dry paper, and not to damp" {
  expect touched(Cell {}, :wax).is_waxed
  expect not touched(Cell { water: 1 }, :wax).is_waxed
}

test "no tool gets through wax" (dyes: Dyes, touch: Touch, pressure: Pressure) {
  waxed = Cell { dyes, is_waxed: true }
  expect touched(waxed, touch, pressure: pressure) == waxed
}

test "a blotter takes the water and some dye, but nothing from dry paper" {
  dyes: Dyes = [1000, 0, 200, 1, 0]
  expect touched(Cell { water: 9000, dyes }, :blot) == Cell { dyes: [100, 0, 20, 1, 0] }
  expect touched(Cell { dyes }, :blot) == Cell { dyes }
}

test "heat takes water and leaves the dye" (dyes: Dyes) {
  expect touched(Cell { water: 900, dyes }, :heat(400)) == Cell { water: 500, dyes }
  expect touched(Cell { water: 300, dyes }, :heat(400)) == Cell { dyes }
}
