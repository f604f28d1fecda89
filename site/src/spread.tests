test "water follows the links of the web, and goes nowhere else" {
  // A fiber runs from the top left corner to the right, and then down the middle column.
  web = Web { across: [255, 0, 0, 0, 0, 0, 0, 0, 0], down: [0, 255, 0, 0, 255, 0, 0, 0, 0] }
  var cells = List.filled(9, Cell {})
  cells[0].water = 40_000
  for _ in 0..20 { spread(edit cells, web, 3, 0) }
  expect cells.map(cell => Int(not cell.is_dry())) == [1, 1, 0, 0, 1, 0, 0, 1, 0]
}
