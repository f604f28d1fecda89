const scrap = Paper { kind: :cotton, seed: 7, width: 40, height: 30 }

test "a seed always grows the same web, and another seed a different one" {
  expect scrap.web() == scrap.web()
  expect scrap.fibers() != Paper { ..scrap, seed: 8 }.fibers()
  expect scrap.web() != Paper { ..scrap, seed: 8 }.web()
}

test "a fiber widens just the links that it runs along, and stops at the edge" {
  var web = Web { across: List.filled(6, 10), down: List.filled(6, 200) }
  points: List<Point> = [Point(0.5, 0.5), Point(1.5, 0.5), Point(2.2, 1.2), Point(3.2, 1.2)]
  Paper { ..scrap, width: 3, height: 2 }.lay(Fiber { points, wick: 100 }, edit web)
  expect web.across == [110, 110, 10, 10, 10, 10]
  expect web.down == [200, 200, 255, 200, 200, 200]
}

test "every paper has both bare pulp and fibers" (kind: Kind, seed: Seed) {
  links = Paper { ..scrap, kind, seed }.web().across
  expect links.size == 1200
  expect links.any(link => link < kind.pulp + 30) and links.any(link => link > kind.pulp + 60)
}

expect scrap.cell_under(Point(39.9, 0.0)) == some((39, 0))
expect scrap.cell_under(Point(40.0, 0.0)) is none
expect scrap.cell_under(Point(3.0, -0.1)) is none
