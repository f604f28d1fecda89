fn seeped(take a: Cell, take b: Cell, link: u8 = 128, dither: u16 = 0) -> (Cell, Cell) {
  seep(edit a, edit b, link, dither)
  (a, b)
}

test "water runs to the drier cell, whichever side that's on" {
  (wet, moist) = (Cell { water: 8000 }, Cell { water: 4000 })
  expect seeped(wet, moist) == (Cell { water: 7000 }, Cell { water: 5000 })
  expect seeped(moist, wet) == (Cell { water: 5000 }, Cell { water: 7000 })
}

test "damp paper keeps its water" {
  cell = Cell { water: damp, dyes: [900; dye_count] }
  expect seeped(cell, Cell {}, link: 255) == (cell, Cell {})
}

test "a fiber leads water into dry paper that would otherwise hold it back" {
  expect seeped(Cell { water: 2400 }, Cell {}, link: 60).1.is_dry()
  expect not seeped(Cell { water: 2400 }, Cell {}, link: 240).1.is_dry()
}

test "moving water carries more of each faster dye" {
  (_, reached) = seeped(Cell { water: 9000, dyes: [5000; dye_count] }, Cell { water: 5000 })
  expect reached.dyes[0] > 0
  for d in 1..dye_count { expect reached.dyes[d] > reached.dyes[d - 1] }
}

test "clear water runs ahead of the dye" {
  (_, reached) = seeped(Cell { water: 9000, dyes: [5000; dye_count] }, Cell {})
  expect reached == Cell { water: 1750 }
}

test "dyes drift through still water, in both directions" {
  (inky, clear) = (Cell { water: 6000, dyes: [9000; dye_count] }, Cell { water: 6000 })
  reached = seeped(inky, clear).1
  expect reached == seeped(clear, inky).0
  for d in 1..dye_count { expect reached.dyes[d] > reached.dyes[d - 1] }
}

test "a cell that's full of dye takes no more" {
  full = [u16.max_value(); dye_count]
  (from, to) =
    seeped(Cell { water: 60_000, dyes: full }, Cell { water: 5000, dyes: full }, link: 255)
  expect to.water > 5000 and from.dyes == full and to.dyes == full
}

test "any two cells can meet, and keep their dye" (a: Cell, b: Cell, link: u8, dither: u16) {
  (c, e) = seeped(a, b, link: link, dither: dither)
  for d in 0..dye_count {
    expect Int(c.dyes[d]) + e.dyes[d] == Int(a.dyes[d]) + b.dyes[d]
  }
}
