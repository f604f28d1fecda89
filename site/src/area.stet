// The terms in which claims speak of parts of a sheet. None of this is built into the page.
//
// An area here is a list with a Bool for each cell, which is true for those that are in it. So it
// can have any shape at all. README.md's areas are the smallest of these that wax fences off.
import ./cell { Cell, damp }
import ./dye { dye_count }

// `water_above` is what would have to be skimmed off to leave no cell wetter than that level. Any
// flow from a drier cell to a wetter one would add to it, at the wetter one's level.
pub type Stuff = water | water_above(level: u16) | dye(Int)

pub spec fn units_in(cells: [Cell], d: Int) -> Int {
  require 0 <= d < dye_count

  cells.sum(cell => Int(cell.dyes[d]))
}

// Whether cell `j` is just to the right of cell `i`, or just below it.
pub spec fn are_neighbors(i: Int, j: Int, width: Int) -> Bool {
  width > 0 and ((j == i + 1 and j % width != 0) or j == i + width)
}

// Whether there's wax at every step that leads out of the area.
pub spec fn is_fenced(area: [Bool], cells: [Cell], width: Int) -> Bool {
  area.size == cells.size and every i in 0..cells.size {
    every j in 0..cells.size {
      if are_neighbors(i, j, width) and area[i] != area[j] {
        cells[i].is_waxed or cells[j].is_waxed
      }
    }
  }
}

// Whether no fence of wax comes between two cells.
pub spec fn are_connected(i: Int, j: Int, cells: [Cell], width: Int) -> Bool {
  0 <= i < cells.size and 0 <= j < cells.size and every area: List<Bool> {
    if is_fenced(area, cells, width) { area[i] == area[j] }
  }
}

// Whether wax fences the area off, and it touches no edge, and has fewer than half of the cells.
// That's true of each island, and of a few small ones taken together.
pub spec fn is_island(area: [Bool], cells: [Cell], width: Int) -> Bool {
  width > 0
    and is_fenced(area, cells, width)
    and 2 * range_list(0, area.size).count(i => area[i]) < cells.size
    and every i in 0..area.size {
      if area[i] {
        width <= i < cells.size - width and 0 < i % width < width - 1
      }
    }
}

pub spec fn is_on_island(i: Int, cells: [Cell], width: Int) -> Bool {
  0 <= i < cells.size and any area: List<Bool> { is_island(area, cells, width) and area[i] }
}

// How many cells are in one area, and not in another.
pub spec fn count_beyond(area: [Bool], other: [Bool]) -> Int {
  range_list(0, min(area.size, other.size)).count(i => area[i] and not other[i])
}

// Whether every cell outside the area is just as it was.
pub spec fn is_same_beyond(area: [Bool], before: [Cell], after: [Cell]) -> Bool {
  after.size == before.size
    and every i in 0..min(area.size, after.size) { area[i] or after[i] == before[i] }
}

pub spec fn is_no_wetter_than(level: Int, area: [Bool], cells: [Cell]) -> Bool {
  every i in 0..min(area.size, cells.size) {
    if area[i] { cells[i].water <= level }
  }
}

// Whether no cell has enough water to flow.
pub spec fn is_at_most_damp(cells: [Cell]) -> Bool {
  every cell in cells { cell.water <= damp }
}

pub spec fn amount_in(stuff: Stuff, area: [Bool], cells: [Cell]) -> Int {
  range_list(0, cells.size).sum(i => amount_at(stuff, area, cells, i))
}

spec fn amount_at(stuff: Stuff, area: [Bool], cells: [Cell], i: Int) -> Int {
  if 0 <= i < min(area.size, cells.size) and area[i] { amount_of(stuff, cells[i]) } else { 0 }
}

pub spec fn amount_of(stuff: Stuff, cell: Cell) -> Int {
  match stuff {
    :water => cell.water
    :water_above(level) => max(cell.water - level, 0)
    :dye(d) => if 0 <= d < dye_count { cell.dyes[d] } else { 0 }
  }
}

// Whether the area has no more water than it had, in all or above any level, and no more of any
// dye.
pub spec fn has_not_gained(area: [Bool], before: [Cell], after: [Cell]) -> Bool {
  every stuff: Stuff {
    amount_in(stuff, area, after) <= amount_in(stuff, area, before)
  }
}

// Whether cell `i` has some of the stuff, or a path of at most `steps` steps leads from it to a
// cell that does, without touching wax.
pub spec fn is_near(stuff: Stuff, i: Int, steps: Int, cells: [Cell], width: Int) -> Bool {
  decreases steps

  if steps <= 0 {
    return 0 <= i < cells.size and amount_of(stuff, cells[i]) > 0
  }

  any j in 0..cells.size {
    (j == i or are_joined(i, j, cells, width)) and is_near(stuff, j, steps - 1, cells, width)
  }
}

// Whether two cells share a side, and neither is waxed.
pub spec fn are_joined(i: Int, j: Int, cells: [Cell], width: Int) -> Bool {
  0 <= i < cells.size
    and 0 <= j < cells.size
    and (are_neighbors(i, j, width) or are_neighbors(j, i, width))
    and not cells[i].is_waxed
    and not cells[j].is_waxed
}

// Whether all that each cell has was within `steps` of it before. That goes for each dye, and for
// water above each level, so a cell only gets wetter if a wetter one was that near.
pub spec fn has_come_from_within(steps: Int, before: [Cell], after: [Cell], width: Int) -> Bool {
  every i in 0..after.size {
    every stuff: Stuff {
      if amount_of(stuff, after[i]) > 0 { is_near(stuff, i, steps, before, width) }
    }
  }
}

// Whether all that each cell has was there before, or in a cell that's joined to it.
pub spec fn is_one_step(before: [Cell], after: [Cell], width: Int) -> Bool {
  every i in 0..min(before.size, after.size) {
    every stuff: Stuff {
      if amount_of(stuff, after[i]) > 0 and amount_of(stuff, before[i]) == 0 {
        any j in 0..before.size {
          are_joined(i, j, before, width) and amount_of(stuff, before[j]) > 0
        }
      }
    }
  }
}

pub proof fn one_step_further(
  steps: Int,
  first: [Cell],
  before: [Cell],
  after: [Cell],
  width: Int,
) {
  require steps >= 0 and first.size == before.size == after.size
  require every i in 0..first.size { before[i].is_waxed == first[i].is_waxed }
  require has_come_from_within(steps, first, before, width) and is_one_step(before, after, width)
  claim has_come_from_within(steps + 1, first, after, width)
}

// When just two cells change, an area gains what those of them that are in it gain.
pub proof fn amount_after_trade(
  stuff: Stuff,
  area: [Bool],
  before: [Cell],
  after: [Cell],
  i: Int,
  j: Int,
) {
  require area.size == before.size == after.size and 0 <= i < j < before.size
  require every k in 0..before.size { k == i or k == j or after[k] == before[k] }
  claim amount_in(stuff, area, after) - amount_in(stuff, area, before)
    == amount_at(stuff, area, after, i)
      - amount_at(stuff, area, before, i)
      + amount_at(stuff, area, after, j)
      - amount_at(stuff, area, before, j)

  halfway = before.with_item_at(i, after[i])
  indexes = range_list(0, before.size)
  sum_differs_at(
    indexes,
    i,
    k => amount_at(stuff, area, before, k),
    k => amount_at(stuff, area, halfway, k),
  )
  sum_differs_at(
    indexes,
    j,
    k => amount_at(stuff, area, halfway, k),
    k => amount_at(stuff, area, after, k),
  )
}
