// What a moment of time does to a whole grid of cells.
import ./area {
  Stuff, amount_after_trade, amount_in, are_neighbors, has_come_from_within, is_at_most_damp,
  is_fenced, is_no_wetter_than, is_one_step, one_step_further, units_in,
}
import ./cell { Cell, damp }
import ./dye { dye_count }
import ./paper { Web }
import ./seep { seep }

// The claims' limit on the water that a cell loses to the air in a tick, unless it's heated.
pub const most_evaporated: u16 = 6

// What any amount of seeping may do.
pub spec fn is_fair_spread(before: [Cell], after: [Cell], width: Int) -> Bool {
  after.size == before.size
    and (every d in 0..dye_count { units_in(after, d) == units_in(before, d) })
    and (every i in 0..after.size { after[i].is_waxed == before[i].is_waxed })
    // Only wet cells have changed.
    and (every i in 0..after.size {
      if after[i].is_waxed or after[i].water == 0 { after[i] == before[i] }
    })
    // Water doesn't come from nowhere, and damp paper holds on to what it has.
    and (if is_at_most_damp(before) { after == before })
    // Neither water nor dye has crossed a fence of wax, and water has only leveled out.
    and (every area: List<Bool> {
      every stuff: Stuff {
        if is_fenced(area, before, width) { is_kept_in(stuff, area, before, after) }
      }
    })
    // Water hasn't piled up higher than it was.
    and (every area: List<Bool> {
      every level: Int {
        if is_fenced(area, before, width) and is_no_wetter_than(level, area, before) {
          is_no_wetter_than(level, area, after)
        }
      }
    })
}

// An area keeps all its water and dye, but the water above a level may sink below it.
spec fn is_kept_in(stuff: Stuff, area: [Bool], before: [Cell], after: [Cell]) -> Bool {
  (had, has) = (amount_in(stuff, area, before), amount_in(stuff, area, after))
  if stuff is :water_above(_) { has <= had } else { has == had }
}

// Lets each pair of neighbors seep once. No two pairs in a pass share a cell, so the order of the
// loops doesn't push the ink toward one corner, and nothing gets further than one step a pass.
pub fn spread(edit cells: List<Cell>, web: Web, width: Int, dither: u16) {
  require width > 0
  claim is_fair_spread(old cells, cells, width)
  claim has_come_from_within(4, old cells, cells, width)

  for first in 0..2 {
    // Each pass adds one step to how far anything has come.
    invariant has_come_from_within(2 * first, old cells, cells, width)

    spec before = cells
    seep_across(edit cells, web.across, width, first, dither)
    proof one_step_further(2 * first, old cells, before, cells, width)

    spec between = cells
    seep_down(edit cells, web.down, width, first, dither)

    // The prover can find this step by itself, but it's the other half of the argument.
    proof one_step_further(2 * first + 1, old cells, between, cells, width)
  }
}

// Pairs every other column, from the `first`, with the one on its right.
simd fn seep_across(edit cells: List<Cell>, links: [u8], width: Int, first: Size, dither: u16) {
  require width > 0
  claim is_fair_spread(old cells, cells, width)
  claim is_one_step(old cells, cells, width)

  for row in 0..cells.size / width {
    // The cells that are still to come haven't been touched, so nothing can move twice.
    invariant is_one_step(old cells, cells, width)
    invariant every i in row * width..cells.size { cells[i] == old cells[i] }

    for column in first..width - 1 by 2 {
      invariant is_one_step(old cells, cells, width)
      invariant every i in row * width + column..cells.size { cells[i] == old cells[i] }

      at = row * width + column
      seep_pair(edit cells, at, at + 1, width, links[at], dither)
    }
  }
}

// Pairs every other row, from the `first`, with the one below it.
simd fn seep_down(edit cells: List<Cell>, links: [u8], width: Int, first: Size, dither: u16) {
  require width > 0
  claim is_fair_spread(old cells, cells, width)
  claim is_one_step(old cells, cells, width)

  for row in first..cells.size / width - 1 by 2 {
    for at in row * width..(row + 1) * width {
      invariant is_one_step(old cells, cells, width)
      invariant every i in at..cells.size {
        (row + 1) * width <= i < at + width or cells[i] == old cells[i]
      }

      seep_pair(edit cells, at, at + width, width, links[at], dither)
    }
  }
}

inline fn seep_pair(edit cells: List<Cell>, i: Int, j: Int, width: Int, link: u8, dither: u16) {
  proved require are_neighbors(i, j, width)
  claim is_fair_spread(old cells, cells, width)

  // That alone would let the two swap their water, half of which would have to run uphill.
  claim if old cells[i].water >= old cells[j].water { cells[i].water >= cells[j].water }
  claim if old cells[j].water >= old cells[i].water { cells[j].water >= cells[i].water }

  cells.edit_two(i, j, (edit a, edit b) => seep(edit a, edit b, link, dither))
  prove every area: List<Bool> {
    every stuff: Stuff {
      if is_fenced(area, old cells, width) { is_kept_in(stuff, area, old cells, cells) }
    }
  } by {
    amount_after_trade(stuff, area, old cells, cells, i, j)
  }
}

// A puddle loses more than a film does. Damp paper has nothing left to show, so it's hurried along.
pub fn evaporate(edit cells: List<Cell>, heat: u16) {
  claim cells.size == old cells.size
  claim every d in 0..dye_count { units_in(cells, d) == units_in(old cells, d) }
  claim every i in 0..cells.size {
    old cells[i].water - max(heat, most_evaporated)
        <= cells[i].water
        <= max(old cells[i].water - heat, 0)
      and cells[i] == Cell { ..old cells[i], water: cells[i].water }
  }

  for edit cell in cells {
    if cell.is_dry() { continue }
    cell.lose_water(max(heat, if cell.water <= damp { 6 } else { 2 + cell.water / 16_384 }))
  }
}
