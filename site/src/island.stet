// The island rule, which says what part of a sheet a stroke of Water, Ink or Wash may change. The
// rule comes first, in the terms that claims use, and then the code that follows it. They look
// alike, and are kept apart so that one slip can't change both.
import ./area { are_connected, is_fenced, is_on_island }
import ./mirror { Wing }
import ./point { Point }
import ./reach { area_around, mainland }
import ./sheet { Sheet }
import ./tool { Grip }

// Whether a wing of Water, Ink or Wash that was pressed at `origin` may change cell `i`. One that
// would begin on an island without the hand counts as pressed on wax.
pub spec fn is_open_to(wing: Wing, origin: Point, i: Int, sheet: Sheet) -> Bool {
  if bare_cell_under(wing, origin, sheet) is some(start)
      and (is_hand_on_island(origin, sheet)
        or not is_on_island(start, sheet.cells, sheet.paper.width)) {
    are_connected(start, i, sheet.cells, sheet.paper.width)
  } else {
    not is_on_island(i, sheet.cells, sheet.paper.width)
  }
}

// Whether a stroke of Water, Ink or Wash has changed only the cells that are open to it.
pub spec fn has_kept_to_its_area(grip: Grip, origin: Point, before: Sheet, after: Sheet) -> Bool {
  if grip.tool is :water | :ink | :wash {
    after.cells.size == before.cells.size and every i in 0..after.cells.size {
      after.cells[i] == before.cells[i]
        or is_open_to(:hand, origin, i, before)
        or (grip.is_mirrored and is_open_to(:mirror, origin, i, before))
    }
  }
}

// Whether it has changed no island, unless the hand pressed on one. Mirror makes no difference.
pub spec fn has_spared_islands(grip: Grip, origin: Point, before: Sheet, after: Sheet) -> Bool {
  if grip.tool is :water | :ink | :wash and not is_hand_on_island(origin, before) {
    after.cells.size == before.cells.size and every i in 0..after.cells.size {
      after.cells[i] == before.cells[i] or not is_on_island(i, before.cells, before.paper.width)
    }
  }
}

// The cell under a wing when the hand is at a place, unless that's on wax or off the sheet.
pub spec fn bare_cell_under(wing: Wing, hand: Point, sheet: Sheet) -> Int? {
  (column, row) = try sheet.paper.cell_under(hand)
  width = sheet.paper.width
  at = row * width + (if wing == :mirror { width - 1 - column } else { column })
  if 0 <= at < sheet.cells.size and not sheet.cells[at].is_waxed { at } else { none }
}

pub spec fn is_hand_on_island(hand: Point, sheet: Sheet) -> Bool {
  bare_cell_under(:hand, hand, sheet) is some(at)
    and is_on_island(at, sheet.cells, sheet.paper.width)
}

pub proof fn only_wax_moves_areas(origin: Point, before: Sheet, after: Sheet) {
  require after.paper == before.paper
  require every i in 0..after.cells.size { after.cells[i].is_waxed == before.cells[i].is_waxed }
  claim every i in 0..after.cells.size {
    every wing: Wing {
      is_open_to(wing, origin, i, after) == is_open_to(wing, origin, i, before)
    }
  }

  prove every area: List<Bool> {
    is_fenced(area, after.cells, after.paper.width)
      == is_fenced(area, before.cells, before.paper.width)
  }
}

// Only a stroke of wax can move the bounds of an area, so this holds until the tool is lifted.
pub fn reach_from(grip: Grip, wing: Wing, origin: Point, sheet: Sheet) -> List<Bool>? {
  claim (result is not none) == (grip.tool.is_wet() and grip.has(wing))
  claim if result is some(reach) {
    reach.size == sheet.cells.size and every i in 0..reach.size {
      if reach[i] { is_open_to(wing, origin, i, sheet) }
    }
  }

  if not grip.tool.is_wet() or not grip.has(wing) { return none }
  match wing {
    :hand => reach_of_hand(origin, sheet)
    :mirror => reach_of_mirror(origin, sheet)
  }
}

// The hand gets the area that it presses on, whether or not that's an island.
fn reach_of_hand(origin: Point, sheet: Sheet) -> List<Bool> {
  start = start_of(:hand, origin, sheet) else return mainland(sheet.cells, sheet.paper.width)
  area_around(start, sheet.cells, sheet.paper.width)
}

// The mirrored wing only gets an island if the hand presses on one too.
fn reach_of_mirror(origin: Point, sheet: Sheet) -> List<Bool> {
  land = mainland(sheet.cells, sheet.paper.width)
  start = start_of(:mirror, origin, sheet) else return land
  is_from_island = start_of(:hand, origin, sheet) is some(at) and not land[at]
  if land[start] or is_from_island {
    area_around(start, sheet.cells, sheet.paper.width)
  } else {
    land
  }
}

// The cell in which a wing is pressed, unless that's on wax or off the sheet.
fn start_of(wing: Wing, origin: Point, sheet: Sheet) -> Int? {
  (column, row) = try sheet.paper.cell_under(origin)
  at = row * sheet.paper.width + wing.column(column, sheet.paper.width)
  if sheet.cells[at].is_waxed { none } else { at }
}
