// A sheet of paper and all that's on it. Only this module can change one.
import ./area {
  amount_in, has_come_from_within, has_not_gained, is_at_most_damp, is_fenced, is_near,
  is_no_wetter_than, is_same_beyond, units_in,
}
import ./cell { Cell, Pressure, Touch, is_fair_touch }
import ./dab { Dab, is_same_outside }
import ./dye { Dyes, dye_count }
import ./paper { Paper, Web }
import ./point { Point }
import ./spread { evaporate, most_evaporated, spread }
import ./wash { Coat, edge_width, has_taken, share_at_edge }

// This is 2^16 divided by the golden ratio, so its multiples are spread evenly over a u16.
const dither_step = 40_503

// It would take years to blot this much, and it leaves room to count over a hundred times more.
const most_blotted = 1 << 56

// Units of each dye, in the order of `Dye.all`.
pub type Totals = [Int; dye_count]

// The cells are in rows, from the top left.
pub type Sheet {
  pub readonly paper: Paper,
  pub readonly cells: List<Cell>,
  pub readonly inked: Totals = [0; dye_count],
  pub readonly blotted: Totals = [0; dye_count],
  web: Web,
  dither: u16 = 0,
}
  claim @cells.size == @paper.width * @paper.height
  // Every unit of dye that was put on the sheet is still there, unless it has been blotted off.
  claim every d in 0..dye_count { units_in(@cells, d) == @inked[d] - @blotted[d] }
  claim every d in 0..dye_count { @blotted[d] >= 0 }
  // There's never any water on wax.
  claim every cell in @cells {
    if cell.is_waxed { cell.water == 0 }
  }
  // Only a dab or a coat changes how much of a dye there is, whatever methods are added later.
  claim every method except [dab, touch, lay_coat, add_dyes] {
    @inked == old @inked and @blotted == old @blotted
  }

pub fn Sheet.new(paper: Paper) -> Sheet {
  Sheet { paper, cells: List.filled(paper.cell_count(), Cell {}), web: paper.web() }
}

// Gives none if no sheet could be like this.
pub fn Sheet.restored(paper: Paper, cells: [Cell], blotted: Totals) -> Sheet? {
  claim (result is not none)
    == (cells.size == paper.width * paper.height
      and (every cell in cells { not cell.is_waxed or cell.water == 0 })
      and (every d in 0..dye_count { 0 <= blotted[d] <= 1 << 56 }))
  claim if result is some(sheet) {
    sheet.paper == paper and sheet.cells == cells and sheet.blotted == blotted
  }

  if cells.size != paper.cell_count() { return none }
  if cells.any(cell => cell.is_waxed and not cell.is_dry()) { return none }
  if blotted.any(units => not (0 <= units <= most_blotted)) { return none }
  var inked = blotted
  for d in 0..dye_count { inked[d] += cells.sum(cell => Int(cell.dyes[d])) }
  Sheet { paper, cells, inked, blotted, web: paper.web() }
}

pub fn Sheet.index_at(self, point: Point) -> Int? {
  (column, row) = try @paper.cell_under(point)
  row * @paper.width + column
}

pub fn Sheet.cell_at(self, point: Point) -> Cell? { @cells[try @index_at(point)] }

pub fn Sheet.is_wet_under(self, dab: Dab) -> Bool {
  (left, right) = dab.columns(@paper.width)
  (top, bottom) = dab.rows(@paper.height)
  for row in top..bottom {
    for column in left..right {
      is_wet = not @cells[row * @paper.width + column].is_dry()
      if is_wet and dab.pressure_at(column, row) > 0 { return true }
    }
  }

  false
}

// If `within` is given, it has a Bool for each cell, and only those that are true may change.
pub fn Sheet.dab(edit self, dab: Dab, within: [Bool]? = none) {
  require within is none or within?.size == @cells.size
  claim @paper == old @paper
  claim if within is some(area) { is_same_beyond(area, old @cells, @cells) }
  claim every i in 0..@cells.size { is_fair_touch(old @cells[i], @cells[i], dab.touch) }
  claim is_same_outside(dab.center, dab.radius, old @cells, @cells, @paper.width)
  claim dab.touch is :blot or @blotted == old @blotted
  claim dab.touch is :ink(_, _) or @inked == old @inked
  claim every d in 0..dye_count {
    @inked[d] >= old @inked[d] and @blotted[d] >= old @blotted[d]
  }

  (left, right) = dab.columns(@paper.width)
  (top, bottom) = dab.rows(@paper.height)
  for row in top..bottom {
    for column in left..right {
      at = row * @paper.width + column
      if within is some(area) and not area[at] { continue }

      // Most of what's under a moving brush is as wet as it would make it.
      if dab.touch is :water(level) and @cells[at].water >= level { continue }
      @touch(at, dab.touch, dab.pressure_at(column, row))
    }
  }
}

fn Sheet.touch(edit self, at: Int, touch: Touch, pressure: Pressure) {
  before = copy @cells[at]
  @cells[at].touch(touch, pressure)
  for d in 0..dye_count {
    gained = Int(@cells[at].dyes[d]) - before.dyes[d]
    if gained > 0 { @inked[d] += gained } else { @blotted[d] -= gained }
  }
}

// Lays a stroke's coat under a dab that has just wetted the paper. Wax is never wet, so it gets
// none.
pub fn Sheet.lay_coat(edit self, edit coat: Coat, dab: Dab, within: [Bool]) {
  require within.size == @cells.size and coat.laid.size == @cells.size
  claim @paper == old @paper and @blotted == old @blotted
  claim every d in 0..dye_count { @inked[d] >= old @inked[d] }
  claim coat.whole == old coat.whole and has_taken(old coat, coat, old @cells, @cells)
  claim is_same_beyond(within, old @cells, @cells)
  claim is_same_outside(dab.center, dab.radius, old @cells, @cells, @paper.width)
  claim every i in 0..@cells.size {
    @cells[i] == old @cells[i]
      or (@cells[i].water > 0 and @cells[i] == Cell { ..old @cells[i], dyes: @cells[i].dyes })
  }

  edge = Dab { ..dab, rim: edge_width }
  (left, right) = dab.columns(@paper.width)
  (top, bottom) = dab.rows(@paper.height)
  for row in top..bottom {
    in_row = coat.in_row(row, @paper.height)
    for column in left..right {
      at = row * @paper.width + column
      if coat.laid[at] == in_row or not within[at] or @cells[at].is_dry() { continue }
      pressure = edge.pressure_at(column, row)
      if pressure == 0 { continue }
      share = share_at_edge(pressure, @web.prominence(at, @paper.kind))
      @add_dyes(at, coat.top_up(at, in_row, share))
    }
  }
}

// A cell takes what fits, and only that is counted.
fn Sheet.add_dyes(edit self, at: Int, dyes: Dyes) {
  claim @paper == old @paper and @blotted == old @blotted
  claim every i in 0..@cells.size { i == at or @cells[i] == old @cells[i] }
  claim @cells[at] == Cell { ..old @cells[at], dyes: @cells[at].dyes }
  claim every d in 0..dye_count {
    @cells[at].dyes[d] == min(old @cells[at].dyes[d] + dyes[d], 65_535)
      and @inked[d] >= old @inked[d]
  }

  for d in 0..dye_count {
    taken = min(dyes[d], u16.max_value() - @cells[at].dyes[d])
    @cells[at].dyes[d] += taken
    @inked[d] += taken
  }
}

// What a moment of time may do to a sheet, if at most `loss` evaporates from each cell.
pub spec fn is_fair_tick(before: Sheet, after: Sheet, loss: u16) -> Bool {
  (was, now, width) = (before.cells, after.cells, before.paper.width)
  after.paper == before.paper
    and (every i in 0..now.size { now[i].is_waxed == was[i].is_waxed })
    // Time neither makes nor loses any dye.
    and (every d in 0..dye_count { units_in(now, d) == units_in(was, d) })
    // No water or dye gets into an area that wax fences off. The rest of the sheet is such an area
    // too, so none gets out. And within each, water only levels out.
    and (every area: List<Bool> {
      if is_fenced(area, was, width) { has_not_gained(area, was, now) }
    })
    // An area loses no more water than evaporates from its cells.
    and (every area: List<Bool> {
      if is_fenced(area, was, width) {
        amount_in(:water, area, now) >= amount_in(:water_above(loss), area, was)
      }
    })
    // Nothing jumps, or hops over wax that fences nothing off, and water comes from wetter paper.
    and has_come_from_within(4, was, now, width)
    // A dry cell doesn't change unless it gets wet.
    and (every i in 0..now.size {
      if was[i].water == 0 and now[i].water == 0 { now[i] == was[i] }
    })
    // And it only gets wet if there's water near it.
    and (every i in 0..now.size { now[i] == was[i] or is_near(:water, i, 4, was, width) })
    // A dry sheet doesn't change at all.
    and (if every cell in was { cell.water == 0 } { now == was })
    // One that's no more than damp only dries.
    and (if is_at_most_damp(was) {
      every i in 0..now.size { now[i].dyes == was[i].dyes and now[i].water <= was[i].water }
    })
    // A dry area that wax fences off stays dry, however wet it is outside.
    and (every area: List<Bool> {
      if is_fenced(area, was, width) and is_no_wetter_than(0, area, was) {
        is_no_wetter_than(0, area, now)
      }
    })
}

// Lets a moment pass. Each wet cell loses at least `heat` units of its water.
pub fn Sheet.tick(edit self, heat: u16 = 0) {
  claim @inked == old @inked and @blotted == old @blotted
  claim is_fair_tick(old self, self, max(heat, most_evaporated))

  // Full heat stops everything at once: the sheet is left dry, with all its dye just where it was.
  claim if heat == u16.max_value() {
    every i in 0..@cells.size { @cells[i] == Cell { ..old @cells[i], water: 0 } }
  }

  evaporate(edit @cells, heat)

  // Evaporation only takes water away, and `spread` keeps what a fenced area has.
  prove every area: List<Bool> { has_not_gained(area, old @cells, @cells) }
  prove every area: List<Bool> {
    amount_in(:water, area, @cells)
      >= amount_in(:water_above(max(heat, most_evaporated)), area, old @cells)
  }

  @dither +%= dither_step
  spread(edit @cells, @web, @paper.width, @dither)
}
