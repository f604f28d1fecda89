// The sheet and the tool that's on it. This module runs as Wasm, and the page holds an Easel as a
// handle, so that only commands and pictures are copied between them.
import extra/undo
import ./area { is_at_most_damp, is_island, is_no_wetter_than, is_on_island, units_in }
import ./cell { Cell }
import ./dab { Dab }
import ./dye { dye_count, no_dyes }
import ./footprint { is_fair_drag, is_fair_press }
import ./island {
  bare_cell_under, has_kept_to_its_area, has_spared_islands, is_hand_on_island,
  only_wax_moves_areas,
}
import ./mirror { Wing }
import ./packing { pack, unpack }
import ./paper { Paper }
import ./picture { Picture, grain_of, is_picture_of, picture_of }
import ./point { Point }
import ./reach { mainland }
import ./sheet { Sheet, Totals, is_fair_tick }
import ./spread { most_evaporated }
import ./stroke { Stroke, wash_water }
import ./tool { Grip, Tool, is_fair_use }
import ./wash { has_taken, laid_on, units_in_coat }

// Each step is a whole sheet, of about 3 MB.
const undo_steps = 20

// `remember` marks the moment that the next `undo` goes back to. `lesson_sheet` sets the painter's
// own sheet aside, until `undo` brings it back or `join` makes the lesson's theirs.
pub type Command =
  | press(Grip, Point)
  | drag(Point)
  | lift
  | tick
  | soak
  | dry
  | new_sheet(Paper)
  | lesson_sheet(Paper)
  | join
  | remember
  | undo
  | redo

fn Command.swaps_sheet(self) -> Bool { self is :new_sheet(_) | :lesson_sheet(_) | :undo | :redo }

// What the page needs to know about the easel, besides how it looks. `has_painting` is whether the
// painter's own sheet has any dye or wax, even while a lesson's is showing.
pub data Report {
  paper: Paper,
  wet_cells: Int = 0,
  is_pressed: Bool = false,
  has_painting: Bool = false,
  can_undo: Bool = false,
  can_redo: Bool = false,
  on_sheet: Totals = [0; dye_count],
  blotted: Totals = [0; dye_count],
}

// Whether time would pass without changing anything.
pub fn Report.is_still(self) -> Bool { @wet_cells == 0 and not @is_pressed }

// It's rounded up, so that only a dry sheet has 0.
pub fn Report.wet_percent(self) -> Int { (@wet_cells * 100).ceil_div(@paper.cell_count()) }

pub unique type Easel {
  sheet: Sheet,
  stroke: Stroke? = none,
  set_aside: Sheet? = none,
  history: undo.History<Sheet> = undo.History<Sheet>.new(max_steps: undo_steps),
}
  claim if @stroke is some(stroke) { stroke.fits(@sheet) }

export fn Easel.new(paper: Paper) -> Easel { Easel { sheet: Sheet(paper) } }

// The painter's own sheet, even while a lesson's is showing.
fn Easel.own_sheet(self) -> read Sheet {
  if @set_aside is some(own) { own } else { @sheet }
}

export fn Easel.packed(self) -> List<u8> {
  claim result == pack(@set_aside else @sheet)

  pack(@own_sheet())
}

// Returns false, and keeps its own sheet, if the bytes aren't one.
export fn Easel.restore(edit self, contents: [u8]) -> Bool {
  claim result or @sheet == old @sheet

  @sheet = unpack(contents) else return false
  @stroke = none
  true
}

export fn Easel.run(edit self, command: Command) {
  // Each command does its own job to the sheet, and nothing else.
  claim is_fair_outcome(command, old @stroke, old @sheet, @sheet)

  // Short of swapping the sheet, nothing but the blotter takes any dye off it.
  claim if not command.swaps_sheet() and not @holds(:blotter) {
    every d in 0..dye_count { units_in(@sheet.cells, d) >= units_in(old @sheet.cells, d) }
  }

  // And nothing but Ink and Wash adds any.
  claim if not command.swaps_sheet() and not @holds(:ink) and not @holds(:wash) {
    every d in 0..dye_count { units_in(@sheet.cells, d) <= units_in(old @sheet.cells, d) }
  }

  // The tool that was pressed stays with the hand, until it's lifted or the sheet is swapped.
  claim has_followed_hand(command, old @stroke, @stroke)

  // And it remembers where it was pressed.
  claim if @stroke is some(stroke) {
    if command is :press(_, at) {
      identical(stroke.origin, at)
    } else {
      identical(some(stroke.origin), old @stroke?.origin)
    }
  }

  // A dry island stays dry, and its dye unchanged, unless Water, Ink or Wash begins on it.
  claim if not command.swaps_sheet() { has_left_dry_islands(@stroke, old @sheet, @sheet) }

  // Wash adds to each cell just what it counts as laid there, from the press until the lift.
  claim if @stroke is some(stroke) {
    is_fair_wash(command, old @stroke, stroke, old @sheet, @sheet)
  }

  // And that never comes to more than one coat.
  claim if @stroke is some(stroke) {
    every i in 0..@sheet.cells.size {
      every d in 0..dye_count {
        laid_on(stroke.coat, i, d) <= units_in_coat(stroke.grip.wash, stroke.grip.mix, d)
      }
    }
  }

  // Damp leaves a dry sheet no more than damp, and no dye moves on such a sheet, then or as it
  // dries.
  claim if not command.swaps_sheet()
      and command is not :soak
      and is_at_most_damp(old @sheet.cells) {
    has_kept_damp_dye_still(command, old @stroke, @stroke, old @sheet, @sheet)
  }

  // Until the painter joins in, a lesson changes neither their sheet nor what Undo and Redo hold.
  spec was_lesson = old @set_aside is not none
  claim if command is :lesson_sheet(_) or (was_lesson and command is not :join) {
    @own_sheet() == old @own_sheet() and identical(@history, old @history)
  }

  // A lesson lasts until they join in, or go back to their own sheet.
  claim (@set_aside is not none)
    == (command is :lesson_sheet(_) or (was_lesson and command is not :join | :undo))

  // A stroke doesn't carry over to another sheet.
  if command.swaps_sheet() { @stroke = none }
  match command {
    :press(grip, at) => @stroke = Stroke.start(edit @sheet, grip, at)
    :drag(to) => if edit @stroke is some(stroke) { stroke.drag(edit @sheet, to) }
    :lift => @stroke = none
    :tick => @tick()
    :soak => @soak()
    :dry => @sheet.tick(heat: u16.max_value())
    :new_sheet(paper) => @sheet = Sheet(paper)
    :lesson_sheet(paper) => {
      shown = replace(edit @sheet, Sheet(paper))
      if @set_aside is none { @set_aside = shown }
    }
    :join => if @set_aside.take() is some(own) { @history.record(own) }
    :remember => if @set_aside is none { @history.record(@sheet) }
    :undo => if @set_aside.take() is some(own) { @sheet = own } else { @history.undo(edit @sheet) }
    :redo => if @set_aside is none { @history.redo(edit @sheet) }
  }

  // A sheet's dye is what was inked less what was blotted, so those counts settle the totals.
  prove if not command.swaps_sheet() and not @holds(:ink) and not @holds(:wash) {
    every d in 0..dye_count {
      @sheet.inked[d] == old @sheet.inked[d] and @sheet.blotted[d] >= old @sheet.blotted[d]
    }
  }

  prove if not command.swaps_sheet() and not @holds(:blotter) {
    every d in 0..dye_count {
      @sheet.inked[d] >= old @sheet.inked[d] and @sheet.blotted[d] == old @sheet.blotted[d]
    }
  }

  // No wax moves while a wet tool is on the paper, so its reaches are still right.
  proof if @stroke is some(stroke) and stroke.grip.tool is :water | :ink | :wash {
    only_wax_moves_areas(stroke.origin, old @sheet, @sheet)
  }
}

// What a command may do to the sheet. `stroke` is the tool that was on the paper.
spec fn is_fair_outcome(command: Command, stroke: Stroke?, before: Sheet, after: Sheet) -> Bool {
  match command {
    :press(grip, at) => is_fair_press(grip, at, before, after)
      and has_kept_to_its_area(grip, at, before, after)
      and has_spared_islands(grip, at, before, after)
    :drag(to) => if stroke is some(held) {
      is_fair_drag(held.grip, held.at, to, before, after)
        and has_kept_to_its_area(held.grip, held.origin, before, after)
        and has_spared_islands(held.grip, held.origin, before, after)
    } else {
      after == before
    }
    // A tool that's held down presses again, and then time passes.
    :tick => if stroke is some(held) {
      any pressed: Sheet {
        is_fair_press(held.grip, held.at, before, pressed)
          and has_kept_to_its_area(held.grip, held.origin, before, pressed)
          and has_spared_islands(held.grip, held.origin, before, pressed)
          and is_fair_tick(pressed, after, most_evaporated)
      }
    } else {
      is_fair_tick(before, after, most_evaporated)
    }
    :soak => after.paper == before.paper and every i in 0..after.cells.size {
      is_fair_use(:water, before.cells[i], after.cells[i])
        and (after.cells[i] == before.cells[i]
          or not is_on_island(i, before.cells, before.paper.width))
    }
    :dry => after.paper == before.paper
      and every i in 0..after.cells.size { after.cells[i] == Cell { ..before.cells[i], water: 0 } }
    :new_sheet(paper) | :lesson_sheet(paper) => after.paper == paper
      and every cell in after.cells { cell == Cell {} }
    :lift | :join | :remember => after == before
    // Which sheet these bring back is only tested.
    :undo | :redo => true
  }
}

// What a command may do with the tool. The stroke `was` on the paper before it, and is `now`.
spec fn has_followed_hand(command: Command, was: Stroke?, now: Stroke?) -> Bool {
  match command {
    :press(grip, at) => now is some(stroke) and stroke.grip == grip and identical(stroke.at, at)
    :drag(to) => now?.grip == was?.grip and not (now is some(stroke) and stroke.lags_behind(to))
    :tick | :soak | :dry | :join | :remember =>
      now?.grip == was?.grip and identical(now?.at, was?.at)
    :lift | :new_sheet(_) | :lesson_sheet(_) | :undo | :redo => now is none
  }
}

// Whether each dry island that the stroke isn't painting in is still dry, with the dye that it had.
spec fn has_left_dry_islands(stroke: Stroke?, before: Sheet, after: Sheet) -> Bool {
  after.paper == before.paper and every area: List<Bool> {
    if is_island(area, before.cells, before.paper.width)
        and is_no_wetter_than(0, area, before.cells)
        and not is_painting_in(area, stroke, before) {
      every i in 0..area.size {
        if area[i] {
          after.cells[i].water == 0 and after.cells[i].dyes == before.cells[i].dyes
        }
      }
    }
  }
}

// Whether the stroke is one of Water, Ink or Wash that began in the area, with either of its wings,
// and whose hand pressed on an island.
spec fn is_painting_in(area: [Bool], stroke: Stroke?, sheet: Sheet) -> Bool {
  stroke is some(held) and held.grip.tool is :water | :ink | :wash and any wing: Wing {
    (wing == :hand or held.grip.is_mirrored)
      and is_hand_on_island(held.origin, sheet)
      and bare_cell_under(wing, held.origin, sheet) is some(start)
      and 0 <= start < area.size
      and area[start]
  }
}

// What a command may do with a stroke's coat, with `was` and `now` as above.
spec fn is_fair_wash(
  command: Command,
  was: Stroke?,
  now: Stroke,
  before: Sheet,
  after: Sheet,
) -> Bool {
  match command {
    :press(_, _) => now.has_washed(none, before, after)
    :drag(_) => now.has_washed(was?.coat, before, after)
    :tick => any pressed: Sheet {
      now.has_washed(was?.coat, before, pressed) and is_fair_tick(pressed, after, most_evaporated)
    }
    else => now.coat == was?.coat
  }
}

// Whether the sheet is still no more than damp, and its dye has only changed by a Damp stroke's
// coat. It asks nothing of any other stroke.
spec fn has_kept_damp_dye_still(
  command: Command,
  was: Stroke?,
  now: Stroke?,
  before: Sheet,
  after: Sheet,
) -> Bool {
  if now is some(stroke) {
    if stroke.grip.tool == :wash and stroke.grip.wash.is_damp {
      earlier = if command is :press(_, _) { none } else { was?.coat }
      is_at_most_damp(after.cells) and has_taken(earlier, stroke.coat, before.cells, after.cells)
    }
  } else {
    is_at_most_damp(after.cells)
      and after.cells.size == before.cells.size
      and every i in 0..after.cells.size { after.cells[i].dyes == before.cells[i].dyes }
  }
}

spec fn Easel.holds(self, tool: Tool) -> Bool {
  @stroke is some(stroke) and stroke.grip.tool == tool
}

fn Easel.tick(edit self) {
  claim is_fair_outcome(:tick, old @stroke, old @sheet, @sheet)
  claim if @stroke is some(stroke) { is_fair_wash(:tick, old @stroke, stroke, old @sheet, @sheet) }
  claim @holds(:blotter) or @sheet.blotted == old @sheet.blotted
  claim @holds(:ink) or @holds(:wash) or @sheet.inked == old @sheet.inked
  claim every d in 0..dye_count {
    @sheet.inked[d] >= old @sheet.inked[d] and @sheet.blotted[d] >= old @sheet.blotted[d]
  }

  if edit @stroke is some(stroke) { stroke.hold(edit @sheet) }
  @sheet.tick()

  // Neither a wet tool nor time moves any wax, so the stroke's reaches are still right.
  proof if @stroke is some(stroke) and stroke.grip.tool is :water | :ink | :wash {
    only_wax_moves_areas(stroke.origin, old @sheet, @sheet)
  }
}

fn Easel.soak(edit self) {
  claim is_fair_outcome(:soak, old @stroke, old @sheet, @sheet)
  claim @sheet.inked == old @sheet.inked and @sheet.blotted == old @sheet.blotted

  land = mainland(@sheet.cells, @sheet.paper.width)
  @sheet.dab(Dab.all_over(@sheet.paper, :water(wash_water)), within: land)

  // Water moves no wax, so the reaches of a stroke that's on the paper are still right.
  proof if @stroke is some(stroke) { only_wax_moves_areas(stroke.origin, old @sheet, @sheet) }
}

export fn Easel.report(self) -> Report {
  // The figures that the page shows are what a count of every cell would give.
  claim every d in 0..dye_count { result.on_sheet[d] == units_in(@sheet.cells, d) }
  claim result.wet_cells == @sheet.cells.count(cell => cell.water > 0)
  claim result.blotted == @sheet.blotted
  claim result.has_painting
    == any cell in (@set_aside else @sheet).cells { cell.is_waxed or cell.dyes != [0; dye_count] }

  var on_sheet = @sheet.inked
  for d in 0..dye_count { on_sheet[d] -= @sheet.blotted[d] }
  Report {
    paper: @sheet.paper,
    wet_cells: @sheet.cells.count(cell => not cell.is_dry()),
    is_pressed: @stroke is not none,
    has_painting: @own_sheet().cells.any(cell => cell.is_waxed or cell.dyes != no_dyes),
    can_undo: @set_aside is not none or @history.can_undo(),
    can_redo: @set_aside is none and @history.can_redo(),
    on_sheet,
    blotted: @sheet.blotted,
  }
}

// Whether the tool that's on the paper is wax, and has left a gap.
export fn Easel.has_wax_slid(self) -> Bool { @stroke is some(stroke) and stroke.has_slid }

export fn Easel.picture(self) -> Picture {
  claim is_picture_of(@sheet.paper, @sheet.cells, result)

  picture_of(@sheet.paper, @sheet.cells)
}

export fn Easel.paper(self) -> Paper { @sheet.paper }

export fn Easel.grain(self) -> Picture { grain_of(@sheet.paper) }
