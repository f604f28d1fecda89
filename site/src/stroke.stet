// Turns the movements of a hand into dabs.
import math { tau }
import ./area { are_connected, is_fenced, is_on_island }
import ./cell { Touch, damp }
import ./dab { Dab, is_in_reach }
import ./dye { dye_count }
import ./ink { dyes_of }
import ./mirror { Wing }
import ./paper { Side }
import ./point { Point }
import ./reach { area_around, mainland }
import ./sheet { Sheet }
import ./tool { Grip, Tool, is_fair_use }
import ./wash { Coat, has_taken, units_in_coat }

// The water that a pen leaves on dry paper, that a moving brush leaves, and that a puddle holds.
const line_water = 2700
pub const wash_water = 5800
const puddle_water = 44_000

// How fast a puddle deepens under a brush that's held still.
const puddle_water_per_tick = 400

// A brush that pauses for fewer ticks than this is only between two movements of the pointer.
const pause_ticks = 25

const dryer_water_per_dab = 800

// A tool that's on the paper. It was pressed at `origin`, and `at` is where it last dabbed. Each
// wing of Water, Ink and Wash only changes the cells in its own one of the `reaches`, and the other
// tools have no such limit. Only Wash has a `coat`, which the wings share, so that they leave just
// one where they overlap. Wax `has_slid` once it has met wet paper, where it leaves a gap.
pub type Stroke {
  pub readonly grip: Grip,
  pub readonly origin: Point,
  pub readonly reaches: [List<Bool>?; 2],
  pub readonly at: Point,
  pub readonly coat: Coat?,
  pub readonly has_slid: Bool = false,
  resting_ticks: Int = 0,
}
  claim (@coat is not none) == (@grip.tool == :wash)
  claim if @coat is some(coat) {
    every d in 0..dye_count { coat.whole[d] == units_in_coat(@grip.wash, @grip.mix, d) }
  }
  claim every wing: Wing {
    (@reaches[Int(wing)] is not none) == (@grip.tool.is_wet() and @grip.has(wing))
  }

// Whether cell `i` is under a tool, or under its mirrored place if it's mirrored.
pub spec fn is_under(grip: Grip, at: Point, i: Int, width: Side) -> Bool {
  is_under_wing(:hand, grip, at, i, width)
    or (grip.is_mirrored and is_under_wing(:mirror, grip, at, i, width))
}

pub spec fn is_under_wing(wing: Wing, grip: Grip, at: Point, i: Int, width: Side) -> Bool {
  center = if wing == :mirror { Point(F64(width) - at.x, at.y) } else { at }
  is_in_reach(i % width, i / width, center, grip.radius())
}

// Whether a tool has only done its own job, and only to the cells under it.
pub spec fn is_fair_press(grip: Grip, at: Point, before: Sheet, after: Sheet) -> Bool {
  after.paper == before.paper and every i in 0..after.cells.size {
    is_fair_use(grip.tool, before.cells[i], after.cells[i])
      and (after.cells[i] == before.cells[i] or is_under(grip, at, i, before.paper.width))
  }
}

// The same for a tool that's drawn from one place toward another.
pub spec fn is_fair_drag(grip: Grip, from: Point, to: Point, before: Sheet, after: Sheet) -> Bool {
  width = before.paper.width
  after.paper == before.paper and every i in 0..after.cells.size {
    is_fair_use(grip.tool, before.cells[i], after.cells[i])
      and (after.cells[i] == before.cells[i]
        or (grip.tool == :wash and is_under(grip, to, i, width))
        or any paces: Paces {
          is_under(grip, walked(paces, grip.radius() / 4.0, from, to), i, width)
        })
  }
}

// The cell under a wing when the hand is at a place, unless that's on wax or off the sheet.
pub spec fn bare_cell_under(wing: Wing, hand: Point, sheet: Sheet) -> Int? {
  (column, row) = try sheet.paper.cell_under(hand)
  width = sheet.paper.width
  at = row * width + (if wing == :mirror { width - 1 - column } else { column })
  if 0 <= at < sheet.cells.size and not sheet.cells[at].is_waxed { at } else { none }
}

pub spec fn is_hand_on_island(hand: Point, sheet: Sheet) -> Bool {
  bare_cell_under(:hand, hand, sheet) is some(at)
    and is_on_island(at, sheet.cells, sheet.paper.width)
}

// Whether a wing of Water, Ink or Wash that was pressed at `origin` may change cell `i`. One that
// would begin on an island without the hand counts as pressed on wax.
pub spec fn is_open_to(wing: Wing, origin: Point, i: Int, sheet: Sheet) -> Bool {
  if bare_cell_under(wing, origin, sheet) is some(start)
      and (is_hand_on_island(origin, sheet)
        or not is_on_island(start, sheet.cells, sheet.paper.width)) {
    are_connected(start, i, sheet.cells, sheet.paper.width)
  } else {
    not is_on_island(i, sheet.cells, sheet.paper.width)
  }
}

// Whether a stroke of Water, Ink or Wash has changed only the cells that are open to it.
pub spec fn has_kept_to_its_area(grip: Grip, origin: Point, before: Sheet, after: Sheet) -> Bool {
  if grip.tool is :water | :ink | :wash {
    after.cells.size == before.cells.size and every i in 0..after.cells.size {
      after.cells[i] == before.cells[i]
        or is_open_to(:hand, origin, i, before)
        or (grip.is_mirrored and is_open_to(:mirror, origin, i, before))
    }
  }
}

// Whether it has changed no island, unless the hand pressed on one. Mirror makes no difference.
pub spec fn has_spared_islands(grip: Grip, origin: Point, before: Sheet, after: Sheet) -> Bool {
  if grip.tool is :water | :ink | :wash and not is_hand_on_island(origin, before) {
    after.cells.size == before.cells.size and every i in 0..after.cells.size {
      after.cells[i] == before.cells[i] or not is_on_island(i, before.cells, before.paper.width)
    }
  }
}

// Whether its reaches are right for the wax on this sheet.
pub spec fn Stroke.fits(self, sheet: Sheet) -> Bool {
  every wing: Wing {
    if @reaches[Int(wing)] is some(reach) {
      reach.size == sheet.cells.size and every i in 0..reach.size {
        if reach[i] { is_open_to(wing, @origin, i, sheet) }
      }
    }
  }
}

pub spec fn Stroke.has_stayed_in_reach(self, earlier: Stroke, before: Sheet, after: Sheet) -> Bool {
  identical(@origin, earlier.origin)
    and @reaches == earlier.reaches
    and (if @grip.tool.is_wet() {
      after.cells.size == before.cells.size and every i in 0..after.cells.size {
        after.cells[i] == before.cells[i] or @may_change(:hand, i) or @may_change(:mirror, i)
      }
    })
}

pub spec fn Stroke.may_change(self, wing: Wing, i: Int) -> Bool {
  @reaches[Int(wing)] is some(reach) and (if 0 <= i < reach.size { reach[i] })
}

// Whether Wash has added just the dye that it has laid since its coat was `earlier`, and no puddle.
pub spec fn Stroke.has_washed(self, earlier: Coat?, before: Sheet, after: Sheet) -> Bool {
  if @grip.tool == :wash {
    has_taken(earlier, @coat, before.cells, after.cells) and every i in 0..after.cells.size {
      after.cells[i].water
        <= max(before.cells[i].water, if @grip.wash.is_damp { damp } else { wash_water })
    }
  }
}

pub proof fn only_wax_moves_areas(origin: Point, before: Sheet, after: Sheet) {
  require after.paper == before.paper
  require every i in 0..after.cells.size { after.cells[i].is_waxed == before.cells[i].is_waxed }
  claim every i in 0..after.cells.size {
    every wing: Wing {
      is_open_to(wing, origin, i, after) == is_open_to(wing, origin, i, before)
    }
  }

  prove every area: List<Bool> {
    is_fenced(area, after.cells, after.paper.width)
      == is_fenced(area, before.cells, before.paper.width)
  }
}

// Whether the hand is a quarter of the tool's radius away from it, or more. Wash mayn't lag at all.
pub spec fn Stroke.lags_behind(self, hand: Point) -> Bool {
  if @grip.tool == :wash { return not identical(@at, hand) }
  @at.distance_to(hand) >= @grip.radius() / 4.0
}

// Unlike an Int, this count has no limit.
pub spec data Paces { count: Int }

// Where so many paces of this length lead, each straight toward `to`.
pub spec fn walked(paces: Paces, length: F64, from: Point, to: Point) -> Point {
  decreases paces.count

  if paces.count <= 0 { return from }
  at = walked(Paces { count: paces.count - 1 }, length, from, to)
  if at.distance_to(to) >= length { at.toward(to, length / at.distance_to(to)) } else { at }
}

pub fn Stroke.start(edit sheet: Sheet, grip: Grip, at: Point) -> Stroke {
  claim result.grip == grip and identical(result.at, at)
  claim is_fair_press(grip, at, old sheet, sheet)
  claim identical(result.origin, at) and result.fits(old sheet)
  claim has_kept_to_its_area(grip, at, old sheet, sheet)
  claim result.has_washed(none, old sheet, sheet)

  reaches = [reach_from(grip, :hand, at, sheet), reach_from(grip, :mirror, at, sheet)]
  coat = if grip.tool == :wash { some(Coat(grip.wash, grip.mix, sheet.paper, at)) } else { none }
  var stroke = Stroke { grip, origin: at, reaches, at, coat }
  stroke.dab(edit sheet)
  stroke
}

// Only a stroke of wax can move the bounds of an area, so this holds until the tool is lifted.
fn reach_from(grip: Grip, wing: Wing, origin: Point, sheet: Sheet) -> List<Bool>? {
  claim (result is not none) == (grip.tool.is_wet() and grip.has(wing))
  claim if result is some(reach) {
    reach.size == sheet.cells.size and every i in 0..reach.size {
      if reach[i] { is_open_to(wing, origin, i, sheet) }
    }
  }

  if not grip.tool.is_wet() or not grip.has(wing) { return none }
  width = sheet.paper.width
  start = start_of(wing, origin, sheet) else return mainland(sheet.cells, width)

  // The mirrored wing may only begin on an island if the hand does too.
  if wing == :mirror {
    land = mainland(sheet.cells, width)
    is_from_island = start_of(:hand, origin, sheet) is some(at) and not land[at]
    if not land[start] and not is_from_island { return land }
  }

  area_around(start, sheet.cells, width)
}

// The cell in which a wing is pressed, unless that's on wax or off the sheet.
fn start_of(wing: Wing, origin: Point, sheet: Sheet) -> Int? {
  (column, row) = try sheet.paper.cell_under(origin)
  at = row * sheet.paper.width + wing.column(column, sheet.paper.width)
  if sheet.cells[at].is_waxed { none } else { at }
}

// The dabs are evenly spaced however fast the hand goes, so a line of wax has no gaps.
pub fn Stroke.drag(edit self, edit sheet: Sheet, to: Point) {
  claim @grip == old @grip and not @lags_behind(to)
  claim is_fair_drag(@grip, old @at, to, old sheet, sheet)
  claim @has_stayed_in_reach(old self, old sheet, sheet)
  claim @has_washed(old @coat, old sheet, sheet)
  claim @grip.tool == :blotter or sheet.blotted == old sheet.blotted
  claim @grip.tool is :ink | :wash or sheet.inked == old sheet.inked
  claim every d in 0..dye_count {
    sheet.inked[d] >= old sheet.inked[d] and sheet.blotted[d] >= old sheet.blotted[d]
  }

  spacing = @grip.radius() / 4.0
  spec var paces = Paces { count: 0 }
  while @at.distance_to(to) >= spacing {
    invariant paces.count >= 0 and identical(@at, walked(paces, spacing, old @at, to))
    invariant is_fair_drag(@grip, old @at, to, old sheet, sheet)
    invariant @has_stayed_in_reach(old self, old sheet, sheet)
    invariant @has_washed(old @coat, old sheet, sheet)

    spec paces = Paces { count: paces.count + 1 }
    @at = @at.toward(to, spacing / @at.distance_to(to))
    @resting_ticks = 0
    @dab(edit sheet)
  }

  // A coat has a crisp edge, so it would show if the brush stopped short or cut a corner.
  if @grip.tool == :wash {
    @at = to
    @dab(edit sheet)
  }
}

// A tool goes on working for as long as it's held down, so this is called at every tick.
pub fn Stroke.hold(edit self, edit sheet: Sheet) {
  claim @grip == old @grip and identical(@at, old @at)
  claim is_fair_press(@grip, @at, old sheet, sheet)
  claim @has_stayed_in_reach(old self, old sheet, sheet)
  claim @has_washed(old @coat, old sheet, sheet)

  @resting_ticks += 1
  @dab(edit sheet)
}

fn Stroke.dab(edit self, edit sheet: Sheet) {
  claim @grip == old @grip and identical(@at, old @at)
  claim is_fair_press(@grip, @at, old sheet, sheet)
  claim @has_stayed_in_reach(old self, old sheet, sheet)
  claim @has_washed(old @coat, old sheet, sheet)

  @dab_wing(edit sheet, :hand)
  if @grip.is_mirrored { @dab_wing(edit sheet, :mirror) }
}

fn Stroke.dab_wing(edit self, edit sheet: Sheet, wing: Wing) {
  require @grip.has(wing)
  claim @grip == old @grip and identical(@at, old @at)
  claim is_fair_press(@grip, @at, old sheet, sheet)
  claim @has_stayed_in_reach(old self, old sheet, sheet)
  claim @has_washed(old @coat, old sheet, sheet)

  // A wing can't paint in the other one's area, though it may pass over it.
  claim if @grip.tool.is_wet() {
    every i in 0..sheet.cells.size {
      sheet.cells[i] == old sheet.cells[i]
        or (@may_change(wing, i) and is_under_wing(wing, @grip, @at, i, sheet.paper.width))
    }
  }

  radius = @grip.radius()
  rim = max(radius * @grip.tool.softness, 2.0)
  dab = Dab { touch: @touch(sheet, wing), center: wing.place(@at, sheet.paper.width), radius, rim }
  if dab.touch is :wax and sheet.is_wet_under(dab) { @has_slid = true }
  sheet.dab(dab, within: @reaches[Int(wing)])
  if edit @coat is some(coat) and @reaches[Int(wing)] is some(reach) {
    sheet.lay_coat(edit coat, dab, reach)
  }
}

fn Stroke.touch(self, sheet: Sheet, wing: Wing) -> Touch {
  match @grip.tool {
    :water => :water(@brush_water())
    :ink => :ink(@pen_water(sheet, wing), dyes_of(@grip.mix))
    :wash => :water(if @grip.wash.is_damp { damp } else { wash_water })
    :wax => :wax
    :blotter => :blot
    :dryer => :heat(dryer_water_per_dab)
  }
}

fn Stroke.brush_water(self) -> u16 {
  u16(min(wash_water + max(@resting_ticks - pause_ticks, 0) * puddle_water_per_tick, puddle_water))
}

// Wet paper pulls ink out of a pen, and the wetter it is the harder it pulls.
fn Stroke.pen_water(self, sheet: Sheet, wing: Wing) -> u16 {
  u16(min(line_water + max(@water_around(sheet, wing) - line_water, 0) * 22, puddle_water))
}

// How wet the paper is just outside the tool. It's the lower median of a ring of places, so that
// the wet line behind a pen doesn't count.
fn Stroke.water_around(self, sheet: Sheet, wing: Wing) -> Int {
  headings = List.filled_by(8, i => F64(i) * tau / 8.0)
  levels = headings.filter_map(heading => @water_toward(sheet, wing, heading)).sorted()
  if levels.is_empty() { 0 } else { levels[(levels.size - 1) / 2] }
}

// The water at one place on that ring, or none if it's off the sheet. Water that's behind wax, or
// out of the wing's reach, can't pull at the pen, so that place counts as dry.
fn Stroke.water_toward(self, sheet: Sheet, wing: Wing, heading: F64) -> u16? {
  center = wing.place(@at, sheet.paper.width)
  (edge, ring) = (@grip.radius() - 1.0, @grip.radius() * 1.5 + 3.0)
  place = try sheet.index_at(center.moved(heading, ring))
  if @reaches[Int(wing)] is some(reach) and not reach[place] { return 0 }
  var distance = edge
  while distance < ring {
    if sheet.cell_at(center.moved(heading, distance))?.is_waxed == true { return 0 }
    distance += 1.0
  }

  sheet.cells[place].water
}
