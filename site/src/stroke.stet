// Turns the movements of a hand into dabs. footprint.stet says where they may fall, and island.stet
// says which cells they may change.
import math { tau }
import ./cell { Touch, damp }
import ./dab { Dab }
import ./dye { dye_count }
import ./footprint { Paces, is_fair_drag, is_fair_press, is_under_wing, walked }
import ./ink { dyes_of }
import ./island { has_kept_to_its_area, is_open_to, reach_from }
import ./mirror { Wing }
import ./point { Point }
import ./sheet { Sheet }
import ./tool { Grip }
import ./wash { Coat, has_taken, units_in_coat }

// The water that a pen leaves on dry paper, that a moving brush leaves, and that a puddle holds.
const line_water = 2700
pub const wash_water = 5800
const puddle_water = 44_000

// How fast a puddle deepens under a brush that's held still.
const puddle_water_per_tick = 400

// A brush that pauses for fewer ticks than this is only between two movements of the pointer.
const pause_ticks = 25

const dryer_water_per_dab = 800

// A tool that's on the paper. It was pressed at `origin`, and `at` is where it last dabbed. Each
// wing of Water, Ink and Wash only changes the cells in its own one of the `reaches`, and the other
// tools have no such limit. Only Wash has a `coat`, which the wings share, so that they leave just
// one where they overlap. Wax `has_slid` once it has met wet paper, where it leaves a gap.
pub type Stroke {
  pub readonly grip: Grip,
  pub readonly origin: Point,
  pub readonly reaches: [List<Bool>?; 2],
  pub readonly at: Point,
  pub readonly coat: Coat?,
  pub readonly has_slid: Bool = false,
  resting_ticks: Int = 0,
}
  claim (@coat is not none) == (@grip.tool == :wash)
  claim if @coat is some(coat) {
    every d in 0..dye_count { coat.whole[d] == units_in_coat(@grip.wash, @grip.mix, d) }
  }
  claim every wing: Wing {
    (@reaches[Int(wing)] is not none) == (@grip.tool.is_wet() and @grip.has(wing))
  }

pub fn Stroke.start(edit sheet: Sheet, grip: Grip, at: Point) -> Stroke {
  claim result.grip == grip and identical(result.at, at)
  claim is_fair_press(grip, at, old sheet, sheet)
  claim identical(result.origin, at) and result.fits(old sheet)
  claim has_kept_to_its_area(grip, at, old sheet, sheet)
  claim result.has_washed(none, old sheet, sheet)

  reaches = [reach_from(grip, :hand, at, sheet), reach_from(grip, :mirror, at, sheet)]
  coat = if grip.tool == :wash { some(Coat(grip.wash, grip.mix, sheet.paper, at)) } else { none }
  var stroke = Stroke { grip, origin: at, reaches, at, coat }
  stroke.dab(edit sheet)
  stroke
}

// The dabs are evenly spaced however fast the hand goes, so a line of wax has no gaps.
pub fn Stroke.drag(edit self, edit sheet: Sheet, to: Point) {
  claim @grip == old @grip and not @lags_behind(to)
  claim is_fair_drag(@grip, old @at, to, old sheet, sheet)
  claim @has_stayed_in_reach(old self, old sheet, sheet)
  claim @has_washed(old @coat, old sheet, sheet)
  claim @grip.tool == :blotter or sheet.blotted == old sheet.blotted
  claim @grip.tool is :ink | :wash or sheet.inked == old sheet.inked
  claim every d in 0..dye_count {
    sheet.inked[d] >= old sheet.inked[d] and sheet.blotted[d] >= old sheet.blotted[d]
  }

  spacing = @grip.radius() / 4.0
  spec var paces = Paces { count: 0 }
  while @at.distance_to(to) >= spacing {
    invariant paces.count >= 0 and identical(@at, walked(paces, spacing, old @at, to))
    invariant is_fair_drag(@grip, old @at, to, old sheet, sheet)
    invariant @has_stayed_in_reach(old self, old sheet, sheet)
    invariant @has_washed(old @coat, old sheet, sheet)

    spec paces = Paces { count: paces.count + 1 }
    @at = @at.toward(to, spacing / @at.distance_to(to))
    @resting_ticks = 0
    @dab(edit sheet)
  }

  // A coat has a crisp edge, so it would show if the brush stopped short or cut a corner.
  if @grip.tool == :wash {
    @at = to
    @dab(edit sheet)
  }
}

// A tool goes on working for as long as it's held down, so this is called at every tick.
pub fn Stroke.hold(edit self, edit sheet: Sheet) {
  claim @grip == old @grip and identical(@at, old @at)
  claim is_fair_press(@grip, @at, old sheet, sheet)
  claim @has_stayed_in_reach(old self, old sheet, sheet)
  claim @has_washed(old @coat, old sheet, sheet)

  @resting_ticks += 1
  @dab(edit sheet)
}

fn Stroke.dab(edit self, edit sheet: Sheet) {
  claim @grip == old @grip and identical(@at, old @at)
  claim is_fair_press(@grip, @at, old sheet, sheet)
  claim @has_stayed_in_reach(old self, old sheet, sheet)
  claim @has_washed(old @coat, old sheet, sheet)

  @dab_wing(edit sheet, :hand)
  if @grip.is_mirrored { @dab_wing(edit sheet, :mirror) }
}

fn Stroke.dab_wing(edit self, edit sheet: Sheet, wing: Wing) {
  require @grip.has(wing)
  claim @grip == old @grip and identical(@at, old @at)
  claim is_fair_press(@grip, @at, old sheet, sheet)
  claim @has_stayed_in_reach(old self, old sheet, sheet)
  claim @has_washed(old @coat, old sheet, sheet)

  // A wing can't paint in the other one's area, though it may pass over it.
  claim if @grip.tool.is_wet() {
    every i in 0..sheet.cells.size {
      sheet.cells[i] == old sheet.cells[i]
        or (@may_change(wing, i) and is_under_wing(wing, @grip, @at, i, sheet.paper.width))
    }
  }

  radius = @grip.radius()
  rim = max(radius * @grip.tool.softness, 2.0)
  dab = Dab { touch: @touch(sheet, wing), center: wing.place(@at, sheet.paper.width), radius, rim }
  if dab.touch is :wax and sheet.is_wet_under(dab) { @has_slid = true }
  sheet.dab(dab, within: @reaches[Int(wing)])
  if edit @coat is some(coat) and @reaches[Int(wing)] is some(reach) {
    sheet.lay_coat(edit coat, dab, reach)
  }
}

fn Stroke.touch(self, sheet: Sheet, wing: Wing) -> Touch {
  match @grip.tool {
    :water => :water(@brush_water())
    :ink => :ink(@pen_water(sheet, wing), dyes_of(@grip.mix))
    :wash => :water(if @grip.wash.is_damp { damp } else { wash_water })
    :wax => :wax
    :blotter => :blot
    :dryer => :heat(dryer_water_per_dab)
  }
}

fn Stroke.brush_water(self) -> u16 {
  u16(min(wash_water + max(@resting_ticks - pause_ticks, 0) * puddle_water_per_tick, puddle_water))
}

// Wet paper pulls ink out of a pen, and the wetter it is the harder it pulls.
fn Stroke.pen_water(self, sheet: Sheet, wing: Wing) -> u16 {
  u16(min(line_water + max(@water_around(sheet, wing) - line_water, 0) * 22, puddle_water))
}

// How wet the paper is just outside the tool. It's the lower median of a ring of places, so that
// the wet line behind a pen doesn't count.
fn Stroke.water_around(self, sheet: Sheet, wing: Wing) -> Int {
  headings = List.filled_by(8, i => F64(i) * tau / 8.0)
  levels = headings.filter_map(heading => @water_toward(sheet, wing, heading)).sorted()
  if levels.is_empty() { 0 } else { levels[(levels.size - 1) / 2] }
}

// The water at one place on that ring, or none if it's off the sheet. Water that's behind wax, or
// out of the wing's reach, can't pull at the pen, so that place counts as dry.
fn Stroke.water_toward(self, sheet: Sheet, wing: Wing, heading: F64) -> u16? {
  center = wing.place(@at, sheet.paper.width)
  (edge, ring) = (@grip.radius() - 1.0, @grip.radius() * 1.5 + 3.0)
  place = try sheet.index_at(center.moved(heading, ring))
  if @reaches[Int(wing)] is some(reach) and not reach[place] { return 0 }
  var distance = edge
  while distance < ring {
    if sheet.cell_at(center.moved(heading, distance))?.is_waxed == true { return 0 }
    distance += 1.0
  }

  sheet.cells[place].water
}

// The rest of this file has the terms in which claims speak of a Stroke's fields.

// Whether its reaches are right for the wax on this sheet.
pub spec fn Stroke.fits(self, sheet: Sheet) -> Bool {
  every wing: Wing {
    if @reaches[Int(wing)] is some(reach) {
      reach.size == sheet.cells.size and every i in 0..reach.size {
        if reach[i] { is_open_to(wing, @origin, i, sheet) }
      }
    }
  }
}

// Whether a wet tool has kept its reaches since it was `earlier`, and changed no cell beyond them.
pub spec fn Stroke.has_stayed_in_reach(self, earlier: Stroke, before: Sheet, after: Sheet) -> Bool {
  identical(@origin, earlier.origin)
    and @reaches == earlier.reaches
    and (if @grip.tool.is_wet() {
      after.cells.size == before.cells.size and every i in 0..after.cells.size {
        after.cells[i] == before.cells[i] or @may_change(:hand, i) or @may_change(:mirror, i)
      }
    })
}

pub spec fn Stroke.may_change(self, wing: Wing, i: Int) -> Bool {
  @reaches[Int(wing)] is some(reach) and (if 0 <= i < reach.size { reach[i] })
}

// Whether Wash has added just the dye that it has laid since its coat was `earlier`, and no puddle.
pub spec fn Stroke.has_washed(self, earlier: Coat?, before: Sheet, after: Sheet) -> Bool {
  if @grip.tool == :wash {
    has_taken(earlier, @coat, before.cells, after.cells) and every i in 0..after.cells.size {
      after.cells[i].water
        <= max(before.cells[i].water, if @grip.wash.is_damp { damp } else { wash_water })
    }
  }
}

// Whether the hand is a quarter of the tool's radius away from it, or more. Wash mayn't lag at all.
pub spec fn Stroke.lags_behind(self, hand: Point) -> Bool {
  if @grip.tool == :wash { return not identical(@at, hand) }
  @at.distance_to(hand) >= @grip.radius() / 4.0
}
