// Turns the movements of a hand into dabs.
import math { tau }
import ./cell { Touch }
import ./dab { Dab }
import ./ink { dyes_of }
import ./point { Point }
import ./sheet { Sheet }
import ./tool { Grip }

// The water that a pen leaves on dry paper, that a moving brush leaves, and that a puddle holds.
const line_water = 2700
pub const wash_water = 5800
const puddle_water = 44_000

// How fast a puddle deepens under a brush that's held still.
const puddle_water_per_tick = 400

// A brush that pauses for fewer ticks than this is only between two movements of the pointer.
const pause_ticks = 25

const dryer_water_per_dab = 800

// A tool that's on the paper. `at` is where it last dabbed.
pub type Stroke { pub readonly grip: Grip, at: Point, resting_ticks: Int = 0 }

pub fn Stroke.start(edit sheet: Sheet, grip: Grip, at: Point) -> Stroke {
  stroke = Stroke { grip, at }
  stroke.dab(edit sheet)
  stroke
}

// The dabs are evenly spaced however fast the hand goes, so a line of wax has no gaps.
pub fn Stroke.drag(edit self, edit sheet: Sheet, to: Point) {
  spacing = @grip.radius() / 4.0
  while @at.distance_to(to) >= spacing {
    @at = @at.toward(to, spacing / @at.distance_to(to))
    @resting_ticks = 0
    @dab(edit sheet)
  }
}

// A tool goes on working for as long as it's held down, so this is called at every tick.
pub fn Stroke.hold(edit self, edit sheet: Sheet) {
  @resting_ticks += 1
  @dab(edit sheet)
}

fn Stroke.dab(self, edit sheet: Sheet) {
  radius = @grip.radius()
  rim = max(radius * @grip.tool.softness, 2.0)
  sheet.dab(Dab { touch: @touch(sheet), center: @at, radius, rim })
}

fn Stroke.touch(self, sheet: Sheet) -> Touch {
  match @grip.tool {
    :water => :water(@brush_water())
    :ink => :ink(@pen_water(sheet), dyes_of(@grip.mix))
    :wax => :wax
    :blotter => :blot
    :dryer => :heat(dryer_water_per_dab)
  }
}

fn Stroke.brush_water(self) -> u16 {
  u16(min(wash_water + max(@resting_ticks - pause_ticks, 0) * puddle_water_per_tick, puddle_water))
}

// Wet paper pulls ink out of a pen, and the wetter it is the harder it pulls.
fn Stroke.pen_water(self, sheet: Sheet) -> u16 {
  u16(min(line_water + max(@water_around(sheet) - line_water, 0) * 22, puddle_water))
}

// How wet the paper is just outside the tool. It's the lower median of a ring of places, so that
// the wet line behind a pen doesn't count.
fn Stroke.water_around(self, sheet: Sheet) -> Int {
  distance = @grip.radius() * 1.5 + 3.0
  ring = List.filled_by(8, i => @at.moved(F64(i) * tau / 8.0, distance))
  levels = ring.filter_map(place => sheet.cell_at(place)?.water).sorted()
  if levels.is_empty() { 0 } else { levels[(levels.size - 1) / 2] }
}
