// One small square of paper, and what each tool does to it.
import bytes { Bytes }
import ./dye { Dyes, dye_count, no_dyes }

// The fibers hold this much water too tightly for it to flow. Paper with less is only damp.
pub const damp = 2000

// The share of a cell's dye that a blotter takes if it takes all of the water.
const blotted_percent = 90

pub const full_pressure = 256

// How firmly a tool meets a cell. It fades toward the tool's rim.
pub type Pressure = Int where 0 <= it <= full_pressure

pub data Cell { water: u16 = 0, dyes: Dyes = no_dyes, is_waxed: Bool = false }
pub Cell is Bytes

// A brush or a pen tops a cell up to its own level, so a stroke's dabs can overlap without a seam.
pub type Touch =
  | water(level: u16)
  | ink(level: u16, dyes: Dyes)
  | wax
  | blot
  | heat(evaporated: u16)

pub fn Cell.is_dry(self) -> Bool { @water == 0 }

// What any tool may do to a cell, as the brief has it.
pub spec fn is_fair_touch(before: Cell, after: Cell, touch: Touch) -> Bool {
  // Only a blotter removes dye, and only ink adds any.
  (touch is :blot or every d in 0..dye_count { after.dyes[d] >= before.dyes[d] })
    and (touch is :ink(_, _) or every d in 0..dye_count { after.dyes[d] <= before.dyes[d] })
    // Only a brush or a pen adds water, and only a blotter or heat takes any away.
    and (touch is :water(_) | :ink(_, _) or after.water <= before.water)
    and (touch is :blot | :heat(_) or after.water >= before.water)
    // A brush leaves no more than its own level.
    and (if touch is :water(level) { after.water <= max(before.water, level) })
    // A blotter only lifts dye along with water.
    and (if touch is :blot and after.water == before.water { after.dyes == before.dyes })
    // Nothing gets through wax, or takes it off.
    and (if before.is_waxed { after == before })
    // Wax comes only from the wax stick, and only sticks to dry paper.
    and (if after.is_waxed and not before.is_waxed { touch is :wax and after.water == 0 })
    // Dye on dry paper stays as it is, unless the tool wets it.
    and (if before.water == 0 and after.water == 0 { after.dyes == before.dyes })
}

pub fn Cell.touch(edit self, touch: Touch, pressure: Pressure) {
  claim is_fair_touch(old self, self, touch)
  claim if pressure == 0 { self == old self }

  if @is_waxed or pressure == 0 { return }
  match touch {
    :water(level) => @water = max(@water, pressed(level, pressure))
    :ink(level, dyes) => @take_ink(level, dyes, pressure)
    :wax => @is_waxed = @is_dry()
    :blot => @blot(pressure)
    :heat(evaporated) => @lose_water(pressed(evaporated, pressure))
  }
}

pub fn Cell.lose_water(edit self, amount: u16) { @water -= min(@water, amount) }

fn Cell.take_ink(edit self, level: u16, dyes: Dyes, pressure: Pressure) {
  // Even the faintest touch of ink is wet, so that dye never arrives without water.
  @water = max(@water, max(pressed(level, pressure), 1))

  // A little ink already looks black, so it has to fade faster than the water for a smooth edge.
  faded = pressure.pow(3) / full_pressure.pow(2)
  for d in 0..dye_count { @dyes[d] = max(@dyes[d], pressed(dyes[d], faded)) }
}

fn Cell.blot(edit self, pressure: Pressure) {
  if @is_dry() { return }
  @lose_water(max(pressed(@water, pressure), pressed(damp, pressure)))
  for d in 0..dye_count {
    @dyes[d] -= u16(Int(pressed(@dyes[d], pressure)) * blotted_percent / 100)
  }
}

pub fn pressed(amount: u16, pressure: Pressure) -> u16 {
  u16(Int(amount) * pressure / full_pressure)
}
