// How water and dye pass between two cells that touch. Nothing moves on the sheet in any other way.
import ./cell { Cell, damp }
import ./dye { Dye, dye_count }

// This much of each dye stains the fibers, and stays behind when the rest moves on.
const stain = 40

// Dye drifts most freely where the drier cell has at least this much water that can flow.
const open_water = 2048

// How hard it is for water to break into dry paper where there's no fiber to lead it.
const dry_resistance = 9

// Shares are fractions of this.
const whole = 65536

const rides: List<u8> = Dye.all.map(dye => dye.ride)
const drifts: List<u8> = Dye.all.map(dye => dye.drift)

// `link` is how well the fibers join the two cells. A fraction of a unit of dye can't move, so it's
// rounded up or down by `dither`, which the caller varies from one tick to the next.
pub inline fn seep(edit a: Cell, edit b: Cell, link: u8, dither: u16) {
  // Nothing is made or lost.
  claim a.water + b.water == old a.water + old b.water
  claim every d in 0..dye_count { a.dyes[d] + b.dyes[d] == old a.dyes[d] + old b.dyes[d] }

  // Water goes from the wetter cell to the drier, and stops before they change places.
  claim if old a.water >= old b.water { old a.water >= a.water >= b.water }
  claim if old b.water >= old a.water { old b.water >= b.water >= a.water }

  // Nothing enters or leaves wax.
  claim a.is_waxed == old a.is_waxed and b.is_waxed == old b.is_waxed
  claim if a.is_waxed or b.is_waxed { a == old a and b == old b }

  // Dye only moves between cells that both end up wet.
  claim if a.water == 0 or b.water == 0 { a == old a and b == old b }

  if max(a.water, b.water) <= damp or a.is_waxed or b.is_waxed { return }
  if a.water >= b.water {
    flow(edit a, edit b, link, dither)
  } else {
    flow(edit b, edit a, link, dither)
  }
}

inline fn flow(edit wetter: Cell, edit drier: Cell, link: u8, dither: u16) {
  require wetter.water > damp and wetter.water >= drier.water

  if drier.is_dry() and wetter.water < breakthrough(link) { return }
  poured = u32(wetter.water - max(drier.water, damp)) * link / 512
  if drier.is_dry() and poured == 0 { return }

  // The water that the fibers hold carries little dye, so the water that leaves takes more than its
  // share. That's what flushes a fast dye out of the middle of a blot.
  riding = Int(poured * whole / u32(wetter.water - damp / 2))
  drifting = (Int(drier.water) - damp).clamp(0, open_water) * link / 16
  for d in 0..dye_count {
    back = drifting * drifts[d] / 256
    forward = min(back + riding * rides[d] / 256, whole)
    trade(edit wetter.dyes[d], edit drier.dyes[d], forward, back, dither)
  }

  wetter.water -= u16(poured)
  drier.water += u16(poured)
}

// Each side gives the other a share of its loose dye, as far as there's room for it.
inline fn trade(edit from: u16, edit to: u16, forward: Int, back: Int, dither: u16) {
  claim from + to == old from + old to

  if from <= stain and to <= stain { return }
  offered = loose_share(from, forward, dither) - loose_share(to, back, dither)
  moved = offered.clamp(-room_in(from), room_in(to))
  from = u16(Int(from) - moved)
  to = u16(Int(to) + moved)
}

inline fn loose_share(units: u16, share: Int, dither: u16) -> Int {
  (max(Int(units) - stain, 0) * share + dither) / whole
}

inline fn room_in(units: u16) -> Int { Int(u16.max_value() - units) }

// The water that it takes to enter a dry cell. It's least along a fiber, so wet edges feather.
fn breakthrough(link: u8) -> Int {
  gap = 255 - Int(link)
  damp + gap * gap * dry_resistance / 256
}
