// How water and dye pass between two cells that touch. Nothing moves on the sheet in any other way.
import ./cell { Cell, damp }
import ./dye { Dye, dye_count, no_dyes }

// This much of each dye stains the fibers, and stays behind when the rest moves on.
const stain = 40

// Dye moves freely where both cells have this much water that can flow. It lags in a thinner film,
// so it gathers in a band behind the wet edge.
const open_water = 2048

// How hard it is for water to break into dry paper where there's no fiber to lead it.
const dry_resistance = 9

// Shares are fractions of this.
const whole = 65536

// A wash puts dye in most of the sheet's cells, so all five are traded at once, in a vector that
// has room to spare.
const lanes = 8

const rides = in_lanes(Dye.all.map(dye => dye.ride))
const drifts = in_lanes(Dye.all.map(dye => dye.drift))

fn in_lanes(paces: [u8]) -> [u8; lanes] {
  var row: [u8; lanes] = [0; lanes]
  for d, pace in paces { row[d] = pace }
  row
}

// `link` is how well the fibers join the two cells. A fraction of a unit of dye can't move, so it's
// rounded up or down by `dither`, which the caller varies from one tick to the next.
pub inline fn seep(edit a: Cell, edit b: Cell, link: u8, dither: u16) {
  // Nothing is made or lost.
  claim a.water + b.water == old a.water + old b.water
  claim every d in 0..dye_count { a.dyes[d] + b.dyes[d] == old a.dyes[d] + old b.dyes[d] }

  // Water goes from the wetter cell to the drier, and stops before they change places.
  claim if old a.water >= old b.water { old a.water >= a.water >= b.water }
  claim if old b.water >= old a.water { old b.water >= b.water >= a.water }

  // Nothing enters or leaves wax.
  claim a.is_waxed == old a.is_waxed and b.is_waxed == old b.is_waxed
  claim if a.is_waxed or b.is_waxed { a == old a and b == old b }

  // Dye only moves between cells that both end up wet.
  claim if a.water == 0 or b.water == 0 { a == old a and b == old b }

  // Nothing moves on paper that's only damp.
  claim if old a.water <= damp and old b.water <= damp { a == old a and b == old b }

  (wetter, drier) = (max(a.water, b.water), min(a.water, b.water))
  if wetter <= damp or a.is_waxed or b.is_waxed { return }

  // One of these is 0. Which one is too hard for a processor to guess, so there's no branch on it.
  (from_a, from_b) = (outflow(a.water, drier, link), outflow(b.water, drier, link))
  if drier == 0 and (wetter < breakthrough(link) or from_a + from_b == 0) { return }
  if drier > damp and (a.dyes != no_dyes or b.dyes != no_dyes) {
    carry_dyes(edit a, edit b, from_a + from_b, link, dither)
  }

  a.water = a.water - from_a + from_b
  b.water = b.water - from_b + from_a
}

// At most half of the difference flows, which would leave the two cells level.
inline fn outflow(water: u16, drier: u16, link: u8) -> u16 {
  u16(u32(water - min(water, max(drier, damp))) * link / 512)
}

// Dye rides with the water that's `poured` from the wetter cell, and also drifts both ways.
inline fn carry_dyes(edit a: Cell, edit b: Cell, poured: u16, link: u8, dither: u16) {
  film = u32(min(min(a.water, b.water) - damp, open_water))
  riding = u16(u32(poured) * film * (whole / open_water) / max(a.water, b.water))
  drifting = u16(film * link / 16)
  (a_riding, b_riding) = (riding * u16(a.water > b.water), riding * u16(b.water > a.water))
  var in_a: [u16; lanes] = [0; lanes], in_b: [u16; lanes] = [0; lanes]
  for d in 0..dye_count { (in_a[d], in_b[d]) = (a.dyes[d], b.dyes[d]) }
  for d in 0..lanes {
    (a_share, b_share) = (dye_share(d, a_riding, drifting), dye_share(d, b_riding, drifting))
    trade(edit in_a[d], edit in_b[d], a_share, b_share, dither)
  }

  for d in 0..dye_count { (a.dyes[d], b.dyes[d]) = (in_a[d], in_b[d]) }
}

inline fn dye_share(d: Int, riding: u16, drifting: u16) -> u16 {
  u16(min((u32(riding) * rides[d] * 2 + u32(drifting) * drifts[d]) / 256, whole - 1))
}

// Each side gives the other a share of its loose dye, as far as there's room for it.
inline fn trade(edit a: u16, edit b: u16, a_share: u16, b_share: u16, dither: u16) {
  from_a = min(leaving(a, a_share, dither), u16.max_value() - b)
  from_b = min(leaving(b, b_share, dither), u16.max_value() - a)
  (a, b) = (a - from_a + from_b, b - from_b + from_a)
}

inline fn leaving(units: u16, share: u16, dither: u16) -> u16 {
  u16((u32(max(units, stain) - stain) * share + dither) / whole)
}

// The water that it takes to enter a dry cell. It's least along a fiber, so wet edges feather.
fn breakthrough(link: u8) -> Int {
  gap = 255 - Int(link)
  damp + gap * gap * dry_resistance / 256
}
