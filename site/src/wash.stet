// Ink that's thinned and brushed on, a coat at a time.
import ./cell { Cell, Pressure, full_pressure, pressed }
import ./dye { Dyes, dye_count, no_dyes }
import ./ink { Mix }
import ./paper { Paper, Prominence, Side, most_prominent }
import ./point { Point }

// How many units of a dye each drop in the mix leaves in a cell, at a strength of 1.
const units_per_drop = 20

// Only this many of the brush's outermost cells get less than a whole coat. The scallops between
// two dabs are under half a cell deep, so a stroke's edge is at most three cells wide.
pub const edge_width = 2.5

// The pressure at which bare pulp begins to take a coat, and how much more it needs for all of it.
const pulp_pressure = 160
const fading_pressure = full_pressure - pulp_pressure

pub type Strength = Int where 1 <= it <= 9

// How the painter has set the brush.
pub data Wash { strength: Strength = 3, is_damp: Bool = false, is_graded: Bool = false }

// One stroke's coat, and how much of it has been `laid` on each cell. The sheet can't tell that,
// since the dye may have run off by the time that the brush comes back. A graded coat is only
// `whole` in the row that it's `graded_from`.
pub type Coat { pub readonly whole: Dyes, pub readonly laid: List<Dyes>, graded_from: Int? }
  claim every dyes in @laid {
    every d in 0..dye_count { dyes[d] <= @whole[d] }
  }

pub spec fn units_in_coat(wash: Wash, mix: Mix, d: Int) -> Int {
  require 0 <= d < dye_count

  20 * mix[d] * wash.strength
}

// The units of a dye that have been laid on cell `i`.
pub spec fn laid_on(coat: Coat?, i: Int, d: Int) -> Int {
  if coat is some(it) and 0 <= i < it.laid.size and 0 <= d < dye_count { it.laid[i][d] } else { 0 }
}

// Whether each cell has gained just what was laid on it between two moments, as far as that fits.
pub spec fn has_taken(earlier: Coat?, later: Coat?, before: [Cell], after: [Cell]) -> Bool {
  after.size == before.size and every i in 0..after.size {
    every d in 0..dye_count {
      added = laid_on(later, i, d) - laid_on(earlier, i, d)
      added >= 0 and after[i].dyes[d] == min(before[i].dyes[d] + added, 65_535)
    }
  }
}

pub fn Coat.new(wash: Wash, mix: Mix, paper: Paper, origin: Point) -> Coat {
  claim every d in 0..dye_count { result.whole[d] == units_in_coat(wash, mix, d) }
  claim every dyes in result.laid { dyes == no_dyes }

  var whole = no_dyes
  for d, drops in mix { whole[d] = u16(units_per_drop * drops * wash.strength) }
  graded_from = if wash.is_graded { some(origin.y.floor().to_int_clamped()) } else { none }
  Coat { whole, laid: List.filled(paper.cell_count(), no_dyes), graded_from }
}

// A graded coat falls evenly to nothing, at half the sheet's height from where it's whole.
pub fn Coat.in_row(self, row: Int, height: Side) -> Dyes {
  claim every d in 0..dye_count { result[d] <= @whole[d] }

  from = @graded_from else return @whole
  if from <= row - height or from >= row + height { return no_dyes }
  remaining = max(height - 2 * (row - from).abs(), 0)
  var dyes = no_dyes
  for d in 0..dye_count { dyes[d] = u16(Int(@whole[d]) * remaining / height) }
  dyes
}

// The part of a coat that a cell takes at the brush's edge. A fiber draws it further out than the
// pulp does, so the edge doesn't look ruled.
pub fn share_at_edge(pressure: Pressure, fiber: Prominence) -> Pressure {
  least = pulp_pressure * (most_prominent - fiber) / most_prominent
  ((pressure - least) * full_pressure / fading_pressure).clamp(0, full_pressure)
}

// Makes a cell up to a share of its row's coat, and returns the dye that this takes.
pub fn Coat.top_up(edit self, at: Int, in_row: Dyes, share: Pressure) -> Dyes {
  proved require every d in 0..dye_count { in_row[d] <= @whole[d] }
  claim @whole == old @whole and @laid.size == old @laid.size
  claim every i in 0..@laid.size { i == at or @laid[i] == old @laid[i] }
  claim every d in 0..dye_count { @laid[at][d] == old @laid[at][d] + result[d] }

  var owed = no_dyes
  for d in 0..dye_count {
    owed[d] = max(pressed(in_row[d], share), @laid[at][d]) - @laid[at][d]
    @laid[at][d] += owed[d]
  }

  owed
}
