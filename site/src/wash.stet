// Ink that's thinned and brushed on, a coat at a time.
import ./cell { Pressure, full_pressure, pressed }
import ./dye { Dyes, dye_count, no_dyes }
import ./ink { Mix }
import ./paper { Paper, Prominence, most_prominent }

// How many units of a dye each drop in the mix leaves in a cell, at a strength of 1.
const units_per_drop = 20

// Only this many of the brush's outermost cells get less than a whole coat. The scallops between
// two dabs are under half a cell deep, so a stroke's edge is at most three cells wide.
pub const edge_width = 2.5

// The pressure at which bare pulp begins to take a coat, and how much more it needs for all of it.
const pulp_pressure = 160
const fading_pressure = full_pressure - pulp_pressure

pub type Strength = Int where 1 <= it <= 9

// How the painter has set the brush.
pub data Wash { strength: Strength = 3, is_damp: Bool = false }

// One stroke's coat, and how much of it has been `laid` on each cell. The sheet can't tell that,
// since the dye may have run off by the time that the brush comes back.
pub type Coat { pub readonly whole: Dyes, pub readonly laid: List<Dyes> }

pub fn Coat.new(wash: Wash, mix: Mix, paper: Paper) -> Coat {
  var whole = no_dyes
  for d, drops in mix { whole[d] = u16(units_per_drop * drops * wash.strength) }
  Coat { whole, laid: List.filled(paper.cell_count(), no_dyes) }
}

// The part of a coat that a cell takes at the brush's edge. A fiber draws it further out than the
// pulp does, so the edge doesn't look ruled.
pub fn share_at_edge(pressure: Pressure, fiber: Prominence) -> Pressure {
  least = pulp_pressure * (most_prominent - fiber) / most_prominent
  ((pressure - least) * full_pressure / fading_pressure).clamp(0, full_pressure)
}

// Makes a cell up to a share of one coat, and returns the dye that this takes.
pub fn Coat.top_up(edit self, at: Int, share: Pressure) -> Dyes {
  var owed = no_dyes
  for d in 0..dye_count {
    owed[d] = max(pressed(@whole[d], share), @laid[at][d]) - @laid[at][d]
    @laid[at][d] += owed[d]
  }

  owed
}
