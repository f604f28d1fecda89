// Ink that's thinned and brushed on, a coat at a time.
import ./dye { Dyes, dye_count, no_dyes }
import ./ink { Mix }
import ./paper { Paper }

// How many units of a dye each drop in the mix leaves in a cell, at a strength of 1.
const units_per_drop = 20

pub type Strength = Int where 1 <= it <= 9

// How the painter has set the brush.
pub data Wash { strength: Strength = 3 }

// One stroke's coat, and how much of it has been `laid` on each cell. The sheet can't tell that,
// since the dye may have run off by the time that the brush comes back.
pub type Coat { pub readonly whole: Dyes, pub readonly laid: List<Dyes> }

pub fn Coat.new(wash: Wash, mix: Mix, paper: Paper) -> Coat {
  var whole = no_dyes
  for d, drops in mix { whole[d] = u16(units_per_drop * drops * wash.strength) }
  Coat { whole, laid: List.filled(paper.cell_count(), no_dyes) }
}

// Makes a cell up to one coat, and returns the dye that this takes.
pub fn Coat.top_up(edit self, at: Int) -> Dyes {
  var owed = no_dyes
  for d in 0..dye_count {
    owed[d] = @whole[d] - @laid[at][d]
    @laid[at][d] += owed[d]
  }

  owed
}
