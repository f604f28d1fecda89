// Inks, each of which is so many drops of each dye.
import ./dye { Dyes, dye_count, no_dyes }

pub const max_drops = 9

// How many units of a dye each drop in the mix leaves in a cell.
const units_per_drop = 1200

pub type Drops = Int where 0 <= it <= max_drops

// The drops of each dye, in the order of `Dye.all`: soot, rose, orange, yellow and blue.
pub type Mix = [Drops; dye_count]

pub table Ink | label: Str | mix: Mix {
  black       | "Black"    | [4, 0, 9, 0, 6]
  sepia       | "Sepia"    | [2, 3, 4, 8, 0]
  wine        | "Wine"     | [1, 8, 2, 0, 2]
  midnight    | "Midnight" | [2, 4, 0, 0, 9]
  moss        | "Moss"     | [2, 0, 1, 9, 5]
  ember       | "Ember"    | [0, 7, 3, 7, 0]
}

pub fn dyes_of(mix: Mix) -> Dyes {
  var dyes = no_dyes
  for d, drops in mix { dyes[d] = u16(drops * units_per_drop) }
  dyes
}

// Every ink has colors to hide.
expect Ink.all.all(ink => ink.mix.count(drops => drops > 0) >= 3)
expect dyes_of([1, 0, 2, 0, 9]) == [1200, 0, 2400, 0, 10_800]
