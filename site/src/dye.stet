// The dyes that inks are mixed from. They part company on wet paper because each has its own pace.

// `ride` is how well a dye keeps up with moving water, and `drift` is how freely it wanders through
// still water. Both are in 256ths. The dyes are listed from the slowest to the fastest.
pub table Dye | label: Str | ride: u8 | drift: u8 {
  soot        | "Soot"     | 14       | 1
  rose        | "Rose"     | 60       | 4
  orange      | "Orange"   | 115      | 8
  yellow      | "Yellow"   | 170      | 24
  blue        | "Blue"     | 240      | 64
}

pub const dye_count = 5

// Whole units of each dye, in the order of `Dye.all`.
pub type Dyes = [u16; dye_count]

pub const no_dyes: Dyes = [0; dye_count]

expect Dye.all.size == dye_count

// No two dyes travel together.
claim every slower: Dye {
  every faster: Dye {
    if Int(slower) < Int(faster) { slower.ride < faster.ride and slower.drift < faster.drift }
  }
}
