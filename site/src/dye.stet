// The dyes that inks are mixed from. They part company on wet paper because each has its own pace.

// `ride` is how well a dye keeps up with moving water, and `drift` is how freely it wanders through
// still water. The dyes are listed from the slowest to the fastest.
pub table Dye | label: Str | ride: u8 | drift: u8 {
  soot        | "Soot"     | 19       | 1
  rose        | "Rose"     | 52       | 7
  orange      | "Orange"   | 80       | 14
  yellow      | "Yellow"   | 150      | 30
  blue        | "Blue"     | 250      | 56
}

pub const dye_count = 5

// Whole units of each dye, in the order of `Dye.all`.
pub type Dyes = [u16; dye_count]

pub const no_dyes: Dyes = [0; dye_count]

expect Dye.all.size == dye_count

// No two dyes travel together.
claim every slower: Dye {
  every faster: Dye {
    if Int(slower) < Int(faster) { slower.ride < faster.ride and slower.drift < faster.drift }
  }
}
