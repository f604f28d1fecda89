// The things that a painter can pick up.
import ./cell { Cell }
import ./dye { dye_count }
import ./ink { Ink, Mix }
import ./mirror { Wing }
import ./wash { Wash }

// The radii are in cells. `softness` is the share of the radius over which the pressure fades.
pub table Tool | least_radius: F64 | most_radius: F64 | softness: F64 {
  water        | 6.0               | 60.0             | 0.2
  ink          | 2.0               | 12.0             | 0.45
  wash         | 6.0               | 60.0             | 0.2
  wax          | 2.0               | 18.0             | 0.0
  blotter      | 8.0               | 50.0             | 0.6
  dryer        | 25.0              | 110.0            | 0.7
}

pub fn Tool.is_wet(self) -> Bool { self is :water | :ink | :wash }

// What a tool may do to a cell, however often it passes over it.
pub spec fn is_fair_use(tool: Tool, before: Cell, after: Cell) -> Bool {
  after == before
    or (not before.is_waxed and match tool {
      :water => after.water > before.water and after == Cell { ..before, water: after.water }
      :dryer => after.water < before.water and after == Cell { ..before, water: after.water }
      :wax => before.water == 0 and after == Cell { ..before, is_waxed: true }
      :ink | :wash => after.water >= max(before.water, 1)
        and not after.is_waxed
        and every d in 0..dye_count { after.dyes[d] >= before.dyes[d] }
      :blotter => after.water < before.water
        and not after.is_waxed
        and every d in 0..dye_count { after.dyes[d] <= before.dyes[d] }
    })
}

pub type ToolSize = Int where 1 <= it <= 9

// A tool as it's held. Only Ink and Wash use the mix.
pub data Grip {
  tool: Tool,
  size: ToolSize = 5,
  mix: Mix = Ink.black.mix,
  wash: Wash = Wash {},
  is_mirrored: Bool = false,
}

pub fn Grip.has(self, wing: Wing) -> Bool { wing == :hand or @is_mirrored }

// Each size is larger than the last by the same factor.
pub fn Grip.radius(self) -> F64 {
  @tool.least_radius * (@tool.most_radius / @tool.least_radius).pow(F64(@size - 1) / 8.0)
}

expect Grip { tool: :wax, size: 1 }.radius() == 2.0
expect Grip { tool: :wax, size: 5 }.radius() == 6.0
expect Grip { tool: :wax, size: 9 }.radius() == 18.0
